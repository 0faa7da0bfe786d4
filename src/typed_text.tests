// Names, pages and quoted titles for generated tests, in the ways that they might be typed.
import ./helpers { Mention, awkward_text, one_of }
import ./locator { Locator }
import ./words { tidy_name }

pub type Name = awkward(List<u8>) | other(Text)

pub fn Name.text(self) -> Text {
  typed = match self {
    :awkward(picks) => awkward_text(picks)
    :other(text) => text
  }

  tidy_name(typed) else "blank"
}

// What comes before a page. The last two run over to a line that is indented past any heading.
const gaps: List<Text> = [
  ", ",
  ",",
  "\t",
  "  ",
  ",  ",
  " , ",
  ",\t",
  ",\u{2009}",
  ",\n                    ",
  ",\r\n\t\t\t\t",
]

const dashes: List<Text> = ["-", "–", "—", "--", " - "]

pub data TypedPage { mention: Mention, gap: u8, dash: u8, is_shortened: Bool }

// This spells the numbers by itself, so that it shares no slip with the program.
pub fn TypedPage.text(self) -> Text {
  Locator { series, first, last } = @mention.locator()
  start = if series.numbering is :roman { in_roman(first) } else { "{first}" }
  end = if series.numbering is :roman {
    in_roman(last)
  } else if @is_shortened and first / 10 == last / 10 {
    "{last % 10}"
  } else {
    "{last}"
  }

  range = if first == last { start } else { "{start}{one_of(dashes, @dash)}{end}" }
  "{one_of(gaps, @gap)}{range}{series.mark}"
}

fn in_roman(page: Int) -> Text {
  units: List<Text> = ["", "i", "ii", "iii", "iv", "v", "vi", "vii", "viii", "ix"]
  tens = units[page / 10 % 10].replace("x", "c").replace("v", "l").replace("i", "x")
  "{"c".repeat(page / 100)}{tens}{units[page % 10]}"
}

pub const quotation_marks: List<(Text, Text)> = [
  ("“", "”"),
  ("‘", "’"),
  (`"`, `"`),
  ("'", "'"),
  ("“On ‘", "’”"),
  ("on “", "”"),
]

// Each title as it's typed, and as it's meant.
const titles: List<(Text, Text)> = [
  ("Ode", "Ode"),
  ("Raven, The", "Raven, The"),
  ("Apollo 13", "Apollo 13"),
  ("Don’t", "Don’t"),
  ("Born in the U.S.A.", "Born in the U.S.A."),
  ("Help,” or “Aid", "Help,” or “Aid"),
  (`Summer\, 1914`, "Summer, 1914"),
  (`Wait\,`, "Wait,"),
  (`Stop\.`, "Stop."),
]

pub data Quoted { marks: u8, title: u8, is_stop_inside: Bool }

pub fn Quoted.name(self) -> Text {
  (opening, closing) = quotation_marks[@marks % quotation_marks.size]
  "{opening}{titles[@title % titles.size].1}{closing}"
}

// The title with a comma or a period after it. An initial's period isn't doubled.
pub fn Quoted.typed(self, stop: Str) -> Text {
  (opening, closing) = quotation_marks[@marks % quotation_marks.size]
  title = titles[@title % titles.size].0
  if not @is_stop_inside { return "{opening}{title}{closing}{stop}" }
  "{opening}{title}{if stop == "." and title.ends_with("A.") { "" } else { stop }}{closing}"
}
