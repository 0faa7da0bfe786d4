import ./helpers { Place, Step, at, index_after, opened, pick, reopened_app, saved, take_step }
import ./index { Query }
import ./rough_line { ends_in_page }
import ./spelling { spell_target }

// What a cross-reference in the rough index asks for. Most are a near miss, so that edits mend
// them.
type Wording = heading(u8) | last_name(u8) | in_capitals(u8) | place(Place) | other(Text)

fn Wording.text(self, index: Index) -> Text {
  match self {
    :heading(choice) => spell_target(pick(index, choice))
    :last_name(choice) => "{pick(index, choice).name()}."
    :in_capitals(choice) => pick(index, choice).label().upper_ascii()
    :place(place) => spell_target(place.heading())
    :other(text) => text.replace("\n", " ").replace("\r", " ")
  }
}

// Queries of each kind: a loop, a chain to a dead end, a missing heading, a subheading by its own
// name, a heading's own subheading, and a name that fits two headings.
const troubled = """
  x. See y
  y. See x; z
  z. See A; U.S.; 1
  q, 30. See also r; q: r; b: b; “a.”; TWIN
    r, 31
  Twin, 32
  twin
  """

// Opens a rough index that has those and these cross-references, wherever they lead.
fn opened_with(steps: [Step], references: [(Place, Wording)]) -> App? {
  var index = index_after(steps)
  for (from, _) in references { index.add(from.heading(), []) }
  for (from, wording) in references {
    // Without a backslash, a query that ends in a page would keep the file from opening.
    text = wording.text(index)
    kept = if ends_in_page(text) { text.replace(",", `\,`) } else { text }
    index.add_query(Query { from: from.heading(), target: :typed(kept) })
  }

  opened("{saved(index)}{troubled}") catch _ { none }
}

fn App.shown(self) -> (List<Entry>, List<List<Flag>>, List<Text>) {
  (@draft.entries, @draft.flags, @lines.value)
}

// Short lists keep the test quick, since it reopens the index twice for each edit.
type Steps = List<Step> where it.size <= 12
type References = List<(Place, Wording)> where it.size <= 8

test "each edit shows what saving and reopening would, and is one step to undo" (
  steps: Steps,
  references: References,
  edits: Steps,
) {
  var app = opened_with(steps, references) else return
  expect app.shown() == reopened_app(app.draft.index.value).shown()
  for step in edits {
    before = app.shown()
    var edited = copy app.draft.index.value
    take_step(edit edited, step) catch _ { continue }
    if edited == app.draft.index.value { continue }

    app.change(at("a"), (edit index) => {
      take_step(edit index, step)
      "Done."
    })

    // The first says which queries are mended, and the second that none is left to mend.
    expect app.shown() == reopened_app(edited).shown()
    expect app.shown() == reopened_app(app.draft.index.value).shown()

    app.undo()
    expect app.shown() == before
    app.redo()
  }
}
