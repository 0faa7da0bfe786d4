// A backslash makes the next character part of a name. So punctuation is looked for in a mask of
// the text, and the pieces are then cut from the text itself.
import unicode

// `text` with each backslash and the character after it blanked out. It has the same size.
pub fn mask_of(text: Str) -> Text {
  var mask = "", is_escaped = false
  for char in text.chars {
    if is_escaped or char == '\\' {
      mask.add("_".repeat(char.utf8_size()))
    } else {
      mask.push_char(char)
    }

    is_escaped = char == '\\' and not is_escaped
  }

  mask
}

// Trims `marks` from the end, as far as one that has a backslash.
pub fn trim_unescaped(text: Str, marks: Str) -> Str {
  kept = mask_of(text).bytes.find_last_where(byte => not marks.bytes.has(byte)) else return ""
  text[..kept + 1]
}

// Escapes each of `specials` and each backslash, in text that has no escapes yet.
pub fn escape(text: Str, specials: Str) -> Text {
  var escaped = ""
  for char in text.chars {
    if char == '\\' or specials.char_list().has(char) { escaped.push('\\') }
    escaped.push_char(char)
  }

  escaped
}

// Escapes those of `marks` that aren't yet, in text that may have backslashes already.
pub fn escape_bare(text: Str, marks: [Text]) -> Text {
  mask = mask_of(text)
  var escaped = ""
  for (at, char) in unicode.char_indices(text) {
    if marks.any(mark => mask[at..].starts_with(mark)) { escaped.push('\\') }
    escaped.push_char(char)
  }

  escaped
}

pub fn unescape(text: Str) -> Text {
  var plain = "", is_escaped = false
  for char in text.chars {
    is_escaped = char == '\\' and not is_escaped
    if not is_escaped { plain.push_char(char) }
  }

  plain
}
