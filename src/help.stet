// The list of keys.
import extra/term_ui as ui
import extra/tui { Run, Style }

const keys: List<(Text, Text)> = [
  ("n  N", "Nest it under another heading. N leaves a See behind"),
  ("m  M", "Merge it into another heading. M leaves a See behind"),
  ("p", "Promote it one level"),
  ("r", "Rename it"),
  ("d", "Divide its pages among subheadings"),
  ("j", "Join neighboring pages into a range"),
  ("e", "Edit its pages"),
  ("c", "Add a cross-reference from it"),
  ("a", "Add a heading that redirects to it"),
  ("=", "Mark another heading as its synonym"),
  ("x", "Remove a link, a query, or a heading with no pages"),
  ("R", "Repaginate the whole index"),
  ("/", "Find a heading"),
  ("f", "Go to the next flag"),
  ("u  U", "Undo, redo"),
  ("v", "View the finished index, to set its style and write it"),
  ("w  W", "Write it, from the view. W writes over any file"),
  ("s", "Save the work in progress"),
  ("q", "Quit"),
]

pub fn show() {
  for (key, action) in keys {
    ui.styled_text([
      Run { text: key.pad_end(6), style: Style { bold: true } },
      Run { text: action },
    ])
  }
}
