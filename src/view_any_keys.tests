// Rules that hold whatever keys are pressed.
import extra/tui { Event }
import ./desk { Desk, busy_index, clear_line, down, escape, open, spots_of }
import ./helpers { expect_same_when_reopened, locators }
import ./pages { Spot }

// Leaves out what a join may add. Marked pages are never joined.
fn without_joins(spots: Set<Spot>) -> Set<Spot> {
  Set.of(spots.keys().filter(spot => not (spot.runs_on and spot.series.mark.is_empty())))
}

// What can be pressed now, apart from the keys that are for correcting pages.
fn Desk.rearranging_events(self) -> List<Event> {
  @session.active_events()
    .filter(event => @app.dialog is not none or event is not :key(:char('e' | 'R'), _))
}

test "no keys but e and R lose or invent a page or change what reopens, and undo reverses them" (
  choices: List<u8>,
) {
  var desk = open(busy_index)
  before = desk.text()
  desk.press("")
  for choice in choices.first_items(60) {
    events = desk.rearranging_events()
    desk.session.send_event(events[choice % events.size])
    desk.press("")
    expect without_joins(desk.spots()) == spots_of(locators("1, 2, 3, 4, 5, 6, 9"))
    expect_same_when_reopened(desk.index())
  }

  for _ in choices.first_items(60) { desk.app.undo() }
  expect desk.text() == before
}

test "no keys but e and R break a range, or make one unless it's entered in the join dialog" (
  choices: List<u8>,
) {
  var desk = open("a, i, ii, 1, 2, 2n\n b, iii-iv, 3n\nb, 3-4, 6f. See also a\nc, v, 5, 7f")
  first = desk.spots()
  var allowed = copy first
  desk.press("")
  for choice in choices.first_items(60) {
    events = desk.rearranging_events()
    event = events[choice % events.size]
    is_joining = desk.app.dialog is some(:join) and event is :key(:enter, _)
    desk.session.send_event(event)
    desk.press("")

    now = desk.spots()
    if is_joining { allowed.add_all(now) }
    expect allowed.has_all(now) and now.has_all(first)
    expect without_joins(now) == without_joins(first)
  }
}

test "pages change only at Enter in e, at y in R's question, or by undo and redo" (
  choices: List<u8>,
) {
  keys: List<Text> = [
    "e",
    "R",
    "Rcut 2-4\r",
    "Rcut 5\r",
    "Rmove 1-3 before 7\r",
    "e{clear_line}",
    ", 8",
    "\r",
    "\r",
    "y",
    "y",
    "n",
    "m",
    "M",
    "p",
    "x",
    "c",
    "u",
    "U",
    down,
    escape,
    escape,
  ]
  var desk = open(busy_index)
  before = desk.text()
  for choice in choices.first_items(30) {
    key = keys[choice % keys.size]
    is_allowed = match desk.app.dialog {
      some(:pages) => key.ends_with("\r")
      some(:confirm_repagination(_, _)) => key == "y"
      some(_) => false
      none => key is "u" | "U"
    }

    pages = without_joins(desk.spots())
    desk.press(key)
    expect is_allowed or without_joins(desk.spots()) == pages
    expect_same_when_reopened(desk.index())
  }

  for _ in choices.first_items(30) { desk.app.undo() }
  expect desk.text() == before
}

test "whatever keys are pressed, short ranges change nothing but the view and its count of lines" (
  picks: List<u8>,
) {
  text = "comb, 128-131, 135, 136, 198-203\n  wax, 140-142n\nhoney, 101-104. See comb; 117-138"
  keys: List<Text> = [
    down,
    escape,
    "\r",
    " ",
    "y",
    "n",
    "m",
    "p",
    "d",
    "j",
    "e",
    "x",
    "f",
    "=",
    "u",
    "U",
    "Rcut 129-130\r",
  ]

  // The count of lines is in the first row.
  var full = open(text, :full), short = open(text, :short)
  for pick in picks.first_items(20) {
    key = keys[pick % keys.size]
    expect short.press(key).cut('\n').1 == full.press(key).cut('\n').1
    expect short.app.draft.entries == full.app.draft.entries
    expect short.app.draft.flags == full.app.draft.flags
    expect short.app.has_unsaved_changes == full.app.has_unsaved_changes
  }
}
