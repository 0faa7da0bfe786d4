// A Session runs the view with no terminal.

test "the arrows move through the index" {
  var app = App { lines: ["cats, 3", "dogs, 5"] }, session = ui.Session.new((80, 24))
  session.send_keys("\x1b[B")
  frame = session.render((edit provider) => with ui.View = edit provider { show(edit app) })
  expect frame.text().contains("cats, 3") and ui.highlighted_text(frame).contains("dogs, 5")
}
