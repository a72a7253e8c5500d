// A Session runs the view with no terminal.

test "the screen shows the time and the keys" {
  var session = ui.Session.new((40, 10))
  frame =
    session.render((edit provider) => with ui.View = edit provider { show(Moment.epoch() + 90m) })
  expect frame.text().contains("01:30:00 UTC") and frame.text().contains("quit")
}
