// A Session runs the view with no terminal.

test "the chart fills the terminal" {
  var app = App.new(1), session = ui.Session.new((80, 24))
  text = session.render((edit provider) => with ui.View = edit provider { show(edit app) }).text()
  expect text.contains("░░") and text.contains("^^") and text.contains("quit")
}
