// A Session runs the view with no terminal.

test "the screen shows the field's number, its hedges and its trees" {
  var app = App.new(7), session = ui.Session.new((80, 24))
  text = session.render((edit provider) => with ui.View = edit provider { show(edit app) }).text()
  expect text.contains("Field 7") and text.contains("##") and text.contains("♣♣♣♣♣")
}
