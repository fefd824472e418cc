// A Session runs the view with no terminal.

test "the screen lists the sounds" {
  var app = App {}, session = ui.Session.new((80, 24))
  frame = session.render((edit provider) => with ui.View = edit provider { show(edit app) })
  expect frame.text().contains("ie pie") and frame.text().contains("zh Asia")
}
