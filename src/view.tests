// A Session runs the view with no terminal.

const up = "\x1b[A"

fn render(edit app: App, keys: Str) -> tui.Frame {
  var session = ui.Session.new((80, 24))
  session.send_keys(keys)
  session.render((edit provider) => with ui.View = edit provider { show(edit app) })
}

test "an empty editor shows an example and the keys" {
  var app = App.new("")
  screen = render(edit app, "").text()
  expect screen.contains(example) and screen.contains("quit")
}

test "Enter starts a new line, and the arrows move between lines" {
  var app = App.new("")
  _ = render(edit app, "1 km\r2 min easy{up} hard")
  expect app.workout.text() == "1 km hard\n2 min easy"
}
