// A Session runs the view with no terminal.

// Returns the text on the screen after these keys are typed.
fn screen_after(keys: Str) -> Text {
  var app = App.new(), session = ui.Session.new((80, 24))
  session.send_keys(keys)
  frame = session.render((edit provider) => with ui.View = edit provider { show(edit app) })
  frame.text()
}

test "the airfields are listed for each plane" {
  expect screen_after("").contains("g Galleon        37       940  fuel lit")
  expect screen_after("").contains("f Frigate       can't land")
  expect screen_after("\x1b[C").contains("f Frigate        36       380")
}
