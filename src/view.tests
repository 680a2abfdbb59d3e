// A Session runs the view with no terminal.
import ./helpers { road }

test "the table lists each row with its feeder and its part" {
  var app = App { network: road() }, session = ui.Session.new((80, 24))
  frame = session.render((edit provider) => with ui.View = edit provider { show(edit app) })
  expect frame.text().lines()[2].words().list() == ["T1", "OLT", "10/90"]
}
