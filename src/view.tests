import extra/tui { Frame }
import ./catalog { Catalog }

const field = """
  name,ra,dec,priority,kind
  a,150,0,5,
  s1,150,0.01,,star
  """

fn frame_after(keys: Str) -> Frame {
  var state = App.new(Catalog.parse(field)), session = ui.Session.new((80, 24))
  session.send_keys(keys)
  session.render((edit provider) => with ui.View = edit provider { show(edit state) })
}

test "j and k move the selection, which stops at the ends" {
  expect ui.highlighted_text(frame_after("k")).contains("a 5")
  expect ui.highlighted_text(frame_after("jjj")).contains("s1 star")
}
