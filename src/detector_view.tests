import system { FakeDisk }
import ./catalog_csv
import ./projection
import ./samples { app_for, field }

with Fs, Disk, FileInfo, FileControl = FakeDisk.new()

fn drawn(state: App) -> Frame {
  var frame = Frame.new((12, 16))
  draw(edit frame, state)
  frame
}

test "each stripe is at its slit's height, beside its mark" {
  var state = app_for(field)
  state.toggle_pin()
  expect drawn(state).text().lines()[5..11].map(line => line.trim_end()) == [
    "▸◆▀▀▀▀▀▀▀▀▀▀",
    " ⊠▄▄▄▄▄▄▄▄▄▄",
    "  ▄▄▄▄▄▄▄▄▄▄",
    "",
    " ⊠▀▀▀▀▀▀▀▀▀▀",
    " ⊠▄▄▄▄▄▄▄▄▄",
  ]
}

test "a stripe runs from blue to red, and is dim where it isn't needed" {
  source = catalog_csv.parse(field).sources[0]
  slit = optics.cut(Instrument {}, source, projection.Offset { x: 0, y: 0 })
  expect color_at(Instrument {}, slit, 0, 100) is none
  expect color_at(Instrument {}, slit, 10, 100) is some(:rgb(_, _, blue)) and blue < 100
  expect color_at(Instrument {}, slit, 20, 100) is some(:rgb(_, _, bright)) and bright > 200
  expect color_at(Instrument {}, slit, 85, 100) is some(:rgb(red, _, little)) and red > 200 > little
}
