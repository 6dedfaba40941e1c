// The symbol and color of a source, which are the same in each panel. The symbols differ enough to
// be read with no color.
import extra/tui { Color, Style }
import ./bench { Status }
import ./catalog { Kind }

pub table Mark | symbol: Str | color: Color   | meaning: Str {
  observed     | "✓"         | :numbered(242) | "on an earlier plate"
  target       | "·"         | :numbered(110) | "target"
  star         | "*"         | :numbered(178) | "alignment star"
  slit         | "▮"         | :numbered(41)  | "slit"
  star_box     | "⊠"         | :numbered(220) | "star's box"
  pinned       | "◆"         | :numbered(207) | "pinned"
  broken_pin   | "!"         | :numbered(196) | "pin not held"
}

pub fn Mark.of(kind: Kind, status: Status) -> Mark {
  match status {
    :chosen(_) => if kind is :star { :star_box } else { :slit }
    :pinned(_) => :pinned
    :broken_pin(_) => :broken_pin
    :observed(_) => :observed
    :blocked(_) | :passed_over(_) => if kind is :star { :star } else { :target }
  }
}

pub fn Mark.style(self) -> Style { Style { color: @color } }
