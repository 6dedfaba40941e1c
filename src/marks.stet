// The symbol and color of a source, which are the same in each panel. The symbols differ enough to
// be read with no color.
import extra/tui { Color, Style }
import ./bench { Bench }
import ./catalog { Catalog, Source }

// The pictures bring their own background, so that they read the same on a light terminal.
pub const night: Color = :numbered(232)

pub table Mark | symbol: Str | color: Color   | meaning: Str {
  observed     | "✓"         | :numbered(242) | "on an earlier plate"
  target       | "·"         | :numbered(110) | "target"
  prized       | "•"         | :numbered(153) | "target in the top quarter"
  star         | "*"         | :numbered(178) | "alignment star"
  slit         | "▮"         | :numbered(41)  | "slit"
  star_box     | "⊠"         | :numbered(220) | "star's box"
  pinned       | "◆"         | :numbered(207) | "pinned"
  broken_pin   | "!"         | :numbered(196) | "pin not held"
}

pub fn Mark.of(work: Bench, index: Size) -> Mark {
  source = work.catalog.sources[index]
  match work.status(index) {
    :chosen(_) => if source.kind is :star { :star_box } else { :slit }
    :pinned(_) => :pinned
    :broken_pin(_) => :broken_pin
    :observed(_) => :observed
    :blocked(_) | :passed_over(_) => Mark.without_slit(work.catalog, source)
  }
}

pub fn Mark.without_slit(sources: Catalog, source: Source) -> Mark {
  if source.kind is :star { return :star }

  // A star's priority is 0, so none of them outranks a target.
  upper_quartile = sources.sources[sources.by_priority[(sources.target_count - 1) / 4]].priority
  if source.priority >= upper_quartile { :prized } else { :target }
}

pub fn Mark.style(self) -> Style { Style { color: @color } }
