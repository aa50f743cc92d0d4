// Where everything that's solid is, in meters. The judge and the picture both go by these boxes.
import ./crane { Point }
import ./landing { Accident, Leeway, deck_reach }

pub const crate_width = 2.0
pub const crate_height = 1.6

const deck_height = 1.2
const deck_half_width = F64(deck_reach) / 100.0

pub data Box { left: F64, right: F64, bottom: F64, top: F64 }

pub fn Box.around(middle: Point, width: F64, height: F64) -> Box {
  Box {
    left: middle.x - width / 2.0,
    right: middle.x + width / 2.0,
    bottom: middle.y - height / 2.0,
    top: middle.y + height / 2.0,
  }
}

pub fn Box.width(self) -> F64 { @right - @left }

pub fn Box.height(self) -> F64 { @top - @bottom }

pub fn Box.overlaps(self, other: Box) -> Bool {
  @left < other.right and other.left < @right and @bottom < other.top and other.bottom < @top
}

// The quay runs inland, and down, further than a crate can go.
pub const quay = Box { left: -1000.0, right: 12.0, bottom: -1000.0, top: 2.0 }

pub fn crate_at(middle: Point) -> Box { Box.around(middle, crate_width, crate_height) }

// The barge's parts are placed from its mark, which is the middle of the open deck.
pub fn hull(mark: Point) -> Box {
  Box {
    left: mark.x - deck_half_width,
    right: cabin(mark).right + 0.4,
    bottom: mark.y - 1.8,
    top: mark.y,
  }
}

pub fn cabin(mark: Point) -> Box {
  left = mark.x + deck_half_width
  Box { left, right: left + 2.0, bottom: mark.y, top: mark.y + 2.2 }
}

// `berth` is the x of the barge's mark.
pub data Harbor { berth: F64, leeway: Leeway }

pub fn Harbor.mark(self) -> Point { Point { x: @berth, y: deck_height } }

// What a crate with its middle at `load` has run into, if anything. The open deck counts as hull
// here, since it's for the judge to tell a touchdown from a crash.
pub fn Harbor.collision(self, load: Point) -> Accident? {
  crate = crate_at(load)
  mark = @mark()
  if crate.overlaps(quay) { return :hit_quay }
  if crate.overlaps(cabin(mark)) { return :hit_cabin }
  if crate.overlaps(hull(mark)) { return :hit_hull }
  if crate.bottom <= 0.0 { :hit_water } else { none }
}
