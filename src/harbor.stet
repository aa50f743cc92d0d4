// Where everything that's solid is, in meters. The picture and the search for an accident both go
// by these boxes, except that a crate aboard is hit by the judge's centimeters.
import math { tau }
import ./cargo { Slot, Stowed, is_sound_plan }
import ./crane { Point }
import ./landing { Leeway, crate_height_cm, crate_width_cm, deck_reach }

pub const crate_width = F64(crate_width_cm) / 100.0
pub const crate_height = F64(crate_height_cm) / 100.0

const container_width = 2.4
pub const container_height = 2.0

const drift_period = 26.0
const swell_period = 5.0

const deck_height = 1.2
const deck_half_width = F64(deck_reach) / 100.0

pub data Box { left: F64, right: F64, bottom: F64, top: F64 }

pub fn Box.around(middle: Point, width: F64, height: F64) -> Box {
  Box {
    left: middle.x - width / 2.0,
    right: middle.x + width / 2.0,
    bottom: middle.y - height / 2.0,
    top: middle.y + height / 2.0,
  }
}

pub fn Box.width(self) -> F64 { @right - @left }

pub fn Box.height(self) -> F64 { @top - @bottom }

pub fn Box.overlaps(self, other: Box) -> Bool {
  @left < other.right and other.left < @right and @bottom < other.top and other.bottom < @top
}

// The quay runs inland, and down, further than a crate can go.
pub const quay = Box { left: -1000.0, right: 12.0, bottom: -1000.0, top: 2.0 }

pub fn crate_at(middle: Point) -> Box { Box.around(middle, crate_width, crate_height) }

// The barge's parts are placed from `deck`, which is the middle of the open deck.
pub fn hull(deck: Point) -> Box {
  Box {
    left: deck.x - deck_half_width,
    right: cabin(deck).right + 0.4,
    bottom: deck.y - 1.8,
    top: deck.y,
  }
}

pub fn cabin(deck: Point) -> Box {
  left = deck.x + deck_half_width
  Box { left, right: left + 2.0, bottom: deck.y, top: deck.y + 2.2 }
}

// A stack on the barge moves with it, and its x is measured from the middle of the deck.
pub data Stack { x: F64, containers: Int, is_on_barge: Bool = false }

pub fn Stack.box(self, deck: Point) -> Box {
  (x, bottom) = if @is_on_barge { (deck.x + @x, deck.y) } else { (@x, quay.top) }
  Box {
    left: x - container_width / 2.0,
    right: x + container_width / 2.0,
    bottom,
    top: bottom + F64(@containers) * container_height,
  }
}

// The point that's this many centimeters to the right of the middle of the deck, and above it.
pub fn on_barge(deck: Point, x: Int, height: Int) -> Point {
  Point { x: deck.x + F64(x) / 100.0, y: deck.y + F64(height) / 100.0 }
}

// Where the middle of a crate's base is, as seen from the middle of the deck.
pub fn base_from(deck: Point, load: Point) -> Point {
  Point { x: load.x - deck.x, y: load.y - crate_height / 2.0 - deck.y }
}

// A height is rounded up to whole centimeters, so that it's 0 only when the crate is down.
pub fn rounded_up(meters: F64) -> Int {
  claim (result <= 0) == (meters <= 0.0)

  // Even the least height is still above zero in centimeters, and so rounds up to one.
  prove if meters > 1000.0 { meters * 100.0 >= 1.0 }
  prove if 0.0 < meters <= 1000.0 { meters * 100.0 > 0.0 }
  prove if meters * 100.0 > 0.0 { (meters * 100.0).ceil().round() >= 1.0 }

  whole((meters * 100.0).ceil())
}

pub fn whole(centimeters: F64) -> Int {
  centimeters.round().to_int() else panic("the crate has left the harbor")
}

// The box that a cable can snag on.
pub fn stowed_box(crate: Stowed, deck: Point) -> Box {
  crate_at(on_barge(deck, crate.x(), crate.mark.level() + crate_height_cm / 2))
}

// The barge drifts up to `drift` to each side of `berth`, and rises and falls by `swell`. It has
// a slot for each crate, in the order that they're loaded, and `leeway` is for the marks on its
// deck.
pub data Harbor {
  berth: F64,
  leeway: Leeway,
  slots: List<Slot> = [Slot {}],
  stacks: List<Stack> = [],
  drift: F64 = 0.0,
  swell: F64 = 0.0,
} where not slots.is_empty() and is_sound_plan(slots, leeway)

pub fn Harbor.deck(self, seconds: F64) -> Point {
  Point {
    x: @berth + @drift * (tau * seconds / drift_period).sin(),
    y: deck_height + @swell * (tau * seconds / swell_period).sin(),
  }
}
