// Where everything that's solid is, in meters. The judge and the picture both go by these boxes.
import math { tau }
import ./cargo { Slot, Stowed, is_sound_plan }
import ./crane { Point }
import ./landing { Accident, Leeway, crate_height_cm, crate_width_cm, deck_reach }

pub const crate_width = F64(crate_width_cm) / 100.0
pub const crate_height = F64(crate_height_cm) / 100.0

const container_width = 2.4
pub const container_height = 2.0

const drift_period = 26.0
const swell_period = 5.0

const deck_height = 1.2
const deck_half_width = F64(deck_reach) / 100.0

pub data Box { left: F64, right: F64, bottom: F64, top: F64 }

pub fn Box.around(middle: Point, width: F64, height: F64) -> Box {
  Box {
    left: middle.x - width / 2.0,
    right: middle.x + width / 2.0,
    bottom: middle.y - height / 2.0,
    top: middle.y + height / 2.0,
  }
}

pub fn Box.width(self) -> F64 { @right - @left }

pub fn Box.height(self) -> F64 { @top - @bottom }

pub fn Box.overlaps(self, other: Box) -> Bool {
  @left < other.right and other.left < @right and @bottom < other.top and other.bottom < @top
}

// The quay runs inland, and down, further than a crate can go.
pub const quay = Box { left: -1000.0, right: 12.0, bottom: -1000.0, top: 2.0 }

pub fn crate_at(middle: Point) -> Box { Box.around(middle, crate_width, crate_height) }

// The barge's parts are placed from `deck`, which is the middle of the open deck.
pub fn hull(deck: Point) -> Box {
  Box {
    left: deck.x - deck_half_width,
    right: cabin(deck).right + 0.4,
    bottom: deck.y - 1.8,
    top: deck.y,
  }
}

pub fn cabin(deck: Point) -> Box {
  left = deck.x + deck_half_width
  Box { left, right: left + 2.0, bottom: deck.y, top: deck.y + 2.2 }
}

// A stack on the barge moves with it, and its x is measured from the middle of the deck.
pub data Stack { x: F64, containers: Int, is_on_barge: Bool = false }

pub fn Stack.box(self, deck: Point) -> Box {
  (x, bottom) = if @is_on_barge { (deck.x + @x, deck.y) } else { (@x, quay.top) }
  Box {
    left: x - container_width / 2.0,
    right: x + container_width / 2.0,
    bottom,
    top: bottom + F64(@containers) * container_height,
  }
}

// The point that's this many centimeters to the right of the middle of the deck, and above it.
pub fn on_barge(deck: Point, x: Int, height: Int) -> Point {
  Point { x: deck.x + F64(x) / 100.0, y: deck.y + F64(height) / 100.0 }
}

pub fn stowed_box(crate: Stowed, deck: Point) -> Box {
  crate_at(on_barge(deck, crate.x(), crate.mark.level() + crate_height_cm / 2))
}

// Whether a cable from `pivot` down to `load` passes through the top of the box.
pub fn is_snagged_on(box: Box, pivot: Point, load: Point) -> Bool {
  if load.y >= box.top { return false }
  x = pivot.x + (load.x - pivot.x) * (pivot.y - box.top) / (pivot.y - load.y)
  box.left < x < box.right
}

// The barge drifts up to `drift` to each side of `berth`, and rises and falls by `swell`. It has
// a slot for each crate, in the order that they're loaded, and `leeway` is for the marks on its
// deck.
pub data Harbor {
  berth: F64,
  leeway: Leeway,
  slots: List<Slot> = [Slot {}],
  stacks: List<Stack> = [],
  drift: F64 = 0.0,
  swell: F64 = 0.0,
} where not slots.is_empty() and is_sound_plan(slots, leeway)

pub fn Harbor.deck(self, seconds: F64) -> Point {
  Point {
    x: @berth + @drift * (tau * seconds / drift_period).sin(),
    y: deck_height + @swell * (tau * seconds / swell_period).sin(),
  }
}

// Whether a crate whose middle is at `load` reaches into the box. It's 2 m wide and 1.6 m tall.
spec fn reaches_into(load: Point, box: Box) -> Bool {
  load.x + 1.0 > box.left
    and load.x - 1.0 < box.right
    and load.y + 0.8 > box.bottom
    and load.y - 0.8 < box.top
}

// Whether it would be true to tell the player this. The harbor has no part in throwing a crate,
// and doesn't know what's aboard.
pub spec fn has_happened(
  accident: Accident,
  harbor: Harbor,
  pivot: Point,
  load: Point,
  seconds: F64,
) -> Bool {
  deck = harbor.deck(seconds)
  match accident {
    :hit_quay => reaches_into(load, quay)
    :hit_hull => reaches_into(load, hull(deck))
    :hit_cabin => reaches_into(load, cabin(deck))
    :hit_stack => any stack in harbor.stacks { reaches_into(load, stack.box(deck)) }
    :snagged => any stack in harbor.stacks { is_snagged_on(stack.box(deck), pivot, load) }
    :hit_water => load.y - 0.8 <= 0.0
    :thrown | :hit_cargo | :snagged_cargo => false
  }
}

// What a crate that hangs from `pivot` to `load` has run into, if anything. The open deck counts as
// hull here, since it's for the judge to tell a touchdown from a crash.
pub fn Harbor.collision(self, pivot: Point, load: Point, seconds: F64) -> Accident? {
  claim if result is some(cause) { has_happened(cause, self, pivot, load, seconds) }
  claim every cause: Accident {
    if result is none { not has_happened(cause, self, pivot, load, seconds) }
  }

  crate = crate_at(load)
  deck = @deck(seconds)
  if @stacks.any(stack => crate.overlaps(stack.box(deck))) { return :hit_stack }
  if @stacks.any(stack => is_snagged_on(stack.box(deck), pivot, load)) { return :snagged }
  if crate.overlaps(quay) { return :hit_quay }
  if crate.overlaps(cabin(deck)) { return :hit_cabin }
  if crate.overlaps(hull(deck)) { return :hit_hull }
  if crate.bottom <= 0.0 { :hit_water } else { none }
}

test "the cable can snag on a stack that the crate is clear of" {
  harbor = Harbor { berth: 22.0, leeway: 100, stacks: [Stack { x: 9.0, containers: 3 }] }
  load = Point { x: 6.5, y: 3.0 }
  expect harbor.collision(Point { x: 10.0, y: 13.5 }, load, 0.0) == :snagged
  expect harbor.collision(Point { x: 9.0, y: 13.5 }, load, 0.0) is none
}
