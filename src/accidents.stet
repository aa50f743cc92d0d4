// The whole search for an accident. The judge looks for a touchdown first, so the open deck counts
// as hull here, and the top of the marked crate as a hit.
import ./cargo { Stowed }
import ./crane { Crane, Point }
import ./harbor {
  Box, Harbor, base_from, cabin, crate_at, hull, quay, rounded_up, stowed_box, whole,
}
import ./landing { Accident, crate_height_cm, crate_width_cm }

// The crate slips its sling at 60 degrees, well before a real cable would go slack.
const min_cosine = 0.5

pub fn accident(harbor: Harbor, aboard: [Stowed], crane: Crane, seconds: F64) -> Accident? {
  if crane.swing.cosine() < min_cosine { return :thrown }
  collision(harbor, aboard, crane.pivot(), crane.load(), seconds)
}

// What a crate that hangs from `pivot` to `load` has run into, if anything.
pub fn collision(
  harbor: Harbor,
  aboard: [Stowed],
  pivot: Point,
  load: Point,
  seconds: F64,
) -> Accident? {
  claim if result is some(cause) { has_happened(cause, harbor, aboard, pivot, load, seconds) }
  claim every cause: Accident {
    if result is none {
      not has_happened(cause, harbor, aboard, pivot, load, seconds)
    }
  }

  // A hit on a crate aboard is named ahead of anything else.
  claim (result == some(:hit_cargo))
    == has_happened(:hit_cargo, harbor, aboard, pivot, load, seconds)

  (crate, deck) = (crate_at(load), harbor.deck(seconds))
  base = base_from(deck, load)
  (x, height) = (whole(base.x * 100.0), rounded_up(base.y))
  if aboard.any(stowed => is_hit_at(stowed, x, height)) { return :hit_cargo }
  if aboard.any(stowed => is_snagged_on(stowed_box(stowed, deck), pivot, load)) {
    return :snagged_cargo
  }

  if harbor.stacks.any(stack => crate.overlaps(stack.box(deck))) { return :hit_stack }
  if harbor.stacks.any(stack => is_snagged_on(stack.box(deck), pivot, load)) { return :snagged }
  if crate.overlaps(quay) { return :hit_quay }
  if crate.overlaps(cabin(deck)) { return :hit_cabin }
  if crate.overlaps(hull(deck)) { return :hit_hull }
  if crate.bottom <= 0.0 { :hit_water } else { none }
}

// Whether a crate with the middle of its base here is on or in one that's aboard. This goes by the
// judge's centimeters and not by a box, so that rounding can't turn a landing on the top into a
// hit.
fn is_hit_at(stowed: Stowed, x: Int, height: Int) -> Bool {
  (x - stowed.x()).abs() < crate_width_cm
    and -crate_height_cm < height - stowed.mark.level() <= crate_height_cm
}

// Whether a cable from `pivot` down to `load` passes through the top of the box.
fn is_snagged_on(box: Box, pivot: Point, load: Point) -> Bool {
  if load.y >= box.top { return false }
  x = pivot.x + (load.x - pivot.x) * (pivot.y - box.top) / (pivot.y - load.y)
  box.left < x < box.right
}

// Whether a crate whose middle is at `load` reaches into the box. It's 2 m wide and 1.6 m tall.
spec fn reaches_into(load: Point, box: Box) -> Bool {
  load.x + 1.0 > box.left
    and load.x - 1.0 < box.right
    and load.y + 0.8 > box.bottom
    and load.y - 0.8 < box.top
}

// Whether a crate with its base at `base` is on or in one that's aboard, to the centimeter.
spec fn touches(base: Point, crate: Stowed) -> Bool {
  (base.x * 100.0).round().to_int() is some(x)
    and (base.y * 100.0).ceil().round().to_int() is some(y)
    and -200 < x - crate.mark.x - crate.reading.offset < 200
    and -160 < y - 160 * crate.mark.tier <= 160
}

// Whether it would be true to tell the player that the crate ran into this. A throw isn't a
// collision.
pub spec fn has_happened(
  cause: Accident,
  harbor: Harbor,
  aboard: [Stowed],
  pivot: Point,
  load: Point,
  seconds: F64,
) -> Bool {
  deck = harbor.deck(seconds)
  base = Point { x: load.x - deck.x, y: load.y - 0.8 - deck.y }
  match cause {
    :hit_cargo => any crate in aboard { touches(base, crate) }
    :snagged_cargo => any crate in aboard { is_snagged_on(stowed_box(crate, deck), pivot, load) }
    :hit_quay => reaches_into(load, quay)
    :hit_hull => reaches_into(load, hull(deck))
    :hit_cabin => reaches_into(load, cabin(deck))
    :hit_stack => any stack in harbor.stacks { reaches_into(load, stack.box(deck)) }
    :snagged => any stack in harbor.stacks { is_snagged_on(stack.box(deck), pivot, load) }
    :hit_water => load.y - 0.8 <= 0.0
    :thrown => false
  }
}
