// Where a job's crates belong, and the ones that are already aboard. Places are in centimeters from
// the middle of the deck, so they ride with the barge.
import ./landing { Leeway, Mark, Reading, crate_height_cm, crate_width_cm }

const stacking_leeway = 50

// A crate's place in the plan: in the pile whose mark on the deck is at `x`, on top of `tier`
// others.
pub data Slot { x: Int = 0, tier: Size = 0 }

// A crate that's aboard, with what the judge saw as it landed, and when that was.
pub data Stowed { mark: Mark, reading: Reading, ticks: Size }

pub fn Stowed.x(self) -> Int { @mark.x + @reading.offset }

// Whether a crate with the middle of its base here is on or in this one. It goes by the judge's
// centimeters, so that rounding can't turn a landing on the top into a hit.
pub fn Stowed.is_hit_at(self, x: Int, height: Int) -> Bool {
  (x - @x()).abs() < crate_width_cm and -crate_height_cm < height - @mark.level() <= crate_height_cm
}

// The mark for the crate that follows those aboard. Piles are built one at a time, so a crate that
// isn't for the deck goes on the one before it.
pub fn next_mark(slots: [Slot], deck_leeway: Leeway, aboard: [Stowed]) -> Mark {
  slot = slots[aboard.size]
  if slot.tier == 0 { return Mark { x: slot.x, leeway: deck_leeway } }
  Mark { x: aboard[aboard.size - 1].x(), tier: slot.tier, leeway: stacking_leeway }
}
