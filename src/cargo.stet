// Where a job's crates belong, and the ones that are already aboard. Places are in centimeters from
// the middle of the deck, so they ride with the barge.
import ./landing {
  Leeway, Mark, Reading, crate_height_cm, crate_width_cm, is_soft_touchdown_on_mark,
}

const stacking_leeway = 50

// A crate's place in the plan: in the pile whose mark on the deck is at `x`, on top of `tier`
// others.
pub data Slot { x: Int = 0, tier: Size = 0 }

// How far from `x` its crate can end up, if the whole pile leans one way.
fn Slot.play(self, deck_leeway: Leeway) -> Int { deck_leeway + @tier * stacking_leeway }

// Whether the piles are built one at a time, and no crate can end up on or over a later mark.
pub fn is_sound_plan(slots: [Slot], deck_leeway: Leeway) -> Bool {
  every place, slot in slots {
    (slot.tier == 0 or place > 0 and slots[place - 1] == Slot { ..slot, tier: slot.tier - 1 })
      and every before in 0..place { leaves_room(slots[before], slot, deck_leeway) }
  }
}

fn leaves_room(earlier: Slot, later: Slot, deck_leeway: Leeway) -> Bool {
  room = (earlier.x - later.x).abs() - earlier.play(deck_leeway) - later.play(deck_leeway)
  earlier.tier < later.tier or room >= crate_width_cm
}

// A crate that's aboard, with what the judge saw as it landed, and when that was.
pub data Stowed { mark: Mark, reading: Reading, ticks: Size }

pub fn Stowed.x(self) -> Int { @mark.x + @reading.offset }

// The mark for the crate that follows those aboard. Piles are built one at a time, so a crate that
// isn't for the deck goes on the one before it.
pub fn next_mark(slots: [Slot], deck_leeway: Leeway, aboard: [Stowed]) -> Mark {
  slot = slots[aboard.size]
  if slot.tier == 0 { return Mark { x: slot.x, leeway: deck_leeway } }
  (bottom, top) = (aboard[aboard.size - slot.tier], aboard[aboard.size - 1])
  Mark { x: top.x(), tier: slot.tier, leeway: stacking_leeway, lean: top.x() - bottom.x() }
}

// Whether this is the mark for the crate at `place` in the plan. One on a crate is centered where
// that crate landed, and allows 50 cm. That limits how far it can be from its slot, which is what
// keeps the piles apart. Its lean is from where the pile's bottom crate landed.
pub spec fn is_mark_for(
  mark: Mark,
  place: Int,
  slots: [Slot],
  deck_leeway: Int,
  aboard: [Stowed],
) -> Bool {
  slot = slots.get(place) else return false
  if mark.tier != slot.tier
      or (mark.x - slot.x).abs() + mark.leeway > deck_leeway + 50 * slot.tier {
    return false
  }

  if slot.tier == 0 { return mark.x == slot.x and mark.leeway == deck_leeway }
  below = aboard.get(place - 1) else return false
  bottom = aboard.get(place - mark.tier) else return false
  mark.x == below.mark.x + below.reading.offset
    and mark.tier == below.mark.tier + 1
    and mark.leeway == 50
    and bottom.mark.tier == 0
    and mark.lean == mark.x - bottom.mark.x - bottom.reading.offset
}

// Whether each crate landed softly on its own mark.
pub spec fn follows_plan(aboard: [Stowed], slots: [Slot], deck_leeway: Int) -> Bool {
  every place, crate in aboard {
    is_mark_for(crate.mark, place, slots, deck_leeway, aboard)
      and is_soft_touchdown_on_mark(crate.reading, crate.mark)
  }
}

pub spec fn has_no_overlap(aboard: [Stowed]) -> Bool {
  every place, crate in aboard {
    every before in 0..place {
      other = aboard[before]
      gap = crate.mark.x + crate.reading.offset - other.mark.x - other.reading.offset
      crate.mark.tier != other.mark.tier or gap.abs() >= 200
    }
  }
}

// Whether each crate is within 60 cm of its pile's bottom one, which stands on the deck.
pub spec fn stands_upright(aboard: [Stowed]) -> Bool {
  every place, crate in aboard {
    aboard.get(place - crate.mark.tier) is some(bottom)
      and bottom.mark.tier == 0
      and (crate.mark.x + crate.reading.offset - bottom.mark.x - bottom.reading.offset).abs() <= 60
  }
}

// Whether every crate that was aboard still is, just as it was.
pub spec fn keeps_cargo(before: [Stowed], after: [Stowed]) -> Bool {
  before.size <= after.size and after[..before.size] == before
}

test "a plan is refused if a crate could end up on a later mark, or has nothing to stand on" {
  pile: List<Slot> = [Slot {}, Slot { tier: 1 }]
  expect is_sound_plan(pile + [Slot { x: 330 }], 40)
  expect not is_sound_plan(pile + [Slot { x: 329 }], 40)
  expect not is_sound_plan(pile + [Slot { x: 400, tier: 1 }], 40)
}
