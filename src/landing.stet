// The judge, who decides whether a lift is over, and how it ended.

// The judge works in whole centimeters, as the instruments do, so the two never disagree.
pub const max_sink = 100
pub const max_slide = 50
pub const max_lean = 60

// The open deck reaches this far on each side of its middle.
pub const deck_reach = 450

pub const crate_width_cm = 200
pub const crate_height_cm = 160

// How far the middle of the crate may be from the middle of the mark.
pub type Leeway = Int where 0 < it <= deck_reach

// Where a crate belongs: `x` to the right of the middle of the deck, on top of `tier` other crates.
// Wherever a crate is on it, there's something below to stand on. On a pile, its center is `lean`
// to the right of the bottom crate's.
pub data Mark { x: Int = 0, tier: Size = 0, leeway: Leeway, lean: Int = 0 }
  where if tier == 0 {
    leeway - deck_reach <= x <= deck_reach - leeway
  } else {
    leeway < crate_width_cm
  }

pub fn Mark.is_on_crate(self) -> Bool { @tier > 0 }

// A pile's second crate is held to its leeway alone.
fn Mark.limits_lean(self) -> Bool { @tier >= 2 }

// How far it is above the deck.
pub fn Mark.level(self) -> Int { @tier * crate_height_cm }

// The least and the greatest offset that's on the mark. It's cut short where the pile would lean
// too far, so that a soft touchdown anywhere on it counts.
pub fn Mark.ends(self) -> (Int, Int) {
  if not @limits_lean() { return (-@leeway, @leeway) }
  (max(-@leeway, -max_lean - @lean), min(@leeway, max_lean - @lean))
}

// Where the crate is and how it's moving, relative to its mark, in centimeters and seconds.
pub data Reading {
  height: Int,             // of its base above the mark
  offset: Int,             // from the mark, to the right
  sink: Int,               // its speed toward the deck
  slide: Int,              // its speed along the deck, to the right
  was_above: Bool = true,  // whether it had any height a tick ago
}

pub fn Reading.is_on_mark(self, mark: Mark) -> Bool {
  (left, right) = mark.ends()
  left <= @offset <= right
}

// How far the crate is to the right of the bottom one in the mark's pile.
pub fn Reading.lean(self, mark: Mark) -> Int { mark.lean + @offset }

pub fn Reading.is_gentle(self) -> Bool { @sink <= max_sink }

pub fn Reading.is_steady(self) -> Bool { -max_slide <= @slide <= max_slide }

// The ways to lose the crate before it's set down.
pub type Accident =
  | hit_quay
  | hit_hull
  | hit_cabin
  | hit_stack
  | hit_water
  | hit_cargo
  | snagged
  | snagged_cargo
  | thrown

// A bad landing may have several faults at once. A crate that isn't on its mark `is_past_leeway`,
// or `would_lean` past the limit, or both.
pub data Faults {
  is_past_leeway: Bool,
  is_too_hard: Bool,
  is_too_sideways: Bool,
  belonged_on_crate: Bool = false,
  would_lean: Bool = false,
}

pub type Outcome = landed | bad_landing(Faults) | accident(Accident) | out_of_time

spec fn leans_too_far(reading: Reading, mark: Mark) -> Bool {
  mark.tier >= 2 and not (-60 <= mark.lean + reading.offset <= 60)
}

pub spec fn is_well_aimed(reading: Reading, mark: Mark) -> Bool {
  -mark.leeway <= reading.offset <= mark.leeway and not leans_too_far(reading, mark)
}

// Whether all three gauges would allow a landing.
pub spec fn is_within_limits(reading: Reading, mark: Mark) -> Bool {
  is_well_aimed(reading, mark) and reading.sink <= 100 and -50 <= reading.slide <= 50
}

pub spec fn is_soft_touchdown_on_mark(reading: Reading, mark: Mark) -> Bool {
  reading.height <= 0 and (mark.tier == 0 or reading.was_above) and is_within_limits(reading, mark)
}

spec fn is_on_open_deck(reading: Reading, mark: Mark) -> Bool {
  reading.height + 160 * mark.tier <= 0 and -450 <= mark.x + reading.offset <= 450
}

// Whether it has come down on any part of the crate that has the mark.
spec fn is_on_marked_crate(reading: Reading, mark: Mark) -> Bool {
  mark.tier > 0 and reading.was_above and reading.height <= 0 and -200 < reading.offset < 200
}

pub spec fn is_touchdown(reading: Reading, mark: Mark) -> Bool {
  is_on_open_deck(reading, mark) or is_on_marked_crate(reading, mark)
}

pub spec fn is_fair_blame(faults: Faults, reading: Reading, mark: Mark) -> Bool {
  reading.height <= 0
    and faults.is_past_leeway == (reading.offset < -mark.leeway or reading.offset > mark.leeway)
    and faults.is_too_hard == (reading.sink > 100)
    and faults.is_too_sideways == (reading.slide < -50 or reading.slide > 50)
    and faults.belonged_on_crate == (mark.tier > 0 and not is_on_marked_crate(reading, mark))
    and faults.would_lean == (is_on_marked_crate(reading, mark) and leans_too_far(reading, mark))
    and (faults.is_past_leeway
      or faults.is_too_hard
      or faults.is_too_sideways
      or faults.belonged_on_crate
      or faults.would_lean)
}

// Returns none while the lift goes on.
pub fn judge(reading: Reading, mark: Mark, accident: Accident?, is_time_up: Bool) -> Outcome? {
  // A soft touchdown on the mark counts, whatever else happens in that instant. Nothing else does.
  claim (result == some(:landed)) == is_soft_touchdown_on_mark(reading, mark)

  // Meeting the open deck, or the top of the marked crate, is always judged as a landing, good or
  // bad, and nothing else is.
  claim (result is some(:landed | :bad_landing(_))) == is_touchdown(reading, mark)

  // A failure is blamed on what really happened, and a bad landing on each of its faults.
  claim if result is some(:bad_landing(faults)) { is_fair_blame(faults, reading, mark) }

  claim if result is some(:accident(blamed)) { accident == some(blamed) }
  claim if result is some(:out_of_time) { is_time_up }

  // Nobody plays on after an accident or the bell, or with the crate sunk into the deck.
  claim if result is none {
    accident is none and not is_time_up and not is_on_open_deck(reading, mark)
  }

  is_on_top =
    reading.was_above and reading.height <= 0 and -crate_width_cm < reading.offset < crate_width_cm
  if mark.is_on_crate() and is_on_top {
    return judge_touchdown(reading, mark, belonged_on_crate: false)
  }

  if mark.level() + reading.height <= 0 and -deck_reach <= mark.x + reading.offset <= deck_reach {
    return judge_touchdown(reading, mark, belonged_on_crate: mark.is_on_crate())
  }

  if accident is some(cause) { return :accident(cause) }
  if is_time_up { :out_of_time } else { none }
}

fn judge_touchdown(reading: Reading, mark: Mark, belonged_on_crate: Bool) -> Outcome {
  is_good = reading.is_on_mark(mark) and reading.is_gentle() and reading.is_steady()
  if is_good and not belonged_on_crate { return :landed }
  :bad_landing(Faults {
    is_past_leeway: reading.offset.abs() > mark.leeway,
    is_too_hard: not reading.is_gentle(),
    is_too_sideways: not reading.is_steady(),
    belonged_on_crate,
    would_lean: mark.limits_lean()
      and not belonged_on_crate
      and reading.lean(mark).abs() > max_lean,
  })
}
