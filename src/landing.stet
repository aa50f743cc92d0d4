// The judge, who decides whether a lift is over, and how it ended.

// The judge works in whole centimeters, as the instruments do, so the two never disagree.
pub const max_sink = 100
pub const max_slide = 50

// The open deck reaches this far on each side of the mark.
pub const deck_reach = 450

// How far the middle of the crate may be from the middle of the mark.
pub type Leeway = Int where 0 < it <= deck_reach

// Where the crate is and how it's moving, relative to the barge, in centimeters and seconds.
pub data Reading {
  height: Int,  // of its base above the deck
  offset: Int,  // from the mark, to the right
  sink: Int,    // its speed toward the deck
  slide: Int,   // its speed along the deck, to the right
}

pub fn Reading.is_on_mark(self, leeway: Leeway) -> Bool { -leeway <= @offset <= leeway }

pub fn Reading.is_gentle(self) -> Bool { @sink <= max_sink }

pub fn Reading.is_steady(self) -> Bool { -max_slide <= @slide <= max_slide }

// The ways to lose the crate before it reaches the deck.
pub type Accident = hit_quay | hit_hull | hit_cabin | hit_stack | hit_water | snagged | thrown

// A bad landing may have several faults at once.
pub data Faults { is_off_mark: Bool, is_too_hard: Bool, is_too_sideways: Bool }

pub type Outcome = landed | bad_landing(Faults) | accident(Accident) | out_of_time

pub spec fn is_soft_touchdown_on_mark(reading: Reading, leeway: Int) -> Bool {
  reading.height <= 0
    and -leeway <= reading.offset <= leeway
    and reading.sink <= 100
    and -50 <= reading.slide <= 50
}

pub spec fn is_on_open_deck(reading: Reading) -> Bool {
  reading.height <= 0 and -450 <= reading.offset <= 450
}

pub spec fn is_fair_blame(faults: Faults, reading: Reading, leeway: Int) -> Bool {
  reading.height <= 0
    and faults.is_off_mark == (reading.offset < -leeway or reading.offset > leeway)
    and faults.is_too_hard == (reading.sink > 100)
    and faults.is_too_sideways == (reading.slide < -50 or reading.slide > 50)
    and (faults.is_off_mark or faults.is_too_hard or faults.is_too_sideways)
}

// Returns none while the lift goes on.
pub fn judge(reading: Reading, leeway: Leeway, accident: Accident?, is_time_up: Bool) -> Outcome? {
  // A soft touchdown on the mark counts, whatever else happens in that instant. Nothing else does.
  claim (result == some(:landed)) == is_soft_touchdown_on_mark(reading, leeway)

  // Meeting the open deck is always judged as a landing, good or bad, and nothing else is.
  claim (result is some(:landed | :bad_landing(_))) == is_on_open_deck(reading)

  // A failure is blamed on what really happened, and a bad landing on each of its faults.
  claim if result is some(:bad_landing(faults)) { is_fair_blame(faults, reading, leeway) }

  claim if result is some(:accident(blamed)) { accident == some(blamed) }
  claim if result is some(:out_of_time) { is_time_up }

  // Nobody plays on after an accident or the bell, or with the crate sunk into the deck.
  claim if result is none {
    accident is none and not is_time_up and (reading.height > 0 or reading.offset.abs() > 450)
  }

  if reading.height <= 0 and -deck_reach <= reading.offset <= deck_reach {
    return judge_touchdown(reading, leeway)
  }

  if accident is some(cause) { return :accident(cause) }
  if is_time_up { :out_of_time } else { none }
}

fn judge_touchdown(reading: Reading, leeway: Leeway) -> Outcome {
  if reading.is_on_mark(leeway) and reading.is_gentle() and reading.is_steady() { return :landed }
  :bad_landing(Faults {
    is_off_mark: not reading.is_on_mark(leeway),
    is_too_hard: not reading.is_gentle(),
    is_too_sideways: not reading.is_steady(),
  })
}
