// What a job is worth.
import ./cargo { Stowed }
import ./landing { max_sink, max_slide }
import ./lift { Lift }
import ./swing { ticks_per_second }

const points_for_finishing = 100
const points_for_two_stars = 550
const points_for_three_stars = 750

// The bonuses for a finished job.
pub data Score { aim: Int, touch: Int, time: Int }

pub fn Score.total(self) -> Int { points_for_finishing + @aim + @touch + @time }

// Each bonus is the share of its limit that was left unused. Aim and touch are averaged over the
// crates aboard, and rounded down.
pub fn score(lift: Lift) -> Score? {
  claim (result is not none)
    == (lift.outcome == some(:landed) and lift.earlier.size + 1 == lift.job.crate_count())
  claim if result is some(earned) { 100 <= earned.total() <= 1000 }

  if not lift.is_job_done() { return none }
  aboard = lift.aboard()
  Score {
    aim: aboard.sum(crate => aim_bonus(crate)) / aboard.size,
    touch: aboard.sum(crate => touch_bonus(crate)) / aboard.size,
    time: share(300, lift.ticks_left(), lift.job.seconds * ticks_per_second),
  }
}

fn aim_bonus(crate: Stowed) -> Int {
  share(300, crate.mark.leeway - crate.reading.offset.abs(), crate.mark.leeway)
}

fn touch_bonus(crate: Stowed) -> Int {
  share(150, max_sink - max(crate.reading.sink, 0), max_sink)
    + share(150, max_slide - crate.reading.slide.abs(), max_slide)
}

fn share(points: Size, part: Int, whole: Int) -> Int {
  require 0 <= part <= whole, whole > 0
  claim 0 <= result <= points

  points * part / whole
}

pub fn stars(total: Int) -> Str {
  if total >= points_for_three_stars {
    "★★★"
  } else if total >= points_for_two_stars {
    "★★☆"
  } else {
    "★☆☆"
  }
}
