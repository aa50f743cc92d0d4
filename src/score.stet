// What a lift is worth.
import ./landing { max_sink, max_slide }
import ./lift { Lift }
import ./swing { ticks_per_second }

const points_for_landing = 100
const points_for_two_stars = 550
const points_for_three_stars = 750

// The bonuses for a landing.
pub data Score { aim: Int, touch: Int, time: Int }

pub fn Score.total(self) -> Int { points_for_landing + @aim + @touch + @time }

// Each bonus is the share of its limit that the landing left unused.
pub fn score(lift: Lift) -> Score? {
  claim (result is not none) == (lift.outcome == some(:landed))
  claim if result is some(earned) { 100 <= earned.total() <= 1000 }

  if lift.outcome is not some(:landed) { return none }
  reading = lift.reading
  leeway = lift.mark.leeway
  Score {
    aim: share(300, leeway - reading.offset.abs(), leeway),
    touch: share(150, max_sink - max(reading.sink, 0), max_sink)
      + share(150, max_slide - reading.slide.abs(), max_slide),
    time: share(300, lift.ticks_left(), lift.job.seconds * ticks_per_second),
  }
}

fn share(points: Size, part: Int, whole: Int) -> Int {
  require 0 <= part <= whole, whole > 0
  claim 0 <= result <= points

  points * part / whole
}

pub fn stars(total: Int) -> Str {
  if total >= points_for_three_stars {
    "★★★"
  } else if total >= points_for_two_stars {
    "★★☆"
  } else {
    "★☆☆"
  }
}
