// Gusts come on a timetable, so a job is the same each time, and the player can be warned.
import math { pi }

const gust_seconds = 3.0
const warning_seconds = 2.0

// `strength` is the gust's peak acceleration of the crate, which is positive to the right.
pub data Gust { start: F64, strength: F64 }

pub fn Gust.is_blowing(self, seconds: F64) -> Bool { @start < seconds < @start + gust_seconds }

// The acceleration of the crate at this time. Between gusts, the air is still.
pub fn force(gusts: [Gust], seconds: F64) -> F64 {
  gust = gusts.first_where(each => each.is_blowing(seconds)) else return 0.0
  gust.strength * (pi * (seconds - gust.start) / gust_seconds).sin().powi(2)
}

// The gust that's blowing, or is about to.
pub fn forecast(gusts: [Gust], seconds: F64) -> Gust? {
  gusts.first_where(gust => gust.start - warning_seconds <= seconds < gust.start + gust_seconds)
}

test "a gust is announced, rises to its strength and dies away" {
  gust = Gust { start: 10.0, strength: -0.5 }
  expect forecast([gust], 7.9) is none and forecast([gust], 8.0) == gust
  expect force([gust], 10.0) == 0.0 and force([gust], 11.5) == -0.5 and force([gust], 13.0) == 0.0
  expect forecast([gust], 13.0) is none
}
