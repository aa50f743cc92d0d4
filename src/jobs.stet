// The jobs, in the order that they're offered.
import ./backdrop { Sky }
import ./harbor { Harbor }

pub type Seconds = Int where 1 <= it <= 999

// The crate starts at rest, on `cable` meters of cable, below a trolley at `trolley_x`.
pub data Job {
  name: Text,
  brief: Text,
  seconds: Seconds,
  trolley_x: F64,
  cable: F64,
  harbor: Harbor,
  sky: Sky,
  is_coached: Bool = false,
}

pub const jobs: List<Job> = [
  Job {
    name: "First Light",
    brief: "Every nudge starts a swing. To calm it, nudge toward the crate as it swings out. A green cue says when.",
    seconds: 75,
    trolley_x: 9.0,
    cable: 7.0,
    harbor: Harbor { berth: 20.0, leeway: 120 },
    sky: :dawn,
    is_coached: true,
  },
]
