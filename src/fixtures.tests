// The jobs, piles and hanging crates that tests start from.
import ./cargo { Slot, Stowed, next_mark }
import ./crane { Control }
import ./harbor { Harbor }
import ./jobs { Job, jobs }
import ./landing { Reading }
import ./lift { Lift }

pub const first_light = jobs[0]
pub const over_the_top = jobs[1]
pub const tight_stow = jobs[2]
pub const squall = jobs[3]
pub const loose_moorings = jobs[4]
pub const night_shift = jobs[5]
pub const full_deck = jobs[6]
pub const three_high = jobs[7]
pub const last_boat = jobs[8]

// Where a job is on the list, even if a test has changed its harbor or its starting place.
pub fn index_of(job: Job) -> Int {
  jobs.find_where(listed => listed.name == job.name) else panic("it isn't on the list")
}

// Its mark is at 20 m, where the deck is met with 11.5 m of cable out.
pub const calm_job = Job { ..first_light, harbor: Harbor { berth: 20.0, leeway: 100 } }

// A pile of three at 22 m, and then one crate at 17 m.
pub const sample_job = Job {
  ..first_light,
  harbor: Harbor {
    berth: 20.0,
    leeway: 60,
    slots: [Slot { x: 200 }, Slot { x: 200, tier: 1 }, Slot { x: 200, tier: 2 }, Slot { x: -300 }],
  },
  is_coached: false,
}

// The job's first crates, each landed this many centimeters to the right of its mark.
pub fn stowed_at(job: Job, offsets: [Int]) -> List<Stowed> {
  var aboard = List<Stowed>()
  for offset in offsets {
    mark = next_mark(job.harbor.slots, job.harbor.leeway, aboard)
    reading = Reading { height: 0, offset, sink: 50, slide: 0 }
    expect reading.is_on_mark(mark)
    aboard.push(Stowed { mark, reading, ticks: 0 })
  }

  aboard
}

// A height, in centimeters, that clears everything on any barge.
pub const high_up = 650

// The next crate hangs still, this many centimeters to the right of its mark and above it, with the
// barge and the wind as they are at `ticks`.
pub fn hanging_over(job: Job, aboard: [Stowed], offset: Int, height: Int, ticks: Size = 0) -> Lift {
  mark = next_mark(job.harbor.slots, job.harbor.leeway, aboard)
  deck = job.harbor.deck(F64(ticks) / 100.0)
  trolley_x = deck.x + F64(mark.x + offset) / 100.0

  // The half centimeter keeps the height from being rounded up.
  cable = 12.7 - deck.y - (F64(160 * mark.tier + height) - 0.5) / 100.0
  Lift.new(Job { ..job, trolley_x, cable }, aboard, ticks)
}

pub fn advance(edit lift: Lift, ticks: Int) {
  for _ in 0..ticks { lift.tick() }
}

// The ticks between presses of a key that's tapped twice a second, and of one that's held.
const tapping = 50
pub const holding = 3

// Presses a key again and again until the lift is over.
pub fn repeating(take lift: Lift, control: Control, ticks_between: Int) -> Lift {
  while lift.outcome is none {
    lift.press(control)
    advance(edit lift, ticks_between)
  }

  lift
}

pub fn tapped_down(take lift: Lift) -> Lift { repeating(lift, :lower, tapping) }

pub fn leeway_of(job: Job, crate: Int) -> Int {
  if job.harbor.slots[crate].tier == 0 { job.harbor.leeway } else { 50 }
}

// Each way for the first `count` crates to be on the middles or the very ends of their marks.
pub fn extreme_loads(job: Job, count: Int) -> List<List<Int>> {
  var loads: List<List<Int>> = [[]]
  for crate in 0..count {
    leeway = leeway_of(job, crate)
    loads = loads.flat_map(offsets => [-leeway, 0, leeway].map(offset => offsets + [offset]))
  }

  loads
}
