// One attempt at one of a job's crates. Nothing here knows about the screen or the real clock, so
// the same keys on the same ticks always end the same way.
import ./accidents { accident, has_happened }
import ./cargo {
  Stowed, follows_plan, has_no_overlap, is_mark_for, keeps_cargo, next_mark, stands_upright,
}
import ./crane { Control, Crane, Point }
import ./harbor { base_from, rounded_up, whole }
import ./jobs { Job }
import ./landing {
  Accident, Mark, Outcome, Reading, is_fair_blame, is_soft_touchdown_on_mark, is_touchdown, judge,
}
import ./swing { energy, tick_seconds, ticks_per_second }
import ./wind

// `earlier` has the crates that were aboard when it began, and `ticks` is the whole job's clock.
pub type Lift {
  pub readonly job: Job,
  pub readonly earlier: List<Stowed>,
  pub readonly mark: Mark,
  pub readonly crane: Crane,
  pub readonly ticks: Size,
  pub readonly reading: Reading,
  pub readonly outcome: Outcome?,
}
  claim (@outcome == some(:landed)) == is_soft_touchdown_on_mark(@reading, @mark)
  claim (@outcome is some(:landed | :bad_landing(_))) == is_touchdown(@reading, @mark)
  claim if @outcome is some(:bad_landing(faults)) { is_fair_blame(faults, @reading, @mark) }

  // The crates aboard are on their marks, and this one has the next.
  claim follows_plan(@earlier, @job.harbor.slots, @job.harbor.leeway)
  claim is_mark_for(@mark, @earlier.size, @job.harbor.slots, @job.harbor.leeway, @earlier)

  // The crate is down exactly when its base has reached the deck, and is measured where it is.
  claim (@reading.height + 160 * @mark.tier <= 0) == (place(@job, @crane, @ticks).y <= 0.0)
  claim is_next_centimeter_up(@reading.height + 160 * @mark.tier, place(@job, @crane, @ticks).y)
  claim is_nearest_centimeter(@mark.x + @reading.offset, place(@job, @crane, @ticks).x)

  // Lean is blamed only on a crate that's really more than 60 cm from its pile's bottom one, and
  // the figure for its card is that distance, with its sign.
  claim if @outcome is some(:bad_landing(faults)) and faults.would_lean {
    @earlier.get(@earlier.size - @mark.tier) is some(bottom)
      and is_true_lean(@mark.lean + @reading.offset, place(@job, @crane, @ticks), bottom)
  }

  // An accident that's blamed really happened, and none goes unnoticed.
  claim if @outcome is some(:accident(cause)) { is_true_of(cause, @job, @earlier, @crane, @ticks) }
  claim every cause: Accident {
    if @outcome is none | some(:out_of_time) {
      not is_true_of(cause, @job, @earlier, @crane, @ticks)
    }
  }

  // No lift goes on past the bell, and the clock is never blamed before it.
  claim @ticks <= @job.seconds * ticks_per_second
  claim if @outcome is none { @ticks < @job.seconds * ticks_per_second }
  claim if @outcome is some(:out_of_time) { @ticks == @job.seconds * ticks_per_second }

// Where the middle of the crate's base is from the middle of the deck, in meters. The claims don't
// use `base_from`, so that a slip there can't go unnoticed.
spec fn place(job: Job, crane: Crane, ticks: Size) -> Point {
  deck = job.harbor.deck(seconds_at(ticks))
  Point { x: crane.load().x - deck.x, y: crane.load().y - 0.8 - deck.y }
}

spec fn is_nearest_centimeter(centimeters: Int, meters: F64) -> Bool {
  (meters * 100.0).round().to_int() is some(nearest) and centimeters == nearest
}

spec fn is_next_centimeter_up(centimeters: Int, meters: F64) -> Bool {
  (meters * 100.0).ceil().round().to_int() is some(next) and centimeters == next
}

spec fn is_true_lean(lean: Int, base: Point, bottom: Stowed) -> Bool {
  lean.abs() > 60 and is_nearest_centimeter(bottom.mark.x + bottom.reading.offset + lean, base.x)
}

spec fn is_true_of(
  cause: Accident,
  job: Job,
  earlier: [Stowed],
  crane: Crane,
  ticks: Size,
) -> Bool {
  match cause {
    :thrown => crane.swing.cosine() < 0.5
    else => has_happened(cause, job.harbor, earlier, crane.pivot(), crane.load(), seconds_at(ticks))
  }
}

// Hangs a crate at the job's starting place, with `earlier` already aboard and `ticks` spent.
pub fn Lift.new(take job: Job, take earlier: List<Stowed> = [], ticks: Size = 0) -> Lift {
  require earlier.size < job.crate_count(), ticks < job.seconds * ticks_per_second
  proved require follows_plan(earlier, job.harbor.slots, job.harbor.leeway)

  mark = next_mark(job.harbor.slots, job.harbor.leeway, earlier)
  crane = Crane.new(job.trolley_x, job.cable)
  base = base_from(job.harbor.deck(seconds_at(ticks)), crane.load())
  reading = measure(base, base, mark)
  outcome = judge(reading, mark, accident(job.harbor, earlier, crane, seconds_at(ticks)), false)
  Lift { job, earlier, mark, crane, ticks, reading, outcome }
}

pub fn seconds_at(ticks: Size) -> F64 { F64(ticks) * tick_seconds }

pub fn Lift.seconds(self) -> F64 { seconds_at(@ticks) }

pub fn Lift.deck(self) -> Point { @job.harbor.deck(@seconds()) }

pub fn Lift.wind(self) -> F64 { wind.force(@job.gusts, @seconds()) }

pub fn Lift.ticks_left(self) -> Size { @job.seconds * ticks_per_second - @ticks }

// The crates that are on the barge, including this one if it has landed.
pub fn Lift.aboard(self) -> List<Stowed> {
  claim keeps_cargo(@earlier, result)
  claim result.size == @earlier.size + if @outcome is some(:landed) { 1 } else { 0 }
  claim follows_plan(result, @job.harbor.slots, @job.harbor.leeway)
  claim has_no_overlap(result)
  claim stands_upright(result)

  var crates = copy @earlier
  if @outcome is some(:landed) {
    crates.push(Stowed { mark: @mark, reading: @reading, ticks: @ticks })
  }

  crates
}

// This goes by the job's clock and not by the crates aboard, since a replacement for the first
// crate has none aboard either.
pub fn Lift.has_job_begun(self) -> Bool { @ticks > 0 }

pub fn Lift.is_job_done(self) -> Bool { @aboard().size == @job.crate_count() }

// Whether the job goes on after this lift. One with a single crate starts afresh instead.
pub fn Lift.can_hang_another(self) -> Bool {
  @job.has_several_crates() and not @is_job_done() and @ticks_left() > 0
}

// Whether there's a crate aboard, in a job that can still be finished.
pub fn Lift.has_cargo_at_stake(self) -> Bool { @can_hang_another() and not @aboard().is_empty() }

// The lift of the job's next crate, or of a replacement if this one failed.
pub fn Lift.next(self) -> Lift {
  require @outcome is not none, @can_hang_another()
  claim result.earlier == @aboard() and result.ticks == @ticks

  Lift.new(copy @job, @aboard(), @ticks)
}

pub fn Lift.press(edit self, control: Control) {
  claim if old @outcome is not none { identical(self, old self) }

  if @outcome is none { @crane.press(control) }
}

pub fn Lift.tick(edit self) {
  // With the motors idle, only a gust can make the swing grow.
  claim if (old @crane).is_idle()
      and not @job.gusts.any(gust => gust.is_blowing((old self).seconds())) {
    energy(@crane.swing) <= energy((old @crane).swing)
  }

  // The clock runs until there's an outcome, and that is final.
  claim if old @outcome is none { @ticks == old @ticks + 1 }
  claim if old @outcome is not none { identical(self, old self) }

  // The speeds are how far the crate went in this tick, as seen from the barge.
  claim if old @outcome is none {
    before = place(@job, old @crane, old @ticks)
    after = place(@job, @crane, @ticks)
    is_nearest_centimeter(@reading.sink, (before.y - after.y) / 0.01)
      and is_nearest_centimeter(@reading.slide, (after.x - before.x) / 0.01)
  }

  // A crate's top is told from its side by where the hanging one was before this tick.
  claim if old @outcome is none { @reading.was_above == ((old @reading).height > 0) }

  if @outcome is not none { return }
  before = base_from(@deck(), @crane.load())
  is_time_up = @ticks_left() == 1
  @crane.tick(@wind())
  @ticks += 1
  now = seconds_at(@ticks)
  @reading = measure(before, base_from(@job.harbor.deck(now), @crane.load()), @mark)
  @outcome = judge(@reading, @mark, accident(@job.harbor, @earlier, @crane, now), is_time_up)
}

// Speeds come from how far the crate really moved in the tick, so they include the swing, both
// motors and the barge.
fn measure(before: Point, now: Point, mark: Mark) -> Reading {
  claim is_next_centimeter_up(result.height + 160 * mark.tier, now.y)

  Reading {
    height: rounded_up(now.y) - mark.level(),
    offset: whole(now.x * 100.0) - mark.x,
    sink: whole((before.y - now.y) / tick_seconds * 100.0),
    slide: whole((now.x - before.x) / tick_seconds * 100.0),
    was_above: rounded_up(before.y) > mark.level(),
  }
}
