// Whether every job can be done.
import ./coach { advice, lead_seconds }
import ./crane { Control }
import ./fixtures { advance, extreme_loads, hanging_over, leeway_of, stowed_at, three_high }
import ./harbor { cabin, crate_at, stowed_box }
import ./lift { Lift }

// ## The marks are free

test "nothing stands in the way of any part of a job's mark" {
  job = jobs[each(0..jobs.size)]
  ticks: Size = each(0, 650, 1950)
  expect job.harbor.leeway >= 40
  for count in 0..job.crate_count() {
    for offsets in extreme_loads(job, count) {
      lift = Lift.new(job, stowed_at(job, offsets), ticks)
      expect lift.outcome is none
      for side in -1..=1 {
        for height in 1..500 by 40 {
          expect hanging_over(job, lift.earlier, side * lift.mark.leeway, height, ticks).outcome
            is none
        }
      }
    }
  }
}

// ## There's time to reach them

// A stand-in for a player. It taps at most four keys a second, and each lands a quarter of a second
// after it looked. `calm_from` is the tick when its last small correction has played out.
type Pilot { calm_from: Int = 0 }

const look_ticks = 25

fn Pilot.choose(edit self, lift: Lift) -> Control? {
  crane = lift.crane

  // It aims for the middle of the paint, and more finely where lean has cut that short.
  (left, right) = lift.mark.ends()
  along_deck = F64(lift.mark.x + (left + right) / 2) / 100.0
  uncut = F64(right - left) / F64(2 * lift.mark.leeway)

  // It waits for a drifting barge near where that turns, as the job's briefing suggests.
  mark_x = lift.job.harbor.berth + along_deck + 0.8 * lift.job.harbor.drift
  aim = mark_x - crane.pivot().x
  reach = crane.swing.reach(crane.cable())
  clearance = crate_at(crane.load()).bottom - highest_obstacle_ahead(lift)
  if aim.abs() > 3.0 and clearance < 0.3 { return :raise }
  if aim.abs() > 3.0 {
    return if aim > 0.0 { :right } else { :left }
  }

  if lift.ticks >= @calm_from {
    var correction = advice(crane, mark_x)

    // It times a nudge toward the mark as it would one that calms, so that neither undoes the
    // other.
    is_swinging_that_way =
      crane.swing.displacement_after(crane.cable(), lead_seconds) * aim.sign() >= 0.8 * reach
    if correction is none and reach < 0.3 and aim.abs() > 0.25 * uncut and is_swinging_that_way {
      correction = if aim > 0.0 { :inch_right } else { :inch_left }
    }

    if correction is not none {
      @calm_from = lift.ticks + 3 * look_ticks
      return correction
    }
  }

  miss = (lift.deck().x + along_deck - crane.pivot().x).abs()
  is_lined_up = reach < 0.35 and miss + reach < F64(right - left) / 200.0
  if not is_lined_up and clearance < 0.3 and miss + reach > 1.0 { return :raise }
  if not is_lined_up and clearance < 1.5 { return none }
  if lift.reading.height > 200 { return :lower }
  if is_lined_up and lift.ticks / look_ticks % 2 == 0 { :lower } else { none }
}

fn highest_obstacle_ahead(lift: Lift) -> F64 {
  boxes = lift.job.harbor.stacks.map(stack => stack.box(lift.deck()))
    + [cabin(lift.deck())]
    + lift.earlier.map(crate => stowed_box(crate, lift.deck()))
  ahead = boxes.filter(box => box.right > lift.crane.pivot().x - 4.0)
  ahead.max_by(box => box.top)?.top else 0.0
}

fn fly(take lift: Lift, first_look: Int = 0) -> Lift {
  var pilot = Pilot {}
  advance(edit lift, first_look)
  while lift.outcome is none {
    choice = pilot.choose(lift)
    advance(edit lift, look_ticks)
    if choice is some(control) { lift.press(control) }
  }

  lift
}

test "every job can be done at a human pace, with time to spare" {
  first_look = each(0, 110, 220, 330)
  var lift = fly(Lift.new(jobs[each(0..jobs.size)]), first_look)
  while lift.outcome == :landed and lift.can_hang_another() { lift = fly(lift.next(), first_look) }
  expect lift.outcome == :landed and lift.is_job_done() and lift.ticks_left() >= 1000
}

// Flies a whole job on one clock, as if each crate but the last had landed this far from its mark.
// The pilot pays no heed to the wind, so a gust can cost it a crate, and the time for another.
fn check_can_finish(job: Job, offsets: [Int]) {
  var ticks: Size = 0
  for count in 0..job.crate_count() {
    var lift = fly(Lift.new(job, stowed_at(job, offsets[..count]), ticks))
    while lift.outcome != :landed and not job.gusts.is_empty() and lift.can_hang_another() {
      lift = fly(lift.next())
    }

    expect lift.outcome == :landed and lift.ticks_left() >= 1000
    ticks = lift.ticks
  }
}

test "every job can be finished with its earlier crates on the very ends of their marks" {
  job = each(jobs.filter(listed => listed.has_several_crates()))
  for offsets in extreme_loads(job, job.crate_count() - 1) { check_can_finish(job, offsets) }
}

// Few piles are awkward, such as the one at 51 and 39 cm, so generated ones can miss them.
test "Three High can be finished on every pile of two, however short lean cuts its last mark" {
  set_time_limit(120s)
  (job, first) = (three_high, each(-60..=60))
  ticks = fly(Lift.new(job, stowed_at(job, [first]), fly(Lift.new(job)).ticks)).ticks
  for second in -50..=50 {
    lift = fly(Lift.new(job, stowed_at(job, [first, second]), ticks))
    expect lift.outcome == :landed and lift.ticks_left() >= 1000
  }
}

type Percent = Int where -100 <= it <= 100

test "every job can be finished, wherever on their marks its earlier crates landed" (
  misses: [Percent; 4],
) {
  for job in jobs.filter(job => job.has_several_crates()) {
    check_can_finish(
      job,
      List.filled_by(job.crate_count(), crate => leeway_of(job, crate) * misses[crate] / 100),
    )
  }
}
