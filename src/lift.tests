import ./fixtures { advance, calm_job, first_light, hanging_over, holding, repeating, tapped_down }
import ./harbor { Harbor }
import ./jobs { jobs }
import ./landing { Faults }

// The lift as it would be if its crate had just touched down like this.
pub fn touching(lift: Lift, offset: Int, sink: Int, slide: Int) -> Lift {
  reading = Reading { height: 0, offset, sink, slide }
  placed = hanging_over(lift.job, lift.earlier, offset, 0, lift.ticks)
  Lift { ..lift, crane: placed.crane, reading, outcome: judge(reading, lift.mark, none, false) }
}

// ## Landings

test "tapping the crate down anywhere on the mark lands it" {
  (trolley_x, cable) = (each(19.0, 20.0, 21.0), each(2.5, 7.0, 11.4))
  lift = tapped_down(Lift.new(Job { ..calm_job, trolley_x, cable }))
  expect lift.outcome == :landed
  expect lift.reading.height == 0
}

test "holding the key all the way down is too hard" {
  lift = repeating(Lift.new(Job { ..calm_job, trolley_x: 20.0, cable: 7.0 }), :lower, holding)
  expect lift.outcome
    == :bad_landing(Faults { is_past_leeway: false, is_too_hard: true, is_too_sideways: false })
  expect 200 <= lift.reading.sink <= 220
}

test "a soft landing beside the mark says how far off it was" {
  lift = tapped_down(Lift.new(Job { ..calm_job, trolley_x: 18.5, cable: 9.0 }))
  expect lift.outcome
    == :bad_landing(Faults { is_past_leeway: true, is_too_hard: false, is_too_sideways: false })
  expect lift.reading.offset == -150
}

test "a crate that swings onto the mark is going too fast sideways" {
  var lift = Lift.new(Job { ..calm_job, trolley_x: 19.0, cable: 11.2 })
  lift.press(:right)
  advance(edit lift, 130)
  expect tapped_down(lift).outcome
    == :bad_landing(Faults { is_past_leeway: false, is_too_hard: false, is_too_sideways: true })
}

test "a landing is judged against the barge as it moves" {
  harbor = Harbor { berth: 20.0, leeway: 100, drift: 3.0, swell: 0.3 }
  var lift = Lift.new(Job { ..first_light, trolley_x: 20.0, cable: 11.4, harbor })

  // The crate hangs still, and the deck slides and rises to meet it.
  advance(edit lift, 100)
  expect lift.outcome
    == :bad_landing(Faults { is_past_leeway: false, is_too_hard: false, is_too_sideways: true })
  expect lift.reading == Reading { height: 0, offset: -20, sink: 35, slide: -72 }
}

// ## The bell

test "time runs out on the bell" {
  var lift = Lift.new(Job { ..calm_job, trolley_x: 9.0, cable: 7.0 })
  advance(edit lift, 7499)
  expect lift.outcome is none
  lift.tick()
  expect lift.outcome == :out_of_time
}

test "any play of any job comes to an end" (presses: List<(Control, u8)>) {
  var lift = Lift.new(jobs[each(0..jobs.size)])
  for (control, count) in presses {
    for _ in 0..Int(count) / 4 {
      lift.press(control)
      advance(edit lift, holding)
    }
  }

  advance(edit lift, lift.ticks_left())
  expect lift.outcome is not none
}
