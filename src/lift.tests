import ./harbor { Harbor }
import ./jobs { jobs }
import ./landing { Faults }

// A calm harbor with its mark at 20 m, where the deck is met with 11.5 m of cable out.
fn hanging_at(trolley_x: F64, cable: F64) -> Lift {
  Lift.new(Job { ..jobs[0], trolley_x, cable, harbor: Harbor { berth: 20.0, leeway: 100 } })
}

fn Lift.wait(edit self, ticks: Int) {
  for _ in 0..ticks { @tick() }
}

// Presses a key again and again until the lift is over.
fn Lift.repeat(edit self, control: Control, ticks_between: Int) -> Outcome? {
  while @outcome is none {
    @press(control)
    @wait(ticks_between)
  }

  @outcome
}

const tapping = 50
const holding = 3

test "tapping the crate down anywhere on the mark lands it" {
  var lift = hanging_at(each(19.0, 20.0, 21.0), each(2.5, 7.0, 11.4))
  expect lift.repeat(:lower, tapping) == :landed
  expect lift.reading.height == 0
}

test "holding the key all the way down is too hard" {
  var lift = hanging_at(20.0, 7.0)
  expect lift.repeat(:lower, holding)
    == :bad_landing(Faults { is_off_mark: false, is_too_hard: true, is_too_sideways: false })
  expect 200 <= lift.reading.sink <= 220
}

test "a soft landing beside the mark says how far off it was" {
  var lift = hanging_at(18.5, 9.0)
  expect lift.repeat(:lower, tapping)
    == :bad_landing(Faults { is_off_mark: true, is_too_hard: false, is_too_sideways: false })
  expect lift.reading.offset == -150
}

test "a crate that swings onto the mark is going too fast sideways" {
  var lift = hanging_at(19.0, 11.2)
  lift.press(:right)
  lift.wait(130)
  expect lift.repeat(:lower, tapping)
    == :bad_landing(Faults { is_off_mark: false, is_too_hard: false, is_too_sideways: true })
}

test "lowering the crate anywhere else names what it met" {
  (x, cause): (F64, Accident) = each(
    (6.0, :hit_quay),
    (12.9, :hit_quay),
    (13.5, :hit_water),
    (15.0, :hit_hull),
    (24.0, :hit_cabin),
  )
  var lift = hanging_at(x, 7.0)
  expect lift.repeat(:lower, tapping) == :accident(cause)
}

test "coming at the barge from below its deck isn't a touchdown" {
  var lift = hanging_at(13.5, 12.2)
  expect lift.repeat(:inch_right, 100) == :accident(:hit_hull)
}

test "a stack has to be cleared" {
  var low = Lift.new(jobs[1]), high = Lift.new(Job { ..jobs[1], cable: 4.0 })
  expect low.repeat(:right, 100) == :accident(:hit_stack)
  expect high.repeat(:right, 100) == :out_of_time
}

test "nothing stands in the way of any part of a job's mark" {
  job = jobs[each(0..jobs.size)]
  seconds = each(0.0, 6.5, 19.5)
  mark = job.harbor.mark(seconds)
  x = mark.x + F64(each(-1, 0, 1) * job.harbor.leeway) / 100.0
  expect job.harbor.collision(Point { x, y: 13.5 }, Point { x, y: mark.y + 0.81 }, seconds) is none
  expect Lift.new(job).outcome is none
}

test "a gust sets the crate swinging the way that it blows" {
  var lift = Lift.new(jobs[3])
  lift.wait(400)
  expect lift.crane.load().x == 4.5
  lift.wait(250)
  expect lift.crane.load().x > 5.0
}

test "a landing is judged against the barge as it moves" {
  harbor = Harbor { berth: 20.0, leeway: 100, drift: 3.0, swell: 0.3 }
  var lift = Lift.new(Job { ..jobs[0], trolley_x: 20.0, cable: 11.4, harbor })

  // The crate hangs still, and the deck slides and rises to meet it.
  lift.wait(100)
  expect lift.outcome
    == :bad_landing(Faults { is_off_mark: false, is_too_hard: false, is_too_sideways: true })
  expect lift.reading == Reading { height: 0, offset: -20, sink: 35, slide: -72 }
}

test "pumping the swing throws the crate" {
  var lift = hanging_at(15.0, 3.0)
  while lift.outcome is none {
    lift.press(if lift.crane.swing.sine() > 0.0 { :left } else { :right })
    lift.wait(holding)
  }

  expect lift.outcome == :accident(:thrown)
}

test "time runs out on the bell" {
  var lift = hanging_at(9.0, 7.0)
  lift.wait(7499)
  expect lift.outcome is none
  lift.tick()
  expect lift.outcome == :out_of_time
}

test "any play of any job comes to an end" (presses: List<(Control, u8)>) {
  var lift = Lift.new(jobs[each(0..jobs.size)])
  for (control, count) in presses {
    for _ in 0..Int(count) / 4 {
      lift.press(control)
      lift.wait(holding)
    }
  }

  lift.wait(lift.ticks_left())
  expect lift.outcome is not none
}
