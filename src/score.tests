import ./fixtures { first_light, hanging_over, sample_job, stowed_at, tapped_down }
import ./jobs { Job, jobs }

// Lowers the crate from a meter above the first job's deck, whose mark is at 20 m.
fn lowered(trolley_x: F64, ticks_between: Int) -> Lift {
  var lift = Lift.new(Job { ..first_light, trolley_x, cable: 10.5 })
  while lift.outcome is none {
    lift.press(:lower)
    for _ in 0..ticks_between { lift.tick() }
  }

  lift
}

test "a closer, softer or quicker landing scores more for that" {
  quick = score(lowered(20.0, 50)) else panic("it should land")
  slow = score(lowered(20.6, 200)) else panic("it should land")
  expect quick.aim == 300 and slow.aim == 150
  expect slow.touch > quick.touch and quick.time > slow.time
  expect stars(quick.total()) == "★★★"
}

test "a failure scores nothing" { expect score(lowered(18.0, 50)) is none }

test "stars are earned at 550 and 750" {
  expect [100, 549, 550, 749, 750].map(total => stars(total).count("★")) == [1, 1, 2, 2, 3]
}

test "a job scores nothing until its last crate is aboard" {
  earlier = stowed_at(sample_job, List.filled(each(0..3), 0))
  lift = tapped_down(hanging_over(sample_job, earlier, 0, 50))
  expect lift.outcome == :landed and score(lift) is none
}

test "each crate's aim is measured against its own mark, and the average is rounded down" {
  lift = hanging_over(sample_job, stowed_at(sample_job, [30, -25, 50]), 1, 0, ticks: 5000)
  expect score(lift)
    == Score { aim: (150 + 150 + 0 + 295) / 4, touch: (3 * 225 + 300) / 4, time: 100 }
}
