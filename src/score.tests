import ./fixtures {
  first_light, hanging_over, repeating, sample_job, stowed_at, tapped_down, three_high,
}
import ./lift { touching }

test "a closer, softer or quicker landing scores more for that" {
  (centered, wide) = (hanging_over(first_light, [], 0, 100), hanging_over(first_light, [], 60, 100))
  quick = score(tapped_down(centered)) else panic("it should land")
  slow = score(repeating(wide, :lower, 200)) else panic("it should land")
  expect quick.aim == 300 and slow.aim == 150
  expect slow.touch > quick.touch and quick.time > slow.time
  expect stars(quick.total()) == "★★★"
}

test "a failure scores nothing" {
  expect score(tapped_down(hanging_over(first_light, [], -200, 100))) is none
}

test "stars are earned at 550 and 750" {
  expect [100, 549, 550, 749, 750].map(total => stars(total).count("★")) == [1, 1, 2, 2, 3]
}

test "a job scores nothing until its last crate is aboard" {
  earlier = stowed_at(sample_job, List.filled(each(0..3), 0))
  lift = tapped_down(hanging_over(sample_job, earlier, 0, 50))
  expect lift.outcome == :landed and score(lift) is none
}

test "each crate's aim is measured against its own mark, and the average is rounded down" {
  lift = hanging_over(sample_job, stowed_at(sample_job, [30, -25, 50]), 1, 0, ticks: 5000)
  expect score(lift)
    == Score { aim: (150 + 150 + 0 + 295) / 4, touch: (3 * 225 + 300) / 4, time: 100 }
}

test "a finished job averages its crates' bonuses, and leaves out any crate that was lost" {
  var lift = touching(Lift.new(three_high, [], 8650), 0, 60, 10).next()
  if each(false, true) { lift = touching(lift, 0, 101, 50).next() }
  lift = touching(lift, 20, 51, -20).next()
  lift = touching(lift, -41, 75, 5)
  earned = score(lift) else panic("the job is finished")
  expect earned == Score { aim: 178, touch: 171, time: 100 }
  expect earned.total() == 549 and stars(earned.total()) == "★☆☆"
}
