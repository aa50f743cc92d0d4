import ./jobs { Job }

fn briefed() -> App {
  var app = App.new()
  app.handle(:confirm, 0s)
  app
}

// Lets time pass in frames of the given length, from `start` up to `end`.
fn App.watch(edit self, start: Duration, end: Duration, frame: Duration = 30ms) {
  var now = start
  while now < end {
    @catch_up(now)
    now += frame
  }

  @catch_up(end)
}

test "the clock starts at the first move" {
  var app = briefed()
  app.watch(0s, 10s)
  expect app.phase is :ready and app.lift.ticks == 0
  app.handle(:move(:right), 10s)
  app.watch(10s, 11s)
  expect app.phase is :running and app.lift.ticks == 100
}

test "a pause stops the clock and the controls" {
  var app = briefed()
  app.handle(:move(:right), 0s)
  app.handle(:pause, 1s)
  before = app.lift
  app.handle(:move(:left), 2s)
  app.handle(:pause, 60s)
  expect app.phase is :running and app.lift == before
  app.catch_up(61s)
  expect app.lift.ticks == 200
}

test "a game that was suspended comes back paused" {
  var app = briefed()
  app.handle(:move(:right), 0s)
  app.watch(0s, 1s)
  app.catch_up(10m)
  expect app.phase is :paused and app.lift.ticks == 100
}

test "a lift that's over can be tried again" {
  var app = briefed()
  app.handle(:confirm, 0s)
  app.watch(0s, 80s)
  expect app.phase is :over and app.lift.outcome == :out_of_time
  app.handle(each(:retry, :confirm), 80s)
  expect app.phase is :ready and app.lift == briefed().lift
}

test "the frame rate changes nothing" (commands: List<(Command, u8)>, frame: u8) {
  var smooth = briefed(), jerky = briefed(), now = 0s
  for (command, gap) in commands {
    next = now + 7ms * Int(gap)
    smooth.watch(now, next, 5ms)
    jerky.watch(now, next, 1ms + 7ms * Int(frame))
    smooth.handle(command, next)
    jerky.handle(command, next)
    now = next
    expect smooth == jerky
  }
}

test "the list of jobs wraps around, and Enter takes the one that's selected" {
  var app = App.new()
  app.handle(:move(:raise), 0s)
  expect app.phase is :choosing and app.lift.job.name == "Night Shift"
  for _ in 0..2 { app.handle(:move(:lower), 0s) }
  app.handle(:confirm, 0s)
  expect app.phase is :ready and app.lift == Lift.new(jobs[1])
}

// Ends the selected job with the crate set down at this x.
fn App.set_down_at(edit self, trolley_x: F64) {
  @lift = Lift.new(Job { ..jobs[0], trolley_x, cable: 11.3 })
  @phase = :ready
  @handle(:move(:lower), @clock)
  @catch_up(@clock + 2s)
}

test "a job keeps its best score, through worse landings and failures" {
  var app = briefed()
  app.set_down_at(18.0)
  expect app.best_scores.is_empty()
  app.set_down_at(20.5)
  first = app.best_scores[0]
  app.set_down_at(20.0)
  expect app.best_scores[0] == first + 125
  app.set_down_at(each(18.0, 21.0))
  expect app.best_scores == Map.of_pairs([(0, first + 125)])
}

test "a landing leads to the next job, and the last one back to the list" {
  var app = briefed()
  for index in 0..jobs.size {
    expect app.phase is :ready and app.lift == Lift.new(jobs[index])
    app.set_down_at(20.0)
    app.handle(:confirm, app.clock)
  }

  expect app.phase is :choosing and app.best_scores.size == jobs.size
}
