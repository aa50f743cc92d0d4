// Lets time pass in frames of the given length, from `start` up to `end`.
fn App.watch(edit self, start: Duration, end: Duration, frame: Duration = 30ms) {
  var now = start
  while now < end {
    @catch_up(now)
    now += frame
  }

  @catch_up(end)
}

test "the clock starts at the first move" {
  var app = App.new()
  app.watch(0s, 10s)
  expect app.phase is :ready and app.lift.ticks == 0
  app.handle(:move(:right), 10s)
  app.watch(10s, 11s)
  expect app.phase is :running and app.lift.ticks == 100
}

test "a pause stops the clock and the controls" {
  var app = App.new()
  app.handle(:move(:right), 0s)
  app.handle(:pause, 1s)
  before = app.lift
  app.handle(:move(:left), 2s)
  app.handle(:pause, 60s)
  expect app.phase is :running and app.lift == before
  app.catch_up(61s)
  expect app.lift.ticks == 200
}

test "a game that was suspended comes back paused" {
  var app = App.new()
  app.handle(:move(:right), 0s)
  app.watch(0s, 1s)
  app.catch_up(10m)
  expect app.phase is :paused and app.lift.ticks == 100
}

test "a lift that's over can be tried again" {
  var app = App.new()
  app.handle(:confirm, 0s)
  app.watch(0s, 80s)
  expect app.phase is :over and app.lift.outcome == :out_of_time
  app.handle(each(:retry, :confirm), 80s)
  expect app.phase is :ready and app.lift == App.new().lift
}

test "the frame rate changes nothing" (commands: List<(Command, u8)>, frame: u8) {
  var smooth = App.new(), jerky = App.new(), now = 0s
  for (command, gap) in commands {
    next = now + 7ms * Int(gap)
    smooth.watch(now, next, 5ms)
    jerky.watch(now, next, 1ms + 7ms * Int(frame))
    smooth.handle(command, next)
    jerky.handle(command, next)
    now = next
    expect smooth == jerky
  }
}
