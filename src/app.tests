import ./fixtures {
  first_light, full_deck, hanging_over, index_of, last_boat, sample_job, stowed_at, tapped_down,
}
import ./harbor
import ./jobs { Job }
import ./readback { card_words, top_bar }

// ## Helpers, for any test that plays the game without a screen

// Lets time pass in frames of the given length, from `start` up to `end`.
fn watch(edit app: App, start: Duration, end: Duration, frame: Duration = 30ms) {
  var now = start
  while now < end {
    app.catch_up(now)
    now += frame
  }

  app.catch_up(end)
}

pub fn press(edit app: App, command: Command, wait: Duration = 0s) {
  app.handle(command, app.clock)
  watch(edit app, app.clock, app.clock + wait)
}

pub fn tap_down(edit app: App) {
  while app.phase is not :over { press(edit app, :move(:lower), 500ms) }
}

// The game, with this lift waiting for its first move.
pub fn waiting_on(lift: Lift) -> App { App { selected: index_of(lift.job), lift, phase: :ready } }

// Sets the next crate down, this far from its mark, just as the clock reaches `ticks`.
pub fn touching_down_at(ticks: Size, job: Job, offsets: [Int], offset: Int) -> App {
  earlier = stowed_at(job, offsets)
  descent = tapped_down(hanging_over(job, earlier, offset, 200)).ticks
  var app = waiting_on(hanging_over(job, earlier, offset, 200, ticks - descent))
  tap_down(edit app)
  expect app.lift.ticks == ticks
  app
}

// Ends the selected job with the crate set down at this x.
pub fn set_down_at(edit app: App, trolley_x: F64) {
  app.lift = Lift.new(Job { ..first_light, trolley_x, cable: 11.3 })
  app.phase = :ready
  app.handle(:move(:lower), app.clock)
  app.catch_up(app.clock + 2s)
}

pub fn briefed() -> App {
  var app = App.new()
  app.handle(:confirm, 0s)
  app
}

// ## The clock

test "the clock starts at the first move" {
  var app = briefed()
  watch(edit app, 0s, 10s)
  expect app.phase is :ready and app.lift.ticks == 0
  app.handle(:move(:right), 10s)
  watch(edit app, 10s, 11s)
  expect app.phase is :running and app.lift.ticks == 100
}

test "a pause stops the clock and the controls" {
  var app = briefed()
  app.handle(:move(:right), 0s)
  app.handle(:pause, 1s)
  before = app.lift
  app.handle(:move(:left), 2s)
  app.handle(:pause, 60s)
  expect app.phase is :running and app.lift == before
  app.catch_up(61s)
  expect app.lift.ticks == 200
}

test "a game that was suspended comes back paused" {
  var app = briefed()
  app.handle(:move(:right), 0s)
  watch(edit app, 0s, 1s)
  app.catch_up(10m)
  expect app.phase is :paused and app.lift.ticks == 100
}

test "a lift that's over can be tried again" {
  var app = briefed()
  app.handle(:confirm, 0s)
  watch(edit app, 0s, 80s)
  expect app.phase is :over and app.lift.outcome == :out_of_time
  app.handle(each(:retry, :confirm), 80s)
  expect app.phase is :ready and app.lift == briefed().lift
}

test "the frame rate changes nothing" (commands: List<(Command, u8)>, frame: u8) {
  var smooth = briefed(), jerky = briefed(), now = 0s
  for (command, gap) in commands {
    next = now + 7ms * Int(gap)
    watch(edit smooth, now, next, 5ms)
    watch(edit jerky, now, next, 1ms + 7ms * Int(frame))
    smooth.handle(command, next)
    jerky.handle(command, next)
    now = next
    expect smooth == jerky
  }
}

// ## Between crates

test "between crates the clock stands still, until the first move or a second Enter" {
  (offset, count, prompt, crate) = each(
    (0, "2 of 4 aboard.", "Press Enter for the next crate.", "CRATE 3/4"),
    (51, "1 of 4 aboard.", "Press Enter for a replacement.", "CRATE 2/4"),
  )
  var app = touching_down_at(2500, sample_job, [0], offset)
  press(edit app, :move(:lower), 10s)
  expect card_words(app)[2..] == [count, prompt] and app.best_scores.is_empty()
  press(edit app, :confirm, 10s)
  expect top_bar(app).contains("{crate}  TIME 50.0  SWING  0.0 m")
  expect card_words(app)[0] == "This one goes on top of the last."
  press(edit app, each(:confirm, :move(:raise)), 1s)
  expect app.phase is :running and app.lift.ticks == 2600
}

test "time stays spent when the first of several crates fails, but not when the only one does" {
  (job, ticks) = each((sample_job, 2500), (first_light, 0))
  var app = touching_down_at(2500, job, [], -150)
  press(edit app, :confirm)
  expect app.phase is :ready and app.lift.ticks == ticks
}

// Hangs the crate over the water instead, and drops it in, twelve seconds after the clock goes on.
fn App.lose_in_water(edit self) {
  job = Job { ..last_boat, trolley_x: 14.5, cable: 12.6, gusts: [] }
  @lift = Lift.new(job, @lift.earlier, @lift.ticks)
  descent = 10ms * (tapped_down(@lift).ticks - @lift.ticks)
  press(edit self, :confirm, 12s - descent)
  tap_down(edit self)
}

test "the clock and the barge carry on through a landing and a loss, and the crate rides along" {
  trolley_x = last_boat.harbor.deck(25.0).x + 1.8 - 0.2
  job = Job { ..last_boat, trolley_x, cable: 9.5 }
  descent = tapped_down(Lift.new(job, [], 2200)).ticks - 2200
  var app = waiting_on(Lift.new(job, [], 2500 - descent))
  tap_down(edit app)
  deck = app.lift.deck()
  for wait in [500ms, 500ms, 10s] { press(edit app, :move(:lower), wait) }
  expect card_words(app).has("1 of 4 aboard.")

  press(edit app, :confirm, 10s)
  expect top_bar(app).contains("CRATE 2/4  TIME 215.0  SWING  0.0 m") and app.lift.deck() == deck
  app.lose_in_water()
  expect app.lift.outcome == :accident(:hit_water)
  press(edit app, :confirm, 10s)
  expect top_bar(app).contains("CRATE 2/4  TIME 203.0") and app.lift.deck().x > deck.x + 0.5

  box = harbor.stowed_box(app.lift.aboard()[0], app.lift.deck())
  expect (box.left + 1.0).is_near(app.lift.deck().x + 1.8 - 0.2, 1e-9)
}

// ## The bell

test "a crate that fails on the bell is told both things, and Enter starts afresh" {
  var app = touching_down_at(7500, sample_job, [0], 51)
  expect card_words(app) == [
    "Bad landing",
    "Off the mark: 0.51 m right of center (limit 0.50).",
    "Time ran out with 1 of 4 aboard.",
    "Press Enter to try again.",
  ]
  press(edit app, :confirm)
  expect app.phase is :ready and app.lift == Lift.new(first_light)
}

test "the last crate on the bell finishes the job, with no bonus for time" {
  app = touching_down_at(14_000, full_deck, [0, 0], 0)
  lines = card_words(app)
  expect lines[0] == "Safely aboard!" and lines[2] == "3 of 3 aboard."
  expect lines[3].ends_with("time +0") and app.best_scores.has(index_of(full_deck))
}

test "an earlier crate on the bell counts, but the job is out of time" {
  var app = touching_down_at(14_000, full_deck, [0], 0)
  lines = card_words(app)
  expect lines[0] == "Out of time" and lines[2] == "Time ran out with 2 of 3 aboard."
  expect not lines.any(line => line.contains("in the air")) and app.best_scores.is_empty()
  press(edit app, :confirm)
  expect app.phase is :ready and app.lift == Lift.new(full_deck)
}
