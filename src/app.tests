import ./cards { card }
import ./jobs { Job }
import ./loading { hanging_over, sample_job, stowed_at }
import ./panel

fn briefed() -> App {
  var app = App.new()
  app.handle(:confirm, 0s)
  app
}

// Lets time pass in frames of the given length, from `start` up to `end`.
fn App.watch(edit self, start: Duration, end: Duration, frame: Duration = 30ms) {
  var now = start
  while now < end {
    @catch_up(now)
    now += frame
  }

  @catch_up(end)
}

test "the clock starts at the first move" {
  var app = briefed()
  app.watch(0s, 10s)
  expect app.phase is :ready and app.lift.ticks == 0
  app.handle(:move(:right), 10s)
  app.watch(10s, 11s)
  expect app.phase is :running and app.lift.ticks == 100
}

test "a pause stops the clock and the controls" {
  var app = briefed()
  app.handle(:move(:right), 0s)
  app.handle(:pause, 1s)
  before = app.lift
  app.handle(:move(:left), 2s)
  app.handle(:pause, 60s)
  expect app.phase is :running and app.lift == before
  app.catch_up(61s)
  expect app.lift.ticks == 200
}

test "a game that was suspended comes back paused" {
  var app = briefed()
  app.handle(:move(:right), 0s)
  app.watch(0s, 1s)
  app.catch_up(10m)
  expect app.phase is :paused and app.lift.ticks == 100
}

test "a lift that's over can be tried again" {
  var app = briefed()
  app.handle(:confirm, 0s)
  app.watch(0s, 80s)
  expect app.phase is :over and app.lift.outcome == :out_of_time
  app.handle(each(:retry, :confirm), 80s)
  expect app.phase is :ready and app.lift == briefed().lift
}

test "the frame rate changes nothing" (commands: List<(Command, u8)>, frame: u8) {
  var smooth = briefed(), jerky = briefed(), now = 0s
  for (command, gap) in commands {
    next = now + 7ms * Int(gap)
    smooth.watch(now, next, 5ms)
    jerky.watch(now, next, 1ms + 7ms * Int(frame))
    smooth.handle(command, next)
    jerky.handle(command, next)
    now = next
    expect smooth == jerky
  }
}

test "the list of jobs wraps around, and Enter takes the one that's selected" {
  var app = App.new()
  app.handle(:move(:raise), 0s)
  expect app.phase is :choosing and app.lift.job.name == "Last Boat"
  for _ in 0..2 { app.handle(:move(:lower), 0s) }
  app.handle(:confirm, 0s)
  expect app.phase is :ready and app.lift == Lift.new(jobs[1])
}

// Ends the selected job with the crate set down at this x.
fn App.set_down_at(edit self, trolley_x: F64) {
  @lift = Lift.new(Job { ..jobs[0], trolley_x, cable: 11.3 })
  @phase = :ready
  @handle(:move(:lower), @clock)
  @catch_up(@clock + 2s)
}

test "a job keeps its best score, through worse landings and failures" {
  var app = briefed()
  app.set_down_at(18.0)
  expect app.best_scores.is_empty()
  app.set_down_at(20.5)
  first = app.best_scores[0]
  app.set_down_at(20.0)
  expect app.best_scores[0] == first + 125
  app.set_down_at(each(18.0, 21.0))
  expect app.best_scores == Map.of_pairs([(0, first + 125)])
}

test "a landing leads to the next job, and the last one back to the list" {
  var app = briefed()
  for index in 0..jobs.size {
    expect app.phase is :ready and app.lift == Lift.new(jobs[index])
    app.set_down_at(20.0)
    app.handle(:confirm, app.clock)
  }

  expect app.phase is :choosing and app.best_scores.size == jobs.size
}

fn words(lines: [panel.Line]) -> List<Text> {
  lines.map(line => line.map(run => run.text).join(""))
}

fn App.card_words(self) -> List<Text> { words(card(self)) }

fn App.top_bar(self) -> Text { words(panel.status(@lift)).join("  ") }

// The game, with this lift waiting for its first move.
fn waiting_on(lift: Lift) -> App {
  selected = jobs.find_where(job => job.name == lift.job.name) else panic("it isn't on the list")
  App { selected, lift, phase: :ready }
}

fn App.press(edit self, command: Command, wait: Duration = 0s) {
  @handle(command, @clock)
  @watch(@clock, @clock + wait)
}

fn App.tap_down(edit self) {
  while @phase is not :over { @press(:move(:lower), 500ms) }
}

// Sets the next crate down, this far from its mark, just as the clock reaches `ticks`.
fn touching_down_at(ticks: Size, job: Job, offsets: [Int], offset: Int) -> App {
  earlier = stowed_at(job, offsets)
  descent = loading.tapped_down(hanging_over(job, earlier, offset, 200)).ticks
  var app = waiting_on(hanging_over(job, earlier, offset, 200, ticks - descent))
  app.tap_down()
  expect app.lift.ticks == ticks
  app
}

test "between crates the clock stands still, until the first move or a second Enter" {
  (offset, count, prompt, crate) = each(
    (0, "2 of 4 aboard.", "Press Enter for the next crate.", "CRATE 3/4"),
    (51, "1 of 4 aboard.", "Press Enter for a replacement.", "CRATE 2/4"),
  )
  var app = touching_down_at(2500, sample_job, [0], offset)
  app.press(:move(:lower), 10s)
  expect app.card_words()[2..] == [count, prompt] and app.best_scores.is_empty()
  app.press(:confirm, 10s)
  expect app.top_bar().contains("{crate}  TIME 50.0  SWING  0.0 m")
  expect app.card_words()[0] == "This one goes on top of the last."
  app.press(each(:confirm, :move(:raise)), 1s)
  expect app.phase is :running and app.lift.ticks == 2600
}

test "time stays spent when the first of several crates fails, but not when the only one does" {
  (job, ticks) = each((sample_job, 2500), (jobs[0], 0))
  var app = touching_down_at(2500, job, [], -150)
  app.press(:confirm)
  expect app.phase is :ready and app.lift.ticks == ticks
}

test "a crate that fails on the bell is told both things, and Enter starts afresh" {
  var app = touching_down_at(7500, sample_job, [0], 51)
  expect app.card_words() == [
    "Bad landing",
    "Off the mark: 0.51 m right of center (limit 0.50).",
    "Time ran out with 1 of 4 aboard.",
    "Press Enter to try again.",
  ]
  app.press(:confirm)
  expect app.phase is :ready and app.lift == Lift.new(jobs[0])
}

const full_deck = jobs[6]

test "with a crate aboard, r and Esc ask first, and n or Enter goes back to just where the player was" {
  var app = touching_down_at(2500, full_deck, [], 0)

  // This stops at the landing's card, at the next crate, in its swing or in a pause.
  for command in [Command.confirm, :move(:left), :pause][..each(0..=3)] { app.press(command, 1s) }
  (lift, phase, shown) = (app.lift, app.phase, app.card_words())

  (key, question): (Command, Str) = each((:retry, "Restart this job?"), (:back, "Leave this job?"))
  for command in [key, :move(:lower), :pause, :retry, :back, key] { app.press(command, 5s) }
  expect app.card_words()
    == [question, "You would lose the 1 of 3 aboard.", "Press y to go ahead, or n to stay."]

  app.press(each(:no, :confirm))
  expect app.lift == lift and app.phase == phase and app.card_words() == shown
  app.press(:yes, 1s)
  expect app.lift.ticks == lift.ticks + if phase is :running { 100 } else { 0 }
}

test "y goes ahead, and with no crate aboard Esc then goes straight to the list" {
  var app = waiting_on(Lift.new(full_deck, stowed_at(full_deck, [0]), 2500))
  (key, phase): (Command, Phase) = each((:retry, :ready), (:back, :choosing))
  for command in [:move(:left), key, :yes] { app.press(command, 1s) }
  expect app.phase == phase and app.lift == Lift.new(full_deck)
  expect app.top_bar().contains("CRATE 1/3  TIME 140.0")
  app.press(:back)
  expect app.phase is :choosing
}

test "r and Esc don't ask if no crate is aboard, the job is finished or its time is out" {
  (ticks, count, offset): (Size, Size, Int) = each((2500, 0, 46), (2500, 2, 0), (14_000, 1, 0))
  var app = touching_down_at(ticks, full_deck, List.filled(count, 0), offset)
  (key, phase): (Command, Phase) = each((:retry, :ready), (:back, :choosing))
  app.press(key)
  expect app.phase == phase and app.lift == Lift.new(full_deck)
}
