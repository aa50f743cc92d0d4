// The list of jobs: choosing one, going on to the next, and the best scores.
import screen_io { ScreenIo }
import system { FakeStdin }
import ./app { App, briefed, set_down_at, touching_down_at }
import ./fake_screen { FakeScreen }
import ./fixtures { night_shift, over_the_top }
import ./harbor { Harbor }
import ./interrupts { Interrupts }
import ./jobs { Job, jobs }
import ./keyboard { Keyboard }
import ./lift { Lift }
import ./player { Player, down, right, up }
import ./readback { card_words }

with Stdin = FakeStdin { input: [], stays_open: true },
  ScreenIo = FakeScreen {},
  Keyboard = keyboard.Inbox.new(),
  Interrupts = interrupts.Mailbox.new()

// ## Choosing a job

test "the list of jobs wraps around, and Enter takes the one that's selected" {
  var app = App.new()
  app.handle(:move(:raise), 0s)
  expect app.phase is :choosing and app.lift.job.name == "Last Boat"
  for _ in 0..2 { app.handle(:move(:lower), 0s) }
  app.handle(:confirm, 0s)
  expect app.phase is :ready and app.lift == Lift.new(over_the_top)
}

test "the list keeps the chosen job, the total and the keys in view, and shows which way it goes on" {
  (columns, rows) = (each(40, 80), each(8, 12, 13, 14, 24))
  var player = Player.new(columns, rows)
  player.type_keys("\x1b")
  for job in jobs {
    screen = player.screen()
    expect screen.contains("▸ {job.name}")
      and screen.contains("Total")
      and screen.contains("q quit")
    is_whole = screen.count("☆☆☆") == jobs.size
    expect (screen.contains("│ ↑ ") or screen.contains("│ ↓ ")) != is_whole
    expect is_whole or rows < 14
    player.type_keys(down)
  }
}

test "at 40 by 12, going up from the first job shows Last Boat and the total" {
  var player = Player.new(40, 12)
  player.type_keys("\x1b")
  player.type_keys(up)
  expect player.screen().contains("▸ Last Boat") and player.screen().contains("Total")
}

// ## Going on to the next job

test "a landing leads to the next job, and the last one back to the list" {
  var app = briefed()
  for index in 0..jobs.size {
    expect app.phase is :ready and app.lift == Lift.new(jobs[index])
    set_down_at(edit app, 20.0)
    app.handle(:confirm, app.clock)
  }

  expect app.phase is :choosing and app.best_scores.size == jobs.size
}

test "Night Shift leads to Full Deck, and only Last Boat's final card says that it was the last" {
  for job in jobs {
    for count in 0..job.crate_count() {
      calm = Job { ..job, gusts: [], harbor: Harbor { ..job.harbor, drift: 0.0, swell: 0.0 } }
      text = card_words(touching_down_at(2500, calm, List.filled(count, 0), 0)).join(" ")
      expect text.contains("the last job") == (job.name == "Last Boat" and count == 3)
      expect text.contains("Enter for Full Deck") == (job.name == "Night Shift")
    }
  }

  expect not night_shift.brief.contains("last")
}

// ## Best scores

test "a job keeps its best score, through worse landings and failures" {
  var app = briefed()
  set_down_at(edit app, 18.0)
  expect app.best_scores.is_empty()
  set_down_at(edit app, 20.5)
  first = app.best_scores[0]
  set_down_at(edit app, 20.0)
  expect app.best_scores[0] == first + 125
  set_down_at(edit app, each(18.0, 21.0))
  expect app.best_scores == Map.of_pairs([(0, first + 125)])
}

test "Esc goes back to the list of jobs, which shows the best scores" {
  var player = Player.new()
  player.land_first_crate()
  player.type_keys("\r")
  expect player.screen().contains("Haul the crate up over the stack.")
  player.type_keys("\x1b")
  expect player.screen().contains("  First Light      ★★☆  749")
  expect player.screen().contains("▸ Over the Top     ☆☆☆    -")
}

// The first number on the line of the screen that has `label`.
fn Player.number_beside(edit self, label: Str) -> Int {
  line = @screen().lines().first_where(line => line.contains(label)) else panic("it isn't shown")
  line.words().filter_map(word => word.to_int()).first() else panic("it has no number")
}

test "the list's total starts at 0, and adds up the jobs that are finished" {
  var player = Player.new()
  player.type_keys("\x1b")
  expect player.number_beside("Total") == 0
  player.type_keys("\r")
  player.land_first_crate()
  player.type_keys("\x1b")
  expect player.number_beside("Total") == 749

  player.load_one_of_three()
  player.type_keys("\r")
  player.type_keys(right, times: 13, wait: 463ms)
  player.type_keys(down, times: 6)

  // The third crate has to clear the pile, and swings faster on its shorter cable.
  player.type_keys("\r")
  player.type_keys("k", times: 4)
  player.type_keys(right, times: 13, wait: 425ms)
  player.type_keys(down, times: 6)
  expect player.screen().contains("3 of 3 aboard.")
  points = player.number_beside("points")
  player.type_keys("\x1b")
  expect points >= 100 and player.number_beside("Total") == 749 + points
}
