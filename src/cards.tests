import screen_io { ScreenIo }
import system { FakeStdin }
import ./app
import ./crane { Control }
import ./fake_screen { FakeScreen }
import ./fixtures { first_light, index_of, over_the_top, three_high }
import ./interrupts { Interrupts }
import ./jobs { Job }
import ./keyboard { Keyboard }
import ./landing { Accident }
import ./player { Player, down, right }
import ./readback { card_words, words }

with Stdin = FakeStdin { input: [], stays_open: true },
  ScreenIo = FakeScreen {},
  Keyboard = keyboard.Inbox.new(),
  Interrupts = interrupts.Mailbox.new()

// ## Briefings and pauses

test "a card briefs the player until the first move, and another shows a pause" {
  var player = Player.new()
  expect player.screen().contains("The clock starts with your first move.")
  player.type_keys(right)
  expect not player.screen().contains("╭")
  player.type_keys("p")
  expect player.screen().contains("Paused")
}

test "Three High's briefing gives the limit on lean, and all of it shows at 80 by 24" {
  var player = Player.new(80, 24)
  player.type_keys("\x1b")
  player.type_keys("kk\r")
  screen = player.screen()
  shown = screen.lines().filter_map(line => line.split_text("│").get(1)?.trim()).join(" ")
  expect shown.starts_with("Three High {three_high.brief}") and shown.ends_with("your first move.")
  for part in ["0.60 m", "╰", "TIME 130.0", "AIM ", "SIDE "] { expect screen.contains(part) }
}

// ## How a lift ended

test "a good landing shows its score" {
  var player = Player.new()
  player.land_first_crate()
  expect player.screen().contains("Safely aboard!") and player.screen().contains("★★☆ 749 points")
}

test "a failure says what went wrong, and r starts again" {
  var player = Player.new()
  player.type_keys(down, times: 14)
  expect player.screen().contains("It hit the quay.")
  player.type_keys("r")
  expect not player.screen().contains("It hit the quay.")
}

// A key, how many times it's pressed, and how long the player waits after each.
type Step = (Control, Int, Duration)

// Plays the steps, and then lets the lift end.
fn played(job: Job, steps: [Step]) -> App {
  var app = App.new()
  for _ in 0..index_of(job) { app.handle(:move(:lower), 0s) }
  app.handle(:confirm, 0s)

  var now = 0s
  for (control, times, wait) in steps {
    for _ in 0..times {
      app.handle(:move(control), now)
      now += wait
    }
  }

  while app.phase is :running {
    app.catch_up(now)
    now += 1s
  }

  app
}

// In the first job, inches the crate this far out, and taps it down.
fn lowered_after(inches: Int) -> List<Text> {
  card_words(played(first_light, [(:inch_right, inches, 330ms), (:lower, 20, 500ms)]))
}

test "the card names what the crate was lowered onto" {
  (inches, reason) = each(
    (0, "It hit the quay. Keep it up until it's over the barge."),
    (19, "It missed the barge and went into the water."),
    (23, "It struck the barge's hull, and missed the open deck."),
    (64, "It hit the barge's cabin, which is past the mark."),
  )
  expect lowered_after(inches) == ["Crate lost", reason, "Press Enter to try again."]
}

test "the card says when a stack was in the way" {
  expect card_words(played(over_the_top, [(:right, 5, 500ms)]))[1]
    == "It hit a stack of containers. Raise it clear, and allow for the swing."
}

test "the card says when the time ran out" {
  expect card_words(played(first_light, [(:raise, 1, 1s)])) == [
    "Out of time",
    "The clock ran out with the crate still in the air.",
    "Press Enter to try again.",
  ]
}

test "the card for a bad landing has the judge's numbers" {
  app = played(first_light, [(:inch_right, 32, 330ms), (:lower, 20, 500ms)])
  expect -320 < app.lift.reading.offset < -280
  distance = "{-app.lift.reading.offset / 100}.{(-app.lift.reading.offset % 100).zero_pad(2)}"
  expect card_words(app) == [
    "Bad landing",
    "Off the mark: {distance} m left of center (limit 1.20).",
    "Press Enter to try again.",
  ]
}

test "the card for a later job has that job's narrower limit" {
  reason = card_words(played(over_the_top, [
    (:raise, 18, 250ms),
    (:right, 14, 510ms),
    (:lower, 30, 500ms),
  ]))[1]
  expect reason.starts_with("Off the mark") and reason.ends_with("left of center (limit 1.00).")
}

// A new kind of accident doesn't compile until it has a row here.
table telling_words(accident: Accident) -> Str {
  :hit_quay      => "hit the quay"
  :hit_hull      => "hull"
  :hit_cabin     => "cabin"
  :hit_stack     => "hit a stack"
  :hit_water     => "water"
  :snagged       => "cable dragged"
  :hit_cargo     => "hit a crate already aboard"
  :snagged_cargo => "cable caught on a crate already aboard"
  :thrown        => "swung too high"
}

test "each accident's card names that accident, and no other" {
  (accident, other) = (each(Accident.all), each(Accident.all))
  text = words(result_card(App.new(), :accident(accident))).join(" ")
  expect text.contains(telling_words(other)) == (other == accident)
}
