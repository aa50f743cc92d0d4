// Giving up a job by r, Esc or q, and the question that comes first if a crate is at stake.
import screen_io { ScreenIo }
import sockets { FakeSignals }
import system { FakeEnv, FakeLog, FakeStdin, FakeStdout }
import unix { FakeTerminal }
import ./app { Command, Phase, press, touching_down_at, waiting_on }
import ./fake_screen { FakeScreen }
import ./fixtures { full_deck, stowed_at, three_high }
import ./interrupts { Interrupts }
import ./keyboard { Keyboard }
import ./lift { Lift }
import ./main { last_screen, run_program }
import ./player { Player }
import ./readback { card_words, top_bar }
import ./view { frame_time }

with Env = FakeEnv.new(),
  Log = FakeLog.new(),
  Signals = FakeSignals.new(),
  Stdin = FakeStdin { input: [], stays_open: true },
  Stdout, Console = FakeStdout.new(),
  Terminal = FakeTerminal.new(),
  ScreenIo = FakeScreen {},
  Keyboard = keyboard.Inbox.new(),
  Interrupts = interrupts.Mailbox.new()

// ## With nothing at stake

test "r and Esc don't ask if no crate is aboard, the job is finished or its time is out" {
  (ticks, count, offset): (Size, Size, Int) = each((2500, 0, 46), (2500, 2, 0), (14_000, 1, 0))
  var app = touching_down_at(ticks, full_deck, List.filled(count, 0), offset)
  (key, phase): (Command, Phase) = each((:retry, :ready), (:back, :choosing))
  press(edit app, key)
  expect app.phase == phase and app.lift == Lift.new(full_deck)
}

test "q quits at once if no crate is aboard, the job is finished or its time is out" {
  (ticks, count, offset): (Size, Size, Int) = each((2500, 0, 90), (2500, 2, 0), (13_000, 1, 0))
  var app = touching_down_at(ticks, three_high, List.filled(count, 0), offset)
  press(edit app, :quit)
  expect app.has_quit
}

test "q quits at once in the list, in First Light and in Three High with no crate aboard" {
  stage: List<Text> = each(["\x1b"], ["\r"], ["\x1b", "kk\r\r"])
  var player = Player.new()
  for keys in stage { player.type_keys(keys) }
  player.type_keys("q", wait: frame_time)
  expect player.session.has_quit()
}

test "q quits, and the terminal is put back" {
  // If the q were lost, the program would rightly keep running.
  run_as_written()
  Stdin.after(1s, "l")
  Stdin.after(2s, "q")
  expect run_program() == 0 and Terminal.mode is :normal
  expect last_screen().contains("First Light")
}

// ## With a crate at stake

test "with a crate aboard, r, Esc and q ask first, and n or Enter goes back to just where the game was" {
  var app = touching_down_at(2500, full_deck, [], 0)

  // This stops at the landing's card, at the next crate, in its swing or in a pause.
  for command in [Command.confirm, :move(:left), :pause][..each(0..=3)] {
    press(edit app, command, 1s)
  }

  (lift, phase, shown) = (app.lift, app.phase, card_words(app))

  (key, question): (Command, Str) =
    each((:retry, "Restart this job?"), (:back, "Leave this job?"), (:quit, "Quit the game?"))
  for command in [key, :move(:lower), :pause, :retry, :back, :quit, key] {
    press(edit app, command, 5s)
  }

  expect card_words(app)
    == [question, "You would lose the 1 of 3 aboard.", "Press y to go ahead, or n to stay."]

  press(edit app, each(:no, :confirm))
  expect app.lift == lift and app.phase == phase and card_words(app) == shown and not app.has_quit
  press(edit app, :yes, 1s)
  expect app.lift.ticks == lift.ticks + if phase is :running { 100 } else { 0 }
}

test "y goes ahead, and with no crate aboard Esc then goes straight to the list" {
  var app = waiting_on(Lift.new(full_deck, stowed_at(full_deck, [0]), 2500))
  (key, phase): (Command, Phase) = each((:retry, :ready), (:back, :choosing))
  for command in [:move(:left), key, :yes] { press(edit app, command, 1s) }
  expect app.phase == phase and app.lift == Lift.new(full_deck)
  expect top_bar(app).contains("CRATE 1/3  TIME 140.0")
  press(edit app, :back)
  expect app.phase is :choosing
}

test "with a crate aboard, Esc and r ask first, and n and y answer" {
  var player = Player.new()
  player.load_one_of_three()
  expect player.screen().contains("CRATE 1/3") and player.screen().contains("1 of 3 aboard.")
  player.type_keys("\rl")
  player.type_keys("\x1b", wait: 5s)
  expect player.screen().contains("Leave this job?")
  player.type_keys("n")
  expect player.screen().contains("CRATE 2/3") and not player.screen().contains("╭")
  player.type_keys("ry")
  expect player.screen().contains("Three High  CRATE 1/3  TIME 130.0")
}

test "with a crate aboard, q asks first and stops the clock, and only y quits" {
  var player = Player.new()
  player.load_one_of_three()
  player.type_keys("\r\r")
  before = copy player.app.lift
  for (key, question) in [
    ("q", "Quit the game?"),
    ("q", "Quit the game?"),
    ("r", "Restart this job?"),
    ("Q", "Quit the game?"),
    ("\x1b", "Leave this job?"),
    ("q", "Quit the game?"),
  ] {
    player.type_keys(key)
    expect not player.session.has_quit() and player.screen().contains(question)
    expect player.screen().contains("You would lose the 1 of 3 aboard.")
  }

  player.type_keys(each("n", "\r"))
  expect player.app.phase is :running and player.app.lift.aboard() == before.aboard()
  expect player.app.lift.ticks == before.ticks + 50
  player.type_keys("qy")
  expect player.session.has_quit()
}

test "y to \"Quit the game?\" is a success, and Ctrl-C doesn't wait for an answer" {
  run_as_written()

  // This lands the first crate of Three High, and starts the second.
  Terminal.rows = 8
  Stdin.after(100ms, "kk\r")
  for press in 0..13 { Stdin.after(200ms + 463ms * press, "l") }
  for press in 0..10 { Stdin.after(6219ms + 500ms * press, "j") }
  Stdin.after(11500ms, "\r\rq")

  (key, status): (Str, u8) = each(("y", 0), ("\x03", 130))
  Stdin.after(12s, key)
  started = Clock.monotonic()
  expect run_program() == status and Terminal.mode is :normal
  expect 12s <= Clock.monotonic() - started < 12100ms
  expect last_screen(80, 8).contains("Quit the game?")
}
