// Ctrl-C and Ctrl-Z.
import sim
import sockets { FakeSignals }
import system { FakeEnv, FakeLog, FakeStdin, FakeStdout }
import unix { FakeTerminal }
import extra/term_ui as ui
import ./app { App }
import ./fake_screen { FakeScreen, SlowTerminal }
import ./keyboard { Keyboard, keys_heard }
import ./keys { Keystroke }
import ./main { last_screen, run_program }

with Env = FakeEnv.new(),
  Log = FakeLog.new(),
  Signals = FakeSignals.new(),
  Stdin = FakeStdin { input: [], stays_open: true },
  Stdout, Console = FakeStdout.new(),
  Terminal = FakeTerminal.new(),
  ScreenIo = FakeScreen {},
  Keyboard = keyboard.Inbox.new(),
  Interrupts = Mailbox.new()

// ## Both

// The bytes that begin or continue a terminal's longer sequences.
table Fragment | sent: Str {
  escape       | "\x1b"
  csi          | "\x1b["
  ss3          | "\x1bO"
  osc          | "\x1b]1"
  dcs          | "\x1bP1"
  mouse        | "\x1b[M"
  linux_key    | "\x1b[["
  number       | "1;"
}

test "Ctrl-C and Ctrl-Z work at once, whatever key is unfinished" (
  before: List<Fragment>,
  gap: u8,
) {
  (byte, interrupt): (u8, Interrupt) = each((3, :ctrl_c), (26, :ctrl_z))
  for fragment in before { Stdin.input.extend(fragment.sent) }
  Stdin.after(1ms * Int(gap), [byte])
  expect keys_heard(1ms * Int(gap) + 1ms).last() == Keystroke.interrupt(interrupt)
  with ScreenIo = Relay {} { expect ScreenIo.read(4096) == :bytes([byte]) }
}

test "Ctrl-C still works after a Ctrl-Z, even if the view can't be drawn" {
  sim.allow_panics(10)
  Stdin.after(1s, "\x1a")
  Stdin.after(2s, "\x03")
  var app = App.new()
  started = Clock.monotonic()
  tasks.cancel_when(
    () => with ScreenIo = Relay {} {
      _ = tasks.limit_waits(
        10s,
        () => ui.run(edit app, (edit _draft, edit _provider) => panic("a bug")),
      )
    },
    () => {
      keyboard.listen()
      _ = tasks.sleep(forever)
    },
  )
  expect 2s <= Clock.monotonic() - started < 3s
}

// ## Ctrl-C

test "Ctrl-C isn't a success" {
  run_as_written()
  Stdin.after(1s, "\x03")
  expect run_program() == 130
}

test "of q and Ctrl-C in the same frame, the first is what ends the game" {
  run_as_written()
  (keys, status): (Str, u8) = each(("q\x03", 0), ("\x03q", 130))
  Stdin.after(1s, keys)
  expect run_program() == status
}

// ## Ctrl-Z

// Presses Ctrl-Z, and comes back half a second later by `fg`, or by itself if there's no shell.
fn suspend_at(time: Duration, has_shell: Bool) {
  Stdin.after(time, "\x1a")
  if has_shell { Signals.after(time + 500ms, :cont) }
}

test "Ctrl-Z pauses as of that key, however soon the player is back, and p goes on from there" {
  run_as_written()
  (has_shell, times, goes_on) = (each(true, false), each(1, 2), each(false, true))
  Stdin.after(100ms, "\r\r")
  for time in [1150ms, 3s][..times] { suspend_at(time, has_shell) }
  if goes_on { Stdin.after(4500ms, "p") }
  Stdin.after(5s, "q")
  expect run_program() == 0 and Stdout.out.utf8_lossy().count("\x1b[?1049h") == 1 + times
  expect last_screen().contains("Paused") != goes_on
  expect last_screen().contains(if goes_on { "TIME 73.5" } else { "TIME 74.0" })
}

test "Ctrl-Z at the briefing brings back the briefing" {
  run_as_written()
  Stdin.after(100ms, "\r")
  suspend_at(1s, has_shell: true)
  Stdin.after(3s, "q")
  expect run_program() == 0 and last_screen().contains("TIME 75.0")
  expect last_screen().contains("The clock starts with your first move.")
}

// Adds up how long the game is off the screen.
shared type WatchedTerminal { left_at: MonotonicTime? = none, away: Duration = 0s }

WatchedTerminal is Terminal {
  forward is_terminal, size, set_exit_sequence, redirect_output, restore_output

  fn set_input_mode(edit self, mode: unix.InputMode) -> Terminal.set_input_mode {
    if mode is :stopped { @left_at = Clock.monotonic() }
    if mode is :full_screen and @left_at.take() is some(time) { @away += Clock.monotonic() - time }
    Terminal.set_input_mode(mode)
  }
}

fn time_left() -> Duration {
  (_, some(rest)) = last_screen().cut_text("TIME ") else panic("it shows no time")
  100ms * (rest.cut(' ').0.replace(".", "").to_int() else panic("it isn't a time"))
}

// The keys that can set a clock going, and Ctrl-Z again.
table LateKey | sent: Str {
  pause       | "p"
  enter       | "\r"
  nudge       | "l"
  suspend     | "\x1a"
}

type LateKeys = List<(LateKey, u8)> where it.size <= 4

test "no time passes off the screen, whatever is typed after Ctrl-Z" (
  late_keys: LateKeys,
  has_shell: Bool,
  slowness: u8,
) {
  run_as_written()
  sim.set_max_delay(0s)
  Terminal.rows = 3
  Stdin.after(0s, "\r\r")
  suspend_at(1050ms, has_shell)
  for (key, delay) in late_keys { Stdin.after(1050ms + 2ms * Int(delay), key.sent) }

  // By now it's back, even from five Ctrl-Zs with no shell, which take a second each.
  Signals.after(20s, :term)
  away = with Terminal = WatchedTerminal {} {
    with Stdout = SlowTerminal { frame_time: 4ms * Int(slowness) } { _ = run_program() }
    Terminal.away
  }

  expect away > 0s and 1s <= 75s - time_left() <= 20s - away
}

test "a key that follows Ctrl-Z at once isn't lost, and counts when the game is back" {
  run_as_written()
  Stdin.after(0s, "\r\r")
  Stdin.after(1050ms, "\x1ap")
  Signals.after(1550ms, :cont)
  Stdin.after(2550ms, "q")
  expect run_program() == 0 and last_screen().contains("TIME 73.0")
}
