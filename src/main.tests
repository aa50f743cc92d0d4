// These tests run the real main on a fake terminal. Time is simulated, so waiting takes no time.
import sim
import sockets { FakeSignals }
import system { FakeEnv, FakeLog, FakeStdin, FakeStdout }
import tasks
import unix { FakeTerminal }
import extra/tui

with Env = FakeEnv.new(),
  Log = FakeLog.new(),
  Signals = FakeSignals.new(),
  Stdin = FakeStdin { input: [], stays_open: true },
  Stdout, Console = FakeStdout.new(),
  Terminal = FakeTerminal.new()

// What a terminal showed just before the program put it back.
fn last_screen(columns: tui.Dimension = 80, rows: tui.Dimension = 24) -> Text {
  var pane = tui.Pane.new(columns, rows, 0)
  _ = pane.push(Stdout.out.strip_suffix("\x1b[?1049l") else panic("it wasn't put back"))
  pane.frame(0).text()
}

test "q quits, and the terminal is put back" {
  // If the q were lost, the program would rightly keep running.
  run_as_written()
  Stdin.after(1s, "l")
  Stdin.after(2s, "q")
  expect main() == 0 and Terminal.mode is :normal
  expect last_screen().contains("First Light")
}

test "Ctrl-C isn't a success" {
  run_as_written()
  Stdin.after(1s, "\x03")
  expect main() == 130
}

test "of q and Ctrl-C in the same frame, the first is what ends the game" {
  run_as_written()
  (keys, status): (Str, u8) = each(("q\x03", 0), ("\x03q", 130))
  Stdin.after(1s, keys)
  expect main() == status
}

test "Ctrl-L draws the whole screen again" {
  run_as_written()
  (keys, clearings) = each(("l", 1), ("\x0c", 2))
  Stdin.after(1s, keys)
  Stdin.after(2s, "q")
  expect main() == 0 and Stdout.out.utf8_lossy().count("\x1b[2J") == clearings
}

test "the terminal is put back after SIGTERM" {
  run_as_written()  // If the signal were lost, the program would rightly keep running.
  Signals.after(1s, :term)
  _ = main()
  expect Terminal.mode is :normal and Signals.exit_signal == :term
}

test "it says so if there's no terminal" {
  Terminal.attached = false
  expect main() == 1 and Log.lines.any(line => line.contains("can't use the terminal"))
}

test "resizing the window, even to nothing, doesn't change how a lift ends" {
  run_as_written()
  Stdin.after(1s, "\r")
  for press in 0..11 { Stdin.after(2s + 480ms * press, "l") }
  for press in 0..14 { Stdin.after(7280ms + 500ms * press, "j") }

  if each(false, true) {
    for place, (columns, rows) in [(20, 6), (0, 0), (1, 1), (130, 40), (7, 90), (80, 24)] {
      Terminal.after(2500ms + 2221ms * place, columns, rows)
      Signals.after(2500ms + 2221ms * place, :winch)
    }
  }

  Stdin.after(15s, "q")
  expect main() == 0
  expect last_screen().contains("TIME 63.0") and last_screen().contains("749 points")
  expect last_screen().contains("Down at 0.72 m/s, 0.16 m from the mark's center.")
}

// A terminal that takes this long over each frame.
type SlowTerminal { frame_time: Duration }

SlowTerminal is Stdout {
  forward write, flush

  fn write_unbuffered(self, data: [u8], more_ms: Int) -> Stdout.write_unbuffered {
    _ = tasks.sleep(@frame_time)
    Stdout.write_unbuffered(data, more_ms)
  }
}

// A key that's held down repeats about 30 times a second.
fn hold(key: Str, start: Duration, repeats: Int) {
  for repeat in 0..repeats { Stdin.after(start + 33ms * repeat, key) }
}

test "a window that's slow to draw doesn't change what a held key does" {
  run_as_written()
  Stdin.after(1s, "\r")
  hold("\x1b[C", 3s, 110)
  hold("j", 9s, 90)
  Stdin.after(18s, "q")
  with Stdout = SlowTerminal { frame_time: each(0ms, 45ms, 170ms, 900ms) } { expect main() == 0 }
  expect last_screen().contains("TIME 66.8  SWING  2.2 m")
  expect last_screen()
    .contains("AIM ✗ 1.95 m →  HEIGHT  0.00 m  DROP ✗ 2.34/1.00 m/s  SIDE ✗ 0.63/0.50 m/s")
}

test "Esc is a key of its own, unless the rest of an arrow follows it" {
  run_as_written()

  // The height is rounded up, here from a hair over 4.15.
  (rest, shown) = each(("", "DOCKSIDE CRANE"), ("[B", "HEIGHT  4.16 m"))
  Stdin.after(1s, "\r")
  Stdin.after(3s, "\x1b")
  if not rest.is_empty() { Stdin.after(3010ms, rest) }
  Stdin.after(6s, "q")
  expect main() == 0 and last_screen().contains(shown)
}

test "the game ends when its input does" {
  run_as_written()
  Stdin.stays_open = false
  Stdin.after(1s, "\r")
  expect main() == 130 and Terminal.mode is :normal
}

test "no key is lost or repeated, however the keyboard's core and the view's take turns" {
  // This leaves room for only the instruments, which makes each run cheap.
  Terminal.rows = 3
  Stdin.after(100ms, "\r")
  for press in 0..3 { Stdin.after(200ms + 33ms * press, "k") }
  Stdin.after(3500ms, "q")
  simulate(only: [], () => { expect main() == 0 })
  expect last_screen(80, 3).contains("HEIGHT  5.55 m")
}

test "y to \"Quit the game?\" is a success, and Ctrl-C doesn't wait for an answer" {
  run_as_written()

  // This lands the first crate of Three High, and starts the second.
  Terminal.rows = 8
  Stdin.after(100ms, "kk\r")
  for press in 0..13 { Stdin.after(200ms + 463ms * press, "l") }
  for press in 0..10 { Stdin.after(6219ms + 500ms * press, "j") }
  Stdin.after(11500ms, "\r\rq")

  (key, status): (Str, u8) = each(("y", 0), ("\x03", 130))
  Stdin.after(12s, key)
  started = Clock.monotonic()
  expect main() == status and Terminal.mode is :normal
  expect 12s <= Clock.monotonic() - started < 12100ms
  expect last_screen(80, 8).contains("Quit the game?")
}

// Presses Ctrl-Z, and comes back half a second later by `fg`, or by itself if there's no shell.
fn suspend_at(time: Duration, has_shell: Bool) {
  Stdin.after(time, "\x1a")
  if has_shell { Signals.after(time + 500ms, :cont) }
}

test "Ctrl-Z pauses as of that key, however soon the player is back, and p goes on from there" {
  run_as_written()
  (has_shell, times, goes_on) = (each(true, false), each(1, 2), each(false, true))
  Stdin.after(100ms, "\r\r")
  for time in [1150ms, 3s][..times] { suspend_at(time, has_shell) }
  if goes_on { Stdin.after(4500ms, "p") }
  Stdin.after(5s, "q")
  expect main() == 0 and Stdout.out.utf8_lossy().count("\x1b[?1049h") == 1 + times
  expect last_screen().contains("Paused") != goes_on
  expect last_screen().contains(if goes_on { "TIME 73.5" } else { "TIME 74.0" })
}

test "Ctrl-Z at the briefing brings back the briefing" {
  run_as_written()
  Stdin.after(100ms, "\r")
  suspend_at(1s, has_shell: true)
  Stdin.after(3s, "q")
  expect main() == 0 and last_screen().contains("TIME 75.0")
  expect last_screen().contains("The clock starts with your first move.")
}

// Adds up how long the game is off the screen.
shared type WatchedTerminal { left_at: MonotonicTime? = none, away: Duration = 0s }

WatchedTerminal is Terminal {
  forward is_terminal, size, set_exit_sequence, redirect_output, restore_output

  fn set_input_mode(edit self, mode: unix.InputMode) -> Terminal.set_input_mode {
    if mode is :stopped { @left_at = Clock.monotonic() }
    if mode is :full_screen and @left_at.take() is some(time) { @away += Clock.monotonic() - time }
    Terminal.set_input_mode(mode)
  }
}

fn time_left() -> Duration {
  (_, some(rest)) = last_screen().cut_text("TIME ") else panic("it shows no time")
  100ms * (rest.cut(' ').0.replace(".", "").to_int() else panic("it isn't a time"))
}

// The keys that can set a clock going, and Ctrl-Z again.
table LateKey | sent: Str {
  pause       | "p"
  enter       | "\r"
  nudge       | "l"
  suspend     | "\x1a"
}

type LateKeys = List<(LateKey, u8)> where it.size <= 4

test "no time passes off the screen, whatever is typed after Ctrl-Z" (
  late_keys: LateKeys,
  has_shell: Bool,
  slowness: u8,
) {
  run_as_written()
  sim.set_max_delay(0s)
  Terminal.rows = 3
  Stdin.after(0s, "\r\r")
  suspend_at(1050ms, has_shell)
  for (key, delay) in late_keys { Stdin.after(1050ms + 2ms * Int(delay), key.sent) }

  // By now it's back, even from five Ctrl-Zs with no shell, which take a second each.
  Signals.after(20s, :term)
  away = with Terminal = WatchedTerminal {} {
    with Stdout = SlowTerminal { frame_time: 4ms * Int(slowness) } { _ = main() }
    Terminal.away
  }

  expect away > 0s and 1s <= 75s - time_left() <= 20s - away
}

test "a key that follows Ctrl-Z at once isn't lost, and counts when the game is back" {
  run_as_written()
  Stdin.after(0s, "\r\r")
  Stdin.after(1050ms, "\x1ap")
  Signals.after(1550ms, :cont)
  Stdin.after(2550ms, "q")
  expect main() == 0 and last_screen().contains("TIME 73.0")
}
