// What each key does, and when it counts.
import sim
import sockets { FakeSignals }
import system { FakeEnv, FakeLog, FakeStdin, FakeStdout }
import unix { FakeTerminal }
import ./fake_screen { FakeScreen, SlowTerminal }
import ./main { last_screen, run_program }
import ./player { Player, down, left, right, up }
import ./view { frame_time, show }

with Env = FakeEnv.new(),
  Log = FakeLog.new(),
  Signals = FakeSignals.new(),
  Stdin = FakeStdin { input: [], stays_open: true },
  Stdout, Console = FakeStdout.new(),
  Terminal = FakeTerminal.new(),
  ScreenIo = FakeScreen {},
  Keyboard = Inbox.new(),
  Interrupts = interrupts.Mailbox.new()

// Listens for this long, and returns the keys that were heard. What the game has no use for is left
// out, which is a key that has Alt in its own sequence.
pub fn keys_heard(length: Duration) -> List<Keystroke> {
  sim.set_max_delay(0s)
  tasks.limit_waits(length, listen)
  (arrivals, _) = Keyboard.take_arrivals()
  keystrokes = arrivals.filter_map(arrival => arrival.keystroke)
  keystrokes.filter(keystroke => keystroke is :key(_, :plain | :shift | :ctrl) | :interrupt(_))
}

// ## What each key does

test "each key moves the crane its own way" {
  (keys, x, cable) = each(
    (right, 10.0, 7.0),
    (left, 8.0, 7.0),
    (up, 9.0, 6.65),
    (down, 9.0, 7.35),
    ("lj", 10.0, 7.35),
    ("hk", 8.0, 6.65),
    ("z", 8.75, 7.0),
    ("X", 9.25, 7.0),
  )
  var player = Player.new()
  player.type_keys(keys, wait: 2s)
  expect player.app.lift.crane.pivot().x == x and player.app.lift.crane.cable() == cable
}

test "Space pauses, a nudge then does nothing, and Enter goes on from where the clock stopped" {
  var player = Player.new()
  player.type_keys("\r", wait: 2s)
  player.type_keys(" ")
  expect player.screen().contains("Paused")
  player.type_keys(right, wait: 1s)
  player.type_keys("\r", wait: 1s)
  expect not player.screen().contains("╭")
  expect player.screen().contains("TIME 72.0  SWING  0.0 m")
  expect player.screen().contains("AIM ✗11.00 m")
}

test "Ctrl-L draws the whole screen again" {
  run_as_written()
  (keys, clearings) = each(("l", 1), ("\x0c", 2))
  Stdin.after(1s, keys)
  Stdin.after(2s, "q")
  expect run_program() == 0 and Stdout.out.utf8_lossy().count("\x1b[2J") == clearings
}

// ## Keys that come fast

test "twenty presses of ↑ in the same instant raise the crate only 1.20 m" {
  var player = Player.new()
  player.type_keys("\r")
  player.type_keys(up.repeat(20), wait: 4s)
  expect player.app.lift.crane.is_idle() and player.app.lift.crane.cable() == 5.8
  expect player.screen().contains("HEIGHT  5.70 m")
}

test "twenty presses of → in the same instant move the trolley 2 m, just as two do" {
  var player = Player.new()
  player.type_keys("\r")
  player.type_keys(right.repeat(each(2, 20)), wait: 4s)
  expect player.app.lift.crane.is_idle() and player.app.lift.crane.pivot().x == 11.0
}

test "no key is lost or repeated, however the keyboard's core and the view's take turns" {
  // This leaves room for only the instruments, which makes each run cheap.
  Terminal.rows = 3
  Stdin.after(100ms, "\r")
  for press in 0..3 { Stdin.after(200ms + 33ms * press, "k") }
  Stdin.after(3500ms, "q")
  simulate(only: [], () => { expect run_program() == 0 })
  expect last_screen(80, 3).contains("HEIGHT  5.55 m")
}

// Runs the view in term_ui's own loop for two seconds, and counts its passes. Each one may paint
// the whole harbor, which is nearly all that a frame costs.
fn count_passes(edit app: App) -> Int {
  var passes = 0

  // A mailbox is closed for good once its listener is canceled, so each run needs its own.
  with Interrupts = interrupts.Mailbox.new() {
    tasks.cancel_when(
      () => with ScreenIo = interrupts.Relay {} {
        _ = tasks.limit_waits(2s, () => ui.run_without_undo((edit provider) => {
          passes += 1
          with ui.View = edit provider { show(edit app, true) }
        }))
      },
      listen,
    )
  }

  // It ran for the whole time.
  expect passes >= 2000 / frame_time.ms()
  passes
}

// Any input but the keys that end the program or take it off the screen.
type Typed = List<u8> where 0 < it.size <= 6 and not it.any(byte => byte is 3 | 26 | 'q' | 'Q')

test "no keys, however fast they come, make the view paint more often" (keys: Typed, gap: u8) {
  sim.set_max_delay(0s)
  var app = App.new()
  idle = count_passes(edit app)
  for repeat in 0..100 { Stdin.after((Int(gap) % 16) * repeat * 1ms, keys) }
  expect count_passes(edit app) <= idle
}

// ## A window that falls behind

// A key that's held down repeats about 30 times a second.
fn hold(key: Str, start: Duration, repeats: Int) {
  for repeat in 0..repeats { Stdin.after(start + 33ms * repeat, key) }
}

test "a window that's slow to draw doesn't change what a held key does" {
  run_as_written()
  Stdin.after(1s, "\r")
  hold("\x1b[C", 3s, 110)
  hold("j", 9s, 90)
  Stdin.after(18s, "q")
  with Stdout = SlowTerminal { frame_time: each(0ms, 45ms, 170ms, 900ms) } {
    expect run_program() == 0
  }

  expect last_screen().contains("TIME 66.8  SWING  2.2 m")
  expect last_screen()
    .contains("AIM ✗ 1.95 m →  HEIGHT  0.00 m  DROP ✗ 2.34/1.00 m/s  SIDE ✗ 0.63/0.50 m/s")
}

test "a frame that takes seconds doesn't pause the game, but a suspension does" {
  var player = Player.new()
  player.type_keys(right, wait: 5s)
  expect player.app.phase is :running and player.app.lift.ticks == 500

  // Nothing runs while the program is suspended, not even the keyboard's core.
  _ = tasks.sleep(5s)
  player.type_keys(right)
  expect player.app.phase is :paused and player.app.lift.ticks == 500
}
