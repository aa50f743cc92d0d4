// These tests run the real main on a fake terminal. Time is simulated, so waiting takes no time.
import sockets { FakeSignals }
import system { FakeEnv, FakeLog, FakeStdin, FakeStdout }
import unix { FakeTerminal }
import extra/tui

with Env = FakeEnv.new(),
  Log = FakeLog.new(),
  Signals = FakeSignals.new(),
  Stdin = FakeStdin { input: [], stays_open: true },
  Stdout, Console = FakeStdout.new(),
  Terminal = FakeTerminal.new()

// `main` is private, so the tests of other subjects call this.
pub fn run_program() -> u8 { main() }

// What a terminal showed just before the program put it back.
pub fn last_screen(columns: tui.Dimension = 80, rows: tui.Dimension = 24) -> Text {
  var pane = tui.Pane.new(columns, rows, 0)
  _ = pane.push(Stdout.out.strip_suffix("\x1b[?1049l") else panic("it wasn't put back"))
  pane.frame(0).text()
}

test "the terminal is put back after SIGTERM" {
  run_as_written()  // If the signal were lost, the program would rightly keep running.
  Signals.after(1s, :term)
  _ = main()
  expect Terminal.mode is :normal and Signals.exit_signal == :term
}

test "it says so if there's no terminal" {
  Terminal.attached = false
  expect main() == 1 and Log.lines.any(line => line.contains("can't use the terminal"))
}

test "resizing the window, even to nothing, doesn't change how a lift ends" {
  run_as_written()
  Stdin.after(1s, "\r")
  for press in 0..11 { Stdin.after(2s + 480ms * press, "l") }
  for press in 0..14 { Stdin.after(7280ms + 500ms * press, "j") }

  if each(false, true) {
    for place, (columns, rows) in [(20, 6), (0, 0), (1, 1), (130, 40), (7, 90), (80, 24)] {
      Terminal.after(2500ms + 2221ms * place, columns, rows)
      Signals.after(2500ms + 2221ms * place, :winch)
    }
  }

  Stdin.after(15s, "q")
  expect main() == 0
  expect last_screen().contains("TIME 63.0") and last_screen().contains("749 points")
  expect last_screen().contains("Down at 0.72 m/s, 0.16 m from the mark's center.")
}

test "the game ends when its input does" {
  run_as_written()
  Stdin.stays_open = false
  Stdin.after(1s, "\r")
  expect main() == 130 and Terminal.mode is :normal
}

// Schedules the keys of the first landing in README.md.
fn type_first_landing(beat: Duration) {
  Stdin.after(1s, "\r")
  for press in 0..11 + 14 {
    Stdin.after(2s + beat * press, if press < 11 { "\x1b[C" } else { "\x1b[B" })
  }

  Stdin.after(17s, "q")
}

test "the first landing in README.md ends with the card that it shows" {
  run_as_written()
  type_first_landing(480ms)
  expect main() == 0
  for line in [
    "Safely aboard!",
    "Down at 0.74 m/s, 0.11 m from the mark's center.",
    "★★★ 750 points  aim +272, touch +126, time +252",
    "Press Enter for Over the Top, or r to do better.",
  ] {
    expect last_screen().contains(line)
  }
}

test "the first landing in README.md works at any beat from 0.45 to 0.51 s" {
  run_as_written()
  Terminal.rows = 8
  type_first_landing(5ms * each(90..=102))
  expect main() == 0 and last_screen(80, 8).contains("Safely aboard!")
}
