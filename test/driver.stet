// Runs the built program, PROGRAM, on a terminal of its own, for the scripts in this folder.
import exec
import net
import settings
import tasks
import extra/tui

// Starts the program in true color.
pub fn start(columns: Int, rows: Int) -> exec.Child {
  program = settings.program("PROGRAM") else panic("PROGRAM isn't set")
  options = exec.Start {
    input: :terminal,
    output: :terminal,
    rows,
    columns,
    settings: [
      exec.EnvVar { name: "TERM", value: "xterm-256color" },
      exec.EnvVar { name: "COLORTERM", value: "truecolor" },
      exec.unset("NO_COLOR"),
    ],
    input_permit: exec.any_input(),
  }

  :started(child) = exec.start(program, options) else panic("it didn't start")
  child
}

// Starts the program, lets `script` play, and then quits it.
pub fn play<E>(script: fn(net.Conn) fails E, columns: Int = 80, rows: Int = 24) {
  child = start(columns, rows)
  terminal = Exec.stream(child, :input) else panic("it has no terminal")
  script(terminal)
  terminal.add("q".bytes)

  // Read to the end, since it can't end while the terminal's buffer is full.
  while tasks.limit_waits(10s, () => terminal.next()) is not none {}
  if not exec.wait_for_end(child) is :exited(0) { panic("it didn't end cleanly") }
}

// Plays the program's output on `screen`, which is a terminal emulator, until that shows `text`.
pub fn wait_for(terminal: net.Conn, edit screen: tui.Pane, text: Str) {
  // The limit is on the whole wait, since the scenery never stops moving.
  tasks.limit_waits(
    30s,
    () => while not screen.frame(0).text().contains(text) {
      output = terminal.next() catch _ { none }
      _ = screen.push(output else panic("it didn't show {text}, but {screen.frame(0).text()}"))
    },
  )
}
