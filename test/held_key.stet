// Holds a key in a window so large that the built program draws only a frame or two a second.
import net
import tasks
import extra/tui
import ./driver { wait_for }

fn resize(terminal: net.Conn, columns: Int, rows: Int) {
  if Exec.resize(terminal, rows, columns) is not :done { panic("it wasn't resized") }
}

// It takes 1.5 s of this key to haul the crate to the top. Keys that were bunched up by slow frames
// would be lost to the winch's limit on its lead, and leave the crate short.
fn hold_up_key(terminal: net.Conn) {
  for _ in 0..55 {
    terminal.add("k".bytes)
    _ = tasks.sleep(33ms)
  }
}

fn discard_output(terminal: net.Conn) {
  while (terminal.next() catch _ { none }) is not none {}
}

fn script(terminal: net.Conn) {
  var screen = tui.Pane.new(80, 24, 0)
  wait_for(terminal, edit screen, "DOCKSIDE CRANE")
  terminal.add("\r".bytes)
  wait_for(terminal, edit screen, "HEIGHT  4.50 m")

  resize(terminal, 1000, 300)
  tasks.cancel_when(() => hold_up_key(terminal), () => discard_output(terminal))
  resize(terminal, 80, 24)
  wait_for(terminal, edit screen, "HEIGHT  9.00 m")
}

fn main() { driver.play(terminal => script(terminal)) }
