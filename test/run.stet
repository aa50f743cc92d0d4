// Types into the built program, and checks what it draws.
import net
import tasks
import extra/tui
import ./driver { wait_for }

fn script(terminal: net.Conn) {
  var screen = tui.Pane.new(80, 24, 0)
  wait_for(terminal, edit screen, "DOCKSIDE CRANE")
  terminal.add("\r".bytes)
  wait_for(terminal, edit screen, "11.00 m")
  terminal.add("l".bytes)
  wait_for(terminal, edit screen, "10.")

  // There's no shell on this terminal, so it comes back from Ctrl-Z by itself.
  terminal.add("\x1a".bytes)
  wait_for(terminal, edit screen, "Paused")
  terminal.add("p".bytes)

  // Lowering the crate where it is has to end on the quay, however slow this machine is.
  while not screen.frame(0).text().contains("It hit the quay.") {
    terminal.add("j".bytes)
    _ = screen.push(tasks.limit_waits(10s, () => terminal.next()) else panic("it ended early"))
  }
}

fn main() { driver.play(terminal => script(terminal)) }
