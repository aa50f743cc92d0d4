// Holds keys in large windows, and times the built program's frames and its answer to Ctrl-C.
import exec
import net
import tasks
import extra/tui
import ./driver { wait_for }

const end_of_frame = "\x1b[?2026l"
const normal_screen = "\x1b[?1049l"

fn start_first_light(terminal: net.Conn, columns: tui.Dimension, rows: tui.Dimension) {
  var screen = tui.Pane.new(columns, rows, 0)
  wait_for(terminal, edit screen, "DOCKSIDE CRANE")
  terminal.add("\r\r".bytes)
  wait_for(terminal, edit screen, "TIME 7")
}

fn repeat_key(terminal: net.Conn, key: Str, per_second: Int) {
  var due = Clock.monotonic()
  while tasks.sleep(due - Clock.monotonic()) is :woke {
    terminal.add(key.bytes) catch _ { return }
    due += 1s / per_second
  }
}

// Takes each frame at once for this long, and returns the wait before each and after the last.
fn watch(terminal: net.Conn, length: Duration) -> List<Duration> {
  var waits = List<Duration>(), last_frame = Clock.monotonic(), unread = List<u8>()
  tasks.limit_waits(
    length,
    () => while (terminal.next() catch _ { none }) is some(output) {
      unread.extend(output)
      while unread.find_bytes(end_of_frame) is some(at) {
        unread.remove_range(0, at + end_of_frame.size)
        now = Clock.monotonic()
        waits.push(now - last_frame)
        last_frame = now
      }

      unread = copy unread.last_items(end_of_frame.size)
    },
  )

  waits + [Clock.monotonic() - last_frame]
}

fn hold(terminal: net.Conn, key: Str, per_second: Int, length: Duration) -> List<Duration> {
  tasks.cancel_when(() => watch(terminal, length), () => repeat_key(terminal, key, per_second))
}

fn check_frames(
  columns: tui.Dimension,
  rows: tui.Dimension,
  key: Str,
  per_second: Int,
  length: Duration,
) {
  driver.play(columns: columns, rows: rows, script: terminal => {
    start_first_light(terminal, columns, rows)
    idle = watch(terminal, length)
    held = hold(terminal, key, per_second, length)

    // The allowance is for a hiccup on a busy machine.
    longest_wait = (idle.max() else 0s) * 2 + 300ms
    if held.size * 2 < idle.size or held.any(wait => wait > longest_wait) {
      panic("at {columns} by {rows}, {idle.size} frames fell to {held.size}, with waits of {held}")
    }
  })
}

fn check_ctrl_c() {
  child = driver.start(500, 140)
  terminal = Exec.stream(child, :input) else panic("it has no terminal")
  start_first_light(terminal, 500, 140)
  _ = hold(terminal, "k", 30, 5s)

  terminal.add("\x03".bytes)
  pressed = Clock.monotonic()
  var output = List<u8>()
  while tasks.limit_waits(10s, () => terminal.next()) is some(more) { output.extend(more) }
  if not exec.wait_for_end(child) is :exited(130) { panic("Ctrl-C didn't end it with 130") }
  wait = Clock.monotonic() - pressed
  if wait > 1s { panic("Ctrl-C took {wait}") }
  if not output.ends_with(normal_screen) { panic("the terminal wasn't put back") }
}

fn main() {
  check_frames(480, 135, "\x1b[C", 30, 4s)
  check_frames(200, 50, "\x1b[A", 300, 2s)
  check_ctrl_c()
}
