// A Session runs the view with no terminal.

const down = "\x1b[B"
const right = "\x1b[C"

type Player { app: App, session: ui.Session }

fn Player.new(columns: Int = 80, rows: Int = 24) -> Player {
  Player { app: App.new(), session: ui.Session.new((columns, rows)) }
}

fn Player.frame(edit self) -> Frame {
  edit app = @app
  @session.render((edit provider) => with ui.View = edit provider { show(edit app, true) })
}

fn Player.screen(edit self) -> Text { @frame().text() }

// Types the keys this many times, and waits after each.
fn Player.type_keys(edit self, keys: Str, times: Int = 1, wait: Duration = 500ms) {
  for _ in 0..times {
    @session.send_keys(keys)
    _ = @frame()
    @session.advance(wait)
    _ = @frame()
  }
}

test "each key moves the crane its own way" {
  (keys, x, cable) = each(
    (right, 10.0, 7.0),
    ("\x1b[D", 8.0, 7.0),
    ("\x1b[A", 9.0, 6.65),
    (down, 9.0, 7.35),
    ("lj", 10.0, 7.35),
    ("hk", 8.0, 6.65),
    ("z", 8.75, 7.0),
    ("X", 9.25, 7.0),
  )
  var player = Player.new()
  player.type_keys(keys, wait: 2s)
  expect player.app.lift.crane.pivot().x == x and player.app.lift.crane.cable() == cable
}

test "a failure says what went wrong, and r starts again" {
  var player = Player.new()
  player.type_keys(down, times: 14)
  expect player.screen().contains("It hit the quay.")
  player.type_keys("r")
  expect not player.screen().contains("It hit the quay.")
}

test "a screen of any size can be drawn" (columns: u8, rows: u8) {
  var player = Player.new(Int(columns), Int(rows) / 3)
  expect player.frame().columns == Int(columns)
}
