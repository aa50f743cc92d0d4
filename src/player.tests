// A player at the keyboard, who sees the screen. A Session runs the view with no terminal, and the
// real keyboard listens to a fake one. A file that uses this needs the same `with` lines.
import screen_io { ScreenIo }
import sim
import system { FakeStdin }
import tasks
import extra/term_ui as ui
import extra/tui { Frame }
import ./app { App }
import ./fake_screen { FakeScreen }
import ./interrupts { Interrupts }
import ./keyboard { Keyboard }
import ./view { show }

with Stdin = FakeStdin { input: [], stays_open: true },
  ScreenIo = FakeScreen {},
  Keyboard = keyboard.Inbox.new(),
  Interrupts = interrupts.Mailbox.new()

pub const up = "\x1b[A"
pub const down = "\x1b[B"
pub const left = "\x1b[D"
pub const right = "\x1b[C"

pub type Player { pub app: App, pub session: ui.Session }

// Starts at the first job's briefing.
pub fn Player.new(columns: Int = 80, rows: Int = 24) -> Player {
  sim.set_max_delay(0s)
  var player = Player { app: App.new(), session: ui.Session.new((columns, rows)) }
  _ = player.frame()
  player.type_keys("\r")
  player
}

pub fn Player.frame(edit self) -> Frame {
  edit app = @app
  @session.render((edit provider) => with ui.View = edit provider { show(edit app, true) })
}

pub fn Player.screen(edit self) -> Text { @frame().text() }

// Types the keys this many times, and waits after each. No frame is drawn during a wait.
pub fn Player.type_keys(edit self, keys: Str, times: Int = 1, wait: Duration = 500ms) {
  for _ in 0..times {
    Stdin.input.extend(keys)
    tasks.cancel_when(() => { _ = tasks.sleep(wait) }, keyboard.listen)
    @session.advance(wait)
    _ = @frame()
  }
}

// Does the first job. Nudges that are spread evenly over a whole swing cancel each other.
pub fn Player.land_first_crate(edit self) {
  @type_keys(right, times: 11, wait: 480ms)
  @type_keys(down, times: 14)
}

// Goes from the first job to Three High, and lands its first crate.
pub fn Player.load_one_of_three(edit self) {
  @type_keys("\x1b")
  @type_keys("kk\r")
  @type_keys(right, times: 13, wait: 463ms)
  @type_keys(down, times: 10)
}
