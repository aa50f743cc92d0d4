// How the screen is put together, and what each key does.
import extra/term_ui as ui
import extra/tui { Frame, Key }
import ./app { App, Command }
import ./cards { card }
import ./effects
import ./keyboard { Keyboard }
import ./keys { Keystroke }
import ./panel
import ./picture { Picture }
import ./scene

const frame_time = 33ms

// This runs several times for each frame, so the state changes only inside a handler. Only `draw`
// sees the window's size, and it can't change the game.
pub fn show(edit app: App, has_rich_color: Bool) {
  if ui.every("frame", frame_time) { play(edit app) }

  // Only Ctrl-C and Ctrl-Z come this way, and the keys that were typed before them count first.
  ui.intercept_keys(_ => {
    play(edit app)
    app.has_quit
  })

  ui.canvas((edit frame) => draw(edit frame, app, has_rich_color))
}

// Brings the game up to now, with each key at the time that it arrived.
fn play(edit app: App) {
  (arrivals, now) = Keyboard.take_arrivals()
  for arrival in arrivals {
    app.catch_up(arrival.time)
    if arrival.keystroke is some(keystroke) { handle_key(edit app, keystroke, arrival.time) }
  }

  app.catch_up(now)
  if app.has_quit { ui.quit() }
}

fn handle_key(edit app: App, keystroke: Keystroke, time: Duration) {
  if keystroke is :key(:char('l'), :ctrl) { ui.repaint() }
  if keystroke is :interrupt(:ctrl_z) { app.handle(:suspend, time) }
  :key(pressed, :plain | :shift) = keystroke else return
  key: Key = if pressed is :char(letter) { :char(letter.lower_ascii()) } else { pressed }
  if command_for(key) is some(command) { app.handle(command, time) }
}

fn command_for(key: Key) -> Command? {
  match key {
    :left | :char('h') => :move(:left)
    :right | :char('l') => :move(:right)
    :up | :char('k') => :move(:raise)
    :down | :char('j') => :move(:lower)
    :char('z') => :move(:inch_left)
    :char('x') => :move(:inch_right)
    :enter => :confirm
    :char('p' | ' ') => :pause
    :escape => :back
    :char('r') => :retry
    :char('q') => :quit
    :char('y') => :yes
    :char('n') => :no
    else => none
  }
}

const list_keys: List<(Text, Text)> = [("↑↓", "choose a job"), ("Enter", "start"), ("q", "quit")]

const lift_keys: List<(Text, Text)> = [
  ("←→", "nudge"),
  ("z x", "inch"),
  ("↑↓", "cable"),
  ("p", "pause"),
  ("r", "retry"),
  ("Esc", "jobs"),
  ("q", "quit"),
]

fn draw(edit frame: Frame, app: App, has_rich_color: Bool) {
  above = panel.flow(panel.status(app.lift), frame.columns)
  below = if app.phase is :choosing {
    panel.flow(panel.key_help(list_keys), frame.columns)
  } else {
    panel.flow(panel.gauges(app.lift), frame.columns)
      + panel.flow(panel.key_help(lift_keys), frame.columns)
  }

  panel.draw_bar(edit frame, frame.rows - below.size, below)
  panel.draw_bar(edit frame, 0, above)

  rows = frame.rows - above.size - below.size
  if rows > 0 and frame.columns > 0 {
    var picture = Picture.new(frame.columns, rows), harbor = Frame.new((frame.columns, rows))
    scene.paint(edit picture, app.lift, app.clock.float_seconds())
    if app.lift.outcome is some(outcome) {
      seconds = (app.clock - app.finished_at).float_seconds()
      effects.paint_burst(edit picture, outcome, app.lift.crane.load(), seconds)
    }

    picture.show(edit harbor, has_rich_color)
    frame.put_frame(0, above.size, harbor)
  }

  panel.draw_card(edit frame, card(app, frame.rows - below.size - panel.card_border_rows))
}
