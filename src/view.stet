// How the screen is put together.
import extra/term_ui as ui
import extra/tui { Frame }
import ./app { App }
import ./cards { card }
import ./effects
import ./keyboard
import ./panel
import ./picture { Picture }
import ./scene

pub const frame_time = 33ms

// This runs several times for each frame, so the state changes only inside a handler. Only `draw`
// sees the window's size, and it can't change the game.
pub fn show(edit app: App, has_rich_color: Bool) {
  if ui.every("frame", frame_time) { keyboard.play(edit app) }

  // term_ui is about to act on Ctrl-C or Ctrl-Z, but the keys that were typed earlier count first.
  // If one of them quits, returning true drops the interrupt, so that the game exits normally.
  ui.intercept_keys(_ => {
    keyboard.play(edit app)
    app.has_quit
  })

  ui.canvas((edit frame) => draw(edit frame, app, has_rich_color))
}

const list_keys: List<(Text, Text)> = [("↑↓", "choose a job"), ("Enter", "start"), ("q", "quit")]

const lift_keys: List<(Text, Text)> = [
  ("←→", "nudge"),
  ("z x", "inch"),
  ("↑↓", "cable"),
  ("p", "pause"),
  ("r", "retry"),
  ("Esc", "jobs"),
  ("q", "quit"),
]

fn draw(edit frame: Frame, app: App, has_rich_color: Bool) {
  above = panel.flow(panel.status(app.lift), frame.columns)
  below = if app.phase is :choosing {
    panel.flow(panel.key_help(list_keys), frame.columns)
  } else {
    panel.flow(panel.gauges(app.lift), frame.columns)
      + panel.flow(panel.key_help(lift_keys), frame.columns)
  }

  panel.draw_bar(edit frame, frame.rows - below.size, below)
  panel.draw_bar(edit frame, 0, above)

  rows = frame.rows - above.size - below.size
  if rows > 0 and frame.columns > 0 {
    var picture = Picture.new(frame.columns, rows), harbor = Frame.new((frame.columns, rows))
    scene.paint(edit picture, app.lift, app.clock.float_seconds())
    if app.lift.outcome is some(outcome) {
      seconds = (app.clock - app.finished_at).float_seconds()
      effects.paint_burst(edit picture, outcome, app.lift.crane.load(), seconds)
    }

    picture.show(edit harbor, has_rich_color)
    frame.put_frame(0, above.size, harbor)
  }

  panel.draw_card(edit frame, card(app, frame.rows - below.size - panel.card_border_rows))
}
