// How the screen is put together, and what each key does.
import extra/term_ui as ui
import extra/tui { Frame, Key }
import ./app { App, Command }
import ./picture { Picture }
import ./report
import ./scene

const frame_time = 33ms

// This runs again after every key or timer, so the state changes only inside a handler.
pub fn show(edit app: App, has_rich_color: Bool) {
  if ui.every("frame", frame_time) { app.catch_up(ui.elapsed()) }
  ui.intercept_keys(event => {
    :key(pressed, :plain | :shift) = event else return false
    key: Key = if pressed is :char(letter) { :char(letter.lower_ascii()) } else { pressed }
    if key is :char('q') { ui.quit() }
    if command_for(key) is some(command) { app.handle(command, ui.elapsed()) }
    true
  })

  ui.label(app.lift.job.name)
  ui.canvas((edit frame) => paint_harbor(edit frame, app, has_rich_color))
  ui.label("AIM {report.meters(app.lift.reading.offset.abs())} m")
  if app.lift.outcome is some(outcome) {
    ui.label(report.headline(outcome))
    for line in report.explanation(outcome, app.lift.reading, app.lift.job.harbor.leeway) {
      ui.text(line)
    }
  }
}

fn paint_harbor(edit frame: Frame, app: App, has_rich_color: Bool) {
  if frame.columns == 0 or frame.rows == 0 { return }
  var picture = Picture.new(frame.columns, frame.rows)
  scene.paint(edit picture, app.lift, app.clock.float_seconds())
  picture.show(edit frame, has_rich_color)
}

fn command_for(key: Key) -> Command? {
  match key {
    :left | :char('h') => :move(:left)
    :right | :char('l') => :move(:right)
    :up | :char('k') => :move(:raise)
    :down | :char('j') => :move(:lower)
    :char('z') => :move(:inch_left)
    :char('x') => :move(:inch_right)
    :enter => :confirm
    :char('p' | ' ') => :pause
    :char('r') => :retry
    else => none
  }
}
