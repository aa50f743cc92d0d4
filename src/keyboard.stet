// The path of a key, from the terminal to the game, in the order of this file:
//
// 1. `listen` reads the terminal on a core of its own, and has a Decoder turn its bytes into keys.
// 2. The `Inbox` notes when each key arrived. If keys were timed as the view got to them, a window
//    that's slow to draw would bunch them up, and change the outcome.
// 3. At each frame, `play` takes the keys from the inbox, and gives the game their commands.
//
// Ctrl-C and Ctrl-Z take the same path. `listen` also passes them to term_ui, which ends or
// suspends the program.
import screen_io { ScreenIo }
import tasks
import extra/term_ui as ui
import extra/tui { Key }
import ./app { App, Command }
import ./interrupts { Interrupts }
import ./keys { Decoder, Keystroke }

const max_read_bytes = 4096

// A quiet keyboard still reports this often, so that a slow frame isn't taken for a suspension.
const report_period = 500ms

// Passes on what's typed, until Ctrl-C, the input's end or a cancel.
pub fn listen() {
  var decoder = Decoder.new()
  loop {
    timeout = decoder.timeout() else report_period
    keystrokes = match tasks.limit_waits(timeout, () => ScreenIo.read(max_read_bytes)) {
      :bytes(bytes) => decoder.read(bytes)
      :timed_out => decoder.give_up()
      :closed | :canceled | :malformed => return Interrupts.close()
    }

    if keystrokes.is_empty() { Keyboard.add(none) }
    for keystroke in keystrokes {
      Keyboard.add(keystroke)

      // This waits until the game is back, since a key before then could set the clock going
      // unseen.
      if keystroke is :interrupt(interrupt) and not interrupts.pass_on(interrupt) { return }
    }
  }
}

// What was typed at `time`, which counts from the start of the game. It may be nothing.
pub data Arrival { keystroke: Keystroke?, time: Duration }

// The keys that the game has yet to play.
pub type Inbox { started: MonotonicTime, arrivals: List<Arrival> = [] }

pub locked port Keyboard = Inbox { add, take_arrivals }

pub fn Inbox.new() -> Inbox { Inbox { started: Clock.monotonic() } }

// The clock is read under the lock, here and below, so no key is older than a frame that missed it.
pub fn Inbox.add(edit self, take keystroke: Keystroke?) {
  @arrivals.push(Arrival { keystroke, time: Clock.monotonic() - @started })
}

// Returns all that has arrived since the last call, and the time now.
pub fn Inbox.take_arrivals(edit self) -> (List<Arrival>, Duration) {
  (replace(edit @arrivals, []), Clock.monotonic() - @started)
}

// Brings the game up to now, with each key at the time that it arrived.
pub fn play(edit app: App) {
  (arrivals, now) = Keyboard.take_arrivals()
  for arrival in arrivals {
    if arrival.keystroke is some(:key(:char('l'), :ctrl)) { ui.repaint() }
    if arrival.keystroke is some(keystroke) and command_for(keystroke) is some(command) {
      app.handle(command, arrival.time)
    } else {
      app.catch_up(arrival.time)
    }
  }

  app.catch_up(now)
  if app.has_quit { ui.quit() }
}

fn command_for(keystroke: Keystroke) -> Command? {
  match keystroke {
    :key(:char(letter), :plain | :shift) => command_for_key(:char(letter.lower_ascii()))
    :key(key, :plain | :shift) => command_for_key(key)
    :interrupt(:ctrl_z) => :suspend
    :key(_, _) | :interrupt(:ctrl_c) => none
  }
}

fn command_for_key(key: Key) -> Command? {
  match key {
    :left | :char('h') => :move(:left)
    :right | :char('l') => :move(:right)
    :up | :char('k') => :move(:raise)
    :down | :char('j') => :move(:lower)
    :char('z') => :move(:inch_left)
    :char('x') => :move(:inch_right)
    :enter => :confirm
    :char('p' | ' ') => :pause
    :escape => :back
    :char('r') => :retry
    :char('q') => :quit
    :char('y') => :yes
    :char('n') => :no
    else => none
  }
}
