// Reads the keyboard on a core of its own, and notes when each key arrives. If keys were timed as
// the view got to them, a window that's slow to draw would bunch them up, and change the outcome.
import screen_io { ScreenIo }
import tasks
import ./interrupts { Interrupts }
import ./keys { Decoder, Keystroke }

const max_read_bytes = 4096

// A quiet keyboard still reports this often, so that a slow frame isn't taken for a suspension.
const report_period = 500ms

// Passes on what's typed, until Ctrl-C, the input's end or a cancel.
pub fn listen() {
  var decoder = Decoder.new()
  loop {
    timeout = decoder.timeout() else report_period
    keystrokes = match tasks.limit_waits(timeout, () => ScreenIo.read(max_read_bytes)) {
      :bytes(bytes) => decoder.read(bytes)
      :timed_out => decoder.give_up()
      :closed | :canceled | :malformed => return Interrupts.close()
    }

    if keystrokes.is_empty() { Keyboard.add(none) }
    for keystroke in keystrokes {
      Keyboard.add(keystroke)

      // This waits until the game is back, since a key before then could set the clock going
      // unseen.
      if keystroke is :interrupt(interrupt) and not interrupts.pass_on(interrupt) { return }
    }
  }
}

// What was typed at `time`, which counts from the start of the game. It may be nothing.
pub data Arrival { keystroke: Keystroke?, time: Duration }

// The keys that the game has yet to play.
pub type Inbox { started: MonotonicTime, arrivals: List<Arrival> = [] }

pub locked port Keyboard = Inbox { add, take_arrivals }

pub fn Inbox.new() -> Inbox { Inbox { started: Clock.monotonic() } }

// The clock is read under the lock, here and below, so no key is older than a frame that missed it.
pub fn Inbox.add(edit self, take keystroke: Keystroke?) {
  @arrivals.push(Arrival { keystroke, time: Clock.monotonic() - @started })
}

// Returns all that has arrived since the last call, and the time now.
pub fn Inbox.take_arrivals(edit self) -> (List<Arrival>, Duration) {
  (replace(edit @arrivals, []), Clock.monotonic() - @started)
}
