// Reads the keyboard on a core of its own, and notes when each key arrives. If keys were timed as
// the view got to them, a window that's slow to draw would bunch them up, and change the outcome.
import screen_io { ScreenIo }
import tasks
import ./keys { Decoder, Keystroke }

const max_read_bytes = 4096

// A quiet keyboard still reports this often, so that a slow frame isn't taken for a suspension.
const report_period = 500ms

// What was typed at `time`, which counts from the start of the game. It may be nothing.
pub data Arrival { keystroke: Keystroke?, time: Duration }

// `unread` has Ctrl-C and Ctrl-Z as bytes, for term_ui to act on. It gets no other keys, because it
// paints the view again for each one, and would fall further and further behind a held key.
pub type Inbox {
  started: MonotonicTime,
  changed: tasks.Notify,
  arrivals: List<Arrival> = [],
  unread: List<u8> = [],
  is_suspended: Bool = false,
  is_closed: Bool = false,
}

pub locked port Keyboard = Inbox {
  add,
  take_arrivals,
  has_input,
  take_input,
  is_on_screen,
  close,
  changes,
}

pub fn Inbox.new() -> Inbox {
  Inbox { started: Clock.monotonic(), changed: tasks.Notify.new() }
}

// The clock is read under the lock, here and below, so no key is older than a frame that missed it.
pub fn Inbox.add(edit self, take keystroke: Keystroke?) {
  if keystroke is some(:interrupt(interrupt)) {
    @unread.push(interrupt.byte)
    @is_suspended = interrupt is :ctrl_z
  }

  @arrivals.push(Arrival { keystroke, time: Clock.monotonic() - @started })
  if @has_input() { @changed.wake_all() }
}

// Returns all that has arrived since the last call, and the time now.
pub fn Inbox.take_arrivals(edit self) -> (List<Arrival>, Duration) {
  (replace(edit @arrivals, []), Clock.monotonic() - @started)
}

pub fn Inbox.has_input(self) -> Bool { not @unread.is_empty() or @is_closed }

// Returns none if there's nothing to read yet, and no bytes if there never will be.
pub fn Inbox.take_input(edit self, max_bytes: Size) -> List<u8>? {
  // term_ui asks for more once it's done with a Ctrl-Z, even if a panic kept it from suspending.
  if @is_suspended and @unread.is_empty() {
    @is_suspended = false
    @changed.wake_all()
  }

  if not @has_input() { return none }
  rest = @unread.split_off(min(max_bytes, @unread.size))
  replace(edit @unread, rest)
}

pub fn Inbox.is_on_screen(self) -> Bool { not @is_suspended }

pub fn Inbox.close(edit self) {
  @is_closed = true
  @changed.wake_all()
}

pub fn Inbox.changes(self) -> tasks.Notify { @changed }

// Passes on what's typed, until Ctrl-C, the input's end or a cancel.
pub fn listen() {
  var decoder = Decoder.new()
  loop {
    timeout = decoder.timeout() else report_period
    keystrokes = match tasks.limit_waits(timeout, () => ScreenIo.read(max_read_bytes)) {
      :bytes(bytes) => decoder.read(bytes)
      :timed_out => decoder.give_up()
      :closed | :canceled | :malformed => return Keyboard.close()
    }

    if keystrokes.is_empty() { Keyboard.add(none) }
    for keystroke in keystrokes {
      Keyboard.add(keystroke)
      if keystroke is :interrupt(:ctrl_c) { return }

      // A key that was taken between Ctrl-Z and the game's return could set the clock going unseen.
      if not Keyboard.changes().wait_until(test: () => Keyboard.is_on_screen()) { return }
    }
  }
}

// The screen as term_ui gets it, with its input taken from the keyboard's inbox.
pub data Relay {}

pub Relay is ScreenIo {
  forward size, palette, is_full_screen, hold, release, draw, write, wait_for_resize, suspend

  fn read(self, max_bytes: Size) -> ScreenIo.read {
    loop {
      // This looks before it waits, since a view that's behind with its frames has no time to wait.
      if Keyboard.take_input(max_bytes) is some(bytes) {
        return if bytes.is_empty() { :closed } else { :bytes(bytes) }
      }

      if not Keyboard.changes().wait_until(test: () => Keyboard.has_input()) { return :canceled }
    }
  }
}
