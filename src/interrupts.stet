// Passes Ctrl-C and Ctrl-Z to term_ui, which ends or suspends the program. It gets no other keys,
// because it paints the view again for each one, and would fall further and further behind a held
// key.
import screen_io { ScreenIo }
import tasks
import ./keys { Interrupt }

// An interrupt is `sent` by the keyboard, and then `received` by term_ui. The mailbox is `idle`
// again once term_ui is done with it, and `closed` once the keyboard has no more input.
type Stage = idle | sent(Interrupt) | received | closed

// Carries one interrupt at a time, from the keyboard's core to the view's.
pub type Mailbox { stage: Stage = :idle, changed: tasks.Notify }

pub locked port Interrupts = Mailbox { send, receive, finish, close, is_idle, has_input, changes }

pub fn Mailbox.new() -> Mailbox { Mailbox { changed: tasks.Notify.new() } }

pub fn Mailbox.send(edit self, interrupt: Interrupt) { @move_to(:sent(interrupt)) }

pub fn Mailbox.receive(edit self) -> Interrupt? {
  :sent(interrupt) = @stage else return none
  @move_to(:received)
  interrupt
}

pub fn Mailbox.finish(edit self) {
  if @stage is :received { @move_to(:idle) }
}

pub fn Mailbox.close(edit self) { @move_to(:closed) }

pub fn Mailbox.is_idle(self) -> Bool { @stage is :idle }

// Whether there's something to tell term_ui, which may be that its input has ended.
pub fn Mailbox.has_input(self) -> Bool { @stage is :sent(_) | :closed }

pub fn Mailbox.changes(self) -> tasks.Notify { @changed }

fn Mailbox.move_to(edit self, stage: Stage) {
  @stage = stage
  @changed.wake_all()
}

// Has term_ui act on the interrupt, and returns whether the game came back to the screen afterward.
pub fn pass_on(interrupt: Interrupt) -> Bool {
  Interrupts.send(interrupt)
  match interrupt {
    :ctrl_c => false
    :ctrl_z => Interrupts.changes().wait_until(test: () => Interrupts.is_idle())
  }
}

// The screen as term_ui gets it, with the interrupts as its only input.
pub data Relay {}

pub Relay is ScreenIo {
  forward size, palette, is_full_screen, hold, release, draw, write, wait_for_resize, suspend

  fn read(self, _max_bytes: Size) -> ScreenIo.read {
    // term_ui asks for more once it's done with a Ctrl-Z, even if a panic kept it from suspending.
    Interrupts.finish()

    // This looks before it waits, which matters to a view that's so far behind that it can't wait.
    if not Interrupts.changes().wait_until(test: () => Interrupts.has_input()) { return :canceled }
    if Interrupts.receive() is some(interrupt) { :bytes([interrupt.byte]) } else { :closed }
  }
}
