// The game around a lift: starting, pausing and trying again. It's told the time, and knows nothing
// about the screen.
import ./crane { Control }
import ./jobs { jobs }
import ./lift { Lift }
import ./swing { ticks_per_second }

const tick = 1s / ticks_per_second

// A gap this long between frames means that the program was suspended, and the player wasn't there.
const longest_gap = 2s

// The clock starts at the player's first move, so a lift that's `ready` waits.
pub type Phase = ready | running | paused | over

pub type Command = move(Control) | confirm | pause | retry

// `clock` is the time that the lift has been played up to.
pub type App {
  pub readonly lift: Lift,
  pub readonly phase: Phase = :ready,
  pub readonly clock: Duration = 0s,
}

pub fn App.new() -> App { App { lift: Lift.new(jobs[0]) } }

// Plays every tick that's due, so a slow or skipped frame changes nothing.
pub fn App.catch_up(edit self, now: Duration) {
  if @phase is :running and now - @clock > longest_gap { @phase = :paused }
  while @phase is :running and @clock + tick <= now {
    @lift.tick()
    @clock += tick
    if @lift.outcome is not none { @phase = :over }
  }

  if @phase is not :running { @clock = now }
}

pub fn App.handle(edit self, command: Command, now: Duration) {
  // A key takes effect when it's pressed, and not as of the last frame.
  @catch_up(now)

  match (@phase, command) {
    (:ready | :running, :move(control)) => {
      @phase = :running
      @lift.press(control)
    }
    (:running, :pause) => @phase = :paused
    (:ready, :confirm) | (:paused, :pause | :confirm) => @phase = :running
    (_, :retry) | (:over, :confirm) => @start()
    else => {}
  }
}

fn App.start(edit self) {
  @lift = Lift.new(jobs[0])
  @phase = :ready
}
