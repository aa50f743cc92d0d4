// The game around a lift: choosing a job, pausing and keeping the best scores. It's told the time,
// and knows nothing about the screen.
import ./cargo { keeps_cargo }
import ./crane { Control }
import ./jobs { jobs }
import ./lift { Lift }
import ./score { score }
import ./swing { ticks_per_second }

const tick = 1s / ticks_per_second

// A gap this long between frames means that the program was suspended, and the player wasn't there.
const longest_gap = 2s

// The clock starts at the player's first move, so a lift that's `ready` waits. A question keeps the
// phase to go back to.
pub type Phase = choosing | ready | running | paused | over | asking(Exit, Phase)

// The ways to give up a job.
pub type Exit = restart | leave | quit

pub type Command = move(Control) | confirm | pause | suspend | retry | back | quit | yes | no

pub type JobIndex = Int where 0 <= it < jobs.size

// `clock` is the time that the lift has been played up to.
pub type App {
  pub readonly selected: JobIndex = 0,
  pub readonly best_scores: Map<JobIndex, Int> = Map(),
  pub readonly lift: Lift,
  pub readonly phase: Phase = :choosing,
  pub readonly clock: Duration = 0s,
  pub readonly finished_at: Duration = 0s,
  pub readonly has_quit: Bool = false,
}
  claim if @phase is :asking(_, before) { before is :ready | :running | :paused | :over }

pub fn App.new() -> App { App { lift: Lift.new(jobs[0]) } }

// A Duration stops growing at the end of its range, so the claims stay well short of that.
const century = 24h * 36_525

spec fn keeps_time(before: App, after: App) -> Bool {
  after.clock.micros() - before.clock.micros() == 10_000 * (after.lift.ticks - before.lift.ticks)
}

// Plays every tick that's due, so a slow or skipped frame changes nothing.
pub fn App.catch_up(edit self, now: Duration) {
  // A frame only lets time pass, and only for a lift that's running.
  claim Lift.press never called
  claim @has_quit == old @has_quit
  claim if old @phase is not :running { identical(@lift, old @lift) and @phase == old @phase }

  // Nothing that happens to the hanging crate disturbs those aboard.
  claim keeps_cargo((old @lift).aboard(), @lift.aboard())

  // The lift keeps to the real clock, at a tick for each 10 ms, however long the frame was.
  claim if @phase is :running and old @clock <= now < century {
    @clock <= now < @clock + 10ms and keeps_time(old self, self)
  }

  // A suspension pauses the lift just where it was. Otherwise, only its outcome stops it.
  claim if old @phase is :running { (@phase is :paused) == (now - old @clock > 2s) }
  claim if @phase is :paused { identical(@lift, old @lift) }
  claim if old @phase is :running and (old @lift).outcome is none {
    if @lift.outcome is none { @phase is :running | :paused } else { @phase is :over }
  }

  if @phase is :running and now - @clock > longest_gap { @phase = :paused }
  while @phase is :running and @clock + tick <= now {
    @lift.tick()
    @clock += tick
    if @lift.outcome is not none { @finish() }
  }

  if @phase is not :running { @clock = now }
}

pub fn App.handle(edit self, command: Command, now: Duration) {
  // A key takes effect when it's pressed, and not as of the last frame.
  @catch_up(now)
  @obey(command)
}

fn App.obey(edit self, command: Command) {
  // While a job with a crate aboard can still be finished, only a y to a question can take a crate
  // away, give back any time or quit the game.
  spec lift = old @lift
  spec aboard = lift.aboard()
  spec is_at_stake = 0 < aboard.size < lift.job.crate_count() and lift.ticks_left() > 0
  spec has_agreed = old @phase is :asking(_, _) and command is :yes
  claim if old @phase is not :choosing and is_at_stake and not has_agreed {
    keeps_cargo(aboard, @lift.aboard())
      and @lift.ticks == lift.ticks
      and @phase is not :choosing
      and @has_quit == old @has_quit
  }

  // q asks exactly where there's a crate to lose, and never answers. Anywhere else it quits.
  claim if command is :quit {
    if old @phase is not :choosing and is_at_stake {
      @phase is :asking(:quit, _)
    } else {
      @has_quit
    }
  }

  // Ctrl-Z pauses a running lift just where it is, and changes nothing else.
  claim if command is :suspend {
    identical(self, App {
      ..old self,
      phase: if old @phase is :running { :paused } else { old @phase },
    })
  }

  match (@phase, command) {
    (:choosing, :move(:raise)) => @set_up((@selected - 1).floor_mod(jobs.size), :choosing)
    (:choosing, :move(:lower)) => @set_up((@selected + 1) % jobs.size, :choosing)
    (:choosing, :confirm) => @phase = :ready
    (:choosing, :quit) => @give_up(:quit)
    (:choosing, _) => {}
    (:asking(exit, _), :yes) => @give_up(exit)
    (:asking(_, before), :no | :confirm) => @phase = before
    (:ready | :running, :move(control)) => {
      @phase = :running
      @lift.press(control)
    }
    (:running, :pause | :suspend) => @phase = :paused
    (:ready, :confirm) | (:paused, :pause | :confirm) => @phase = :running
    (:over, :confirm) if @lift.is_job_done() => @move_on()
    (:over, :confirm) if @lift.can_hang_another() => {
      @lift = @lift.next()
      @phase = :ready
    }
    (:over, :confirm) => @give_up(:restart)
    (_, :retry) => @ask_to(:restart)
    (_, :back) => @ask_to(:leave)
    (_, :quit) => @ask_to(:quit)
    else => {}
  }
}

fn App.ask_to(edit self, exit: Exit) {
  proved require @phase is not :choosing

  if not @lift.has_cargo_at_stake() { return @give_up(exit) }
  @phase = :asking(exit, if @phase is :asking(_, before) { before } else { @phase })
}

fn App.give_up(edit self, exit: Exit) {
  match exit {
    :restart => @set_up(@selected, :ready)
    :leave => @set_up(@selected, :choosing)
    :quit => @has_quit = true
  }
}

fn App.set_up(edit self, index: JobIndex, phase: Phase) {
  proved require phase is :choosing | :ready

  @selected = index
  @lift = Lift.new(jobs[index])
  @phase = phase
}

fn App.finish(edit self) {
  @phase = :over
  @finished_at = @clock
  earned = score(@lift) else return
  edit best = @best_scores.get_or_insert(@selected, earned.total())
  best = max(best, earned.total())
}

pub fn App.next_job(self) -> JobIndex? { JobIndex.of(@selected + 1) }

fn App.move_on(edit self) {
  if @next_job() is some(next) { @set_up(next, :ready) } else { @set_up(@selected, :choosing) }
}
