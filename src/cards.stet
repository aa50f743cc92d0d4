// What the card over the harbor says at each stage of the game.
import ./app { App, Exit }
import ./jobs { Job, jobs }
import ./landing { Mark, Outcome }
import ./lift { Lift }
import ./panel { Line, bad, faint, good, normal, run, strong }
import ./report
import ./score { score, stars }

// This is empty while the crate is being moved. The list of jobs scrolls to fit in `max_lines`.
pub fn card(app: App, max_lines: Int) -> List<Line> {
  match app.phase {
    :choosing => job_list_card(app, max_lines)
    :ready if app.lift.has_job_begun() => next_crate_card(app.lift.mark)
    :ready => briefing_card(app.lift.job)
    :running => []
    :paused => pause_card()
    :over => result_card(app, app.lift.outcome else panic("a lift that's over has an outcome"))
    :asking(exit, _) => question_card(exit, app.lift)
  }
}

fn briefing_card(job: Job) -> List<Line> {
  [
    [run(job.name, strong)],
    [run(job.brief)],
    [run("Tap ↓ to land on the mark. Holding is too fast.")],
    [run("The clock starts with your first move.", faint)],
  ]
}

fn next_crate_card(mark: Mark) -> List<Line> {
  place = if mark.is_on_crate() { "top of the last" } else { "the deck" }
  [[run("This one goes on {place}.")], [run("The clock goes on at your next move.", faint)]]
}

fn pause_card() -> List<Line> { [[run("Paused", strong)], [run("Press p to go on.")]] }

fn question_card(exit: Exit, lift: Lift) -> List<Line> {
  [
    [run(question(exit), strong)],
    [run("You would lose the {count_aboard(lift)}.")],
    [run("Press y to go ahead, or n to stay.", faint)],
  ]
}

table question(exit: Exit) -> Str {
  :restart => "Restart this job?"
  :leave   => "Leave this job?"
  :quit    => "Quit the game?"
}

fn job_list_card(app: App, max_lines: Int) -> List<Line> {
  // The title and the total take a line each.
  count = (max_lines - 2).clamp(1, jobs.size)
  first = (app.selected - count / 2).clamp(0, jobs.size - count)
  last = first + count - 1

  var lines: List<Line> = [[run("DOCKSIDE CRANE", strong)]]
  for index in first..=last {
    (pointer, style) = if index == app.selected {
      ("▸", good)
    } else if index == first and first > 0 {
      ("↑", normal)
    } else if index == last and last < jobs.size - 1 {
      ("↓", normal)
    } else {
      (" ", normal)
    }

    best = if app.best_scores.get(index) is some(total) {
      run("{stars(total)} {"{total}".pad_start(4)}", strong)
    } else {
      run("☆☆☆    -", faint)
    }

    lines.push([run("{pointer} {jobs[index].name.pad_end(17)}", style), best])
  }

  total = "{app.best_scores.values().sum()}"
  lines.push([run("  Total".pad_end(22), faint), run(total.pad_start(5))])
  lines
}

fn result_card(app: App, outcome: Outcome) -> List<Line> {
  // A landing on the bell counts, but it's too late for the crates that remain.
  is_too_late = app.lift.ticks_left() == 0 and not app.lift.is_job_done()
  style = if outcome is :landed and not is_too_late { good } else { bad }
  var lines: List<Line> = [[run(report.headline(outcome, is_too_late), style)]]
  for line in report.explanation(outcome, app.lift.reading, app.lift.mark) {
    lines.push([run(line)])
  }

  if app.lift.job.has_several_crates() {
    count = count_aboard(app.lift)
    lines.push([run(if is_too_late { "Time ran out with {count}." } else { "{count}." })])
  }

  if score(app.lift) is some(earned) {
    lines.push([
      run("{stars(earned.total())} {earned.total()} points", strong),
      run("  aim +{earned.aim}, touch +{earned.touch}, time +{earned.time}", faint),
    ])
  }

  lines.push([run(next_step(app), faint)])
  lines
}

fn count_aboard(lift: Lift) -> Text { "{lift.aboard().size} of {lift.job.crate_count()} aboard" }

fn next_step(app: App) -> Text {
  if app.lift.can_hang_another() {
    crate = if app.lift.outcome is some(:landed) { "the next crate" } else { "a replacement" }
    "Press Enter for {crate}."
  } else if not app.lift.is_job_done() {
    "Press Enter to try again."
  } else if app.next_job() is some(next) {
    "Press Enter for {jobs[next].name}, or r to do better."
  } else {
    "That was the last job. Press Enter for your scores."
  }
}
