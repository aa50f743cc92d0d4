// What the card over the harbor says at each stage of the game.
import ./app { App }
import ./jobs { jobs }
import ./landing { Outcome }
import ./panel { Line, bad, faint, good, normal, run, strong }
import ./report
import ./score { score, stars }

// This is empty while the crate is being moved.
pub fn card(app: App) -> List<Line> {
  if app.lift.outcome is some(outcome) { return result_card(app, outcome) }
  match app.phase {
    :choosing => job_list(app)
    :ready => [
      [run(app.lift.job.name, strong)],
      [run(app.lift.job.brief)],
      [run("Tap ↓ to land on the mark. Holding is too fast.")],
      [run("The clock starts with your first move.", faint)],
    ]
    :paused => [[run("Paused", strong)], [run("Press p to go on.")]]
    :running | :over => []
  }
}

fn job_list(app: App) -> List<Line> {
  var lines: List<Line> = [[run("DOCKSIDE CRANE", strong)]]
  for index, job in jobs {
    (pointer, style) = if index == app.selected { ("▸", good) } else { (" ", normal) }
    best = if app.best_scores.get(index) is some(total) {
      run("{stars(total)} {"{total}".pad_start(4)}", strong)
    } else {
      run("☆☆☆    -", faint)
    }

    lines.push([run("{pointer} {job.name.pad_end(17)}", style), best])
  }

  total = "{app.best_scores.values().sum()}"
  lines.push([run("  Total".pad_end(22), faint), run(total.pad_start(5))])
  lines
}

fn result_card(app: App, outcome: Outcome) -> List<Line> {
  var lines: List<Line> = [
    [run(report.headline(outcome), if outcome is :landed { good } else { bad })],
  ]
  for line in report.explanation(outcome, app.lift.reading, app.lift.mark.leeway) {
    lines.push([run(line)])
  }

  if score(app.lift) is some(earned) {
    lines.push([
      run("{stars(earned.total())} {earned.total()} points", strong),
      run("  aim +{earned.aim}, touch +{earned.touch}, time +{earned.time}", faint),
    ])
  }

  if outcome is not :landed {
    lines.push([run("Press Enter to try again.", faint)])
  } else if app.next_job() is some(next) {
    lines.push([run("Press Enter for {jobs[next].name}, or r to do better.", faint)])
  } else {
    lines.push([run("That was the last job. Press Enter for your scores.", faint)])
  }

  lines
}
