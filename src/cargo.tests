// What a landed crate leaves for the next one.
import ./app { tap_down, waiting_on }
import ./crane { Crane }
import ./fixtures { hanging_over, sample_job, stowed_at, tapped_down, three_high }
import ./jobs { Job }
import ./lift { Lift }
import ./readback { card_words }

test "the next crate hangs at the start, with the same clock, and only a landed one stays aboard" {
  (offset, count, mark_x, lean) = each((50, 2, 280, 50), (51, 1, 230, 0))
  earlier = stowed_at(sample_job, [30])
  lift = tapped_down(hanging_over(sample_job, earlier, offset, 300))
  next = lift.next()
  expect next.outcome is none and next.ticks == lift.ticks
  expect next.crane == Crane.new(lift.job.trolley_x, lift.job.cable)
  expect next.aboard().map(crate => crate.x()) == [230, 280][..count]
  expect next.mark == Mark { x: mark_x, tier: count, leeway: 50, lean }
}

test "a mark on a crate is centered where that crate landed" {
  // The first crate is at 30 cm from the middle of the deck's mark.
  (x, headline, reason, count) = each(
    (80, "Safely aboard!", "0.50 m from the mark's center", 2),
    (81, "Bad landing", "Off the mark: 0.51 m right of center (limit 0.50).", 1),
    (-21, "Bad landing", "Off the mark: 0.51 m left of center (limit 0.50).", 1),
    (220, "Bad landing", "Off the mark: 1.90 m right of center (limit 0.50).", 1),
    (-250, "Bad landing", "It belonged on the crate, not on the deck.", 1),
  )
  job = Job { ..three_high, trolley_x: 21.0 + F64(x) / 100.0 }
  var app = waiting_on(Lift.new(job, stowed_at(job, [30])))
  tap_down(edit app)
  lines = card_words(app)
  expect lines[0] == headline and lines[1].contains(reason) and lines[2] == "{count} of 3 aboard."
}
