// The limit on how far a pile may lean.
import ./app { press, touching_down_at }
import ./cargo
import ./fixtures {
  hanging_over, index_of, last_boat, sample_job, stowed_at, tapped_down, three_high,
}
import ./landing { Faults, Mark, Reading, judge, no_faults, on_crate, perfect }
import ./lift { Lift, touching }
import ./panel
import ./readback { card_words, top_bar, words }
import ./report

// ## What counts

test "on a pile of two, a lean of 60 cm counts, and one of 61 is the only fault" {
  side = each(-1, 1)
  mark = Mark { ..on_crate, tier: 2, lean: 40 * side }
  expect judge(Reading { ..perfect, offset: side * each(-50, 20) }, mark, none, false) == :landed
  expect judge(Reading { ..perfect, offset: side * 21 }, mark, none, false)
    == :bad_landing(Faults { ..no_faults, would_lean: true })
}

test "a lean of exactly 0.60 m counts, from where the bottom crate really landed" {
  side = each(-1, 1)
  app = touching_down_at(2500, three_high, [55 * side, 10 * side], 50 * side)
  expect app.lift.aboard().map(crate => crate.x() * side) == [55, 65, 115]
  expect card_words(app)[0] == "Safely aboard!" and app.best_scores.has(index_of(three_high))
}

test "Last Boat's piles may still be built on the very ends of their marks" {
  var aboard = List<cargo.Stowed>()
  for offset in [60, 50, 60, 50] {
    // The barge is at the end of its drift, where it's still for a moment.
    lift = tapped_down(hanging_over(last_boat, aboard, offset, 1, 650))
    expect lift.outcome == :landed
    aboard = lift.aboard()
  }

  expect aboard.map(crate => crate.x()) == [240, 290, -210, -160]
}

test "a crate that would lean is replaced on the same clock, and the pile stays as it was" {
  var app = touching_down_at(2500, three_high, [55, 10], 51)
  expect card_words(app) == [
    "Bad landing",
    "Off the mark: 0.51 m right of center (limit 0.50).",
    "The pile would lean: 0.61 m right of the bottom crate (limit 0.60).",
    "2 of 3 aboard.",
    "Press Enter for a replacement.",
  ]
  press(edit app, :confirm, 10s)
  expect top_bar(app).contains("CRATE 3/3  TIME 105.0")
  expect app.lift.aboard() == stowed_at(three_high, [55, 10])
}

// ## What the card blames

type FirstMiss = Int where -60 <= it <= 60
type SecondMiss = Int where -50 <= it <= 50

test "anywhere on top of any pile of two, lean is blamed just when it's past the limit, and truly" (
  first: FirstMiss,
  second: SecondMiss,
) {
  earlier = stowed_at(sample_job, [first, second])
  for offset in -199..=199 {
    lift = tapped_down(hanging_over(sample_job, earlier, offset, 1))
    outcome = lift.outcome else panic("it has touched down")
    lines = report.explanation(outcome, lift.reading, lift.mark)

    // The bottom crate's mark is at 22 m.
    lean = lift.crane.load().x - 22.0 - F64(first) / 100.0
    (distance, side) = (lean.abs().to_fixed(2), if lean < 0.0 { "left" } else { "right" })
    if lean.abs() > 0.605 {
      expect lines.has("The pile would lean: {distance} m {side} of the bottom crate (limit 0.60).")
    } else {
      expect not lines.any(line => line.contains("lean"))
      expect (outcome == :landed) == (offset.abs() <= 50)
    }
  }
}

test "lean isn't blamed within its limit, on a second crate, on the deck or for a hit" {
  (offsets, offset, reason): (List<Int>, Int, Str) = each(
    ([0, 0], 55, "Off the mark: 0.55 m right of center (limit 0.50)."),
    ([0, 50], -110, "Off the mark: 1.10 m left of center (limit 0.50)."),
    ([0], 80, "Off the mark: 0.80 m right of center (limit 0.50)."),
    ([0, 0], -300, "It belonged on the crate, not on the deck."),
    ([0, 50], -220, "It hit a crate already aboard."),
  )
  expect card_words(touching_down_at(2500, three_high, offsets, offset))[1..]
    == [reason, "{offsets.size} of 3 aboard.", "Press Enter for a replacement."]
}

test "a landing can be off the mark, too hard and leaning, all at once" {
  lift = touching(Lift.new(three_high, stowed_at(three_high, [0, -5])), -85, 120, 0)
  outcome = lift.outcome else panic("it has touched down")
  expect report.explanation(outcome, lift.reading, lift.mark) == [
    "Off the mark: 0.85 m left of center (limit 0.50).",
    "Too hard: it hit at 1.20 m/s (limit 1.00).",
    "The pile would lean: 0.90 m left of the bottom crate (limit 0.60).",
  ]
}

test "lean is blamed last, with its own side and distance" {
  (side, word) = each((-1, "left"), (1, "right"))
  faults = Faults {
    is_past_leeway: false,
    is_too_hard: false,
    is_too_sideways: true,
    would_lean: true,
  }

  reading = Reading { height: 0, offset: 30 * side, sink: 20, slide: 51 }
  expect report.explanation(:bad_landing(faults), reading, Mark {
    tier: 2,
    leeway: 50,
    lean: 40 * side,
  })
    == [
      "Too fast sideways: it skidded at 0.51 m/s (limit 0.50).",
      "The pile would lean: 0.70 m {word} of the bottom crate (limit 0.60).",
    ]
}

// ## AIM and the aim bonus

test "AIM warns of a lean that's the landing's only fault, and points the way back" {
  (side, word, way) = each((-1, "left", "→"), (1, "right", "←"))
  earlier = stowed_at(three_high, [0, 40 * side])
  for (offset, aim) in [(20, "✓ 0.20"), (21, "✗ 0.21")] {
    lift = hanging_over(three_high, earlier, offset * side, 100)
    expect words(panel.gauges(lift))[0] == "AIM {aim} m {way}"
  }

  expect card_words(touching_down_at(2500, three_high, [0, 40 * side], 30 * side))[..3] == [
    "Bad landing",
    "The pile would lean: 0.70 m {word} of the bottom crate (limit 0.60).",
    "2 of 3 aboard.",
  ]
}

test "aim is scored from the crate below, even on a mark that's cut short" {
  lines = card_words(touching_down_at(2500, three_high, [0, 40], -45))
  expect lines[2] == "3 of 3 aboard." and lines[3].contains("aim +130,")
}
