import ./crane { Control }
import ./fixtures { advance, loose_moorings, squall }
import ./jobs { Job, jobs }
import ./readback { words }

fn wind_after(ticks: Int) -> Text {
  var lift = Lift.new(squall)
  advance(edit lift, ticks)
  wind_warning(lift).text.trim()
}

test "the player is warned of a gust, and of its direction" {
  expect wind_after(100) == "calm"
  expect wind_after(300) == "→→→ gust coming"
  expect wind_after(500) == "→→→ GUST"
  expect wind_after(1400) == "←←← gust coming"
}

// This leaves out the padding, and the marks, which are proved.
fn without_marks(text: Str) -> Text {
  text.replace("✓", "").replace("✗", "").words().list().join(" ")
}

fn hundredths(number: Int) -> Text {
  "{if number < 0 { "-" } else { "" }}{number.abs() / 100}.{(number.abs() % 100).zero_pad(2)}"
}

test "each gauge has its own number, and AIM points to the mark" (
  controls: List<Control>,
  start: u8,
) {
  var lift = Lift.new(Job { ..loose_moorings, trolley_x: 15.0 + F64(start) / 20.0, cable: 5.0 })
  for control in controls {
    lift.press(control)
    advance(edit lift, 37)
    landing.Reading { height, offset, sink, slide, was_above: _ } = lift.reading
    way = if offset == 0 { "" } else if lift.crane.load().x < lift.deck().x { " →" } else { " ←" }
    expect words(gauges(lift)).map(gauge => without_marks(gauge)) == [
      "AIM {hundredths(offset.abs())} m{way}",
      "HEIGHT {hundredths(height)} m",
      "DROP {hundredths(sink)}/1.00 m/s",
      "SIDE {hundredths(slide.abs())}/0.50 m/s",
    ]
  }
}

test "in every job, the wind blows only as shown, and after two seconds' warning" {
  var lift = Lift.new(jobs[each(0..jobs.size)]), shown = List<Text>()
  while lift.outcome is none {
    shown.push(words(status(lift).last_items(1))[0].trim())
    if lift.wind() != 0.0 {
      arrows = if lift.wind() > 0.0 { "→→→" } else { "←←←" }
      expect shown[lift.ticks] == "WIND {arrows} GUST"
      expect shown[lift.ticks - 200].contains(arrows)
    }

    lift.tick()
  }

  expect lift.outcome == :out_of_time
  expect shown.count(line => line.contains("GUST")) <= 300 * lift.job.gusts.size
}
