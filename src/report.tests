import ./landing { Leeway }

// These cover the open deck, and more speed than the motors give.
type Offset = Int where -450 <= it <= 450
type Speed = Int where -300 <= it <= 300

test "a bad landing lists each of its faults, with the number and the limit" {
  faults = Faults { is_past_leeway: true, is_too_hard: true, is_too_sideways: true }
  reading = Reading { height: 0, offset: -121, sink: 101, slide: -51 }
  expect explanation(:bad_landing(faults), reading, Mark { leeway: 120 }) == [
    "Off the mark: 1.21 m left of center (limit 1.20).",
    "Too hard: it hit at 1.01 m/s (limit 1.00).",
    "Too fast sideways: it skidded at 0.51 m/s (limit 0.50).",
  ]
}

test "a bad landing doesn't mention what went well" {
  faults = Faults { is_past_leeway: true, is_too_hard: false, is_too_sideways: false }
  reading = Reading { height: 0, offset: 300, sink: 20, slide: 0 }
  expect explanation(:bad_landing(faults), reading, Mark { leeway: 120 })
    == ["Off the mark: 3.00 m right of center (limit 1.20)."]
}

test "a crate that's set on the deck beside its pile belonged on the crate" {
  faults = Faults {
    is_past_leeway: true,
    is_too_hard: true,
    is_too_sideways: false,
    belonged_on_crate: true,
  }

  reading = Reading { height: -160, offset: 300, sink: 120, slide: 0, was_above: false }
  expect explanation(:bad_landing(faults), reading, Mark { tier: 1, leeway: 50 })
    == ["It belonged on the crate, not on the deck.", "Too hard: it hit at 1.20 m/s (limit 1.00)."]
}

// The numbers are read back from the words, as a player would read them.
test "a bad landing's words give each broken limit and the number that broke it" (
  offset: Offset,
  sink: Speed,
  slide: Speed,
  leeway: Leeway,
) {
  reading = Reading { height: 0, offset, sink, slide }
  some(:bad_landing(faults)) = landing.judge(reading, Mark { leeway }, none, false) else return
  var expected = List<(Text, Int, Int)>()
  if offset.abs() > leeway { expected.push(("Off the mark", offset.abs(), leeway)) }
  if sink > 100 { expected.push(("Too hard", sink, 100)) }
  if slide.abs() > 50 { expected.push(("Too fast sideways", slide.abs(), 50)) }

  lines = explanation(:bad_landing(faults), reading, Mark { leeway })
  expect lines.size == expected.size
  for place, (name, measured, limit) in expected {
    numbers =
      lines[place].words().filter_map(word => word.replace(".", "").trim_chars(")").to_int())
    expect lines[place].starts_with(name) and numbers == [measured, limit]
  }

  expect lines[0].contains(" left ") == (offset < -leeway)
  expect lines[0].contains(" right ") == (offset > leeway)
}
