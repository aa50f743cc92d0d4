pub const perfect = Reading { height: 0, offset: 0, sink: 20, slide: 0 }
pub const no_faults = Faults { is_past_leeway: false, is_too_hard: false, is_too_sideways: false }
const on_deck = Mark { leeway: 80 }
pub const on_crate = Mark { x: 30, tier: 1, leeway: 50 }

fn verdict(reading: Reading) -> Outcome? { judge(reading, on_deck, none, false) }

test "a landing at every limit at once still counts" {
  side = each(-1, 1)
  expect verdict(Reading { height: 0, offset: 80 * side, sink: 100, slide: 50 * side }) == :landed
}

test "just past a limit, that fault is named and no other" {
  expect verdict(Reading { ..perfect, offset: -81 })
    == :bad_landing(Faults { ..no_faults, is_past_leeway: true })
  expect verdict(Reading { ..perfect, sink: 101 })
    == :bad_landing(Faults { ..no_faults, is_too_hard: true })
  expect verdict(Reading { ..perfect, slide: -51 })
    == :bad_landing(Faults { ..no_faults, is_too_sideways: true })
}

test "a touchdown on the bell counts, and a centimeter above the deck doesn't" {
  expect judge(perfect, on_deck, none, true) == :landed
  expect judge(Reading { ..perfect, height: 1 }, on_deck, none, true) == :out_of_time
}

test "a crate may hang lower than the deck, beside the barge" {
  expect verdict(Reading { ..perfect, height: -30, offset: -700 }) is none
}

test "the open deck ends in the same place, wherever the mark is" {
  mark = Mark { x: -300, leeway: 40 }
  off_mark = Outcome.bad_landing(Faults { ..no_faults, is_past_leeway: true })
  expect judge(Reading { ..perfect, offset: each(-150, 750) }, mark, :hit_hull, false) == off_mark
  expect judge(Reading { ..perfect, offset: -151 }, mark, :hit_hull, false) == :accident(:hit_hull)
}

test "a landing on a crate has the usual speed limits" {
  limit = Reading { height: 0, offset: each(-50, 0, 50), sink: 100, slide: 50 }
  expect judge(limit, on_crate, none, false) == :landed
  expect judge(Reading { ..limit, sink: 101 }, on_crate, none, false)
    == :bad_landing(Faults { ..no_faults, is_too_hard: true })
  expect judge(Reading { ..limit, slide: 51 }, on_crate, none, false)
    == :bad_landing(Faults { ..no_faults, is_too_sideways: true })
}

test "all of the marked crate's top is judged as a landing, but not its side or the air beside it" {
  side = each(-1, 1)
  reading = Reading { ..perfect, offset: side * each(51, 190, 199) }
  expect judge(reading, on_crate, none, false)
    == :bad_landing(Faults { ..no_faults, is_past_leeway: true })
  expect judge(Reading { ..reading, was_above: false }, on_crate, none, false) is none
  expect judge(Reading { ..perfect, offset: side * 200 }, on_crate, none, false) is none
}

test "the deck is a bad landing for a crate that belongs on another" {
  reading = Reading { ..perfect, height: -160, offset: -250, was_above: false }
  expect judge(reading, on_crate, none, false)
    == :bad_landing(Faults { ..no_faults, is_past_leeway: true, belonged_on_crate: true })
  expect judge(Reading { ..reading, height: -159 }, on_crate, none, false) is none
}
