const perfect = Reading { height: 0, offset: 0, sink: 20, slide: 0 }
const no_faults = Faults { is_off_mark: false, is_too_hard: false, is_too_sideways: false }

fn verdict(reading: Reading) -> Outcome? { judge(reading, 80, none, false) }

test "a landing at every limit at once still counts" {
  side = each(-1, 1)
  expect verdict(Reading { height: 0, offset: 80 * side, sink: 100, slide: 50 * side }) == :landed
}

test "just past a limit, that fault is named and no other" {
  expect verdict(Reading { ..perfect, offset: -81 })
    == :bad_landing(Faults { ..no_faults, is_off_mark: true })
  expect verdict(Reading { ..perfect, sink: 101 })
    == :bad_landing(Faults { ..no_faults, is_too_hard: true })
  expect verdict(Reading { ..perfect, slide: -51 })
    == :bad_landing(Faults { ..no_faults, is_too_sideways: true })
}

test "a touchdown on the bell counts, and a centimeter above the deck doesn't" {
  expect judge(perfect, 80, none, true) == :landed
  expect judge(Reading { ..perfect, height: 1 }, 80, none, true) == :out_of_time
}

test "a crate may hang lower than the deck, beside the barge" {
  expect verdict(Reading { ..perfect, height: -30, offset: -700 }) is none
}
