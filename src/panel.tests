// The gauges.
import screen_io { ScreenIo }
import system { FakeStdin }
import ./crane { Control }
import ./fake_screen { FakeScreen }
import ./fixtures { advance, loose_moorings, stowed_at, three_high }
import ./interrupts { Interrupts }
import ./jobs { Job }
import ./keyboard { Keyboard }
import ./landing
import ./lift
import ./player { Player, down, right }
import ./readback { words }

with Stdin = FakeStdin { input: [], stays_open: true },
  ScreenIo = FakeScreen {},
  Keyboard = keyboard.Inbox.new(),
  Interrupts = interrupts.Mailbox.new()

test "the instruments show what the judge would see" {
  var player = Player.new()
  expect player.screen().contains("First Light  TIME 75.0  SWING  0.0 m")
  expect player.screen()
    .contains("AIM ✗11.00 m →  HEIGHT  4.50 m  DROP ✓ 0.00/1.00 m/s  SIDE ✓ 0.00/0.50 m/s")
  player.type_keys(down, times: 20, wait: 50ms)
  expect player.screen().contains("TIME 74.0") and player.screen().contains("DROP ✗")
}

test "a swing fails SIDE and not DROP, and a fast descent fails DROP and not SIDE" {
  (keys, times, wait, drop, side) = each((right, 1, 1500ms, "✓", "✗"), (down, 20, 50ms, "✗", "✓"))
  var player = Player.new()
  player.type_keys(keys, times, wait)
  expect player.screen().contains("DROP {drop}") and player.screen().contains("SIDE {side}")
}

test "HEIGHT reaches zero on top of the pile" {
  (count, level): (Size, F64) = each((1, 1.6), (2, 3.2))
  (above, shown) = each((0.0, "HEIGHT  0.00 m"), (0.001, "HEIGHT  0.01 m"))
  job = Job { ..three_high, trolley_x: 21.0, cable: 11.5 - level - above + 1e-9 }
  lift = Lift.new(job, stowed_at(job, List.filled(count, 0)))
  expect words(gauges(lift))[1] == shown
}

// This leaves out the padding, and the marks, which are proved.
fn without_marks(text: Str) -> Text {
  text.replace("✓", "").replace("✗", "").words().list().join(" ")
}

fn hundredths(number: Int) -> Text {
  "{if number < 0 { "-" } else { "" }}{number.abs() / 100}.{(number.abs() % 100).zero_pad(2)}"
}

test "each gauge has its own number, and AIM points to the mark" (
  controls: List<Control>,
  start: u8,
) {
  var lift = Lift.new(Job { ..loose_moorings, trolley_x: 15.0 + F64(start) / 20.0, cable: 5.0 })
  for control in controls {
    lift.press(control)
    advance(edit lift, 37)
    landing.Reading { height, offset, sink, slide, was_above: _ } = lift.reading
    way = if offset == 0 { "" } else if lift.crane.load().x < lift.deck().x { " →" } else { " ←" }
    expect words(gauges(lift)).map(gauge => without_marks(gauge)) == [
      "AIM {hundredths(offset.abs())} m{way}",
      "HEIGHT {hundredths(height)} m",
      "DROP {hundredths(sink)}/1.00 m/s",
      "SIDE {hundredths(slide.abs())}/0.50 m/s",
    ]
  }
}
