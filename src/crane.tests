import math { tau }
import ./swing { frequency, ticks_per_second }

fn Crane.wait(edit self, seconds: F64) {
  for _ in 0..(seconds * F64(ticks_per_second)).to_int_clamped() { @tick(0.0) }
}

fn Crane.reach(self) -> F64 { @swing.reach(@cable()) }

// Returns the swing that's left after two nudges, this many periods apart.
fn after_two_nudges(cable: F64, periods: F64, second: Control) -> F64 {
  var crane = Crane.new(10.0, cable)
  crane.press(:right)
  crane.wait(periods * tau / frequency(cable))
  crane.press(second)
  crane.wait(2.0)
  crane.reach()
}

test "every nudge sets the crate swinging about as far as the trolley moves" {
  var crane = Crane.new(10.0, each(2.5, 6.0, 13.5))
  control: Control = each(:left, :right, :inch_left, :inch_right)
  crane.press(control)
  crane.wait(2.0)
  expect 0.75 < crane.reach() / control.travel.abs() < 1.0
}

test "the crate is left behind when the trolley sets off" {
  var crane = Crane.new(10.0, 8.0)
  crane.press(:right)
  crane.wait(0.4)
  expect crane.pivot().x > 10.4 and 10.0 <= crane.load().x < 10.05
}

test "a second nudge quiets the swing if it's well timed, and doubles it if it isn't" {
  cable = each(2.5, 6.0, 11.5)
  expect after_two_nudges(cable, 0.5, :right) < 0.1
  expect after_two_nudges(cable, 1.0, :left) < 0.15
  expect after_two_nudges(cable, 1.0, :right) > 1.5
}

test "the winch alone doesn't start a swing" {
  var crane = Crane.new(10.0, 6.0)
  control: Control = each(:raise, :lower)
  crane.press(control)
  crane.wait(3.0)
  expect crane.reach() == 0.0 and crane.cable() == 6.0 + control.payout
}

test "a steady wind holds the crate out at the angle that balances it" {
  var crane = Crane.new(10.0, 6.0)
  for _ in 0..400 * ticks_per_second { crane.tick(0.981) }
  expect (crane.swing.sine() / crane.swing.cosine()).is_near(0.1, 0.001)
}

// This looks only at where the crate goes, and not at how the swing is stored.
test "once the controls are left alone, each swing is lower than the last" (
  controls: [Control; 5],
  gap: u8,
) {
  var crane = Crane.new(15.0, 9.0)
  for control in controls {
    crane.press(control)
    crane.wait(F64(gap) / 100.0)
  }

  crane.wait(3.0)
  var last_peak = F64.infinity()
  for _ in 0..5 {
    var peak = 0.0
    for _ in 0..7 * ticks_per_second {
      crane.tick(0.0)
      peak = max(peak, crane.load().y)
    }

    expect peak <= last_peak
    last_peak = peak
  }
}

type Decimeters = Int where 25 <= it <= 135

// The model is a weight on a rod, in plain x and y. It falls for a short step, and is then pulled
// back along the rod to the cable's length. It knows nothing of angles, or of how a swing is
// stored.
test "the crate goes where a weight on a cable would, whatever the motors and the wind do" (
  length: Decimeters,
  controls: [Control; 12],
  gust: i8,
) {
  wind = F64(gust) / 180.0
  var crane = Crane.new(15.0, F64(length) / 10.0)
  var x = crane.load().x, y = crane.load().y, x_speed = 0.0, y_speed = 0.0
  for tick in 0..600 {
    if tick % 25 == 0 and controls.get(tick / 25) is some(control) { crane.press(control) }
    (trolley_before, cable_before) = (crane.pivot().x, crane.cable())
    crane.tick(wind)
    for step in 1..=100 {
      (share, seconds) = (F64(step) / 100.0, 0.0001)
      trolley = trolley_before + (crane.pivot().x - trolley_before) * share
      cable = cable_before + (crane.cable() - cable_before) * share

      // The air slows the crate's motion relative to the trolley.
      x_speed += (wind - 0.04 * (x_speed - crane.trolley.speed)) * seconds
      y_speed -= (9.81 + 0.04 * y_speed) * seconds
      (out, down) = (x + x_speed * seconds - trolley, y + y_speed * seconds - 13.5)
      scale = cable / out.hypot(down)
      (next_x, next_y) = (trolley + out * scale, 13.5 + down * scale)
      (x_speed, y_speed) = ((next_x - x) / seconds, (next_y - y) / seconds)
      (x, y) = (next_x, next_y)
    }

    expect (crane.load().x - x).hypot(crane.load().y - y) < 0.03

    // A lift ends here, at 60 degrees.
    if crane.swing.cosine() < 0.5 { return }
  }
}
