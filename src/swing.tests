import math { tau }

type Degrees = Int where -60 <= it <= 60
type Decimeters = Int where 25 <= it <= 135

fn released_at(degrees: Int) -> Swing {
  Swing { chord: nearest(2.0 * (F64(degrees).to_radians() / 2.0).sin() * F64(unit)) }
}

// The time between two passes through the bottom in the same direction.
fn measured_period(degrees: Int, cable: F64) -> F64 {
  var swing = released_at(degrees), passes = List<Int>(), tick = 0
  while passes.size < 2 {
    was_right = swing.sine() > 0.0
    swing.coast(cable)
    tick += 1
    if was_right and swing.sine() <= 0.0 { passes.push(tick) }
  }

  F64(passes[1] - passes[0]) * tick_seconds
}

test "a small swing has the textbook period" {
  cable = each(2.5, 4.0, 7.0, 10.0, 13.5)
  expect measured_period(3, cable).is_near(tau * (cable / 9.81).sqrt(), 0.015)
}

test "a longer cable swings more slowly" (degrees: Degrees, length: Decimeters) {
  if degrees == 0 { return }
  cable = F64(length) / 10.0
  expect measured_period(degrees, cable + 0.5) > measured_period(degrees, cable)
}

test "a wide swing takes longer than a narrow one" {
  expect measured_period(60, 5.0) > measured_period(3, 5.0) * 1.05
}

// The model is Newton's law for the angle, in steps a hundred times as fine as the game's.
test "it follows a plain pendulum, pushed and reeled" (
  degrees: Degrees,
  length: Decimeters,
  push: i8,
  winch: i8,
) {
  acceleration = F64(push) / 256.0
  payout = F64(winch) / 1280.0
  var swing = released_at(degrees), cable = F64(length) / 10.0
  var angle = F64(degrees).to_radians(), spin = 0.0
  for _ in 0..500 {
    for step in 0..100 {
      now = cable + payout * F64(step) * 0.0001
      pull = acceleration * angle.cos() - 9.81 * angle.sin() - 2.0 * payout * spin
      spin += (pull / now - 0.04 * spin) * 0.0001
      angle += spin * 0.0001
    }

    swing.shove(acceleration * tick_seconds, cable)
    swing.reel(cable, cable + payout * tick_seconds)
    cable += payout * tick_seconds
    swing.coast(cable)
    expect swing.sine().is_near(angle.sin(), 0.01) and swing.cosine().is_near(angle.cos(), 0.01)
  }
}

test "left alone, a swing dies away slowly" {
  var swing = released_at(20)
  start = swing.reach(10.0)
  for _ in 0..35 * ticks_per_second { swing.coast(10.0) }
  expect (swing.reach(10.0) / start).is_near(0.5, 0.03)
}

test "a crate at rest stays at rest" {
  var swing = Swing.at_rest()
  for _ in 0..1000 { swing.coast(6.0) }
  expect swing == Swing.at_rest()
}
