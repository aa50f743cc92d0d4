// The trolley, the winch and the crate that swings below them. x runs from the land out to sea, and
// y runs up from the water.
import ./motor { Motor }
import ./swing { Swing, energy, tick_seconds }

pub const rail_height = 13.5

pub data Point { x: F64, y: F64 }

// What one key does: it moves the trolley or pays out cable, by this many meters.
pub table Control | travel: F64 | payout: F64 {
  left            | -1.0        | 0.0
  right           | 1.0         | 0.0
  inch_left       | -0.25       | 0.0
  inch_right      | 0.25        | 0.0
  raise           | 0.0         | -0.35
  lower           | 0.0         | 0.35
}

pub type Crane { pub readonly trolley: Motor, pub readonly winch: Motor, pub readonly swing: Swing }

pub fn Crane.new(trolley_x: F64, cable: F64) -> Crane {
  Crane {
    trolley: Motor.new(:trolley, trolley_x),
    winch: Motor.new(:winch, cable),
    swing: Swing.at_rest(),
  }
}

// The length from the trolley to the middle of the crate.
pub fn Crane.cable(self) -> F64 { @winch.position }

pub fn Crane.pivot(self) -> Point { Point { x: @trolley.position, y: rail_height } }

// The middle of the crate.
pub fn Crane.load(self) -> Point {
  Point {
    x: @trolley.position + @cable() * @swing.sine(),
    y: rail_height - @cable() * @swing.cosine(),
  }
}

pub fn Crane.is_idle(self) -> Bool { @trolley.is_idle() and @winch.is_idle() }

pub fn Crane.press(edit self, control: Control) {
  @trolley.nudge(control.travel)
  @winch.nudge(control.payout)
}

// `wind` is the acceleration that the wind gives the crate.
pub fn Crane.tick(edit self, wind: F64) {
  // The swing never grows without a cause, and the motors never start by themselves.
  claim if (old self).is_idle() and wind == 0.0 {
    energy(@swing) <= energy(old @swing) and @cable() == (old self).cable() and @is_idle()
  }

  cable = @cable()
  if wind != 0.0 { @swing.shove(wind * tick_seconds, cable) }

  if not @trolley.is_idle() {
    speed_before = @trolley.speed
    @trolley.tick()

    // The crate keeps its own speed, so it falls behind by whatever the trolley gains.
    @swing.shove(speed_before - @trolley.speed, cable)
  }

  if not @winch.is_idle() {
    @winch.tick()
    @swing.reel(cable, @winch.position)
  }

  @swing.coast(@winch.position)
}
