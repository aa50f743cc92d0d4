// A motor that moves in nudges. A terminal doesn't say when a key is released, so each press moves
// the motor's goal a set distance, and the motor glides there and stops by itself. Tapping is
// therefore gentle, and holding a key is fast.
import ./swing { tick_seconds }

// `low` and `high` are the ends of its travel. It aims for `gain` meters a second for each meter
// that's left to go. The goal never gets more than `lead` ahead, so that the motor stops soon after
// a held key is released.
pub table Drive | low: F64 | high: F64 | gain: F64 | top_speed: F64 | lead: F64 {
  trolley       | 3.0      | 28.0      | 4.0       | 2.5            | 2.0
  winch         | 2.5      | 13.5      | 2.0       | 2.2            | 1.2
}

// The motor follows a point, `guide`, that runs ahead of it. This gain smooths its starts.
const follow_gain = 7.0

// Nothing moves more slowly than this, so that a glide comes to an end.
const creep_speed = 0.06

pub type Motor {
  drive: Drive,
  goal: F64,
  guide: F64,
  pub readonly position: F64,
  pub readonly speed: F64 = 0.0,
}

pub fn Motor.new(drive: Drive, position: F64) -> Motor {
  require drive.low <= position <= drive.high

  Motor { drive, goal: position, guide: position, position }
}

pub fn Motor.is_idle(self) -> Bool { @position == @goal and @guide == @goal and @speed == 0.0 }

// Whether it has all but finished its last nudge.
pub fn Motor.is_settled(self) -> Bool { (@goal - @position).abs() < 0.05 and @speed.abs() < 0.2 }

// It won't go beyond this without another nudge.
pub fn Motor.max_position(self) -> F64 { max(@position, max(@guide, @goal)) }

pub fn Motor.has_room(self, distance: F64) -> Bool { @drive.low <= @goal + distance <= @drive.high }

pub fn Motor.nudge(edit self, distance: F64) {
  within_lead = (@goal + distance).clamp(@guide - @drive.lead, @guide + @drive.lead)
  @goal = within_lead.clamp(@drive.low, @drive.high)
}

pub fn Motor.tick(edit self) {
  @guide = approach(@guide, @goal, @drive.gain, @drive.top_speed)
  next = approach(@position, @guide, follow_gain, @drive.top_speed)
  @speed = (next - @position) / tick_seconds
  @position = next
}

// Moves for one tick toward a target, and never past it.
fn approach(from: F64, target: F64, gain: F64, top_speed: F64) -> F64 {
  gap = target - from
  step = (gap.abs() * gain).clamp(creep_speed, top_speed) * tick_seconds
  if step >= gap.abs() { target } else { from + step.copysign(gap) }
}
