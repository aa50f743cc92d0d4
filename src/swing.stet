// The pendulum, with no small-angle shortcut. Lengths are in meters and times in seconds.
//
// At an angle a and a speed v on a cable of length L, a swing is held as two numbers:
//
//     chord = 2 sin(a / 2)        pace = v / sqrt(g L)
//
// Its energy is then proportional to chord² + pace², and gravity only turns the point
// (chord, pace) around the origin. That turn is done in integers and rounds toward the origin, so
// no error of arithmetic can ever feed the swing.

pub const gravity = 9.81

// The whole game moves in steps of this length, whatever the screen does.
pub const ticks_per_second = 100
pub const tick_seconds = 1.0 / F64(ticks_per_second)

// A chord or a pace of 1.0 is stored as this.
const unit = 10_000_000

// The denominator of the tangent that measures a turn.
const turn_scale = 1 << 18

// In each tick the air takes one part in this many of the speed, which halves a swing in about 35
// seconds. That's slow enough that calming a swing beats waiting for it.
const drag_divisor = 2500

// The default hangs straight down, at rest.
pub type Swing { chord: Int = 0, pace: Int = 0 }

pub fn Swing.at_rest() -> Swing { Swing {} }

// The energy of height and speed together, in units that are fixed for a given cable.
pub spec fn energy(swing: Swing) -> Int { swing.chord * swing.chord + swing.pace * swing.pace }

// How fast a small swing goes through its cycle, in radians a second.
pub fn frequency(cable: F64) -> F64 { (gravity / cable).sqrt() }

// Lets gravity and the air act for one tick.
pub fn Swing.coast(edit self, cable: F64) {
  claim energy(self) <= energy(old self)

  angle = frequency(cable) * @half_cosine() * tick_seconds
  @turn(nearest((angle / 2.0).tan() * F64(turn_scale)))
  @drag()
}

// Turns (chord, pace) by the angle whose half has the tangent `tangent / turn_scale`.
fn Swing.turn(edit self, tangent: Int) {
  claim energy(self) <= energy(old self)

  // These are the sides of a right triangle for any tangent, so the turn is an exact rotation.
  adjacent = turn_scale * turn_scale - tangent * tangent
  opposite = 2 * turn_scale * tangent
  hypotenuse = turn_scale * turn_scale + tangent * tangent

  chord = adjacent * @chord + opposite * @pace
  pace = adjacent * @pace - opposite * @chord

  // Before the division, the point is exactly `hypotenuse` times as far from the origin.
  prove chord * chord + pace * pace == hypotenuse * hypotenuse * energy(self)
  proof dividing_loses_length(chord, pace, hypotenuse, energy(self))

  @chord = chord / hypotenuse
  @pace = pace / hypotenuse
}

proof fn dividing_loses_length(x: Int, y: Int, divisor: Int, length_squared: Int) {
  require divisor > 0, x * x + y * y == divisor * divisor * length_squared
  claim (x / divisor) * (x / divisor) + (y / divisor) * (y / divisor) <= length_squared

  rounds_toward_zero(x, divisor)
  rounds_toward_zero(y, divisor)
}

proof fn rounds_toward_zero(x: Int, divisor: Int) {
  require divisor > 0
  claim divisor * divisor * ((x / divisor) * (x / divisor)) <= x * x
}

fn Swing.drag(edit self) {
  claim energy(self) <= energy(old self)

  @pace -= @pace / drag_divisor
}

// Adds a level speed to the crate, relative to the trolley. The cable absorbs the part that's
// along it.
pub fn Swing.shove(edit self, speed: F64, cable: F64) {
  @pace += nearest(speed * @cosine() / (gravity * cable).sqrt() * F64(unit))
}

// Changes the cable's length. That keeps the angular momentum, so hauling in quickens the swing.
pub fn Swing.reel(edit self, from: F64, to: F64) {
  @pace = nearest(F64(@pace) * (from / to).pow(1.5))
}

// The sine of the cable's angle from straight down, which is positive to the right.
pub fn Swing.sine(self) -> F64 { fraction(@chord) * @half_cosine() }

pub fn Swing.cosine(self) -> F64 { 1.0 - fraction(@chord).powi(2) / 2.0 }

fn Swing.half_cosine(self) -> F64 { (1.0 - fraction(@chord).powi(2) / 4.0).sqrt() }

// How far the crate would travel from the bottom of its swing to the top, in a straight line.
pub fn Swing.reach(self, cable: F64) -> F64 { cable * fraction(@chord).hypot(fraction(@pace)) }

// Roughly how far to the right of the trolley the crate will be, if it's left alone that long.
pub fn Swing.displacement_after(self, cable: F64, seconds: F64) -> F64 {
  angle = frequency(cable) * seconds
  cable * (fraction(@chord) * angle.cos() + fraction(@pace) * angle.sin())
}

fn fraction(stored: Int) -> F64 { F64(stored) / F64(unit) }

fn nearest(number: F64) -> Int {
  number.round().to_int() else panic("the swing went over the top")
}
