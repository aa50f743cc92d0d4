// Says when a nudge would calm the swing, so that a new player can learn the timing.
import ./accidents { collision }
import ./crane { Control, Crane, Point }
import ./harbor { crate_width }
import ./lift { Lift }

// The trolley takes about 0.4 s to answer a key, and the player takes a moment to answer the cue.
pub const lead_seconds = 0.55

// A nudge calms a swing only if that's more than half as wide as the nudge. These leave a margin.
const wide_swing = 0.7
const slight_swing = 0.2

// A nudge calms the swing if it takes the trolley toward the crate at the end of its swing. There
// are two such moments in each swing, and this passes over one that leads away from the mark.
pub fn advice(crane: Crane, mark_x: F64) -> Control? {
  if not crane.trolley.is_settled() { return none }
  reach = crane.swing.reach(crane.cable())
  displacement = crane.swing.displacement_after(crane.cable(), lead_seconds)
  if reach < slight_swing or displacement.abs() < 0.9 * reach { return none }

  control: Control = match (displacement > 0.0, reach >= wide_swing) {
    (true, true) => :right
    (true, false) => :inch_right
    (false, true) => :left
    (false, false) => :inch_left
  }

  is_leaving_mark = (crane.pivot().x - mark_x) * displacement.sign() > control.travel.abs() / 2.0
  if is_leaving_mark or not crane.trolley.has_room(control.travel) { none } else { control }
}

// The advice for a lift, unless taking it could run the crate into something. Only a coached job
// shows it, and each of those has one crate, for the middle of the deck. So that's where the mark
// is, and there's never a crate aboard to avoid. A test holds the jobs to this.
pub fn safe_advice(lift: Lift) -> Control? {
  control = try advice(lift.crane, lift.deck().x)
  if is_way_clear(lift, control.travel) { control } else { none }
}

// After a nudge that calms it, the crate swings no further past the trolley than it does now. This
// tries it all along that way, as low as the winch is going to let it down.
fn is_way_clear(lift: Lift, travel: F64) -> Bool {
  (crane, pivot) = (lift.crane, lift.crane.pivot())
  distance = travel + crane.swing.reach(crane.cable()).copysign(travel)
  steps = (distance.abs() / crate_width).ceil().to_int_clamped(1)
  y = pivot.y - crane.winch.max_position()
  for step in 0..=steps {
    x = pivot.x + distance * F64(step) / F64(steps)
    obstacle = collision(lift.job.harbor, [], Point { ..pivot, x }, Point { x, y }, lift.seconds())
    if obstacle is not none { return false }
  }

  true
}
