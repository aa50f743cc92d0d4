// Says when a nudge would calm the swing, so that a new player can learn the timing.
import ./crane { Control, Crane }

// The trolley takes about 0.4 s to answer a key, and the player takes a moment to answer the cue.
const lead_seconds = 0.55

// A nudge calms a swing only if that's more than half as wide as the nudge. These leave a margin.
const wide_swing = 0.7
const slight_swing = 0.2

// A nudge calms the swing if it takes the trolley toward the crate at the end of its swing. There
// are two such moments in each swing, and this passes over one that leads away from the mark.
pub fn advice(crane: Crane, mark_x: F64) -> Control? {
  if not crane.trolley.is_settled() { return none }
  reach = crane.swing.reach(crane.cable())
  lean = crane.swing.lean_after(crane.cable(), lead_seconds)
  if reach < slight_swing or lean.abs() < 0.9 * reach { return none }

  control: Control = match (lean > 0.0, reach >= wide_swing) {
    (true, true) => :right
    (true, false) => :inch_right
    (false, true) => :left
    (false, false) => :inch_left
  }

  is_leaving_mark = (crane.pivot().x - mark_x) * lean.sign() > control.travel.abs() / 2.0
  if is_leaving_mark or not crane.trolley.has_room(control.travel) { none } else { control }
}
