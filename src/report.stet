// The words that tell the player how a lift ended.
import ./landing { Accident, Faults, Mark, Outcome, Reading, max_lean, max_sink, max_slide }

// `is_too_late` is true if the time has run out on a job that isn't finished.
pub table headline(outcome: Outcome, is_too_late: Bool) -> Str {
  :landed         | false => "Safely aboard!"
  :landed         | true  => "Out of time"
  :bad_landing(_) | _     => "Bad landing"
  :accident(_)    | _     => "Crate lost"
  :out_of_time    | _     => "Out of time"
}

// `reading` is the one that the judge saw.
pub fn explanation(outcome: Outcome, reading: Reading, mark: Mark) -> List<Text> {
  match outcome {
    :landed => [
      "Down at {meters(reading.sink)} m/s, {meters(reading.offset.abs())} m from the mark's center.",
    ]
    :bad_landing(faults) => fault_lines(faults, reading, mark)
    :accident(cause) => [describe(cause)]
    :out_of_time => ["The clock ran out with the crate still in the air."]
  }
}

fn fault_lines(faults: Faults, reading: Reading, mark: Mark) -> List<Text> {
  var lines = List<Text>()
  if faults.belonged_on_crate {
    lines.push("It belonged on the crate, not on the deck.")
  } else if faults.is_past_leeway {
    miss = to_one_side(reading.offset)
    lines.push("Off the mark: {miss} of center (limit {meters(mark.leeway)}).")
  }

  if faults.is_too_hard {
    lines.push("Too hard: it hit at {meters(reading.sink)} m/s (limit {meters(max_sink)}).")
  }

  if faults.is_too_sideways {
    speed = meters(reading.slide.abs())
    lines.push("Too fast sideways: it skidded at {speed} m/s (limit {meters(max_slide)}).")
  }

  if faults.would_lean {
    lean = to_one_side(reading.lean(mark))
    lines.push("The pile would lean: {lean} of the bottom crate (limit {meters(max_lean)}).")
  }

  lines
}

fn to_one_side(centimeters: Int) -> Text {
  side = if centimeters < 0 { "left" } else { "right" }
  "{meters(centimeters.abs())} m {side}"
}

table describe(accident: Accident) -> Str {
  :hit_quay      => "It hit the quay. Keep it up until it's over the barge."
  :hit_hull      => "It struck the barge's hull, and missed the open deck."
  :hit_cabin     => "It hit the barge's cabin, which is past the mark."
  :hit_stack     => "It hit a stack of containers. Raise it clear, and allow for the swing."
  :snagged       => "The cable dragged across a stack of containers."
  :hit_cargo     => "It hit a crate already aboard."
  :snagged_cargo => "The cable caught on a crate already aboard."
  :hit_water     => "It missed the barge and went into the water."
  :thrown        => "It swung too high and slipped out of its sling."
}

pub fn meters(centimeters: Int) -> Text { (F64(centimeters) / 100.0).to_fixed(2) }
