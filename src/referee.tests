// A second referee, who has the harbor's sizes written out, and uses none of its code.
import math { tau }
import ./crane { Control, Point }
import ./fixtures { sample_job, stowed_at }
import ./jobs { Job, jobs }
import ./landing { Accident, Faults, Outcome }
import ./lift { Lift }

// What the crate is touching, with a margin that's added to every solid thing.
fn contacts(lift: Lift, margin: F64) -> List<Accident> {
  (pivot, load, deck) = (lift.crane.pivot(), lift.crane.load(), deck_of(lift))
  var found = List<Accident>()
  var solids: List<(Accident, F64, F64, F64)> = [
    (:hit_quay, -99.0, 12.0, 2.0),
    (:hit_hull, deck.x - 4.5, deck.x + 6.9, deck.y),
    (:hit_cabin, deck.x + 4.5, deck.x + 6.5, deck.y + 2.2),
  ]
  for stack in lift.job.harbor.stacks {
    (x, floor) = if stack.is_on_barge { (deck.x + stack.x, deck.y) } else { (stack.x, 2.0) }
    top = floor + 2.0 * F64(stack.containers)
    solids.push((:hit_stack, x - 1.2, x + 1.2, top))
    cable_x = load.x + (pivot.x - load.x) * (top - load.y) / (pivot.y - load.y)
    if load.y < top + margin and (cable_x - x).abs() < 1.2 + margin { found.push(:snagged) }
  }

  for (cause, left, right, top) in solids {
    if left - 1.0 - margin < load.x < right + 1.0 + margin and load.y - 0.8 < top + margin {
      found.push(cause)
    }
  }

  for crate in lift.earlier {
    x = deck.x + F64(crate.mark.x + crate.reading.offset) / 100.0
    top = deck.y + 1.6 * F64(crate.mark.tier + 1)

    // Crates are apart if their centers are 2.00 m apart, to the nearest centimeter.
    if (load.x - x).abs() < 1.995 + margin and (load.y + 0.8 - top).abs() < 1.6 + margin {
      found.push(:hit_cargo)
    }

    cable_x = load.x + (pivot.x - load.x) * (top - load.y) / (pivot.y - load.y)
    if load.y < top + margin and (cable_x - x).abs() < 1.0 + margin { found.push(:snagged_cargo) }
  }

  if load.y - 0.8 < margin { found.push(:hit_water) }
  if (load.x - pivot.x).abs().atan2(pivot.y - load.y) > 60.0.to_radians() - margin {
    found.push(:thrown)
  }

  found
}

fn deck_of(lift: Lift) -> Point {
  (harbor, turns) = (lift.job.harbor, tau * F64(lift.ticks) / 100.0)
  Point {
    x: harbor.berth + harbor.drift * (turns / 26.0).sin(),
    y: 1.2 + harbor.swell * (turns / 5.0).sin(),
  }
}

// The middle of the crate's base from the middle of the deck, in centimeters.
fn place_of(lift: Lift) -> (F64, F64) {
  (load, deck) = (lift.crane.load(), deck_of(lift))
  (100.0 * (load.x - deck.x), 100.0 * (load.y - 0.8 - deck.y))
}

// The middle of the current mark, measured in the same way.
fn mark_of(lift: Lift) -> (F64, F64) {
  slot = lift.job.harbor.slots[lift.earlier.size]
  misses = lift.earlier.last_items(slot.tier).sum(crate => crate.reading.offset)
  (F64(slot.x + misses), 160.0 * F64(slot.tier))
}

// Takes a step, and expects the referee to agree with its reading and its outcome.
pub fn tick_with_referee(edit lift: Lift) {
  (x_before, y_before) = place_of(lift)
  lift.tick()
  (x, y) = place_of(lift)
  (mark_x, mark_y) = mark_of(lift)
  expect F64(lift.reading.offset).is_near(x - mark_x, 0.501)
  expect F64(lift.reading.height).is_near(y - mark_y + 0.5, 0.501)
  expect F64(lift.reading.sink).is_near(100.0 * (y_before - y), 0.501)
  expect F64(lift.reading.slide).is_near(100.0 * (x - x_before), 0.501)
  match lift.outcome {
    none | some(:out_of_time) => expect contacts(lift, -1e-6).is_empty()
    some(:accident(cause)) => expect contacts(lift, 1e-6).has(cause)
    // A touchdown comes from above, and not through the side of the hull or of a crate.
    some(:landed | :bad_landing(Faults { belonged_on_crate: false, .. })) if mark_y > 0.0 => {
      expect y <= mark_y + 1e-6 and y_before > mark_y - 1e-6 and (x - mark_x).abs() < 200.0
    }
    some(:landed | :bad_landing(_)) => expect y <= 1e-6 and y_before > -1e-6 and x.abs() < 451.0
  }
}

// Presses the keys a quarter of a second apart, and then taps the crate down.
fn refereed(job: Job, trolley_x: F64, controls: [Control], offsets: [Int] = []) -> Outcome? {
  var lift = Lift.new(Job { ..job, trolley_x, cable: 4.0 }, stowed_at(job, offsets))
  for press in 0..controls.size + 60 {
    lift.press(controls.get(press) else :lower)
    for _ in 0..if press < controls.size { 25 } else { 40 } {
      if lift.outcome is none { tick_with_referee(edit lift) }
    }
  }

  lift.outcome
}

type RailPlace = Int where 30 <= it <= 280
type Miss = Int where -45 <= it <= 45

test "any lift ends at its first touch, as a second referee sees it" (
  index: u8,
  decimeters: RailPlace,
  controls: List<Control>,
  misses: [Miss; 3],
) {
  job = jobs[Int(index) % jobs.size]
  for count in 0..job.crate_count() {
    offsets = misses[..count].map(miss => Int(miss))
    expect refereed(job, F64(decimeters) / 10.0, controls, offsets) is not none
  }
}

test "the referee agrees wherever along the rail the crate is lowered" {
  outcomes =
    jobs.flat_map(job => List.filled_by(100, step => refereed(job, 3.01 + 0.25 * F64(step), [])))
  expect outcomes.has(:landed)
  for cause in [Accident.hit_quay, :hit_stack, :hit_water, :hit_hull, :hit_cabin] {
    expect outcomes.has(:accident(cause))
  }
}

test "the referee agrees wherever a crate is lowered among others" {
  plans: List<List<Int>> = [[30], [-60, 50], [-40, -10, -50]]
  outcomes = plans.flat_map(
    offsets => List.filled_by(
      40,
      step => refereed(sample_job, 15.01 + 0.25 * F64(step), [], offsets),
    )
  )
  expect outcomes.has(:landed) and outcomes.has(:accident(:hit_cargo))
}
