import math { tau }
import ./fixtures {
  advance, extreme_loads, first_light, hanging_over, holding, over_the_top, repeating, sample_job,
  squall, stowed_at, tapped_down,
}
import ./harbor { Harbor }
import ./jobs { jobs }
import ./landing { Faults }

// Its mark is at 20 m, where the deck is met with 11.5 m of cable out.
const calm_job = Job { ..first_light, harbor: Harbor { berth: 20.0, leeway: 100 } }

test "tapping the crate down anywhere on the mark lands it" {
  (trolley_x, cable) = (each(19.0, 20.0, 21.0), each(2.5, 7.0, 11.4))
  lift = tapped_down(Lift.new(Job { ..calm_job, trolley_x, cable }))
  expect lift.outcome == :landed
  expect lift.reading.height == 0
}

test "holding the key all the way down is too hard" {
  lift = repeating(Lift.new(Job { ..calm_job, trolley_x: 20.0, cable: 7.0 }), :lower, holding)
  expect lift.outcome
    == :bad_landing(Faults { is_off_mark: false, is_too_hard: true, is_too_sideways: false })
  expect 200 <= lift.reading.sink <= 220
}

test "a soft landing beside the mark says how far off it was" {
  lift = tapped_down(Lift.new(Job { ..calm_job, trolley_x: 18.5, cable: 9.0 }))
  expect lift.outcome
    == :bad_landing(Faults { is_off_mark: true, is_too_hard: false, is_too_sideways: false })
  expect lift.reading.offset == -150
}

test "a crate that swings onto the mark is going too fast sideways" {
  var lift = Lift.new(Job { ..calm_job, trolley_x: 19.0, cable: 11.2 })
  lift.press(:right)
  advance(edit lift, 130)
  expect tapped_down(lift).outcome
    == :bad_landing(Faults { is_off_mark: false, is_too_hard: false, is_too_sideways: true })
}

test "lowering the crate anywhere else names what it met" {
  (x, cause): (F64, Accident) = each(
    (6.0, :hit_quay),
    (12.9, :hit_quay),
    (13.5, :hit_water),
    (15.0, :hit_hull),
    (24.0, :hit_cabin),
  )
  lift = tapped_down(Lift.new(Job { ..calm_job, trolley_x: x, cable: 7.0 }))
  expect lift.outcome == :accident(cause)
}

test "coming at the barge from below its deck isn't a touchdown" {
  lift = Lift.new(Job { ..calm_job, trolley_x: 13.5, cable: 12.2 })
  expect repeating(lift, :inch_right, 100).outcome == :accident(:hit_hull)
}

test "a stack has to be cleared" {
  (low, high) = (Lift.new(over_the_top), Lift.new(Job { ..over_the_top, cable: 4.0 }))
  expect repeating(low, :right, 100).outcome == :accident(:hit_stack)
  expect repeating(high, :right, 100).outcome == :out_of_time
}

test "nothing stands in the way of any part of a job's mark" {
  job = jobs[each(0..jobs.size)]
  ticks: Size = each(0, 650, 1950)
  expect job.harbor.leeway >= 40
  for count in 0..job.crate_count() {
    for offsets in extreme_loads(job, count) {
      lift = Lift.new(job, stowed_at(job, offsets), ticks)
      expect lift.outcome is none
      for side in -1..=1 {
        for height in 1..500 by 40 {
          expect hanging_over(job, lift.earlier, side * lift.mark.leeway, height, ticks).outcome
            is none
        }
      }
    }
  }
}

test "a gust sets the crate swinging the way that it blows" {
  var lift = Lift.new(squall)
  advance(edit lift, 400)
  expect lift.crane.load().x == 4.5
  advance(edit lift, 250)
  expect lift.crane.load().x > 5.0
}

test "a landing is judged against the barge as it moves" {
  harbor = Harbor { berth: 20.0, leeway: 100, drift: 3.0, swell: 0.3 }
  var lift = Lift.new(Job { ..first_light, trolley_x: 20.0, cable: 11.4, harbor })

  // The crate hangs still, and the deck slides and rises to meet it.
  advance(edit lift, 100)
  expect lift.outcome
    == :bad_landing(Faults { is_off_mark: false, is_too_hard: false, is_too_sideways: true })
  expect lift.reading == Reading { height: 0, offset: -20, sink: 35, slide: -72 }
}

test "pumping the swing throws the crate" {
  var lift = Lift.new(Job { ..calm_job, trolley_x: 15.0, cable: 3.0 })
  while lift.outcome is none {
    lift.press(if lift.crane.swing.sine() > 0.0 { :left } else { :right })
    for _ in 0..holding {
      if lift.outcome is none { lift.tick_with_referee() }
    }
  }

  expect lift.outcome == :accident(:thrown)
}

test "time runs out on the bell" {
  var lift = Lift.new(Job { ..calm_job, trolley_x: 9.0, cable: 7.0 })
  advance(edit lift, 7499)
  expect lift.outcome is none
  lift.tick()
  expect lift.outcome == :out_of_time
}

test "any play of any job comes to an end" (presses: List<(Control, u8)>) {
  var lift = Lift.new(jobs[each(0..jobs.size)])
  for (control, count) in presses {
    for _ in 0..Int(count) / 4 {
      lift.press(control)
      advance(edit lift, holding)
    }
  }

  advance(edit lift, lift.ticks_left())
  expect lift.outcome is not none
}

// A second referee, who has the harbor's sizes written out, and uses none of its code. It returns
// what the crate is touching, with a margin that's added to every solid thing.
fn contacts(lift: Lift, margin: F64) -> List<Accident> {
  (pivot, load, deck) = (lift.crane.pivot(), lift.crane.load(), deck_of(lift))
  var found = List<Accident>()
  var solids: List<(Accident, F64, F64, F64)> = [
    (:hit_quay, -99.0, 12.0, 2.0),
    (:hit_hull, deck.x - 4.5, deck.x + 6.9, deck.y),
    (:hit_cabin, deck.x + 4.5, deck.x + 6.5, deck.y + 2.2),
  ]
  for stack in lift.job.harbor.stacks {
    (x, floor) = if stack.is_on_barge { (deck.x + stack.x, deck.y) } else { (stack.x, 2.0) }
    top = floor + 2.0 * F64(stack.containers)
    solids.push((:hit_stack, x - 1.2, x + 1.2, top))
    cable_x = load.x + (pivot.x - load.x) * (top - load.y) / (pivot.y - load.y)
    if load.y < top + margin and (cable_x - x).abs() < 1.2 + margin { found.push(:snagged) }
  }

  for (cause, left, right, top) in solids {
    if left - 1.0 - margin < load.x < right + 1.0 + margin and load.y - 0.8 < top + margin {
      found.push(cause)
    }
  }

  for crate in lift.earlier {
    x = deck.x + F64(crate.mark.x + crate.reading.offset) / 100.0
    top = deck.y + 1.6 * F64(crate.mark.tier + 1)

    // Crates are apart if their centers are 2.00 m apart, to the nearest centimeter.
    if (load.x - x).abs() < 1.995 + margin and (load.y + 0.8 - top).abs() < 1.6 + margin {
      found.push(:hit_cargo)
    }

    cable_x = load.x + (pivot.x - load.x) * (top - load.y) / (pivot.y - load.y)
    if load.y < top + margin and (cable_x - x).abs() < 1.0 + margin { found.push(:snagged_cargo) }
  }

  if load.y - 0.8 < margin { found.push(:hit_water) }
  if (load.x - pivot.x).abs().atan2(pivot.y - load.y) > 60.0.to_radians() - margin {
    found.push(:thrown)
  }

  found
}

fn deck_of(lift: Lift) -> Point {
  (harbor, turns) = (lift.job.harbor, tau * F64(lift.ticks) / 100.0)
  Point {
    x: harbor.berth + harbor.drift * (turns / 26.0).sin(),
    y: 1.2 + harbor.swell * (turns / 5.0).sin(),
  }
}

// The middle of the crate's base from the middle of the deck, in centimeters.
fn place_of(lift: Lift) -> (F64, F64) {
  (load, deck) = (lift.crane.load(), deck_of(lift))
  (100.0 * (load.x - deck.x), 100.0 * (load.y - 0.8 - deck.y))
}

// The middle of the current mark, measured in the same way.
fn mark_of(lift: Lift) -> (F64, F64) {
  slot = lift.job.harbor.slots[lift.earlier.size]
  misses = lift.earlier.last_items(slot.tier).sum(crate => crate.reading.offset)
  (F64(slot.x + misses), 160.0 * F64(slot.tier))
}

fn Lift.tick_with_referee(edit self) {
  (x_before, y_before) = place_of(self)
  @tick()
  (x, y) = place_of(self)
  (mark_x, mark_y) = mark_of(self)
  expect F64(@reading.offset).is_near(x - mark_x, 0.501)
  expect F64(@reading.height).is_near(y - mark_y + 0.5, 0.501)
  expect F64(@reading.sink).is_near(100.0 * (y_before - y), 0.501)
  expect F64(@reading.slide).is_near(100.0 * (x - x_before), 0.501)
  match @outcome {
    none | some(:out_of_time) => expect contacts(self, -1e-6).is_empty()
    some(:accident(cause)) => expect contacts(self, 1e-6).has(cause)
    // A touchdown comes from above, and not through the side of the hull or of a crate.
    some(:landed | :bad_landing(Faults { belonged_on_crate: false, .. })) if mark_y > 0.0 => {
      expect y <= mark_y + 1e-6 and y_before > mark_y - 1e-6 and (x - mark_x).abs() < 200.0
    }
    some(:landed | :bad_landing(_)) => expect y <= 1e-6 and y_before > -1e-6 and x.abs() < 451.0
  }
}

// Presses the keys a quarter of a second apart, and then taps the crate down.
fn refereed(job: Job, trolley_x: F64, controls: [Control], offsets: [Int] = []) -> Outcome? {
  var lift = Lift.new(Job { ..job, trolley_x, cable: 4.0 }, stowed_at(job, offsets))
  for press in 0..controls.size + 60 {
    lift.press(controls.get(press) else :lower)
    for _ in 0..if press < controls.size { 25 } else { 40 } {
      if lift.outcome is none { lift.tick_with_referee() }
    }
  }

  lift.outcome
}

type RailPlace = Int where 30 <= it <= 280
type Miss = Int where -45 <= it <= 45

test "any lift ends at its first touch, as a second referee sees it" (
  index: u8,
  decimeters: RailPlace,
  controls: List<Control>,
  misses: [Miss; 3],
) {
  job = jobs[Int(index) % jobs.size]
  for count in 0..job.crate_count() {
    offsets = misses[..count].map(miss => Int(miss))
    expect refereed(job, F64(decimeters) / 10.0, controls, offsets) is not none
  }
}

test "the referee agrees wherever along the rail the crate is lowered" {
  outcomes =
    jobs.flat_map(job => List.filled_by(100, step => refereed(job, 3.01 + 0.25 * F64(step), [])))
  expect outcomes.has(:landed)
  for cause in [Accident.hit_quay, :hit_stack, :hit_water, :hit_hull, :hit_cabin] {
    expect outcomes.has(:accident(cause))
  }
}

test "backing the trolley over a stack snags the cable" {
  var lift = Lift.new(Job { ..over_the_top, trolley_x: 13.5, cable: 10.6 })
  while lift.outcome is none {
    lift.press(:left)
    lift.tick_with_referee()
  }

  expect lift.outcome == :accident(:snagged)
}

test "the referee agrees wherever a crate is lowered among others" {
  plans: List<List<Int>> = [[30], [-60, 50], [-40, -10, -50]]
  outcomes = plans.flat_map(
    offsets => List.filled_by(
      40,
      step => refereed(sample_job, 15.01 + 0.25 * F64(step), [], offsets),
    )
  )
  expect outcomes.has(:landed) and outcomes.has(:accident(:hit_cargo))
}

test "the next crate hangs at the start, with the same clock, and only a landed one stays aboard" {
  (offset, count, mark_x, lean) = each((50, 2, 280, 50), (51, 1, 230, 0))
  earlier = stowed_at(sample_job, [30])
  lift = tapped_down(hanging_over(sample_job, earlier, offset, 300))
  next = lift.next()
  expect next.outcome is none and next.ticks == lift.ticks
  expect next.crane == Crane.new(lift.job.trolley_x, lift.job.cable)
  expect next.aboard().map(crate => crate.x()) == [230, 280][..count]
  expect next.mark == Mark { x: mark_x, tier: count, leeway: 50, lean }
}

test "the ledge of a lower crate in the pile is a hit, and not a landing" {
  lift = tapped_down(hanging_over(sample_job, stowed_at(sample_job, [0, 50]), -220, 50))
  expect lift.outcome == :accident(:hit_cargo) and lift.reading.height == -160
}

test "running the trolley over a leaning pile drags the cable across it" {
  var lift = hanging_over(sample_job, stowed_at(sample_job, [-40, -10, -50]), 200, 30)
  while lift.outcome is none {
    lift.press(:right)
    lift.tick_with_referee()
  }

  expect lift.outcome == :accident(:snagged_cargo)
}

// The lift as it would be if its crate had just touched down like this.
pub fn touching(lift: Lift, offset: Int, sink: Int, slide: Int) -> Lift {
  reading = Reading { height: 0, offset, sink, slide }
  placed = hanging_over(lift.job, lift.earlier, offset, 0, lift.ticks)
  Lift { ..lift, crane: placed.crane, reading, outcome: judge(reading, lift.mark, none, false) }
}
