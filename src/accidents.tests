// The ways to lose a crate before it's set down.
import ./app { press, tap_down, waiting_on }
import ./crane { Control }
import ./fixtures {
  calm_job, full_deck, hanging_over, holding, over_the_top, repeating, sample_job, stowed_at,
  tapped_down, three_high,
}
import ./harbor { Stack }
import ./jobs { Job }
import ./lift { Lift }
import ./readback { card_words }
import ./referee { tick_with_referee }

// ## The quay, the barge and the stacks

test "lowering the crate anywhere else names what it met" {
  (x, cause): (F64, Accident) = each(
    (6.0, :hit_quay),
    (12.9, :hit_quay),
    (13.5, :hit_water),
    (15.0, :hit_hull),
    (24.0, :hit_cabin),
  )
  lift = tapped_down(Lift.new(Job { ..calm_job, trolley_x: x, cable: 7.0 }))
  expect lift.outcome == :accident(cause)
}

test "coming at the barge from below its deck isn't a touchdown" {
  lift = Lift.new(Job { ..calm_job, trolley_x: 13.5, cable: 12.2 })
  expect repeating(lift, :inch_right, 100).outcome == :accident(:hit_hull)
}

test "a stack has to be cleared" {
  (low, high) = (Lift.new(over_the_top), Lift.new(Job { ..over_the_top, cable: 4.0 }))
  expect repeating(low, :right, 100).outcome == :accident(:hit_stack)
  expect repeating(high, :right, 100).outcome == :out_of_time
}

test "backing the trolley over a stack snags the cable" {
  var lift = Lift.new(Job { ..over_the_top, trolley_x: 13.5, cable: 10.6 })
  while lift.outcome is none {
    lift.press(:left)
    tick_with_referee(edit lift)
  }

  expect lift.outcome == :accident(:snagged)
}

test "the cable can snag on a stack that the crate is clear of" {
  harbor = Harbor { berth: 22.0, leeway: 100, stacks: [Stack { x: 9.0, containers: 3 }] }
  load = Point { x: 6.5, y: 3.0 }
  expect collision(harbor, [], Point { x: 10.0, y: 13.5 }, load, 0.0) == :snagged
  expect collision(harbor, [], Point { x: 9.0, y: 13.5 }, load, 0.0) is none
}

// ## The crates aboard

test "swinging into the side of the marked crate is a hit" {
  (offset, control): (Int, Control) = each((-250, :right), (250, :left))
  var app = waiting_on(hanging_over(three_high, stowed_at(three_high, [0]), offset, -60))
  press(edit app, :move(control), 5s)
  expect card_words(app)[..3] == ["Crate lost", "It hit a crate already aboard.", "1 of 3 aboard."]
}

test "coming down on a crate that doesn't have the mark is a hit, and doesn't move it" {
  earlier = stowed_at(full_deck, [10])
  var app = waiting_on(hanging_over(full_deck, earlier, -590, 300))
  tap_down(edit app)
  expect card_words(app)[..3] == ["Crate lost", "It hit a crate already aboard.", "1 of 3 aboard."]
  expect app.lift.aboard() == earlier and app.lift.reading.height == 160
}

test "the ledge of a lower crate in the pile is a hit, and not a landing" {
  lift = tapped_down(hanging_over(sample_job, stowed_at(sample_job, [0, 50]), -220, 50))
  expect lift.outcome == :accident(:hit_cargo) and lift.reading.height == -160
}

test "running the trolley over a leaning pile drags the cable across it" {
  var lift = hanging_over(sample_job, stowed_at(sample_job, [-40, -10, -50]), 200, 30)
  while lift.outcome is none {
    lift.press(:right)
    tick_with_referee(edit lift)
  }

  expect lift.outcome == :accident(:snagged_cargo)
}

// ## Too wide a swing

test "pumping the swing throws the crate" {
  var lift = Lift.new(Job { ..calm_job, trolley_x: 15.0, cable: 3.0 })
  while lift.outcome is none {
    lift.press(if lift.crane.swing.sine() > 0.0 { :left } else { :right })
    for _ in 0..holding {
      if lift.outcome is none { tick_with_referee(edit lift) }
    }
  }

  expect lift.outcome == :accident(:thrown)
}
