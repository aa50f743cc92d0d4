// The cue, which says when to nudge.
import screen_io { ScreenIo }
import system { FakeStdin }
import ./cargo { Slot }
import ./fake_screen { FakeScreen }
import ./fixtures { advance }
import ./interrupts { Interrupts }
import ./jobs { Job, jobs }
import ./keyboard { Keyboard }
import ./lift
import ./player { Player, left, right }
import ./scene { cued_control }

with Stdin = FakeStdin { input: [], stays_open: true },
  ScreenIo = FakeScreen {},
  Keyboard = keyboard.Inbox.new(),
  Interrupts = interrupts.Mailbox.new()

type Decimeters = Int where 25 <= it <= 120
type ReactionTicks = Int where 0 <= it <= 30

// ## It calms the swing

test "there's no advice for a crate that hangs still" {
  expect advice(Crane.new(10.0, 7.0), 20.0) is none
}

test "taking the advice within 0.3 s always calms the swing" (
  length: Decimeters,
  start: [Control; 2],
  wait: u8,
  reaction: ReactionTicks,
) {
  var crane = Crane.new(15.0, F64(length) / 10.0)
  for control in start { crane.press(control) }
  for _ in 0..300 + 3 * Int(wait) { crane.tick(0.0) }
  for _ in 0..800 {
    if advice(crane, 15.0) is some(control) {
      for _ in 0..reaction { crane.tick(0.0) }
      var ignored = copy crane
      crane.press(control)
      for _ in 0..200 {
        crane.tick(0.0)
        ignored.tick(0.0)
      }

      expect crane.swing.reach(crane.cable()) < ignored.swing.reach(ignored.cable())
      return
    }

    crane.tick(0.0)
  }

  // A whole swing went by with no advice, so there was little to calm.
  expect crane.swing.reach(crane.cable()) < slight_swing
}

test "the cue shows when a second nudge will calm the swing" {
  var player = Player.new()
  player.type_keys(right)
  while not player.screen().contains("now →") {
    expect player.app.lift.ticks < 300
    player.type_keys("", wait: 50ms)
  }

  player.type_keys("", wait: 250ms)
  player.type_keys(right, wait: 2s)
  expect player.app.lift.crane.swing.reach(7.0) < 0.3
}

// The key that the screen is asking for, as a player would read it.
fn Player.cued_key(edit self) -> Text? {
  line = try @screen().lines().first_where(line => line.contains(" now "))
  keys: List<(Text, Text)> = [("←", left), ("→", right), ("z", "z"), ("x", "x")]
  (keys.first_where(((sign, _)) => line.contains(sign)) else panic("the cue names no key")).1
}

test "pressing the key that a cue names calms the swing, for each of the four cues" {
  // Over the mark, a nudge is answered by the opposite one, which leads back to it.
  (nudge, answer) = each((right, left), (left, right), ("xx", "z"), ("zz", "x"))
  var player = Player.new()
  player.type_keys(right, times: 11, wait: 480ms)
  player.type_keys(nudge, wait: 2s)
  while player.cued_key() is none {
    expect player.app.lift.ticks < 1500
    player.type_keys("", wait: 50ms)
  }

  key = player.cued_key() else panic("there was a cue")
  before = player.app.lift.crane.swing.reach(7.0)
  player.type_keys("", wait: 250ms)
  player.type_keys(key, wait: 2s)
  expect player.app.lift.crane.swing.reach(7.0) < 0.6 * before
  expect key == answer
}

// ## It never leads into something

test "a coached job has one crate, for the middle of the deck, as safe_advice assumes" {
  expect jobs.all(job => not job.is_coached or job.harbor.slots == [Slot { x: 0, tier: 0 }])
}

test "doing as the cue says doesn't drive the crate into the second job's stack" {
  var player = Player.new()
  player.type_keys("\x1b")
  player.type_keys("j\r")
  player.type_keys(left, wait: 1200ms)
  player.type_keys(right)
  while player.app.phase is :running and player.app.lift.ticks < 1200 {
    if player.cued_key() is some(key) { player.type_keys(key) }
    player.type_keys("", wait: 100ms)
  }

  expect player.app.lift.job.name == "Over the Top" and player.app.lift.outcome is none
}

// Takes the next cue, and then leaves the controls alone for more than a swing.
fn check_next_cue(take start: Lift, reaction: Int) {
  var lift = start
  for _ in 0..20 {
    if cued_control(lift) is some(control) {
      advance(edit lift, reaction)
      var ignored = copy lift
      lift.press(control)
      advance(edit lift, 900)
      advance(edit ignored, 900)
      expect lift.outcome is none or ignored.outcome is not none
      return
    }

    advance(edit lift, 35)
  }
}

// A cable this long takes the crate below the deck.
type LongDecimeters = Int where 25 <= it <= 125

test "taking a cue never ends a lift that would have gone on, anywhere along the rail" (
  length: LongDecimeters,
  nudges: List<(Control, u8)>,
  reaction: ReactionTicks,
) {
  for job in jobs.filter(job => job.is_coached) {
    for step in 0..=25 {
      var lift = Lift.new(Job { ..job, trolley_x: 3.0 + F64(step), cable: F64(length) / 10.0 })
      for (control, ticks) in nudges.first_items(8) {
        lift.press(control)
        advance(edit lift, Int(ticks))
      }

      if lift.outcome is none { check_next_cue(lift, reaction) }
    }
  }
}
