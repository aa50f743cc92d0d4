import extra/tui { Frame }
import ./landing { Faults }

fn shown(outcome: Outcome, seconds: F64) -> Text {
  var picture = Picture.new(80, 21), frame = Frame.new((80, 21))
  paint_burst(edit picture, outcome, Point { x: 20.0, y: 1.2 }, seconds)
  picture.show(edit frame, false)
  frame.text()
}

test "the burst fits the outcome" {
  expect shown(:landed, 0.5).contains("*") and shown(:accident(:hit_water), 0.5).contains("o")
  expect shown(:accident(:hit_stack), 0.5).contains("/")
  only_off_mark = Faults { is_past_leeway: true, is_too_hard: false, is_too_sideways: false }
  expect shown(:bad_landing(only_off_mark), 0.5).is_blank()
}

test "every burst clears" (outcome: Outcome) { expect shown(outcome, 4.0).is_blank() }
