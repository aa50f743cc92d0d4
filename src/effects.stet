// The splash, splinters or confetti at the end of a lift.
import ./backdrop { scatter }
import ./crane { Point }
import ./landing { Outcome }
import ./picture { Ink, Picture }
import ./swing { gravity }

// `weight` is the share of gravity that a piece feels.
table Burst | glyphs: Str | speed: F64 | weight: F64 {
  confetti  | "*+•"       | 6.0        | 0.4
  splash    | "o°."       | 8.0        | 1.0
  splinters | `/\-`       | 6.0        | 1.0
}

const piece_count = 36

const confetti_inks = [
  Ink { rgb: 0x4cf06e, plain: :green },
  Ink { rgb: 0xffdf3a, plain: :yellow },
  Ink { rgb: 0xff8ad0, plain: :magenta },
]

fn burst_for(outcome: Outcome) -> Burst? {
  match outcome {
    :landed => :confetti
    :accident(:hit_water) => :splash
    :bad_landing(faults) if not faults.is_too_hard and not faults.is_too_sideways => none
    :bad_landing(_) | :accident(_) => :splinters
    :out_of_time => none
  }
}

fn Burst.ink(self, piece: Size) -> Ink {
  match self {
    :confetti => confetti_inks[piece % confetti_inks.size]
    :splash => Ink { rgb: 0xe0f4ff, plain: :cyan }
    :splinters => Ink { rgb: 0xffcf80, plain: :yellow }
  }
}

// The pieces fly up from `origin`, and are gone once they've fallen back to it.
pub fn paint_burst(edit picture: Picture, outcome: Outcome, origin: Point, seconds: F64) {
  burst = burst_for(outcome) else return
  glyphs = burst.glyphs.char_list()
  for piece in 0..piece_count {
    across = (scatter(F64(piece), 6.0) - 0.5) * burst.speed
    up = (0.4 + 0.6 * scatter(F64(piece), 7.0)) * burst.speed
    height = (up - burst.weight * gravity * seconds / 2.0) * seconds
    if height <= 0.0 { continue }
    point = Point { x: origin.x + across * seconds, y: origin.y + height }
    picture.write(point, "{glyphs[piece % glyphs.size]}", burst.ink(piece))
  }
}
