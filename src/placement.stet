// Decides where the mark and the crates are drawn. Pixels are far coarser than the judge's
// centimeters, and yet a crate has to look wholly on the paint exactly when it's on the mark.
import ./cargo { Stowed }
import ./crane { Point }
import ./harbor { Box, crate_at, crate_height, crate_width, on_barge }
import ./landing { Mark, Reading, crate_height_cm }
import ./lift { Lift, seconds_at }
import ./picture { Picture }

// The crate is on the mark when all of it is within this painted strip.
pub fn mark_strip(picture: Picture, deck: Point, mark: Mark) -> Box {
  (left, right) = mark.ends()
  middle = on_barge(deck, mark.x, mark.level())
  top = picture.snap(middle).y
  Box {
    left: picture.snap_to_cell(middle.x + (F64(left) / 100.0 - crate_width / 2.0)),
    right: picture.snap_to_cell(middle.x + (F64(right) / 100.0 + crate_width / 2.0)),
    bottom: top - 0.4,
    top,
  }
}

pub fn crate_as_drawn(picture: Picture, lift: Lift) -> Box {
  place_crate(picture, lift.deck(), lift.mark, lift.reading)
}

// A crate aboard stays on the pixels of the barge where it was shown landing. If it were rounded
// afresh in each frame, it would seem to slide about the deck.
pub fn stowed_as_drawn(picture: Picture, lift: Lift, crate: Stowed) -> Box {
  deck_then = lift.job.harbor.deck(seconds_at(crate.ticks))
  landed = place_crate(picture, deck_then, crate.mark, crate.reading)
  drift = picture.snap(lift.deck()).x - picture.snap(deck_then).x

  // Its top is rounded just as the base of the next crate is, so that a pile has no gaps.
  (deck, level) = (lift.deck(), crate.mark.level())
  Box {
    left: landed.left + drift,
    right: landed.right + drift,
    bottom: picture.snap(on_barge(deck, crate.x(), level)).y,
    top: picture.snap(on_barge(deck, crate.x(), level + crate_height_cm)).y,
  }
}

// This goes by the reading alone, which is all that's kept of a crate once it's aboard.
fn place_crate(picture: Picture, deck: Point, mark: Mark, reading: Reading) -> Box {
  base = picture.snap(on_barge(deck, mark.x + reading.offset, mark.level() + reading.height))
  middle = Point { x: base.x, y: base.y + crate_height / 2.0 }
  shift = shift_to_agree(picture, deck, mark, reading, crate_at(middle))
  crate_at(Point { ..middle, x: middle.x + shift })
}

// Rounding could put the crate on the other side of the paint's edge from where the judge has it.
// This is how far to move it so that they agree, which is at most a pixel or two.
fn shift_to_agree(picture: Picture, deck: Point, mark: Mark, reading: Reading, crate: Box) -> F64 {
  strip = mark_strip(picture, deck, mark)
  (left, right) = picture.sides(crate)
  (room_left, room_right) = (left - strip.left, strip.right - right)
  if reading.is_on_mark(mark) {
    min(room_right, 0.0) - min(room_left, 0.0)
  } else if reading.offset < 0 {
    -max(room_left + picture.pixel_width, 0.0)
  } else {
    max(room_right + picture.pixel_width, 0.0)
  }
}
