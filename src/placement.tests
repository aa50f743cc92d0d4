// Whether the picture agrees with the judge.
import ./fixtures { first_light, hanging_over, high_up, sample_job, stowed_at, tight_stow }
import ./harbor { hull }
import ./jobs { Job, jobs }
import ./landing { judge }
import ./scene { Columns, Height, Miss, Rows, drifting_job, look_at, pile_from }

// How far the next crate may be to the left and to the right of its mark's center.
fn room_on(mark: Mark, aboard: [Stowed]) -> (Int, Int) {
  if mark.tier != 2 { return (mark.leeway, mark.leeway) }
  second = aboard[aboard.size - 1].reading.offset
  (min(50, 60 + second), min(50, 60 - second))
}

fn check_mark(lift: Lift, columns: Size, rows: Size) {
  soft_touchdown = Reading { ..lift.reading, height: 0, sink: 0, slide: 0, was_above: true }
  would_count = judge(soft_touchdown, lift.mark, none, false) == :landed

  seen = look_at(lift, columns, rows)
  expect (seen.paint.left <= seen.crate.left and seen.crate.right <= seen.paint.right)
    == would_count
  expect seen.is_green == would_count

  // They don't agree by being drawn in the wrong place.
  (half_cell, cell) = (seen.pixel_width + 1e-6, 2.0 * seen.pixel_width + 0.01)
  (left, right) = room_on(lift.mark, lift.earlier)
  mark_x = lift.deck().x + F64(lift.mark.x) / 100.0
  expect seen.paint.left.is_near(mark_x - 1.0 - F64(left) / 100.0, half_cell)
  expect seen.paint.right.is_near(mark_x + 1.0 + F64(right) / 100.0, half_cell)
  expect ((seen.crate.left + seen.crate.right) / 2.0).is_near(
    lift.crane.load().x,
    cell + half_cell / 2.0,
  )
}

// ## The hanging crate and the paint

test "the crate is shown wholly on the paint up to the judge's limit, and not a centimeter past" {
  job = jobs[each(0..jobs.size)]
  (columns, rows) = each((40, 9), (80, 21), (133, 37))
  offset = each(-1, 1) * (job.harbor.leeway + each(0, 1))
  check_mark(hanging_over(job, [], offset, high_up), columns, rows)
}

test "a crate that has landed on the mark is shown wholly on the paint" {
  var lift = Lift.new(Job { ..first_light, trolley_x: 20.8, cable: 11.3 })
  lift.press(:lower)
  while lift.outcome is none { lift.tick() }
  expect lift.outcome == :landed
  check_mark(lift, 80, 21)
}

type Offset = Int where -200 <= it <= 200

test "the paint agrees with the judge at any size, wherever the barge has drifted" (
  index: u8,
  offset: Offset,
  tenths: u8,
  columns: Columns,
  rows: Rows,
) {
  job = jobs[Int(index) % jobs.size]
  check_mark(hanging_over(job, [], offset, high_up, 10 * Int(tenths)), columns, rows)
}

// Offsets on both sides of both ends of the mark.
fn near_the_limits(job: Job) -> List<Int> {
  [-45, -30, -15, 0, 1, 20].flat_map(
    excess => [-1, 1].map(side => side * (job.harbor.leeway + excess))
  )
}

test "the paint agrees with the judge all the way down to the deck" (
  index: u8,
  tenths: u8,
  height: Height,
  columns: Columns,
  rows: Rows,
) {
  job = jobs[Int(index) % jobs.size]
  for offset in near_the_limits(job) {
    check_mark(hanging_over(job, [], offset, 0, 10 * Int(tenths)), columns, rows)
    check_mark(hanging_over(job, [], offset, height, 10 * Int(tenths)), columns, rows)
  }
}

test "a crate that's just off the mark keeps its outline against the stack beside it" {
  (columns, rows, height) = each((40, 11, 0), (53, 13, 0), (59, 9, 0), (67, 18, 191))
  check_mark(hanging_over(tight_stow, [], each(-71, 71), height), columns, rows)
}

test "the paint agrees with the judge on a pile, and beside one" (
  misses: [Miss; 3],
  tenths: u8,
  height: Height,
  columns: Columns,
  rows: Rows,
) {
  for count, leeway in [60, 50, 50, 60] {
    aboard = stowed_at(drifting_job, pile_from(misses)[..count])
    (left, right) = room_on(Mark { tier: count % 3, leeway }, aboard)
    for offset in [-left - 1, -left, right, right + 1] {
      for above in [0, height] {
        check_mark(
          hanging_over(drifting_job, aboard, offset, above, 10 * Int(tenths)),
          columns,
          rows,
        )
      }
    }
  }
}

// ## The crates aboard

// How far a crate's sides are painted from the barge's left end, in pixels.
fn pixels_along_barge(picture: Picture, lift: Lift, crate: Box) -> List<F64> {
  (end, _) = picture.sides(hull(picture.snap(lift.deck())))
  (left, right) = picture.sides(crate)
  [left, right].map(x => ((x - end) / picture.pixel_width).round())
}

test "a crate aboard is drawn on the spot where it was seen to land, wherever the barge drifts" (
  miss: Miss,
  tenths: u8,
  columns: Columns,
  rows: Rows,
) {
  picture = Picture.new(columns, rows)
  landed = hanging_over(drifting_job, [], miss, 0, 10 * Int(tenths))
  spot = pixels_along_barge(picture, landed, crate_as_drawn(picture, landed))
  for later in 0..2600 by 37 {
    lift = Lift.new(drifting_job, landed.aboard(), landed.ticks + later)
    expect pixels_along_barge(picture, lift, stowed_as_drawn(picture, lift, lift.earlier[0]))
      == spot
  }
}

test "a crate aboard keeps its height when its top and bottom are both halfway through a pixel" {
  picture = Picture.new(40, each(11..=60))
  lift = Lift.new(sample_job, stowed_at(sample_job, [0, 0, 0]))
  for crate in lift.earlier {
    expect stowed_as_drawn(picture, lift, crate).height().is_near(1.6, 1e-6)
  }
}
