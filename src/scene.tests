import extra/tui { Frame }
import ./jobs { Job, jobs }
import ./landing { Reading, judge }

// The column and row of each cell that has the crate's color, below the trolley.
fn crate_cells(lift: Lift, columns: Size, rows: Size) -> List<(Int, Int)> {
  var picture = Picture.new(columns, rows), frame = Frame.new((columns, rows))
  paint_load(edit picture, lift)
  picture.show(edit frame, false)

  var cells = List<(Int, Int)>()
  for row, runs in frame.runs() {
    var column = 0
    for run in runs {
      for char in run.text.chars {
        if run.style.color is :yellow and char != ' ' and row > rows / 5 {
          cells.push((column, row))
        }

        column += 1
      }
    }
  }

  cells
}

test "the crate is drawn where it is, at the window's scale" {
  lift = Lift.new(Job { ..jobs[0], trolley_x: 9.0, cable: 6.7 })

  // It spans 8 to 10 m across, and 6 to 7.6 m up.
  expect crate_cells(lift, 32, 9) == [(8, 4), (9, 4)]
  expect crate_cells(lift, 64, 18)
    == [(16, 8), (17, 8), (18, 8), (19, 8), (16, 9), (17, 9), (18, 9), (19, 9)]
}

// What a player sees of the crate and the mark, as their left and right edges in meters.
data Sighting { crate: (F64, F64), paint: (F64, F64), is_green: Bool, pixel_width: F64 }

// Whether the left half and the right half of a cell show any of these inks.
fn halves_with(inks: [Ink], glyph: Char, style: tui.Style) -> (Bool, Bool) {
  if not " ▘▝▀▖▌▞▛▗▚▐▜▄▙▟█".contains("{glyph}") { return (false, false) }
  is_front = inks.any(ink => ink.color() == style.color)
  is_back = inks.any(ink => ink.color() == style.background)
  (
    is_front and not " ▝▗▐".contains("{glyph}") or is_back and not "▌▛▙█".contains("{glyph}"),
    is_front and not " ▘▖▌".contains("{glyph}") or is_back and not "▐▜▟█".contains("{glyph}"),
  )
}

// Reads the finished cells, since a cell with three inks in it shows only two.
fn extent(picture: Picture, frame: Frame, inks: [Ink]) -> (F64, F64)? {
  var pixels = List<Int>()
  for runs in frame.runs() {
    var column = 0
    for run in runs {
      for glyph in run.text.chars {
        (has_left, has_right) = halves_with(inks, glyph, run.style)
        if has_left { pixels.push(2 * column) }
        if has_right { pixels.push(2 * column + 1) }
        column += 1
      }
    }
  }

  (first, end) = (F64(try pixels.min()), F64(try pixels.max()) + 1.0)
  (picture.view.left + first * picture.pixel_width, picture.view.left + end * picture.pixel_width)
}

fn look_at(lift: Lift, columns: Size, rows: Size) -> Sighting {
  var picture = Picture.new(columns, rows), frame = Frame.new((columns, rows))
  paint(edit picture, lift, 0.0)
  picture.show(edit frame, true)
  Sighting {
    crate: extent(picture, frame, [timber, batten]) else panic("no crate is shown"),
    paint: extent(picture, frame, [mark_waiting, mark_found]) else panic("no mark is shown"),
    is_green: extent(picture, frame, [mark_found]) is not none,
    pixel_width: picture.pixel_width,
  }
}

// The crate hangs still and high, this many centimeters to the right of the mark.
fn hovering(job: Job, offset: Int, ticks: Int) -> Lift {
  trolley_x = job.harbor.mark(F64(ticks) / 100.0).x + F64(offset) / 100.0
  var lift = Lift.new(Job { ..job, trolley_x, cable: 5.0, gusts: [] })
  for _ in 0..ticks { lift.tick() }
  lift
}

fn check_mark(lift: Lift, columns: Size, rows: Size) {
  leeway = lift.job.harbor.leeway
  soft_touchdown = Reading { ..lift.reading, height: 0, sink: 0, slide: 0 }
  would_count = judge(soft_touchdown, leeway, none, false) == :landed

  seen = look_at(lift, columns, rows)
  expect (seen.paint.0 <= seen.crate.0 and seen.crate.1 <= seen.paint.1) == would_count
  expect seen.is_green == would_count

  // They don't agree by being drawn in the wrong place.
  (half_cell, cell) = (seen.pixel_width + 1e-6, 2.0 * seen.pixel_width + 0.01)
  half_width = 1.0 + F64(leeway) / 100.0
  expect seen.paint.0.is_near(lift.mark().x - half_width, half_cell)
  expect seen.paint.1.is_near(lift.mark().x + half_width, half_cell)
  expect ((seen.crate.0 + seen.crate.1) / 2.0).is_near(lift.crane.load().x, cell + half_cell / 2.0)
}

test "the crate is shown wholly on the paint up to the judge's limit, and not a centimeter past" {
  job = jobs[each(0..jobs.size)]
  (columns, rows) = each((40, 9), (80, 21), (133, 37))
  check_mark(hovering(job, each(-1, 1) * (job.harbor.leeway + each(0, 1)), 0), columns, rows)
}

type Columns = Int where 40 <= it <= 200
type Rows = Int where 9 <= it <= 60
type Offset = Int where -200 <= it <= 200

test "the paint agrees with the judge at any size, wherever the barge has drifted" (
  job: u8,
  offset: Offset,
  tenths: u8,
  columns: Columns,
  rows: Rows,
) {
  check_mark(hovering(jobs[Int(job) % jobs.size], offset, 10 * Int(tenths)), columns, rows)
}

test "a cue is shown whole, even in a wide swing in a small window, and only in a coached job" {
  (columns, rows) = each((40, 10), (80, 21))
  job = Job { ..jobs[1], trolley_x: 21.5, cable: 8.0, is_coached: each(true, false) }

  // Nudging to and fro in time with the crate builds a swing of about six meters.
  var lift = Lift.new(job), cues = 0
  for nudge in 0..8 {
    lift.press(if nudge % 2 == 0 { :left } else { :right })
    for _ in 0..290 { lift.tick() }
  }

  for _ in 0..80 {
    for _ in 0..10 { lift.tick() }
    expect lift.outcome is none
    control = advice(lift.crane, lift.mark().x) else continue
    var picture = Picture.new(columns, rows), frame = Frame.new((columns, rows))
    paint(edit picture, lift, 0.0)
    picture.show(edit frame, true)
    expect frame.text().contains(cue(control)) == job.is_coached
    cues += 1
  }

  expect cues > 10
}
