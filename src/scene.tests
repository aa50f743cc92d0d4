import extra/tui { Frame }
import ./coach { advice }
import ./fixtures {
  advance, first_light, hanging_over, high_up, loose_moorings, night_shift, over_the_top,
  sample_job, stowed_at, tight_stow,
}
import ./harbor { Harbor }
import ./jobs { Job, jobs }
import ./readback { Cell, cells_where }

// ## Helpers, which read the finished cells

fn painted(lift: Lift, columns: Size, rows: Size, has_rich_color: Bool = true) -> (Picture, Frame) {
  var picture = Picture.new(columns, rows), frame = Frame.new((columns, rows))
  paint(edit picture, lift, 0.0)
  picture.show(edit frame, has_rich_color)
  (picture, frame)
}

// Whether the left half and the right half of a cell show any of these inks.
fn halves_with(inks: [Ink], cell: Cell) -> (Bool, Bool) {
  (glyph, style) = (cell.glyph, cell.style)
  if not " ▘▝▀▖▌▞▛▗▚▐▜▄▙▟█".contains("{glyph}") { return (false, false) }
  is_front = inks.any(ink => ink.color() == style.color)
  is_back = inks.any(ink => ink.color() == style.background)
  (
    is_front and not " ▝▗▐".contains("{glyph}") or is_back and not "▌▛▙█".contains("{glyph}"),
    is_front and not " ▘▖▌".contains("{glyph}") or is_back and not "▐▜▟█".contains("{glyph}"),
  )
}

// Where these inks show, to half a cell across and a whole one down. This reads the finished cells,
// since a cell with three inks in it shows only two.
fn extent(picture: Picture, frame: Frame, inks: [Ink]) -> Box? {
  var columns = List<Int>(), rows = List<Int>()
  for cell in cells_where(frame, cell => halves_with(inks, cell) != (false, false)) {
    (has_left, has_right) = halves_with(inks, cell)
    if has_left { columns.push(2 * cell.column) }
    if has_right { columns.push(2 * cell.column + 1) }
    rows.push(2 * cell.row)
  }

  Box {
    left: picture.view.left + F64(try columns.min()) * picture.pixel_width,
    right: picture.view.left + (F64(try columns.max()) + 1.0) * picture.pixel_width,
    bottom: picture.view.top - (F64(try rows.max()) + 2.0) * picture.pixel_height,
    top: picture.view.top - F64(try rows.min()) * picture.pixel_height,
  }
}

// What a player sees of the crate and the mark, in meters.
pub data Sighting { crate: Box, paint: Box, is_green: Bool, pixel_width: F64 }

pub fn look_at(lift: Lift, columns: Size, rows: Size) -> Sighting {
  (picture, frame) = painted(lift, columns, rows)
  Sighting {
    crate: extent(picture, frame, [timber, batten]) else panic("no crate is shown"),
    paint: extent(picture, frame, [mark_waiting, mark_found]) else panic("no mark is shown"),
    is_green: extent(picture, frame, [mark_found]) is not none,
    pixel_width: picture.pixel_width,
  }
}

pub type Columns = Int where 40 <= it <= 200
pub type Rows = Int where 9 <= it <= 60
pub type Height = Int where 0 <= it <= 200
pub type Miss = Int where -50 <= it <= 50

pub const drifting_job = Job { ..sample_job, harbor: Harbor { ..sample_job.harbor, drift: 1.5 } }

// The offsets for a pile of three, whose top crate is moved in if it would lean too far.
pub fn pile_from(misses: [Miss; 3]) -> List<Int> {
  [misses[0], misses[1], Int(misses[2]).clamp(-60 - misses[1], 60 - misses[1])]
}

// ## Things are drawn where they are

// The column and row of each cell that has the crate's color.
fn crate_cells(lift: Lift, columns: Size, rows: Size) -> List<(Int, Int)> {
  var picture = Picture.new(columns, rows), frame = Frame.new((columns, rows))
  paint_crate(edit picture, crate_as_drawn(picture, lift))
  picture.show(edit frame, false)
  cells = cells_where(frame, cell => cell.style.color is :yellow and cell.glyph != ' ')
  cells.map(cell => (cell.column, cell.row))
}

test "the crate is drawn where it is, at the window's scale" {
  lift = Lift.new(Job { ..first_light, trolley_x: 9.0, cable: 6.7 })

  // It spans 8 to 10 m across, and 6 to 7.6 m up.
  expect crate_cells(lift, 32, 9) == [(8, 4), (9, 4)]
  expect crate_cells(lift, 64, 18)
    == [(16, 8), (17, 8), (18, 8), (19, 8), (16, 9), (17, 9), (18, 9), (19, 9)]
}

// At 320 by 83 cells, a cell is 0.1 m wide and 0.2 m tall.
fn shown_at(lift: Lift, inks: [Ink]) -> Box {
  (picture, frame) = painted(lift, 320, 83)
  extent(picture, frame, inks) else panic("it isn't shown")
}

// This leaves out the bottom, which may be under water.
fn is_drawn_on(drawn: Box, solid: Box) -> Bool {
  drawn.left.is_near(solid.left, 0.11)
    and drawn.right.is_near(solid.right, 0.11)
    and drawn.top.is_near(solid.top, 0.21)
}

test "the quay and the drifting barge are drawn where the crate would hit them" {
  lift = hanging_over(loose_moorings, [], 0, high_up, ticks: each(0, 620, 1900))
  expect is_drawn_on(shown_at(lift, [concrete]), Box { ..quay, left: 0.0 })
  expect is_drawn_on(shown_at(lift, [deck_paint]), hull(lift.deck()))
  expect is_drawn_on(shown_at(lift, [cabin_paint]), cabin(lift.deck()))
}

test "each stack is drawn where the crate would hit it" {
  job = each(tight_stow, night_shift)
  stack = job.harbor.stacks[each(0..3)]
  harbor = Harbor { ..job.harbor, stacks: [stack] }
  lift = hanging_over(Job { ..job, harbor }, [], 0, high_up, ticks: 620)
  ribs = container_paints.map(ink => Ink { rgb: mix(ink.rgb, 0x000000, 0.18) })
  expect is_drawn_on(
    shown_at(lift, ribs + container_paints.map(ink => ink)),
    stack.box(lift.deck()),
  )
}

test "in a swing, the trolley is drawn on its spot, and the dotted line under the crate" {
  var lift = Lift.new(Job { ..first_light, trolley_x: 14.0, is_coached: false })
  for _ in 0..2 { lift.press(:right) }
  advance(edit lift, 100)
  (pivot, load) = (lift.crane.pivot(), lift.crane.load())
  expect pivot.x - load.x > 1.0

  trolley = shown_at(lift, [machinery])
  expect ((trolley.left + trolley.right) / 2.0).is_near(pivot.x, 0.11)
  expect is_drawn_on(shown_at(lift, [timber, batten]), crate_at(load))

  (_, frame) = painted(lift, 320, 83)
  dots = cells_where(frame, cell => cell.style.color == plumb_line.color())
  expect not dots.is_empty() and dots.all(dot => (F64(dot.column) / 10.0).is_near(load.x, 0.11))
}

test "a crate aboard is drawn where the next would hit it" {
  lift = Lift.new(drifting_job, stowed_at(drifting_job, [-30, 50, 10]), 650)
  expect is_drawn_on(shown_at(lift, [shaded_timber, shaded_batten]), Box {
    left: 22.2,
    right: 24.8,
    bottom: 1.2,
    top: 6.0,
  })
}

test "the paint never hides the whole of the crate that it's on" (
  miss: Miss,
  columns: Columns,
  rows: Rows,
) {
  lift = Lift.new(sample_job, stowed_at(sample_job, [miss]))
  (picture, frame) = painted(lift, columns, rows)
  expect extent(picture, frame, [shaded_timber, shaded_batten]) is not none
}

// ## The pointers at the ends of the mark

// The middle of each cell that has a pointer, in meters across, and the pointer's color.
fn pointers(picture: Picture, frame: Frame) -> List<(F64, tui.Color)> {
  cells_where(frame, cell => cell.glyph == '▾').map(cell => {
    (picture.view.left + F64(2 * cell.column + 1) * picture.pixel_width, cell.style.color)
  })
}

test "with few colors or none, each end of the paint has a pointer, unless the crate is in its place" (
  index: u8,
  tenths: u8,
  height: Height,
  columns: Columns,
  rows: Rows,
) {
  job = jobs[Int(index) % jobs.size]
  for offset in [-100, -85, -70, 0, 70, 85, 100].map(
    beyond => beyond + beyond.sign() * job.harbor.leeway
  ) {
    lift = hanging_over(job, [], offset, 3 * height, 10 * Int(tenths))
    seen = look_at(lift, columns, rows)
    (picture, frame) = painted(lift, columns, rows, has_rich_color: false)
    shown = pointers(picture, frame)
    color: tui.Color = if seen.is_green { :green } else { :yellow }
    is_low = seen.crate.bottom < seen.paint.top + 3.0 * picture.pixel_height
    for end in [seen.paint.left + seen.pixel_width, seen.paint.right - seen.pixel_width] {
      is_covered = is_low and seen.crate.left - 1e-6 < end < seen.crate.right + 1e-6
      expect is_covered or shown.any(((x, ink)) => x.is_near(end, 1e-6) and ink == color)
    }
  }
}

test "without color, only the current mark has pointers, and they're just above it" (
  misses: [Miss; 3],
  columns: Columns,
  rows: Rows,
) {
  for count in 0..=3 {
    lift = Lift.new(sample_job, stowed_at(sample_job, pile_from(misses)[..count]))
    strip = look_at(lift, columns, rows).paint
    (picture, frame) = painted(lift, columns, rows, has_rich_color: false)
    shown = pointers(picture, frame).map(((x, _)) => x)
    expect shown.size == 2
    expect shown[0].is_near(strip.left + picture.pixel_width, 1e-6)
    expect shown[1].is_near(strip.right - picture.pixel_width, 1e-6)

    row = frame.text().lines().find_where(line => line.contains("▾")) else panic("there are two")
    y = picture.view.top - F64(2 * row + 1) * picture.pixel_height
    expect 0.0 < y - (1.2 + 1.6 * F64(count % 3)) < 4.0 * picture.pixel_height
  }
}

test "the dotted line doesn't hide the end of the mark that it falls on" {
  (_, frame) = painted(hanging_over(first_light, [], -190, high_up), 80, 21, has_rich_color: false)
  expect frame.text().count("▾") == 2
}

test "the sling doesn't hide the end of the mark beside the crate" {
  job = Job { ..loose_moorings, harbor: Harbor { ..loose_moorings.harbor, swell: 0.0 } }
  (_, frame) = painted(hanging_over(job, [], 0, 0, ticks: 1600), 40, 11, has_rich_color: false)

  // In so small a window, the crate itself is over the other end.
  expect frame.text().count("▾") == 1
}

// ## The cue

// The key that the cue is asking for, as a player would read it.
pub fn cued_control(lift: Lift) -> Control? {
  var picture = Picture.new(16, 5), frame = Frame.new((16, 5))
  paint_cue(edit picture, lift)
  picture.show(edit frame, false)
  text = frame.text()
  Control.all.first_where(control => text.contains(cue(control)))
}

test "a cue is shown whole, even in a wide swing in a small window, and only in a coached job" {
  (columns, rows) = each((40, 10), (80, 21))
  job = Job { ..over_the_top, trolley_x: 21.5, cable: 8.0, is_coached: each(true, false) }

  // Nudging to and fro in time with the crate builds a swing of about six meters.
  var lift = Lift.new(job), cues = 0
  for nudge in 0..8 {
    lift.press(if nudge % 2 == 0 { :left } else { :right })
    advance(edit lift, 290)
  }

  for _ in 0..80 {
    advance(edit lift, 10)
    expect lift.outcome is none
    control = advice(lift.crane, lift.deck().x) else continue
    (picture, frame) = painted(lift, columns, rows)
    expect frame.text().contains(cue(control)) == job.is_coached
    if extent(picture, frame, [cue_plate]) is some(plate) {
      expect (plate.left + plate.right > 2.0 * lift.crane.load().x) == (control.travel > 0.0)
    }

    cues += 1
  }

  expect cues > 10
}
