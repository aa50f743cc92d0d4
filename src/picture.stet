// Paints in meters, and turns the result into terminal cells. A cell holds two by two pixels, which
// are shown by a block character in two colors. It can also carry a character on top of those.
import extra/tui { Color, Frame, Style }
import ./crane { Point }
import ./harbor { Box }

// This much of the world is in view at any window size. Spare room shows more sky and sea.
const stage = Box { left: 0.0, right: 32.0, bottom: -1.5, top: 15.0 }

// A terminal with few colors shows only what has a `plain` color, and leaves the backdrop blank.
// Where a cell has more inks than it can show, one that `is_foreground` is the last to be dropped.
pub data Ink { rgb: Int, plain: Color? = none, is_foreground: Bool = false }

pub fn Ink.is_backdrop(self) -> Bool { @plain is none }

pub fn Ink.color(self) -> Color {
  :rgb(u8(channel(@rgb, 16)), u8(channel(@rgb, 8)), u8(channel(@rgb, 0)))
}

fn channel(rgb: Int, shift: Int) -> Int { (rgb >> shift) & 0xff }

// Blends two colors. A share of 0 or less is all `from`, and 1 or more is all `to`.
pub fn mix(from: Int, to: Int, share: F64) -> Int {
  weight = (share * 256.0).to_int_clamped(0, 256)
  [16, 8, 0].sum(shift => {
    ((channel(from, shift) * (256 - weight) + channel(to, shift) * weight) / 256) << shift
  })
}

fn difference(a: Ink, b: Ink) -> Int {
  // An outline matters more than any shading inside or behind it, and the foreground's most of all.
  outline = if a.is_backdrop() == b.is_backdrop() { 0 } else { 1000 }
  foreground = if a.is_foreground == b.is_foreground { 0 } else { 2000 }
  shading = [16, 8, 0].sum(shift => (channel(a.rgb, shift) - channel(b.rgb, shift)).abs())
  foreground + outline + shading
}

// Bits 0 to 3 of the index are the top left, top right, bottom left and bottom right pixels.
const blocks = [" ", "▘", "▝", "▀", "▖", "▌", "▞", "▛", "▗", "▚", "▐", "▜", "▄", "▙", "▟", "█"]
const lower_half = 0b1100

// A Braille character has two by four dots. These are their bits, by row and then by column.
const blank_braille = 0x2800
const braille_bits = [[0x01, 0x08], [0x02, 0x10], [0x04, 0x20], [0x40, 0x80]]

type Letter { char: Char, ink: Ink }

pub type Picture {
  columns: Int,
  rows: Int,
  pixels: List<Ink>,
  letters: List<Letter?>,
  pub readonly view: Box,
  // A cell is about twice as tall as it's wide, and so is a pixel.
  pub readonly pixel_width: F64,
  pub readonly pixel_height: F64,
}

pub fn Picture.new(columns: Size, rows: Size) -> Picture {
  require columns > 0, rows > 0

  (across, down) = (F64(columns * 2), F64(rows * 2))
  pixel_height = max(stage.height() / down, 2.0 * stage.width() / across)
  pixel_width = pixel_height / 2.0
  left = stage.left - (across * pixel_width - stage.width()) / 2.0

  // The waterline falls between two rows, which keeps it crisp.
  depth = (down * pixel_height - stage.height()) / 3.0 - stage.bottom
  bottom = -(depth / (2.0 * pixel_height)).round() * 2.0 * pixel_height

  Picture {
    columns,
    rows,
    pixels: List.filled(columns * rows * 4, Ink { rgb: 0 }),
    letters: List<Letter?>.filled(columns * rows, none),
    view: Box {
      left,
      right: left + across * pixel_width,
      bottom,
      top: bottom + down * pixel_height,
    },
    pixel_width,
    pixel_height,
  }
}

// These give a position in pixels from the top left.
fn Picture.across(self, x: F64) -> F64 { (x - @view.left) / @pixel_width }

fn Picture.down(self, y: F64) -> F64 { (@view.top - y) / @pixel_height }

// An edge that's halfway through a pixel always rounds the same way, so that a box doesn't flicker
// as it moves, or lose a row.
const bias = 0.001

// The nearest corner of a pixel. A moving object that's placed from there keeps its shape.
pub fn Picture.snap(self, point: Point) -> Point {
  Point {
    x: @view.left + @across(point.x).round() * @pixel_width,
    y: @view.top - (@down(point.y) + bias).round() * @pixel_height,
  }
}

// The nearest line between two columns of cells. An edge there is shown exactly, whatever its inks.
pub fn Picture.snap_to_cell(self, x: F64) -> F64 {
  @view.left + (@across(x) / 2.0).round() * 2.0 * @pixel_width
}

// Rounds both ends to whole pixels. Even a thin box gets one.
fn rounded(start: F64, end: F64) -> (F64, F64) {
  first = (start + bias).round()
  (first, max((end + bias).round(), first + 1.0))
}

// The left and right edges of a box, as it's painted.
pub fn Picture.sides(self, box: Box) -> (F64, F64) {
  (left, right) = rounded(@across(box.left), @across(box.right))
  (@view.left + left * @pixel_width, @view.left + right * @pixel_width)
}

// The pixels from `start` to `end` that are in view.
fn span(start: F64, end: F64, count: Int) -> (Int, Int) {
  (first, last) = rounded(start, end)
  (first.to_int_clamped(0, count), last.to_int_clamped(0, count))
}

// Asks `ink_at` about the middle of each pixel in the box. None leaves a pixel as it was.
pub fn Picture.shade(edit self, box: Box, ink_at: fn(Point) -> Ink?) {
  (left, right) = span(@across(box.left), @across(box.right), @columns * 2)
  (top, bottom) = span(@down(box.top), @down(box.bottom), @rows * 2)
  for row in top..bottom {
    y = @view.top - (F64(row) + 0.5) * @pixel_height
    for column in left..right {
      x = @view.left + (F64(column) + 0.5) * @pixel_width
      ink = ink_at(Point { x, y }) else continue
      cell = row / 2 * @columns + column / 2
      @pixels[cell * 4 + row % 2 * 2 + column % 2] = ink
      @letters[cell] = none
    }
  }
}

pub fn Picture.fill(edit self, box: Box, ink: Ink) { @shade(box, _ => ink) }

pub fn Picture.oval(edit self, middle: Point, width: F64, height: F64, ink: Ink) {
  @shade(Box.around(middle, width, height), point => {
    is_inside = ((point.x - middle.x) / width).hypot((point.y - middle.y) / height) <= 0.5
    if is_inside { ink } else { none }
  })
}

fn Picture.cell_at(self, point: Point) -> Int? {
  column = try (@across(point.x) / 2.0).floor().to_int(0, @columns - 1)
  row = try (@down(point.y) / 2.0).floor().to_int(0, @rows - 1)
  row * @columns + column
}

// Writes text over the pixels, centered on a point.
pub fn Picture.write(edit self, middle: Point, text: Str, ink: Ink) {
  for place, char in text.char_list() {
    if @cell_of_letter(middle, text, place) is some(cell) { @letters[cell] = Letter { char, ink } }
  }
}

// Writes text on a background of its own.
pub fn Picture.label(edit self, middle: Point, text: Str, ink: Ink, background: Ink) {
  for place in 0..text.char_count() {
    cell = @cell_of_letter(middle, text, place) else continue
    for edit pixel in @pixels[cell * 4..cell * 4 + 4] { pixel = background }
  }

  @write(middle, text, ink)
}

fn Picture.cell_of_letter(self, middle: Point, text: Str, place: Int) -> Int? {
  @cell_at(Point { ..middle, x: middle.x + F64(2 * place + 1 - text.char_count()) * @pixel_width })
}

// Adds a Braille dot. That would blur an object's edge, so it only shows against the backdrop.
pub fn Picture.dot(edit self, point: Point, ink: Ink) {
  cell = @cell_at(point) else return
  if not @pixels[cell * 4..cell * 4 + 4].all(pixel => pixel.is_backdrop()) { return }

  var code = blank_braille
  if @letters[cell] is some(had) and had.ink == ink and had.char is '\u{2800}'..='⣿' {
    code = Int(had.char)
  }

  row = (@down(point.y) * 2.0).floor_mod(4.0).to_int_clamped(0, 3)
  column = @across(point.x).floor_mod(2.0).to_int_clamped(0, 1)
  char = Char.of(u32(code | braille_bits[row][column])) else panic("Braille is valid Unicode")
  @letters[cell] = Letter { char, ink }
}

// Draws a fine line, out of dots.
pub fn Picture.line(edit self, from: Point, to: Point, ink: Ink) {
  (run, rise) = (to.x - from.x, to.y - from.y)
  steps = (max(run.abs(), rise.abs()) / @pixel_width).ceil().to_int_clamped(1)
  for step in 0..=steps {
    share = F64(step) / F64(steps)
    @dot(Point { x: from.x + run * share, y: from.y + rise * share }, ink)
  }
}

pub fn Picture.show(self, edit frame: Frame, has_rich_color: Bool) {
  for cell, letter in @letters {
    pixels = @pixels[cell * 4..cell * 4 + 4]
    (column, row) = (cell % @columns, cell / @columns)
    (mask, style) = if has_rich_color { in_two_colors(pixels) } else { in_outline(pixels) }
    match letter {
      some(Letter { char, ink }) if has_rich_color => {
        frame.put(column, row, "{char}", Style { color: ink.color(), background: style.background })
      }
      some(Letter { char, ink: Ink { plain: some(color), .. } }) => {
        frame.put(column, row, "{char}", Style { color })
      }
      else => frame.put(column, row, blocks[mask], style)
    }
  }
}

// Returns the index of a cell's block, and its two colors.
fn in_two_colors(pixels: [Ink]) -> (Int, Style) {
  back = pixels[0]
  if pixels.all(pixel => pixel.rgb == back.rgb) { return (0, Style { background: back.color() }) }

  // If one part of the foreground stands on another, both are kept, and the gap beside it is
  // filled.
  (floor, above) = (pixels[2], pixels[..2])
  if floor.is_foreground and pixels[3] == floor and not above.has(floor) {
    standing = above.first_where(pixel => pixel.is_foreground) else back
    return (lower_half, Style { color: floor.color(), background: standing.color() })
  }

  // The second color is the one that keeps an outline, or else the commonest.
  front = pixels.max_by(
    pixel => (
      pixel.is_foreground != back.is_foreground,
      pixel.is_backdrop() != back.is_backdrop(),
      pixel != back,
      pixels.count(other => other == pixel),
      difference(pixel, back),
    )
  ) else panic("a cell has pixels")
  mask = mask_of(pixels, pixel => difference(pixel, front) < difference(pixel, back))
  (mask, Style { color: front.color(), background: back.color() })
}

fn in_outline(pixels: [Ink]) -> (Int, Style) {
  color = pixels.first_where(pixel => not pixel.is_backdrop())?.plain else :usual
  (mask_of(pixels, pixel => not pixel.is_backdrop()), Style { color })
}

fn mask_of(pixels: [Ink], is_set: fn(Ink) -> Bool) -> Int {
  var mask = 0
  for place, pixel in pixels {
    if is_set(pixel) { mask |= 1 << place }
  }

  mask
}
