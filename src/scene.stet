// Paints the working part of the harbor: the quay, the crane, the barge and the crate.
import ./backdrop { paint_sea, paint_sky, paint_wind }
import ./coach { safe_advice }
import ./crane { Control, Point, rail_height }
import ./harbor { Box, cabin, container_height, crate_at, crate_width, hull, quay }
import ./lift { Lift }
import ./motor { Drive }
import ./picture { Ink, Picture, mix }
import ./placement { crate_as_drawn, mark_strip, stowed_as_drawn }

const concrete = Ink { rgb: 0x9a9a94, plain: :white }
const masonry = [Ink { rgb: 0x5e5c5a, plain: :white }, Ink { rgb: 0x6c6965, plain: :white }]
const girder = Ink { rgb: 0xd0452f, plain: :red }
const tower = Ink { rgb: 0x8a3a30 }
const lattice = Ink { rgb: 0x8a3a30, plain: :red }
const machinery = Ink { rgb: 0xf5c431, plain: :yellow }
const steel = Ink { rgb: 0xf4f4f0, plain: :usual }
const timber = Ink { rgb: 0xe3a857, plain: :yellow, is_foreground: true }
const batten = Ink { rgb: 0x96602a, plain: :yellow, is_foreground: true }
const shaded_timber = Ink { rgb: 0xb98548, plain: :yellow }
const shaded_batten = Ink { rgb: 0x6e4620, plain: :yellow }
const hull_paint = Ink { rgb: 0x8f2f2a, plain: :red }
const deck_paint = Ink { rgb: 0xc8503c, plain: :red }
const cabin_paint = Ink { rgb: 0xe8e4d8, plain: :white }
const lit_window = Ink { rgb: 0x3f7fa8 }
const mark_waiting = Ink { rgb: 0xffdf3a, plain: :yellow, is_foreground: true }
const mark_found = Ink { rgb: 0x4cf06e, plain: :green, is_foreground: true }

const container_paints = [
  Ink { rgb: 0x1f9c8c, plain: :cyan },
  Ink { rgb: 0xb8487c, plain: :magenta },
  Ink { rgb: 0x3c62c8, plain: :blue },
]

const cue_ink = Ink { rgb: 0xffffff, plain: :green }
const cue_plate = Ink { rgb: 0x12803a }
const plumb_line = Ink { rgb: 0xc8d4dc, plain: :cyan }

// `seconds` moves the scenery, which carries on while a lift is waiting or over.
pub fn paint(edit picture: Picture, lift: Lift, seconds: F64) {
  paint_sky(edit picture, lift.job.sky, seconds)
  if lift.outcome is none { paint_wind(edit picture, lift.wind(), lift.seconds()) }
  paint_crane(edit picture)
  paint_barge(edit picture, lift)
  paint_sea(edit picture, lift.job.sky, seconds)
  paint_quay(edit picture)
  paint_stacks(edit picture, lift)
  for stowed in lift.earlier {
    paint_crate(edit picture, stowed_as_drawn(picture, lift, stowed), shaded_timber, shaded_batten)
  }

  crate = crate_as_drawn(picture, lift)
  paint_plumb_line(edit picture, lift)
  paint_rigging(edit picture, lift, crate)
  paint_mark(edit picture, lift)
  paint_crate(edit picture, crate)
  if lift.job.is_coached and lift.outcome is none { paint_cue(edit picture, lift) }
}

fn paint_quay(edit picture: Picture) {
  picture.shade(quay, point => {
    course = (point.y / 0.8).floor()
    masonry[(point.x / 2.4 + course * 1.5).floor_mod(2.0).to_int_clamped(0, 1)]
  })

  picture.fill(Box { ..quay, bottom: quay.top - 0.4 }, concrete)
}

// The tower stands behind the crate's path, so it's part of the backdrop.
fn paint_crane(edit picture: Picture) {
  (left, right) = (0.4, 2.4)
  for level in 0..6 {
    y = quay.top + F64(level) * 1.95
    (from, to) = if level % 2 == 0 { (left, right) } else { (right, left) }
    picture.line(Point { x: from, y }, Point { x: to, y: y + 1.95 }, lattice)
  }

  for x in [left, right] {
    picture.fill(Box { left: x - 0.2, right: x + 0.2, bottom: quay.top, top: 14.0 }, tower)
  }

  boom = Box { left: -1.5, right: Drive.trolley.high + 1.4, bottom: rail_height + 0.2, top: 14.1 }
  for bay in 0..15 {
    x = boom.left + 0.4 + F64(bay) * 2.0
    picture.line(Point { x, y: boom.top }, Point { x: x + 1.0, y: 14.9 }, lattice)
    picture.line(Point { x: x + 1.0, y: 14.9 }, Point { x: x + 2.0, y: boom.top }, lattice)
  }

  picture.line(
    Point { x: boom.left + 1.4, y: 14.9 },
    Point { x: boom.right - 1.5, y: 14.9 },
    lattice,
  )
  picture.fill(boom, girder)
}

fn paint_barge(edit picture: Picture, lift: Lift) {
  deck = picture.snap(lift.deck())
  body = hull(deck)
  picture.shade(body, point => {
    rake = (body.top - point.y - 0.4) * 0.7
    if body.left + rake < point.x < body.right - rake / 2.0 { hull_paint } else { none }
  })

  picture.fill(Box { ..body, bottom: body.top - 0.4 }, deck_paint)

  house = cabin(deck)
  picture.fill(house, cabin_paint)
  picture.fill(Box.around(Point { x: house.left + 0.9, y: house.top - 0.8 }, 1.0, 0.7), lit_window)
}

// Without color, the pointers are all that show of the mark, so they go over any dots.
fn paint_mark(edit picture: Picture, lift: Lift) {
  ink = if lift.reading.is_on_mark(lift.mark) { mark_found } else { mark_waiting }
  strip = mark_strip(picture, lift.deck(), lift.mark)
  picture.fill(strip, ink)
  for x in [strip.left + picture.pixel_width, strip.right - picture.pixel_width] {
    picture.write(Point { x, y: strip.top + 2.5 * picture.pixel_height }, "▾", ink)
  }
}

fn paint_stacks(edit picture: Picture, lift: Lift) {
  deck = picture.snap(lift.deck())
  rib_width = max(0.3, picture.pixel_width)
  for place, stack in lift.job.harbor.stacks {
    box = stack.box(deck)
    for level in 0..stack.containers {
      ink = container_paints[(place + level) % container_paints.size]
      rib = Ink { ..ink, rgb: mix(ink.rgb, 0x000000, 0.18) }
      bottom = box.bottom + F64(level) * container_height
      picture.shade(Box { ..box, bottom, top: bottom + container_height }, point => {
        if ((point.x - box.left) / rib_width).floor_mod(2.0) < 1.0 { ink } else { rib }
      })
    }
  }
}

// A dotted line shows what's directly below the crate.
fn paint_plumb_line(edit picture: Picture, lift: Lift) {
  load = lift.crane.load()
  var y = 0.5
  while y < crate_at(load).bottom {
    picture.dot(Point { x: load.x, y }, plumb_line)
    y += 4.0 * picture.pixel_height
  }
}

// The trolley, the cable and the sling.
fn paint_rigging(edit picture: Picture, lift: Lift, crate: Box) {
  (pivot, load) = (lift.crane.pivot(), lift.crane.load())

  // The sling's ring is on the line from the trolley to the middle of the crate.
  share = 1.0 - 1.7 / lift.crane.cable()
  ring = Point { x: pivot.x + (load.x - pivot.x) * share, y: pivot.y + (load.y - pivot.y) * share }
  picture.line(pivot, ring, steel)
  for x in [crate.left + 0.2, crate.right - 0.2] {
    picture.line(ring, Point { x, y: crate.top }, steel)
  }

  // The trolley reaches the bottom of a row, so that the cable's first dot touches it.
  trolley = Box.around(picture.snap(Point { ..pivot, y: pivot.y + 0.3 }), 1.8, 0.6)
  bottom = pivot.y - pivot.y.floor_mod(2.0 * picture.pixel_height)
  picture.fill(Box { ..trolley, bottom }, machinery)
}

fn paint_crate(edit picture: Picture, crate: Box, boards: Ink = timber, battens: Ink = batten) {
  picture.shade(crate, point => {
    across = (point.x - crate.left) / crate.width()
    up = (point.y - crate.bottom) / crate.height()
    is_edge = not (0.1 < across < 0.9 and 0.1 < up < 0.9)
    if is_edge or (across - up).abs() < 0.12 { battens } else { boards }
  })
}

table cue(control: Control) -> Str {
  :left       => "← now"
  :right      => "now →"
  :inch_left  => "z now"
  :inch_right => "now x"
  :raise      => "↑ now"
  :lower      => "↓ now"
}

// The cue goes beside the crate, where the player is looking, on the side to nudge toward.
fn paint_cue(edit picture: Picture, lift: Lift) {
  control = safe_advice(lift) else return
  load = lift.crane.load()
  beside = load.x + control.travel.sign() * (crate_width / 2.0 + 10.0 * picture.pixel_width)

  // A wide swing mustn't push the key's name out of the window.
  text = " {cue(control)} "
  half_width = F64(text.char_count()) * picture.pixel_width
  x = min(max(beside, picture.view.left + half_width), picture.view.right - half_width)
  picture.label(Point { ..load, x }, text, cue_ink, cue_plate)
}
