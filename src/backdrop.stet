// Paints the sky, the far shore and the sea. None of it can be hit.
import ./crane { Point }
import ./harbor { Box }
import ./picture { Ink, Picture, mix }

// `orb` is the sun or the moon.
pub table Sky | zenith: Int | horizon: Int | cloud: Int | sea: Int | orb: Int | orb_height: F64 {
  dawn        | 0x2c48b4    | 0xfca090     | 0xf0b0d8   | 0x2a5f8f | 0xffe9b0 | 5.5
  noon        | 0x2468b8    | 0x86bce0     | 0xb8d8f0   | 0x146896 | 0xfffbd8 | 11.0
  overcast    | 0x34383c    | 0x8c9094     | 0xa0a4a8   | 0x145c70 | 0xaab4ba | 9.5
  sunset      | 0x30205c    | 0xe06848     | 0xa85878   | 0x3a3c78 | 0xffc860 | 4.8
  night       | 0x060a20    | 0x243860     | 0x303c5c   | 0x102848 | 0xe8ecd8 | 10.5
}

const orb_x = 28.5
const building_width = 1.2

// A fixed, scattered number from 0 to 1 for each pair of whole numbers.
pub fn scatter(a: F64, b: F64) -> F64 {
  ((a * 12.9898 + b * 78.233).sin() * 43758.5453).floor_mod(1.0)
}

pub fn paint_sky(edit picture: Picture, sky: Sky, seconds: F64) {
  // Both halves of a cell get one color, so that the cable's cells match those around them.
  row_height = 2.0 * picture.pixel_height
  picture.shade(picture.view, point => air(sky, (point.y / row_height).floor() * row_height))

  if sky is :night { paint_stars(edit picture, seconds) }
  picture.oval(Point { x: orb_x, y: sky.orb_height }, 2.4, 2.4, Ink { rgb: sky.orb })
  paint_clouds(edit picture, sky, seconds)
  paint_town(edit picture, sky)
  if sky is not :night { paint_gulls(edit picture, seconds) }
}

fn air(sky: Sky, height: F64) -> Ink {
  Ink { rgb: mix(sky.horizon, sky.zenith, (max(height - 1.0, 0.0) / 14.0).pow(0.7)) }
}

// Where something that's blown along at `speed` has got to. It wraps around just out of view.
fn carried(view: Box, start: F64, speed: F64, seconds: F64) -> F64 {
  width = view.width() + 10.0
  view.left - 5.0 + (start * width + speed * seconds).floor_mod(width)
}

fn paint_stars(edit picture: Picture, seconds: F64) {
  for number in 0..50 {
    star = F64(number)
    x = picture.view.left + scatter(star, 1.0) * picture.view.width()
    y = 5.0 + scatter(star, 2.0) * (picture.view.top - 5.0)
    glow = 0.6 + 0.4 * (seconds * 1.5 + star).sin().round()
    picture.dot(Point { x, y }, Ink { rgb: mix(0x405078, 0xc0c8e0, glow) })
  }
}

fn paint_clouds(edit picture: Picture, sky: Sky, seconds: F64) {
  for number in 0..4 {
    cloud = F64(number)
    x = carried(picture.view, cloud * 0.27 + 0.1, 0.1 + 0.04 * cloud, seconds)
    middle = picture.snap(Point { x, y: 7.5 + (cloud * 0.62).floor_mod(1.0) * 4.5 })
    ink = Ink { rgb: mix(air(sky, middle.y).rgb, sky.cloud, 0.45) }
    picture.oval(middle, 6.0, 0.9, ink)
    picture.oval(Point { x: middle.x - 0.6, y: middle.y + 0.5 }, 3.0, 1.2, ink)
  }
}

fn paint_town(edit picture: Picture, sky: Sky) {
  hills = Ink { rgb: mix(sky.horizon, sky.zenith, 0.42) }
  buildings = Ink { rgb: mix(sky.horizon, sky.zenith, 0.65) }
  picture.shade(Box { ..picture.view, top: 6.0 }, point => {
    // The town thins out toward the open sea.
    plot = (point.x / building_width).floor()
    roof =
      (1.8 + 2.4 * scatter(plot, 3.0)) * ((26.0 - plot * building_width) / 16.0).clamp(0.0, 1.0)
    ridge = 3.0 + (point.x * 0.23).sin() * 0.9 + (point.x * 0.61).sin() * 0.4
    if point.y < roof { buildings } else if point.y < ridge { hills } else { none }
  })
}

fn paint_gulls(edit picture: Picture, seconds: F64) {
  for number in 0..3 {
    gull = F64(number)
    x = carried(picture.view, 0.55 + gull * 0.12, -0.7 - 0.1 * gull, seconds)
    y = 8.0 + gull * 1.3 + (seconds * 0.4 + gull).sin() * 0.6
    wings = if (seconds * 1.5 + gull * 0.3).floor_mod(1.0) < 0.6 { "v" } else { "-" }
    picture.write(Point { x, y }, wings, Ink { rgb: 0xe0e4ec })
  }
}

// Streaks fly across the scene, more of them the harder it blows.
pub fn paint_wind(edit picture: Picture, force: F64, seconds: F64) {
  for number in 0..(force.abs() * 30.0).ceil().to_int_clamped() {
    streak = F64(number)
    x = carried(picture.view, scatter(streak, 4.0), force.sign() * 16.0, seconds)
    y = 1.5 + scatter(streak, 5.0) * 11.0
    picture.line(Point { x, y }, Point { x: x + 1.8, y }, Ink { rgb: 0xc4d0dc, plain: :cyan })
  }
}

// This goes over whatever floats in it.
pub fn paint_sea(edit picture: Picture, sky: Sky, seconds: F64) {
  row_height = 2.0 * picture.pixel_height
  picture.shade(Box { ..picture.view, top: 0.0 }, point => {
    depth = (-point.y / row_height).floor() * row_height
    Ink { rgb: mix(sky.sea, 0x04101e, depth / 7.0) }
  })

  foam = Ink { rgb: mix(sky.sea, 0xffffff, 0.4), plain: :blue }
  glint = Ink { rgb: mix(sky.sea, sky.orb, 0.8), plain: :blue }
  var y = -picture.pixel_height, row = 0.0
  while y > picture.view.bottom {
    var x = picture.view.left + picture.pixel_width
    while x < picture.view.right {
      crest = (x * 1.1 + row * 2.3 - seconds).sin() + (x * 0.47 + row * 4.1 + seconds * 0.6).sin()
      if (x - orb_x).abs() < 1.2 and crest > -0.6 {
        picture.write(Point { x, y }, "~", glint)
      } else if crest > min(row, 1.3) {
        picture.write(Point { x, y }, "~", foam)
      }

      x += 2.0 * picture.pixel_width
    }

    y -= row_height
    row += 1.0
  }
}
