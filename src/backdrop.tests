import extra/tui { Frame }

test "with few colors, only the waves are left of the backdrop" (sky: Sky, seconds: u16) {
  var picture = Picture.new(80, 21), frame = Frame.new((80, 21))
  paint_sky(edit picture, sky, F64(seconds))
  paint_sea(edit picture, sky, F64(seconds))
  picture.show(edit frame, false)
  expect frame.text().contains("~") and frame.text().replace("~", "").is_blank()
}
