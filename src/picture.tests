const red = Ink { rgb: 0xff0000, plain: :red }

type Cells = Int where 1 <= it <= 400

fn Picture.outline(self) -> Text {
  var frame = Frame.new((@columns, @rows))
  @show(edit frame, false)
  frame.text()
}

test "the stage is in view at any size, to within a row" (columns: Cells, rows: Cells) {
  picture = Picture.new(columns, rows)
  slack = picture.pixel_height + 1e-9
  expect picture.view.left <= 1e-9 and picture.view.right >= 32.0 - 1e-9
  expect picture.view.bottom <= -1.5 + slack and picture.view.top >= 15.0 - slack
}

// At 32 by 9 cells, a cell is one meter wide and two tall.
test "a box is drawn to half a cell" {
  var picture = Picture.new(32, 9)
  picture.fill(Box { left: 0.5, right: 3.0, bottom: 0.0, top: 3.0 }, red)
  expect picture.outline().trim_chars("\n") == "▗▄▄\n▐██"
}

test "without rich color, the backdrop is left blank" {
  var picture = Picture.new(32, 9)
  picture.fill(picture.view, Ink { rgb: 0x336699 })
  picture.write(Point { x: 9.0, y: 9.0 }, "star", Ink { rgb: 0xffffff })
  expect picture.outline().is_blank()
}

test "a line is finer than a cell, and stops at an object" {
  var picture = Picture.new(32, 9)
  picture.fill(Box { left: 0.0, right: 1.0, bottom: 0.0, top: 2.0 }, red)
  picture.line(Point { x: 0.2, y: 3.9 }, Point { x: 0.2, y: 1.0 }, red)
  expect picture.outline().trim_chars("\n") == "⡇\n█"
}

test "a cell with three colors keeps the object's outline" {
  (sky, cloud) = (Ink { rgb: 0x000000 }, Ink { rgb: 0xffffff })
  expect in_two_colors([sky, cloud, red, red])
    == (12, Style { color: :rgb(255, 0, 0), background: :rgb(0, 0, 0) })
}

test "what's out of view is left out" (x: i16, y: i16) {
  var picture = Picture.new(8, 3)
  point = Point { x: F64(x) + 100.0 * F64(x).sign(), y: F64(y) }
  if x == 0 { return }
  picture.oval(point, 4.0, 4.0, red)
  picture.write(point, "far", red)
  picture.dot(point, red)
  expect picture.outline().is_blank()
}
