import extra/tui { Frame }
import ./jobs { Job, jobs }

// The column and row of each cell that has the crate's color, below the trolley.
fn crate_cells(lift: Lift, columns: Size, rows: Size) -> List<(Int, Int)> {
  var picture = Picture.new(columns, rows), frame = Frame.new((columns, rows))
  paint_load(edit picture, lift)
  picture.show(edit frame, false)

  var cells = List<(Int, Int)>()
  for row, runs in frame.runs() {
    var column = 0
    for run in runs {
      for char in run.text.chars {
        if run.style.color is :yellow and char != ' ' and row > rows / 5 {
          cells.push((column, row))
        }

        column += 1
      }
    }
  }

  cells
}

test "the crate is drawn where it is, at the window's scale" {
  lift = Lift.new(Job { ..jobs[0], trolley_x: 9.0, cable: 6.7 })

  // It spans 8 to 10 m across, and 6 to 7.6 m up.
  expect crate_cells(lift, 32, 9) == [(8, 4), (9, 4)]
  expect crate_cells(lift, 64, 18)
    == [(16, 8), (17, 8), (18, 8), (19, 8), (16, 9), (17, 9), (18, 9), (19, 9)]
}
