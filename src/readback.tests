// Reads back what the game has said or drawn.
import extra/tui { Frame, Style }
import ./app { App }
import ./cards { card }
import ./panel { Line }

// The text of each line, without its styles.
pub fn words(lines: [Line]) -> List<Text> { lines.map(line => line.map(run => run.text).join("")) }

// The card, in a window that has room for all of it.
pub fn card_words(app: App) -> List<Text> { words(card(app, max_lines: Int.max_value())) }

pub fn top_bar(app: App) -> Text { words(panel.status(app.lift)).join("  ") }

pub data Cell { column: Int, row: Int, glyph: Char, style: Style }

// The cells that pass the test, row by row from the top left.
pub fn cells_where(frame: Frame, is_wanted: fn(Cell) -> Bool) -> List<Cell> {
  var found = List<Cell>()
  for row, runs in frame.runs() {
    var column = 0
    for run in runs {
      for glyph in run.text.chars {
        cell = Cell { column, row, glyph, style: run.style }
        if is_wanted(cell) { found.push(cell) }
        column += 1
      }
    }
  }

  found
}
