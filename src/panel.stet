// The instruments above and below the harbor, and the cards that are laid over it.
import extra/tui { Frame, Run, Style }
import ./landing { is_well_aimed, is_within_limits, max_sink, max_slide }
import ./lift { Lift }
import ./report { meters }
import ./swing { ticks_per_second }
import ./wind

const slate = tui.Color.numbered(234)
pub const normal = Style { color: :numbered(255), background: slate }
pub const faint = Style { color: :numbered(247), background: slate }
pub const strong = Style { color: :numbered(221), background: slate, bold: true }
pub const good = Style { color: :numbered(83), background: slate, bold: true }
pub const bad = Style { color: :numbered(203), background: slate, bold: true }

const hurry_seconds = 10
const max_card_width = 48
pub const card_border_rows = 2

pub type Line = List<Run>

pub fn run(text: Str, style: Style = normal) -> Run { Run { text, style } }

// The job, its crate, its clock, the size of the swing and the wind.
pub fn status(lift: Lift) -> List<Line> {
  tenths = (lift.ticks_left() * 10).ceil_div(ticks_per_second)
  time = "{tenths / 10}.{tenths % 10}".pad_start("{lift.job.seconds}.0".size)
  reach = lift.crane.swing.reach(lift.crane.cable()).to_fixed(1).pad_start(4)
  var title: List<Line> = [[run(lift.job.name, strong)]]
  if lift.job.has_several_crates() {
    title.push([run("CRATE ", faint), run("{lift.earlier.size + 1}/{lift.job.crate_count()}")])
  }

  title + [
    [run("TIME ", faint), run(time, if tenths <= hurry_seconds * 10 { bad } else { normal })],
    [run("SWING ", faint), run("{reach} m")],
    [run("WIND ", faint), wind_warning(lift)],
  ]
}

fn wind_warning(lift: Lift) -> Run {
  gust = wind.forecast(lift.job.gusts, lift.seconds()) else return run("calm".pad_end(15))
  arrows = if gust.strength > 0.0 { "→→→" } else { "←←←" }
  if gust.is_blowing(lift.seconds()) {
    run("{arrows} GUST".pad_end(15), bad)
  } else {
    run("{arrows} gust coming", strong)
  }
}

spec fn shows(gauge: Line, name: Str, is_good: Bool) -> Bool {
  gauge.size >= 2
    and gauge[0].text == name
    and gauge[1].text.starts_with(if is_good { "✓" } else { "✗" })
    and gauge[1].style == if is_good { good } else { bad }
}

// What the judge would see if the crate touched down now. Each gauge keeps its width as it changes.
pub fn gauges(lift: Lift) -> List<Line> {
  // Each gauge answers for its own limit.
  claim result.size == 4
  claim shows(result[0], "AIM ", is_well_aimed(lift.reading, lift.mark))
  claim shows(result[2], "DROP ", lift.reading.sink <= 100)
  claim shows(result[3], "SIDE ", lift.reading.slide.abs() <= 50)

  // Three check marks never lead to a bad landing, and a cross never to a good one.
  claim (shows(result[0], "AIM ", true)
      and shows(result[2], "DROP ", true)
      and shows(result[3], "SIDE ", true))
    == is_within_limits(lift.reading, lift.mark)

  reading = lift.reading
  way = if reading.offset < 0 { "→" } else if reading.offset > 0 { "←" } else { " " }
  aim = "{meters(reading.offset.abs()).pad_start(5)} m {way}"
  drop = "{meters(reading.sink).pad_start(5)}"
  side = "{meters(reading.slide.abs()).pad_start(5)}"
  [
    gauge("AIM", reading.is_on_mark(lift.mark), aim, ""),
    [run("HEIGHT ", faint), run("{meters(reading.height).pad_start(5)} m")],
    gauge("DROP", reading.is_gentle(), drop, "/{meters(max_sink)} m/s"),
    gauge("SIDE", reading.is_steady(), side, "/{meters(max_slide)} m/s"),
  ]
}

fn gauge(name: Str, is_good: Bool, value: Str, limit: Str) -> Line {
  shown = if is_good { run("✓{value}", good) } else { run("✗{value}", bad) }
  [run("{name} ", faint), shown, run(limit, faint)]
}

pub fn key_help(keys: [(Text, Text)]) -> List<Line> {
  keys.map(((key, action)) => [run(key, strong), run(" {action}", faint)])
}

// Sets the items side by side, on as many rows as that takes.
pub fn flow(items: [Line], columns: Int) -> List<Line> {
  var rows = List<Line>()
  for item in items {
    if edit rows.last() is some(row) and tui.row_width(row) + tui.row_width(item) + 2 <= columns {
      row.push(run("  "))
      row.extend(item)
    } else {
      rows.push([run(" ")] + item)
    }
  }

  rows
}

pub fn draw_bar(edit frame: Frame, top: Int, rows: [Line]) {
  for place, row in rows {
    frame.put(0, top + place, " ".repeat(frame.columns), normal)
    frame.put_row(0, top + place, row)
  }
}

// Draws a box of text in the sky over the water, which leaves the quay and the barge in view.
pub fn draw_card(edit frame: Frame, paragraphs: [Line]) {
  widest = paragraphs.map(line => tui.row_width(line)).max() else return
  width = min(min(widest, max_card_width), frame.columns - 4)
  if width < 1 { return }

  var rows = List<Line>()
  for line in paragraphs {
    if line.is_empty() { rows.push([]) } else { rows.append(tui.wrap(line, width)) }
  }

  left = (frame.columns * 2 / 3 - width / 2).clamp(0, frame.columns - width - 4)
  top = max((frame.rows - rows.size - card_border_rows) / 5, 0)
  edge = "─".repeat(width + 2)
  frame.put(left, top, "╭{edge}╮", faint)
  for place, row in rows {
    frame.put(left, top + 1 + place, "│{" ".repeat(width + 2)}│", faint)
    frame.put_row(left + 2, top + 1 + place, row)
  }

  frame.put(left, top + 1 + rows.size, "╰{edge}╯", faint)
}
