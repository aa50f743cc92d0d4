// Gusts, and how the player is told of them.
import screen_io { ScreenIo }
import system { FakeStdin }
import extra/tui
import ./fake_screen { FakeScreen }
import ./fixtures { advance, squall }
import ./interrupts { Interrupts }
import ./jobs { jobs }
import ./keyboard { Keyboard }
import ./lift { Lift }
import ./panel
import ./player { Player }
import ./readback { cells_where, words }

with Stdin = FakeStdin { input: [], stays_open: true },
  ScreenIo = FakeScreen {},
  Keyboard = keyboard.Inbox.new(),
  Interrupts = interrupts.Mailbox.new()

test "a gust sets the crate swinging the way that it blows" {
  var lift = Lift.new(squall)
  advance(edit lift, 400)
  expect lift.crane.load().x == 4.5
  advance(edit lift, 250)
  expect lift.crane.load().x > 5.0
}

fn wind_shown(lift: Lift) -> Text { words(panel.status(lift).last_items(1))[0].trim() }

fn wind_after(ticks: Int) -> Text {
  var lift = Lift.new(squall)
  advance(edit lift, ticks)
  wind_shown(lift)
}

test "the player is warned of a gust, and of its direction" {
  expect wind_after(100) == "WIND calm"
  expect wind_after(300) == "WIND →→→ gust coming"
  expect wind_after(500) == "WIND →→→ GUST"
  expect wind_after(1400) == "WIND ←←← gust coming"
}

test "in every job, the wind blows only as shown, and after two seconds' warning" {
  var lift = Lift.new(jobs[each(0..jobs.size)]), shown = List<Text>()
  while lift.outcome is none {
    shown.push(wind_shown(lift))
    if lift.wind() != 0.0 {
      arrows = if lift.wind() > 0.0 { "→→→" } else { "←←←" }
      expect shown[lift.ticks] == "WIND {arrows} GUST"
      expect shown[lift.ticks - 200].contains(arrows)
    }

    lift.tick()
  }

  expect lift.outcome == :out_of_time
  expect shown.count(line => line.contains("GUST")) <= 300 * lift.job.gusts.size
}

// The column and row of each cell that has a streak of wind.
fn Player.streaks(edit self) -> List<(Int, Int)> {
  cells = cells_where(@frame(), cell => cell.style.color == tui.Color.rgb(0xc4, 0xd0, 0xdc))
  cells.map(cell => (cell.column, cell.row))
}

test "in Squall, the streaks in the sky go the way that WIND shows, and there are none in a calm" {
  (time, shown, way) = each((5500ms, "→→→ GUST", 1), (16500ms, "←←← GUST", -1), (19s, "calm", 0))
  var player = Player.new()
  player.type_keys("\x1b")
  player.type_keys("jjj\r\r", wait: time)
  expect player.screen().contains("Squall") and player.screen().contains("WIND {shown}")
  before = player.streaks()
  expect before.is_empty() == (way == 0)

  // They go four columns in this time, though some pass behind things.
  player.type_keys("", wait: 100ms)
  after = player.streaks()
  expect 4 * before.count(((column, row)) => after.has((column + 4 * way, row))) >= 3 * before.size
}
