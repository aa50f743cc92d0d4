import screen_io { ScreenIo }
import system { FakeStdin }
import ./fake_screen { FakeScreen }
import ./fixtures { three_high }
import ./interrupts { Interrupts }
import ./keyboard { Keyboard }
import ./player { Player, down, right }
import ./readback { cells_where }

with Stdin = FakeStdin { input: [], stays_open: true },
  ScreenIo = FakeScreen {},
  Keyboard = keyboard.Inbox.new(),
  Interrupts = interrupts.Mailbox.new()

test "a failure says what went wrong, and r starts again" {
  var player = Player.new()
  player.type_keys(down, times: 14)
  expect player.screen().contains("It hit the quay.")
  player.type_keys("r")
  expect not player.screen().contains("It hit the quay.")
}

test "a screen of any size can be drawn" (columns: u8, rows: u8) {
  var player = Player.new(Int(columns), Int(rows) / 3)
  expect player.frame().columns == Int(columns)
}

test "the instruments show what the judge would see" {
  var player = Player.new()
  expect player.screen().contains("First Light  TIME 75.0  SWING  0.0 m")
  expect player.screen()
    .contains("AIM ✗11.00 m →  HEIGHT  4.50 m  DROP ✓ 0.00/1.00 m/s  SIDE ✓ 0.00/0.50 m/s")
  player.type_keys(down, times: 20, wait: 50ms)
  expect player.screen().contains("TIME 74.0") and player.screen().contains("DROP ✗")
}

test "a swing fails SIDE and not DROP, and a fast descent fails DROP and not SIDE" {
  (keys, times, wait, drop, side) = each((right, 1, 1500ms, "✓", "✗"), (down, 20, 50ms, "✗", "✓"))
  var player = Player.new()
  player.type_keys(keys, times, wait)
  expect player.screen().contains("DROP {drop}") and player.screen().contains("SIDE {side}")
}

test "a narrow window still has every instrument, and the reason for a failure" {
  var player = Player.new(40, 14)
  player.type_keys("\r")  // This puts away the briefing, which fills so small a window.
  for name in ["TIME", "SWING", "AIM", "HEIGHT", "DROP", "SIDE", "quit"] {
    expect player.screen().contains(name)
  }

  player.type_keys(down, times: 14)
  expect player.screen().contains("It hit the quay.")
}

test "a card briefs the player until the first move, and another shows a pause" {
  var player = Player.new()
  expect player.screen().contains("The clock starts with your first move.")
  player.type_keys(right)
  expect not player.screen().contains("╭")
  player.type_keys("p")
  expect player.screen().contains("Paused")
}

test "a good landing shows its score" {
  var player = Player.new()
  player.land_first_crate()
  expect player.screen().contains("Safely aboard!") and player.screen().contains("★★☆ 749 points")
}

test "Three High's briefing gives the limit on lean, and all of it shows at 80 by 24" {
  var player = Player.new(80, 24)
  player.type_keys("\x1b")
  player.type_keys("kk\r")
  screen = player.screen()
  shown = screen.lines().filter_map(line => line.split_text("│").get(1)?.trim()).join(" ")
  expect shown.starts_with("Three High {three_high.brief}") and shown.ends_with("your first move.")
  for part in ["0.60 m", "╰", "TIME 130.0", "AIM ", "SIDE "] { expect screen.contains(part) }
}

// The column and row of each cell that has a streak of wind.
fn Player.streaks(edit self) -> List<(Int, Int)> {
  cells = cells_where(@frame(), cell => cell.style.color == tui.Color.rgb(0xc4, 0xd0, 0xdc))
  cells.map(cell => (cell.column, cell.row))
}

test "in Squall, the streaks in the sky go the way that WIND shows, and there are none in a calm" {
  (time, shown, way) = each((5500ms, "→→→ GUST", 1), (16500ms, "←←← GUST", -1), (19s, "calm", 0))
  var player = Player.new()
  player.type_keys("\x1b")
  player.type_keys("jjj\r\r", wait: time)
  expect player.screen().contains("Squall") and player.screen().contains("WIND {shown}")
  before = player.streaks()
  expect before.is_empty() == (way == 0)

  // They go four columns in this time, though some pass behind things.
  player.type_keys("", wait: 100ms)
  after = player.streaks()
  expect 4 * before.count(((column, row)) => after.has((column + 4 * way, row))) >= 3 * before.size
}

test "a window of 40 by 12 or 40 by 10 still shows a pause, and why a crate was lost" {
  var player = Player.new(40, each(12, 10))
  player.type_keys("\rp")
  expect player.screen().contains("Paused") and player.screen().contains("Press p to go on.")
  player.type_keys("p")
  player.type_keys(down, times: 14)
  expect player.screen().contains("Crate lost") and player.screen().contains("It hit the quay.")
}
