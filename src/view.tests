// Windows of every size. main.tests has one that's resized during a lift.
import screen_io { ScreenIo }
import system { FakeStdin }
import ./fake_screen { FakeScreen }
import ./interrupts { Interrupts }
import ./keyboard { Keyboard }
import ./player { Player, down }

with Stdin = FakeStdin { input: [], stays_open: true },
  ScreenIo = FakeScreen {},
  Keyboard = keyboard.Inbox.new(),
  Interrupts = interrupts.Mailbox.new()

test "a screen of any size can be drawn" (columns: u8, rows: u8) {
  var player = Player.new(Int(columns), Int(rows) / 3)
  expect player.frame().columns == Int(columns)
}

test "a narrow window still has every instrument, and the reason for a failure" {
  var player = Player.new(40, 14)
  player.type_keys("\r")  // This puts away the briefing, which fills so small a window.
  for name in ["TIME", "SWING", "AIM", "HEIGHT", "DROP", "SIDE", "quit"] {
    expect player.screen().contains(name)
  }

  player.type_keys(down, times: 14)
  expect player.screen().contains("It hit the quay.")
}

test "a window of 40 by 12 or 40 by 10 still shows a pause, and why a crate was lost" {
  var player = Player.new(40, each(12, 10))
  player.type_keys("\rp")
  expect player.screen().contains("Paused") and player.screen().contains("Press p to go on.")
  player.type_keys("p")
  player.type_keys(down, times: 14)
  expect player.screen().contains("Crate lost") and player.screen().contains("It hit the quay.")
}
