// Which bytes make which keys: Esc, Alt, and keys that come in pieces.
import screen_io { ScreenIo }
import sockets { FakeSignals }
import system { FakeEnv, FakeLog, FakeStdin, FakeStdout }
import unix { FakeTerminal }
import ./fake_screen { FakeScreen }
import ./interrupts { Interrupts }
import ./keyboard { Keyboard, keys_heard }
import ./main { last_screen, run_program }
import ./player { Player, right }
import ./view { frame_time }

with Env = FakeEnv.new(),
  Log = FakeLog.new(),
  Signals = FakeSignals.new(),
  Stdin = FakeStdin { input: [], stays_open: true },
  Stdout, Console = FakeStdout.new(),
  Terminal = FakeTerminal.new(),
  ScreenIo = FakeScreen {},
  Keyboard = keyboard.Inbox.new(),
  Interrupts = interrupts.Mailbox.new()

// ## Keys whose bytes come apart

table Sample | sent: Str   | key: tui.Key | mods: tui.Mods {
  letter     | "y"         | :char('y')   | :plain
  bracket    | "]"         | :char(']')   | :plain
  accented   | "é"         | :char('é')   | :plain
  enter      | "\r"        | :enter       | :plain
  escape     | "\x1b"      | :escape      | :plain
  arrow      | "\x1b[C"    | :right       | :plain
  ss3_arrow  | "\x1bOA"    | :up          | :plain
  shifted    | "\x1b[1;2D" | :left        | :shift
}

// The longest gap is drawn often, since it's at the end of the range.
type Milliseconds = Int where 0 <= it <= 150

data Press { sample: Sample, has_alt: Bool, gaps: [Milliseconds; 7] }

test "every key is heard once and in order, with up to 0.15 s between bytes" (
  presses: List<Press>,
) {
  var time = 0s, expected = List<Keystroke>()
  for press in presses {
    // Alt-Esc is the same bytes as Esc twice.
    is_escape = press.sample is :escape
    count = if not press.has_alt { 1 } else if is_escape { 2 } else { 0 }
    expected.grow_by(count, :key(press.sample.key, press.sample.mods))

    sent = if press.has_alt { "\x1b{press.sample.sent}" } else { "{press.sample.sent}" }
    for at, byte in sent.bytes {
      time += 1ms * press.gaps[at]
      Stdin.after(time, [byte])
    }

    // Any sooner, the next key would have Alt.
    if is_escape { time += 152ms }
  }

  expect keys_heard(time + 1ms) == expected
}

test "an arrow whose two parts come 0.10 s apart is one nudge" {
  cut = each(1, 2)
  var player = Player.new()
  player.type_keys("\r")
  Stdin.after(100ms, right[cut..])
  player.type_keys(right[..cut], wait: 2s)
  expect player.app.phase is :running and player.app.lift.crane.pivot().x == 10.0
}

// ## Esc

test "Esc is a key of its own, unless the rest of an arrow follows it" {
  run_as_written()

  // The height is rounded up, here from a hair over 4.15.
  (rest, shown) = each(("", "DOCKSIDE CRANE"), ("[B", "HEIGHT  4.16 m"))
  Stdin.after(1s, "\r")
  Stdin.after(3s, "\x1b")
  if not rest.is_empty() { Stdin.after(3010ms, rest) }
  Stdin.after(6s, "q")
  expect run_program() == 0 and last_screen().contains(shown)
}

test "Esc shows the list within 0.3 s, whether it's pressed once or twice, or is still held" {
  (repeats, gap) = each((0, 0ms), (1, 50ms), (30, 33ms))
  var player = Player.new()
  player.type_keys("\r")
  for repeat in 1..=repeats { Stdin.after(gap * repeat, "\x1b") }
  player.type_keys("\x1b", wait: 300ms - frame_time)
  expect player.screen().contains("DOCKSIDE CRANE")
}

// ## Alt

test "keys with Alt leave a lift running on the same clock" {
  var player = Player.new()
  player.type_keys("\r")
  for key in ["b", "l", "r", "q", "\r", "\x7f", right, "[1;3C"] { player.type_keys("\x1b{key}") }
  expect player.app.phase is :running and not player.session.has_quit()
  expect player.screen().contains("TIME 70.5  SWING  0.0 m") and player.screen().contains("11.00 m")
}

test "Alt-y neither asks a question nor answers one" {
  var player = Player.new()
  player.load_one_of_three()
  player.type_keys("\r\r")
  player.type_keys("\x1by")
  expect player.app.phase is :running and player.screen().contains("CRATE 2/3")
  player.type_keys("\x1b")
  player.type_keys("\x1by")
  expect player.screen().contains("Leave this job?")
  player.type_keys("y")
  expect player.screen().contains("DOCKSIDE CRANE")
}

// Plays Three High's first crate, and goes on to each stage of the game in turn.
fn at_each_stage() -> Player {
  var player = Player.new(80, 3)
  player.load_one_of_three()

  // The landing's card, the next crate, its swing, a pause, two questions, a briefing and the list.
  stage: List<Text> = each([], ["\r"], ["\rl"], ["\rlp"], ["\rlr"], ["\x1b"], ["ry"], ["\x1b", "y"])
  for keys in stage { player.type_keys(keys) }
  player
}

// What a terminal sends for each key but Esc, Ctrl-C and Ctrl-Z.
fn ordinary_keys() -> List<Text> {
  var keys: List<Text> = ["é", "\x1bOP", "\x1bOM", "\x1b[3~", "\x1b[E"]
  for arrow in ["A", "B", "C", "D"] {
    for prefix in ["[", "O", "[1;2"] { keys.push("\x1b{prefix}{arrow}") }
  }

  for code in 0..128 {
    if code is not 3 | 26 | 27 { keys.push("{Char(u8(code))}") }
  }

  keys
}

test "at every stage, any key with Alt is the same as no key" {
  var player = at_each_stage(), untouched = copy player.app
  for key in ordinary_keys() {
    player.type_keys("\x1b{key}", wait: 200ms)
    untouched.catch_up(player.app.clock)
    expect player.app == untouched and not player.session.has_quit()
  }
}

// Alt-[ and Alt-Shift-O are left out, since each is also the start of an arrow.
test "a key that comes right after one with Alt isn't lost" {
  for code in 32..=127 {
    if code is '[' | 'O' { continue }
    for key in "hjklzxprqyn HJKLZXPRQYN".bytes {
      var decoder = Decoder.new()
      expect decoder.read([0x1b, u8(code), key]) == [:key(:char(Char(key)), :plain)]
    }
  }
}

// ## Input that isn't keys

test "what's pasted isn't keys, but a paste that never ends can't shut out Ctrl-C" {
  Stdin.input.extend("\x1b[200~ry]q\x03\x1a\x1b[201~l\x1b[200~ry")
  Stdin.after(1s, "\x03")
  expect keys_heard(2s) == [:key(:char('l'), :plain), :interrupt(:ctrl_c)]
}

test "a terminal's reply isn't keys, though it begins as Alt-] does" {
  Stdin.input.extend("\x1b]11;rgb:0000/0000/0000\x07h\x1b]l")
  expect keys_heard(1ms) == [:key(:char('h'), :plain), :key(:char('l'), :plain)]
}
