import sim
import system { FakeStdin }
import ./fake_screen { FakeScreen }
import ./keys { Interrupt }

with Stdin = FakeStdin { input: [], stays_open: true },
  ScreenIo = FakeScreen {},
  Keyboard = Inbox.new(),
  Interrupts = interrupts.Mailbox.new()

// Listens for this long, and returns the keys that were heard. What the game has no use for is left
// out, which is a key that has Alt in its own sequence.
fn keys_heard(length: Duration) -> List<Keystroke> {
  sim.set_max_delay(0s)
  tasks.limit_waits(length, listen)
  (arrivals, _) = Keyboard.take_arrivals()
  keystrokes = arrivals.filter_map(arrival => arrival.keystroke)
  keystrokes.filter(keystroke => keystroke is :key(_, :plain | :shift | :ctrl) | :interrupt(_))
}

table Sample | sent: Str   | key: tui.Key | mods: tui.Mods {
  letter     | "y"         | :char('y')   | :plain
  bracket    | "]"         | :char(']')   | :plain
  accented   | "é"         | :char('é')   | :plain
  enter      | "\r"        | :enter       | :plain
  escape     | "\x1b"      | :escape      | :plain
  arrow      | "\x1b[C"    | :right       | :plain
  ss3_arrow  | "\x1bOA"    | :up          | :plain
  shifted    | "\x1b[1;2D" | :left        | :shift
}

// The longest gap is drawn often, since it's at the end of the range.
type Milliseconds = Int where 0 <= it <= 150
data Press { sample: Sample, has_alt: Bool, gaps: [Milliseconds; 7] }

test "every key is heard once and in order, with up to 0.15 s between bytes" (
  presses: List<Press>,
) {
  var time = 0s, expected = List<Keystroke>()
  for press in presses {
    // Alt-Esc is the same bytes as Esc twice.
    is_escape = press.sample is :escape
    count = if not press.has_alt { 1 } else if is_escape { 2 } else { 0 }
    expected.grow_by(count, :key(press.sample.key, press.sample.mods))

    sent = if press.has_alt { "\x1b{press.sample.sent}" } else { "{press.sample.sent}" }
    for at, byte in sent.bytes {
      time += 1ms * press.gaps[at]
      Stdin.after(time, [byte])
    }

    // Any sooner, the next key would have Alt.
    if is_escape { time += 152ms }
  }

  expect keys_heard(time + 1ms) == expected
}

// The bytes that begin or continue a terminal's longer sequences.
table Fragment | sent: Str {
  escape       | "\x1b"
  csi          | "\x1b["
  ss3          | "\x1bO"
  osc          | "\x1b]1"
  dcs          | "\x1bP1"
  mouse        | "\x1b[M"
  linux_key    | "\x1b[["
  number       | "1;"
}

test "Ctrl-C and Ctrl-Z work at once, whatever key is unfinished" (
  before: List<Fragment>,
  gap: u8,
) {
  (byte, interrupt): (u8, Interrupt) = each((3, :ctrl_c), (26, :ctrl_z))
  for fragment in before { Stdin.input.extend(fragment.sent) }
  Stdin.after(1ms * Int(gap), [byte])
  expect keys_heard(1ms * Int(gap) + 1ms).last() == Keystroke.interrupt(interrupt)
  with ScreenIo = interrupts.Relay {} { expect ScreenIo.read(max_read_bytes) == :bytes([byte]) }
}

test "what's pasted isn't keys, but a paste that never ends can't shut out Ctrl-C" {
  Stdin.input.extend("\x1b[200~ry]q\x03\x1a\x1b[201~l\x1b[200~ry")
  Stdin.after(1s, "\x03")
  expect keys_heard(2s) == [:key(:char('l'), :plain), :interrupt(:ctrl_c)]
}

test "a terminal's reply isn't keys, though it begins as Alt-] does" {
  Stdin.input.extend("\x1b]11;rgb:0000/0000/0000\x07h\x1b]l")
  expect keys_heard(1ms) == [:key(:char('h'), :plain), :key(:char('l'), :plain)]
}
