// Turns a terminal's bytes into keys. Esc is a key, but its byte also begins an arrow, and comes
// before any key that has Alt held, so only what follows it can say which it was.
import extra/tui { Event, InputParser, Key, Mods }

// The keys that take the game off the screen. They always work, even in the middle of another key.
pub table Interrupt | byte: u8 | letter: Char {
  ctrl_c            | 3        | 'c'
  ctrl_z            | 26       | 'z'
}

pub type Keystroke = key(Key, Mods) | interrupt(Interrupt)

// The bytes of one key may come this far apart, as on a poor connection.
const max_byte_gap = 150ms

// The longest sequence that the parser waits for the end of.
const max_sequence_bytes = 4096

// `has_escape` is true while the last key was an Esc, which may yet turn out to be Alt.
pub type Decoder { parser: InputParser, has_escape: Bool = false, decoded: List<Keystroke> = [] }

pub fn Decoder.new() -> Decoder { Decoder { parser: InputParser.new(max_sequence_bytes) } }

// How long to wait for the rest of a key before calling `give_up`, or none if no key is unfinished.
// It's just past the limit, so that a byte that comes right on the limit is in time.
pub fn Decoder.timeout(self) -> Duration? {
  if @has_escape or @parser.is_waiting() { max_byte_gap + 1ms } else { none }
}

// Returns the keys that these bytes finish.
pub fn Decoder.read(edit self, bytes: [u8]) -> List<Keystroke> {
  for at, byte in bytes {
    if Interrupt.all.any(interrupt => interrupt.byte == byte) {
      @make_way(is_alone: bytes.size == 1)
    }

    @parser.push([byte])

    // The parser would take Alt-] and the keys after it for a terminal's reply, which has a number.
    if byte == ']' and not (bytes.get(at + 1) is some('0'..='9')) { @cut_short() }
  }

  @decode()
  replace(edit @decoded, [])
}

// Returns the keys that were waiting for more bytes, now that none have come.
pub fn Decoder.give_up(edit self) -> List<Keystroke> {
  @cut_short()
  if @has_escape { @decoded.push(:key(:escape, :plain)) }
  @has_escape = false
  replace(edit @decoded, [])
}

// Keeps the parser from taking an interrupt's byte for part of another key. One that comes alone
// was typed, so it's not part of a paste either, whose end may have been lost.
fn Decoder.make_way(edit self, is_alone: Bool) {
  @cut_short()
  if is_alone { @parser = InputParser.new(max_sequence_bytes) }
}

// Takes the bytes of any unfinished key as they are.
fn Decoder.cut_short(edit self) {
  @parser.flush()
  @decode()
}

fn Decoder.decode(edit self) {
  while @parser.next_without_alt() is some(event) {
    follows_escape = replace(edit @has_escape, event is :key(:escape, :plain))
    keystroke = keystroke_for(event) else continue
    counts = match keystroke {
      :interrupt(_) => true
      :key(:escape, :plain) => follows_escape  // The Esc before this one wasn't Alt after all.
      :key(_, _) => not follows_escape
    }

    if counts { @decoded.push(keystroke) }
  }
}

// Pasted text, a terminal's reply and the like aren't keys.
fn keystroke_for(event: Event) -> Keystroke? {
  :key(key, mods) = event else return none
  interrupt = Interrupt.all.first_where(each => mods is :ctrl and key == :char(each.letter))
  if interrupt is some(found) { :interrupt(found) } else { :key(key, mods) }
}
