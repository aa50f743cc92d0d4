// Turns a terminal's bytes into keys. Esc is a key, but its byte also begins an arrow, and comes
// before any key that has Alt held, so only what follows it can say which it was.
import extra/tui { Event, InputParser }

pub const ctrl_c: u8 = 3
pub const ctrl_z: u8 = 26

// The bytes of one key may come this far apart, as on a poor connection.
const max_byte_gap = 150ms

// The longest sequence that the parser waits for the end of.
const max_sequence_bytes = 4096

// `has_escape` is true while the last key was an Esc, which may yet turn out to be Alt.
pub type Decoder { parser: InputParser, has_escape: Bool = false, decoded: List<Event> = [] }

pub fn Decoder.new() -> Decoder { Decoder { parser: InputParser.new(max_sequence_bytes) } }

// How long to wait for the rest of a key before calling `give_up`, or none if no key is unfinished.
// It's just past the limit, so that a byte that comes right on the limit is in time.
pub fn Decoder.timeout(self) -> Duration? {
  if @has_escape or @parser.is_waiting() { max_byte_gap + 1ms } else { none }
}

// Returns the keys that these bytes finish.
pub fn Decoder.read(edit self, bytes: [u8]) -> List<Event> {
  for at, byte in bytes {
    // These are never part of another key. One that comes by itself was typed, so it's not part of
    // a paste either, whose end may have been lost.
    if byte == ctrl_c or byte == ctrl_z {
      @cut_short()
      if bytes.size == 1 { @parser = InputParser.new(max_sequence_bytes) }
    }

    @parser.push([byte])

    // The parser would take Alt-] and the keys after it for a terminal's reply, which has a number.
    if byte == ']' and not (bytes.get(at + 1) is some('0'..='9')) { @cut_short() }
  }

  @decode()
  replace(edit @decoded, [])
}

// Returns the keys that were waiting for more bytes, now that none have come.
pub fn Decoder.give_up(edit self) -> List<Event> {
  @cut_short()
  if @has_escape { @decoded.push(:key(:escape, :plain)) }
  @has_escape = false
  replace(edit @decoded, [])
}

// Takes the bytes of any unfinished key as they are.
fn Decoder.cut_short(edit self) {
  @parser.flush()
  @decode()
}

fn Decoder.decode(edit self) {
  while @parser.next_without_alt() is some(event) {
    counts = match event {
      :key(:char('c' | 'z'), :ctrl) => true
      :key(:escape, :plain) => @has_escape  // The Esc before this one wasn't Alt after all.
      else => not @has_escape
    }

    @has_escape = event is :key(:escape, :plain)
    if counts { @decoded.push(event) }
  }
}
