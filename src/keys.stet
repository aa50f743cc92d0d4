// Turns a terminal's bytes into keys. Esc is a key, but its byte also begins an arrow, and comes
// before any key that has Alt held, so only what follows it can say which it was.
import extra/tui { Event, InputParser }

// The longest sequence that the parser waits for the end of.
const max_sequence_bytes = 4096

// `has_escape` is true while the last key was an Esc, which may yet turn out to be Alt.
pub type Decoder { parser: InputParser, has_escape: Bool = false, decoded: List<Event> = [] }

pub fn Decoder.new() -> Decoder { Decoder { parser: InputParser.new(max_sequence_bytes) } }

// How long to wait for the rest of a key before calling `give_up`, or none if no key is unfinished.
pub fn Decoder.timeout(self) -> Duration? { @parser.next_timeout() }

// Returns the keys that these bytes finish.
pub fn Decoder.read(edit self, bytes: [u8]) -> List<Event> {
  @parser.push(bytes)
  @decode()
  replace(edit @decoded, [])
}

// Returns the keys that were waiting for more bytes, now that none have come.
pub fn Decoder.give_up(edit self) -> List<Event> {
  @parser.flush()
  @decode()
  if @has_escape { @decoded.push(:key(:escape, :plain)) }
  @has_escape = false
  replace(edit @decoded, [])
}

fn Decoder.decode(edit self) {
  while @parser.next_without_alt() is some(event) {
    counts = match event {
      :key(:char('c' | 'z'), :ctrl) => true
      :key(:escape, :plain) => @has_escape  // The Esc before this one wasn't Alt after all.
      else => not @has_escape
    }

    @has_escape = event is :key(:escape, :plain)
    if counts { @decoded.push(event) }
  }
}
