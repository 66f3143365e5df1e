// Reads standard input as it arrives, in batches of whole lines.
import io

// About two hundred offcuts, whose plans usually fit in a core's own cache.
const batch_bytes = 2048

const byte_order_mark = "\u{feff}"

// `taken` bytes of the buffer have been handed out.
pub type Input {
  buffer: List<u8> = [],
  taken: Size = 0,
  has_begun: Bool = false,
  has_ended: Bool = false,
}

pub fn Input.new() -> Input { Input {} }

// Returns the next whole lines. It never waits once it has one, since a worker may be waiting too.
pub fn Input.next_batch(edit self) -> List<u8>? {
  if not @buffer[@taken..].has('\n') { @read_line() }
  rest = @buffer[@taken..]
  if rest.is_empty() { return none }

  last = rest.first_items(batch_bytes).find_last('\n') else rest.find('\n') else (rest.size - 1)
  batch = rest[..last + 1].list()
  @taken += batch.size
  batch
}

// Reads on until a line or the input ends.
fn Input.read_line(edit self) {
  @buffer.remove_range(0, @taken)
  @taken = 0
  while not @has_ended {
    chunk = io.read_stdin_chunk()
    @has_ended = chunk is none
    if chunk is some(bytes) {
      @buffer.extend(bytes)
      if bytes.has('\n') { break }
    }
  }

  if not @has_begun and @buffer.starts_with(byte_order_mark) { @taken = byte_order_mark.size }
  @has_begun = true
}
