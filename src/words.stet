// Scraps of ASCII text that fit in a register, and are written with a single store.
import ./units

// Up to eight characters, the first in the lowest byte. The rest are spaces, so writing a word over
// spaces changes only its own characters.
pub data Word { bytes: u64, size: Size }

const blank = u64(0x2020_2020_2020_2020)

pub fn Word.new(text: [u8]) -> Word {
  require text.size <= 8

  var bytes = blank
  for byte in reverse text { bytes = (bytes <<% 8) | u64(byte) }
  Word { bytes, size: text.size }
}

// Returns where the word ends. There have to be eight bytes from `at`.
pub inline fn Word.put(self, edit out: [u8], at: Size) -> Size {
  out.store_le64(at, @bytes)
  at + @size
}

const small_numbers = 10_000

// A word in half the space, with its size in the high half.
const number_words: [u64; small_numbers] = small_number_words()

fn small_number_words() -> [u64; small_numbers] {
  var words = [u64(0); small_numbers]
  for n in 0..small_numbers {
    word = Word("{n}")
    words[n] = (word.bytes & 0xffff_ffff) | (u64(word.size) << 32)
  }

  words
}

// The number can have up to eight digits.
pub inline fn number(n: Size) -> Word {
  if n >= small_numbers { return Word("{n}") }
  entry = number_words[n]
  Word { bytes: (entry & 0xffff_ffff) | (blank <<% 32), size: Int(entry >> 32) & 7 }
}

pub inline fn number_size(n: Size) -> Size {
  if n < small_numbers { number(n).size } else { "{n}".size }
}

pub inline fn put_number_ending_at(edit out: [u8], end: Size, n: Size) {
  if n < small_numbers {
    _ = number(n).put(edit out, end - number(n).size)
  } else {
    out[end - number_size(n)..end].copy_from("{n}")
  }
}

// In millimetres, as `units.length_text` gives it.
pub inline fn length(tenths: units.Length) -> Word {
  whole = number(tenths / 10)
  tenth = u64(tenths % 10)

  // The point and the digit take the place of two spaces.
  change = if tenth == 0 { u64(0) } else { u64('.' ^ ' ') | ((u64('0' ^ ' ') | tenth) << 8) }
  Word {
    bytes: whole.bytes ^ (change <<% ((8 * whole.size) & 63)),
    size: whole.size + 2 * Int(tenth != 0),
  }
}

// As `units.money_text` gives it.
pub inline fn put_money(edit out: [u8], at: Size, cents: Size) -> Size {
  if cents >= 100 * small_numbers {
    text = units.money_text(cents)
    out[at..at + text.size].copy_from(text)
    return at + text.size
  }

  // The 1 of the hundred becomes the point.
  fraction = Word { bytes: number(100 + cents % 100).bytes ^ u64('1' ^ '.'), size: 3 }
  fraction.put(edit out, number(cents / 100).put(edit out, at))
}

pub inline fn money_size(cents: Size) -> Size {
  if cents < 100 * small_numbers {
    number(cents / 100).size + 3
  } else {
    units.money_text(cents).size
  }
}
