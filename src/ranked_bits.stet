// A bit vector that counts the ones up to any position in constant time.
import ./units { Length }

const word_bits = 32

// A word is kept beside the count of the ones before it, so that a rank reads just eight bytes.
type Block { word: u32, ones_before: u32 }

pub type RankedBits { blocks: List<Block> }

// The number of words that hold the positions from 0 to `last`.
pub fn words_needed(last: Length) -> Size { last / word_bits + 1 }

// Position 0 is the lowest bit of the first word.
pub fn RankedBits.from_words(words: [u32]) -> RankedBits {
  var blocks = List<Block>(), ones = 0
  for word in words {
    blocks.push(Block { word, ones_before: u32(ones) })
    ones += word.count_ones()
  }

  RankedBits { blocks }
}

pub fn RankedBits.from_flags(flags: [Bool]) -> RankedBits {
  var words = List.filled(flags.size.ceil_div(word_bits), u32(0))
  for position, is_set in flags {
    words[position / word_bits] |= u32(is_set) << (position % word_bits)
  }

  RankedBits.from_words(words)
}

pub fn RankedBits.words(self) -> List<u32> { @blocks.map(block => block.word) }

// Counts the ones at or before the position.
pub inline fn RankedBits.rank(self, position: Size) -> Size {
  block = @blocks[position / word_bits]
  through_position = block.word <<% (word_bits - 1 - position % word_bits)
  Int(block.ones_before) + through_position.count_ones()
}

// The positions of the ones, in order.
pub fn RankedBits.ones(self) -> List<Length> {
  var positions = List<Length>()
  for index, block in @blocks {
    var rest = block.word
    while rest != 0 {
      positions.push(index * word_bits + rest.trailing_zeros())
      rest &= rest - 1
    }
  }

  positions
}
