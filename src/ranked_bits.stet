// A bit vector that counts the ones up to any position in constant time.
part proofs/ranked_bits

import ./units { Length }

const word_bits = 32

// A word is kept beside the count of the ones before it, so that a rank reads just eight bytes.
type Block { word: u32, ones_before: u32 }

pub type RankedBits { blocks: List<Block> }
  claim every index, block in @blocks {
    block.ones_before == ones_below(words_in(@blocks), index * word_bits)
  }

spec fn words_in(blocks: [Block]) -> [u32] { blocks.map(block => block.word) }

// The bits themselves.
pub spec fn RankedBits.plain(self) -> [u32] { words_in(@blocks) }

// Position 0 is the lowest bit of the first word.
pub spec fn is_one(words: [u32], position: Int) -> Bool {
  0 <= position < words.size * word_bits
    and has_bit32(words[position / word_bits], position % word_bits)
}

pub spec fn ones_below(words: [u32], end: Int) -> Int {
  claim 0 <= result <= max(end, 0)

  if end <= 0 { 0 } else { ones_below(words, end - 1) + Int(is_one(words, end - 1)) }
}

// The number of words that hold the positions from 0 to `last`.
pub fn words_needed(last: Length) -> Size { last / word_bits + 1 }

pub fn RankedBits.from_words(words: [u32]) -> RankedBits {
  claim result.plain() == words

  var blocks = List<Block>(), ones = 0
  for index, word in words {
    invariant blocks.size == index and ones == ones_below(words, index * word_bits)
    invariant every i, block in blocks {
      block.word == words[i] and block.ones_before == ones_below(words, i * word_bits)
    }

    blocks.push(Block { word, ones_before: u32(ones) })
    proof count_in_word(words, index, word_bits - 1)
    ones += word.count_ones()
  }

  RankedBits { blocks }
}

pub fn RankedBits.from_flags(flags: [Bool]) -> RankedBits {
  claim result.plain().size == flags.size.ceil_div(word_bits)
  claim every position: Int {
    is_one(result.plain(), position) == (0 <= position < flags.size and flags[position])
  }

  var words = List.filled(flags.size.ceil_div(word_bits), u32(0))
  for position, is_set in flags {
    invariant every p in 0..words.size * word_bits {
      is_one(words, p) == (p < position and flags[p])
    }

    words[position / word_bits] |= u32(is_set) << (position % word_bits)
  }

  RankedBits.from_words(words)
}

pub fn RankedBits.words(self) -> List<u32> {
  claim result == @plain()

  @blocks.map(block => block.word)
}

// Counts the ones at or before the position.
pub inline fn RankedBits.rank(self, position: Size) -> Size {
  claim position < @plain().size * word_bits and result == ones_below(@plain(), position + 1)

  block = @blocks[position / word_bits]
  through_position = block.word <<% (word_bits - 1 - position % word_bits)
  proof count_in_word(@plain(), position / word_bits, position % word_bits)
  Int(block.ones_before) + through_position.count_ones()
}

// The positions of the ones, in order.
pub fn RankedBits.ones(self) -> List<Length> {
  claim lists_ones(result, @plain(), @plain().size * word_bits)

  var positions = List<Length>()
  for index, block in @blocks {
    var rest = block.word
    spec var done = 0
    while rest != 0 {
      invariant 0 <= done <= word_bits and lists_ones(positions, @plain(), index * word_bits + done)
      invariant every k in 0..word_bits {
        has_bit32(rest, k) == (k >= done and has_bit32(block.word, k))
      }

      spec lowest = rest.trailing_zeros()
      proof lowest_one(rest)
      proof count_over_zeros(@plain(), index * word_bits + done, index * word_bits + lowest)
      positions.push(index * word_bits + rest.trailing_zeros())
      rest &= rest - 1
      spec done = lowest + 1
    }

    proof count_over_zeros(@plain(), index * word_bits + done, (index + 1) * word_bits)
  }

  positions
}

// Whether these are the positions of the ones below `end`, in order.
pub spec fn lists_ones(positions: [Length], words: [u32], end: Int) -> Bool {
  positions.size == ones_below(words, end) and every index, position in positions {
    is_one(words, position) and ones_below(words, position) == index
  }
}
