// How a word's own count of ones relates to the count over the whole vector.
part of ranked_bits

proof fn count_in_word(words: [u32], index: Int, last: Int) {
  require 0 <= index < words.size, 0 <= last < word_bits
  claim ones_below(words, index * word_bits + last + 1)
    == ones_below(words, index * word_bits) + (words[index] <<% (word_bits - 1 - last)).count_ones()
  decreases last

  one_more_bit(words[index], last)
  if last > 0 { count_in_word(words, index, last - 1) }
}

proof fn one_more_bit(word: u32, last: Int) {
  require 0 <= last < word_bits
  claim (word <<% (word_bits - 1 - last)).count_ones()
      == Int(has_bit32(word, last))
        + if last == 0 { 0 } else { (word <<% (word_bits - last)).count_ones() } by {
    cases last
  }
}

pub proof fn lowest_one(word: u32) {
  require word != 0
  claim word.trailing_zeros() < word_bits and has_bit32(word, word.trailing_zeros())
  claim every k in 0..word_bits {
    if has_bit32(word, k) { k >= word.trailing_zeros() }
  }

  claim every k in 0..word_bits {
    has_bit32(word & (word - 1), k) == (has_bit32(word, k) and k != word.trailing_zeros())
  }
}

pub proof fn count_over_zeros(words: [u32], start: Int, end: Int) {
  require start <= end, every position in start..end { not is_one(words, position) }
  claim ones_below(words, end) == ones_below(words, start)
}

pub proof fn counts_grow(words: [u32]) {
  claim every end in 0..=words.size * word_bits {
    every start in 0..end {
      ones_below(words, start) + Int(is_one(words, start)) <= ones_below(words, end)
    }
  }
}

pub proof fn count_of_words(words: [u32], count: Int) {
  require 0 <= count <= words.size
  claim ones_below(words, count * word_bits) == words[..count].sum(word => word.count_ones())
  decreases count

  if count > 0 {
    count_of_words(words, count - 1)
    count_in_word(words, count - 1, word_bits - 1)
  }
}
