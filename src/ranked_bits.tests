fn expect_plain_answers(flags: [Bool]) {
  bits = RankedBits.from_flags(flags)
  var ones = List<Length>()
  for position, is_set in flags {
    if is_set { ones.push(position) }
    expect bits.rank(position) == ones.size
  }

  expect bits.ones() == ones
}

test "ranks and positions match a plain count" (words: List<u32>) {
  flags = List.filled_by(words.size * 32, i => (words[i / 32] >> (i % 32)) & 1 == 1)
  expect_plain_answers(flags)
  expect RankedBits.from_flags(flags).words() == words
}

test "empty, full and sparse vectors that end near the edge of a word" {
  size = each(1, 31, 32, 33, 64, 65, 1000)
  flags =
    each(List.filled(size, false), List.filled(size, true), List.filled_by(size, i => i % 31 == 0))

  expect_plain_answers(flags)
  expect RankedBits.from_flags(flags).words().size == words_needed(size - 1)
}
