// Why the bits that a writer has put out, or is holding, are always the numbers that it was given.
part of packed

// Whether the bytes and then the pending bits are just these numbers.
spec fn has_written(
  bytes: [u8],
  pending: u64,
  pending_bits: Int,
  width: Width,
  numbers: [u32],
) -> Bool {
  is_clean_word(pending, pending_bits)
    and 8 * bytes.size + pending_bits == numbers.size * width
    and every index, number in numbers {
      written_number(bytes, bytes.size, pending, index * width, width) == number
    }
}

proof fn one_more_number(
  bytes: [u8],
  pending: u64,
  pending_bits: Int,
  width: Width,
  numbers: [u32],
  number: u32,
) {
  require has_written(bytes, pending, pending_bits, width, numbers),
    pending_bits < 32,
    number < 1 << width
  claim has_written(
    bytes,
    pending | (u64(number) <<% pending_bits),
    pending_bits + width,
    width,
    numbers + [number],
  )

  after = pending | (u64(number) <<% pending_bits)
  prove after == low_bits.word_with_bits(pending, pending_bits, number, width)
  low_bits.append_keeps_bits(bytes, bytes.size, pending, pending_bits, number, width)
  prove number % pow2(width) == number
  prove every index, earlier in numbers {
    written_number(bytes, bytes.size, after, index * width, width) == earlier
  } by {
    low_bits.matching_bits_give_same_number(
      bytes,
      bytes.size,
      after,
      bytes,
      bytes.size,
      pending,
      numbers.size * width,
      index * width,
      width,
    )
  }
}

proof fn four_bytes_move(
  before: [u8],
  after: [u8],
  pending: u64,
  pending_bits: Int,
  width: Width,
  numbers: [u32],
) {
  require has_written(before, pending, pending_bits, width, numbers), pending_bits >= 32
  require after.size == before.size + 4, after[..before.size] == before
  require every k in 0..4 { after[before.size + k] == byte_of(pending, k) }
  claim has_written(after, pending >> 32, pending_bits - 32, width, numbers)

  low_bits.flush_keeps_bits(after, before, before.size, pending, pending_bits, 4)
  prove every index, number in numbers {
    written_number(after, after.size, pending >> 32, index * width, width) == number
  } by {
    low_bits.matching_bits_give_same_number(
      after,
      after.size,
      pending >> 32,
      before,
      before.size,
      pending,
      8 * before.size + 64,
      index * width,
      width,
    )
  }
}

proof fn last_bytes_move(
  before: [u8],
  after: [u8],
  pending: u64,
  pending_bits: PendingBits,
  width: Width,
  numbers: [u32],
) {
  spec moved = (pending_bits + 7) / 8

  require has_written(before, pending, pending_bits, width, numbers)
  require after.size == before.size + moved, after[..before.size] == before
  require every k in 0..moved { after[before.size + k] == byte_of(pending, k) }

  claim every index, number in numbers { number_in(after, width, index) == number }

  low_bits.flush_keeps_bits(after, before, before.size, pending, pending_bits, moved)
  prove every index, number in numbers { number_in(after, width, index) == number } by {
    low_bits.written_number_reads_back(after, before, before.size, pending, index * width, width)
  }
}

// A number is the same wherever its bytes are kept, and whatever comes after them.
pub proof fn numbers_move(bytes: [u8], start: Int, end: Int, width: Width, count: Int) {
  require 0 <= start <= end <= bytes.size, (count * width + 7) / 8 <= end - start
  claim every index in 0..count {
    number_in(bytes[start..], width, index) == number_in(bytes[start..end], width, index)
  } by {
    low_bits.slice_has_same_number(bytes, start, end, index * width, width)
    low_bits.slice_has_same_number(bytes, start, bytes.size, index * width, width)
  }
}
