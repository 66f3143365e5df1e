// Numbers of one width in bits, packed with no gaps, lowest bit first.
part proofs/packed

import cursor/low_bits { is_clean_word, written_number }

pub type Width = Int where 1 <= it <= 32

// The last byte is padded with zeros.
pub fn byte_size(count: Size, width: Width) -> Size { (count * width + 7) / 8 }

pub spec fn number_in(bytes: [u8], width: Width, index: Int) -> Int {
  low_bits.number_at(bytes, index * width, width)
}

pub type Writer {
  pub readonly width: Width,
  pub readonly added: ProofOnly<List<u32>> = proof_only([]),
  bytes: List<u8> = [],
  pending: u64 = 0,
  pending_bits: PendingBits = 0,
}
  claim has_written(@bytes, @pending, @pending_bits, @width, @added)

type PendingBits = Int where 0 <= it < 32

pub fn Writer.new(width: Width) -> Writer { Writer { width } }

// Collects bits in a 64-bit word, and writes them out 32 at a time.
pub fn Writer.add(edit self, numbers: [u32]) {
  require every number in numbers { Int(number) < 1 << @width }
  claim @added == old @added + numbers and @width == old @width

  var pending = @pending, pending_bits = Int(@pending_bits)
  for done, number in numbers {
    proof one_more_number(@bytes, pending, pending_bits, @width, @added + numbers[..done], number)
    pending |= u64(number) << pending_bits
    pending_bits += @width
    if pending_bits >= 32 {
      spec before = @bytes
      @bytes.put_le32(u32.wrap(pending))
      proof four_bytes_move(
        before,
        @bytes,
        pending,
        pending_bits,
        @width,
        @added + numbers[..done + 1],
      )
      pending >>= 32
      pending_bits -= 32
    }
  }

  (@pending, @pending_bits, @added) = (pending, pending_bits, proof_only(@added + numbers))
}

pub fn Writer.finish(take self) -> List<u8> {
  claim result.size == (@added.size * @width + 7) / 8
  claim every index, number in @added { number_in(result, @width, index) == number }

  spec (before, pending, pending_bits, width, added) =
    (@bytes, @pending, @pending_bits, @width, @added)
  var bytes = take @bytes
  for k in 0..(@pending_bits + 7) / 8 { bytes.push(u8.wrap(@pending >> (8 * k))) }

  proof last_bytes_move(before, bytes, pending, pending_bits, width, added)
  bytes
}

pub inline fn get(bytes: [u8], width: Width, index: Size) -> u32 {
  require byte_size(index + 1, width) <= bytes.size
  claim result == number_in(bytes, width, index)

  first_bit = index * width
  word = bytes.le64(first_bit / 8) else bytes[first_bit / 8..].load_le64_padded()
  proof {
    if first_bit / 8 + 8 <= bytes.size {
      low_bits.load_matches(bytes, first_bit / 8)
    } else {
      low_bits.padded_load_matches(word, bytes, first_bit / 8)
    }

    low_bits.field_is_number(word, bytes, 8 * (first_bit / 8), first_bit % 8, width)
  }

  u32((word >> (first_bit % 8)) & ((u64(1) << width) - 1))
}
