// Numbers of one width in bits, packed with no gaps, lowest bit first.

pub type Width = Int where 1 <= it <= 32

// The last byte is padded with zeros.
pub fn byte_size(count: Size, width: Width) -> Size { (count * width + 7) / 8 }

pub type Writer {
  width: Width,
  bytes: List<u8> = [],
  pending: u64 = 0,
  pending_bits: PendingBits = 0,
}

type PendingBits = Int where 0 <= it < 32

pub fn Writer.new(width: Width) -> Writer { Writer { width } }

// Collects bits in a 64-bit word, and writes them out 32 at a time.
pub fn Writer.add(edit self, numbers: [u32]) {
  require every number in numbers { Int(number) < 1 << @width }

  var pending = @pending, pending_bits = Int(@pending_bits)
  for number in numbers {
    pending |= u64(number) << pending_bits
    pending_bits += @width
    if pending_bits >= 32 {
      @bytes.put_le32(u32.wrap(pending))
      pending >>= 32
      pending_bits -= 32
    }
  }

  (@pending, @pending_bits) = (pending, pending_bits)
}

pub fn Writer.finish(take self) -> List<u8> {
  for shift in 0..@pending_bits by 8 { @bytes.push(u8.wrap(@pending >> shift)) }
  @bytes
}

pub inline fn get(bytes: [u8], width: Width, index: Size) -> u32 {
  require byte_size(index + 1, width) <= bytes.size

  first_bit = index * width
  word = bytes.le64(first_bit / 8) else bytes[first_bit / 8..].load_le64_padded()
  u32((word >> (first_bit % 8)) & ((u64(1) << width) - 1))
}
