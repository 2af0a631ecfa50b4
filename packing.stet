// Packs numbers of one width into bytes, lowest bit first, and pads the last byte with zeros.

pub const max_count = 128

pub type Width = Int where 0 <= it <= 64

// Eight spare bytes let the last number be read or written with whole words.
const buffer_size = max_count * 8 + 8

pub fn packed_size(count: Int, width: Width) -> Size {
  require 0 <= count <= max_count

  (count * width + 7) / 8
}

// Appends the low `width` bits of each number.
pub fn pack(numbers: [u64], width: Width, edit out: List<u8>) {
  require numbers.size <= max_count

  if width == 0 { return }
  mask = u64.max_value() >> (64 - width)
  var buffer = [u8(0); buffer_size], at = 0, word = u64(0), used = 0
  for number in numbers {
    low = number & mask
    word |= low <<% used
    used += width
    if used >= 64 {
      buffer.store_le64(at, word)
      at += 8
      used -= 64
      word = (low >> 1) >> (width - used - 1)
    }
  }

  buffer.store_le64(at, word)
  out.extend(buffer[..packed_size(numbers.size, width)])
}

pub fn unpack(packed: [u8], width: Width, edit numbers: [u64]) {
  require numbers.size <= max_count, packed.size <= max_count * 8

  if width == 0 {
    numbers.fill(0)
    return
  }

  mask = u64.max_value() >> (64 - width)
  var buffer = [u8(0); buffer_size]
  buffer[..packed.size].copy_from(packed)
  for i in 0..numbers.size {
    at = i * width / 8
    skip = i * width % 8
    ninth_byte = (u64(buffer[at + 8]) << 1) <<% (63 - skip)
    numbers[i] = ((buffer.load_le64(at) >> skip) | ninth_byte) & mask
  }
}
