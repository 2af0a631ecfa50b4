// Packs numbers of one width into bytes, lowest bit first, and pads the last byte with zeros.

pub const max_count = 128

pub type Width = Int where 0 <= it <= 64

// Eight spare bytes let the last number be read or written with whole words.
const buffer_size = max_count * 8 + 8

pub fn packed_size(count: Int, width: Width) -> Size {
  require 0 <= count <= max_count

  (count * width + 7) / 8
}

// Appends the low `width` bits of each number.
pub fn pack(numbers: [u64], width: Width, edit out: List<u8>) {
  require numbers.size <= max_count

  if width == 0 { return }
  if width <= 8 and numbers.size == max_count { return pack_narrow(numbers, width, edit out) }

  mask = u64.max_value() >> (64 - width)
  var buffer = [u8(0); buffer_size], at = 0, word = u64(0), used = 0
  for number in numbers {
    low = number & mask
    word |= low <<% used
    used += width
    if used >= 64 {
      buffer.store_le64(at, word)
      at += 8
      used -= 64
      word = (low >> 1) >> (width - used - 1)
    }
  }

  buffer.store_le64(at, word)
  out.extend(buffer[..packed_size(numbers.size, width)])
}

pub fn unpack(packed: [u8], width: Width, edit numbers: [u64]) {
  require numbers.size <= max_count, packed.size <= max_count * 8

  if width == 0 {
    numbers.fill(0)
    return
  }

  if width <= 8 and packed.size == 16 * width and numbers.size == max_count {
    return unpack_narrow(packed, width, edit numbers)
  }

  mask = u64.max_value() >> (64 - width)
  var buffer = [u8(0); buffer_size]
  buffer[..packed.size].copy_from(packed)
  for i in 0..numbers.size {
    at = i * width / 8
    skip = i * width % 8
    ninth_byte = (u64(buffer[at + 8]) << 1) <<% (63 - skip)
    numbers[i] = ((buffer.load_le64(at) >> skip) | ninth_byte) & mask
  }
}

// The usual case. Eight narrow numbers fit in one word, and end on a byte's edge.
simd fn pack_narrow(numbers: [u64], width: Width, edit out: List<u8>) {
  require numbers.size == max_count, width <= 8

  mask = (u64(1) << width) - 1
  var buffer = [u8(0); max_count + 8]
  for row in 0..16 {
    var word = u64(0)
    for k in 0..8 { word |= (numbers[8 * row + k] & mask) <<% (k * width) }
    buffer.store_le64(row * width, word)
  }

  out.extend(buffer[..16 * width])
}

simd fn unpack_narrow(packed: [u8], width: Width, edit numbers: [u64]) {
  require numbers.size == max_count, width <= 8, packed.size == 16 * width

  mask = (u64(1) << width) - 1
  var buffer = [u8(0); max_count + 8]
  buffer[..packed.size].copy_from(packed)
  for row in 0..16 {
    word = buffer.load_le64(row * width)
    for k in 0..8 { numbers[8 * row + k] = (word >> (k * width)) & mask }
  }
}
