// Packs numbers of one width into bytes, lowest bit first, and pads the last byte with zeros.

part proofs/packing

import cursor/low_bits

pub const max_count = 128

pub type Width = Int where 0 <= it <= 64

// Eight spare bytes let the last number be read or written with whole words.
const buffer_size = max_count * 8 + 8

pub fn packed_size(count: Int, width: Width) -> Size {
  require 0 <= count <= max_count

  (count * width + 7) / 8
}

// Appends the low `width` bits of each number.
pub fn pack(numbers: [u64], width: Width, edit out: List<u8>) {
  require numbers.size <= max_count

  spec bytes = encoding(numbers, width)
  claim out == old out + bytes

  if width == 0 { return }
  if width <= 8 and numbers.size == max_count { return pack_narrow(numbers, width, edit out) }

  mask = u64.max_value() >> (64 - width)
  var buffer = [u8(0); buffer_size], at = 0, word = u64(0), used = 0
  for i, number in numbers {
    invariant 0 <= at, 0 <= used < 64, 8 * at + used == i * width
    invariant is_field(word, bytes, 8 * at, used), agrees(buffer, bytes, at)

    low = number & mask
    proof number_is_field(numbers, width, i)

    word |= low <<% used
    used += width
    if used >= 64 {
      proof stored_field(word, bytes, at, used)
      buffer.store_le64(at, word)
      at += 8
      used -= 64
      word = (low >> 1) >> (width - used - 1)
    }
  }

  proof {
    last_field(word, numbers, width, 8 * at, used)
    stored_field(word, bytes, at, 64)
  }

  buffer.store_le64(at, word)
  out.extend(buffer[..packed_size(numbers.size, width)])
}

pub fn unpack(packed: [u8], width: Width, edit numbers: [u64]) {
  require numbers.size <= max_count, packed.size <= max_count * 8

  claim are_fields(numbers, packed, width)

  if width == 0 {
    numbers.fill(0)
    return
  }

  if width <= 8 and packed.size == 16 * width and numbers.size == max_count {
    return unpack_narrow(packed, width, edit numbers)
  }

  mask = u64.max_value() >> (64 - width)
  var buffer = [u8(0); buffer_size]
  buffer[..packed.size].copy_from(packed)
  for i in 0..numbers.size {
    invariant every j in 0..i { is_field(numbers[j], packed, j * width, width) }

    at = i * width / 8
    skip = i * width % 8
    ninth_byte = (u64(buffer[at + 8]) << 1) <<% (63 - skip)
    proof field_in_nine_bytes(buffer, packed, at, skip, width)
    numbers[i] = ((buffer.load_le64(at) >> skip) | ninth_byte) & mask
  }
}

// The usual case. Eight narrow numbers fit in one word, and end on a byte's edge.
simd fn pack_narrow(numbers: [u64], width: Width, edit out: List<u8>) {
  require numbers.size == max_count, width <= 8

  spec bytes = encoding(numbers, width)
  claim out == old out + bytes

  mask = (u64(1) << width) - 1
  var buffer = [u8(0); max_count + 8]
  for row in 0..16 {
    invariant agrees(buffer, bytes, row * width)

    var word = u64(0)
    proof empty_field(bytes, 8 * row * width)
    for k in 0..8 {
      invariant is_field(word, bytes, 8 * row * width, k * width)

      proof number_is_field(numbers, width, 8 * row + k)

      word |= (numbers[8 * row + k] & mask) <<% (k * width)
    }

    proof stored_field(word, bytes, row * width, 8 * width)
    buffer.store_le64(row * width, word)
  }

  out.extend(buffer[..16 * width])
}

simd fn unpack_narrow(packed: [u8], width: Width, edit numbers: [u64]) {
  require numbers.size == max_count, width <= 8, packed.size == 16 * width

  claim are_fields(numbers, packed, width)

  mask = (u64(1) << width) - 1
  prove mask == low_mask(width)
  var buffer = [u8(0); max_count + 8]
  buffer[..packed.size].copy_from(packed)
  for row in 0..16 {
    invariant every j in 0..8 * row { is_field(numbers[j], packed, j * width, width) }

    word = buffer.load_le64(row * width)
    proof loaded_field(buffer, packed, row * width)
    for k in 0..8 {
      invariant every j in 0..8 * row + k { is_field(numbers[j], packed, j * width, width) }

      proof shift_field(word, packed, 8 * row * width, 64, k * width)

      numbers[8 * row + k] = (word >> (k * width)) & mask
    }
  }
}

// ## The format, a bit at a time

pub spec fn encoding(numbers: [u64], width: Width) -> List<u8> {
  opaque

  claim result.size == (numbers.size * width + 7) / 8

  range_list(0, (numbers.size * width + 7) / 8).map(at => packed_byte(numbers, width, at))
}

spec fn packed_byte(numbers: [u64], width: Width, at: Int) -> u8 {
  opaque

  claim every k in 0..8 { has_bit(result, k) == packed_bit(numbers, width, 8 * at + k) }

  var byte = u8(0)
  for k in 0..8 {
    invariant every j in 0..8 {
      has_bit(byte, j) == (j < k and packed_bit(numbers, width, 8 * at + j))
    }

    if packed_bit(numbers, width, 8 * at + k) { byte |= u8(1) <<% k }
  }

  byte
}

spec fn packed_bit(numbers: [u64], width: Width, position: Int) -> Bool {
  opaque
  width > 0 and numbers.get(position / width) is some(number) and has_bit(number, position % width)
}

pub spec fn low_mask(width: Width) -> u64 {
  if width == 0 { 0 } else { u64.max_value() >> (64 - width) }
}

// Whether the numbers are the bytes' first fields of this width.
pub spec fn are_fields(numbers: [u64], bytes: [u8], width: Width) -> Bool {
  every i in 0..numbers.size { is_field(numbers[i], bytes, i * width, width) }
}

// Whether `word` has the `size` bits that start at bit `from`, or as many as fit, and no others.
spec fn is_field(word: u64, bytes: [u8], from: Int, size: Int) -> Bool {
  opaque
  every k in 0..64 { has_bit(word, k) == (k < size and bit_at(bytes, from + k)) }
}

spec fn bit_at(bytes: [u8], position: Int) -> Bool {
  opaque
  has_bit(byte_at(bytes, position / 8), position % 8)
}

spec fn byte_at(bytes: [u8], at: Int) -> u8 { bytes.get(at) else 0 }

// Unpacking undoes packing.
pub proof fn reads_back(numbers: [u64], width: Width, unpacked: [u64]) {
  require unpacked.size == numbers.size, are_fields(unpacked, encoding(numbers, width), width)

  claim every i in 0..numbers.size { unpacked[i] == numbers[i] & low_mask(width) } by {
    number_is_field(numbers, width, i)
    same_field(
      unpacked[i],
      numbers[i] & low_mask(width),
      encoding(numbers, width),
      i * width,
      width,
    )
  }
}
