// What shifts, masks, loads and stores do to a field of packed bits.

part of packing

// Whether a buffer's first `size` bytes are these, followed by zeros.
spec fn agrees(buffer: [u8], bytes: [u8], size: Int) -> Bool {
  size <= buffer.size and every at in 0..size { buffer[at] == byte_at(bytes, at) }
}

proof fn encoded_bit(numbers: [u64], width: Width, position: Int) {
  require position >= 0

  claim bit_at(encoding(numbers, width), position) == packed_bit(numbers, width, position)

  prove has_bit(packed_byte(numbers, width, position / 8), position % 8)
    == packed_bit(numbers, width, position)
}

proof fn bit_of_number(numbers: [u64], width: Width, i: Int, k: Int) {
  require 0 <= i < numbers.size, 0 <= k < width

  claim bit_at(encoding(numbers, width), i * width + k) == has_bit(numbers[i], k)

  encoded_bit(numbers, width, i * width + k)
}

proof fn number_is_field(numbers: [u64], width: Width, i: Int) {
  require 0 <= i < numbers.size

  claim is_field(numbers[i] & low_mask(width), encoding(numbers, width), i * width, width)

  prove every k in 0..64 {
    has_bit(numbers[i] & low_mask(width), k)
      == (k < width and bit_at(encoding(numbers, width), i * width + k))
  } by {
    if k < width { bit_of_number(numbers, width, i, k) }
  }
}

proof fn empty_field(bytes: [u8], from: Int) { claim is_field(0, bytes, from, 0) }

proof fn same_field(a: u64, b: u64, bytes: [u8], from: Int, size: Int) {
  require is_field(a, bytes, from, size), is_field(b, bytes, from, size)

  claim a == b
}

proof fn shift_field(word: u64, bytes: [u8], from: Int, size: Int, shift: Int) {
  require 0 <= shift < 64, size <= 64, is_field(word, bytes, from, size)

  claim is_field(word >> shift, bytes, from + shift, size - shift)
}

// Only zeros follow the last number.
proof fn last_field(word: u64, numbers: [u64], width: Width, from: Int, size: Int) {
  require from + size == numbers.size * width, is_field(word, encoding(numbers, width), from, size)

  claim is_field(word, encoding(numbers, width), from, 64)

  prove every k in size..64 { not bit_at(encoding(numbers, width), from + k) } by {
    encoded_bit(numbers, width, from + k)
  }
}

proof fn byte_is_field(bytes: [u8], at: Int) {
  require at >= 0

  claim is_field(u64(byte_at(bytes, at)), bytes, 8 * at, 8)
}

proof fn byte_of_field(word: u64, bytes: [u8], at: Int, size: Int, i: Int) {
  require at >= 0, 0 <= i < 8, 8 * i + 8 <= size, is_field(word, bytes, 8 * at, size)

  claim u8.wrap(word >> (8 * i)) == byte_at(bytes, at + i)

  byte_is_field(bytes, at + i)
}

proof fn stored_field(word: u64, bytes: [u8], at: Int, size: Int) {
  require at >= 0, is_field(word, bytes, 8 * at, size)

  claim every i in 0..min(size / 8, 8) { u8.wrap(word >> (8 * i)) == byte_at(bytes, at + i) } by {
    byte_of_field(word, bytes, at, size, i)
  }
}

proof fn loaded_field(buffer: [u8], bytes: [u8], at: Int) {
  require at >= 0, agrees(buffer, bytes, at + 8)

  claim is_field(buffer.load_le64(at), bytes, 8 * at, 64)

  low_bits.load_matches(buffer, at)
  prove every k in 0..64 {
    has_bit(buffer.load_le64(at), k) == bit_at(bytes, 8 * at + k)
  } by {
    prove Int(has_bit(buffer.load_le64(at), k)) == low_bits.bit_at(buffer, 8 * at + k)
  }
}

proof fn field_in_nine_bytes(buffer: [u8], bytes: [u8], at: Int, skip: Int, width: Width) {
  require at >= 0, 0 <= skip < 8, agrees(buffer, bytes, at + 9)

  spec word = buffer.load_le64(at)
  spec ninth = u64(buffer[at + 8])
  spec joined = (word >> skip) | ((ninth <<% 1) <<% (63 - skip))
  claim is_field(joined & low_mask(width), bytes, 8 * at + skip, width)

  loaded_field(buffer, bytes, at)
}
