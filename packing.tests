import random

test "packing matches a version that goes one bit at a time, and unpacking undoes it" {
  var rng = random.new(1)
  for width in 0..=64 {
    for count in [0, 1, 7, 8, 9, 127, 128] {
      numbers = List.filled_by(count, _ => rng.next())
      var expected = List.filled((count * width + 7) / 8, u8(0))
      var low_parts = List.filled(count, u64(0))
      for bit in 0..count * width {
        if (numbers[bit / width] >> (bit % width)) & 1 == 1 {
          expected[bit / 8] |= u8(1) << (bit % 8)
          low_parts[bit / width] |= u64(1) << (bit % width)
        }
      }

      var packed = List<u8>(), unpacked = List.filled(count, u64(99))
      pack(numbers, width, edit packed)
      expect packed == expected
      unpack(packed, width, edit unpacked)
      expect unpacked == low_parts
    }
  }
}
