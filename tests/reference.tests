// A slow decoder that follows FORMAT.md a bit at a time, and shares no code with the package. A
// round trip would still pass if the encoder and the decoder made the same mistake.

type Bits { bytes: [u8], position: Int = 0 }

fn Bits.number(edit self, width: Int) -> u64 {
  var number = u64(0)
  for bit in 0..width {
    if (@bytes[@position / 8] >> (@position % 8)) & 1 == 1 { number |= u64(1) << bit }
    @position += 1
  }

  number
}

fn Bits.small(edit self, width: Int) -> Int { Int(@number(width)) }

fn Bits.leb128(edit self) -> Int {
  var number = 0
  for shift in 0..63 by 7 {
    number += @small(7) << shift
    if @small(1) == 0 { break }
  }

  number
}

fn Bits.packed(edit self, count: Int, width: Int) -> List<u64> {
  var numbers = List<u64>()
  for _ in 0..count { numbers.push(@number(width)) }
  while @position % 8 != 0 { expect @number(1) == 0 }
  numbers
}

fn Bits.column(edit self, count: Int) -> List<u64> {
  var numbers = List<u64>()
  while numbers.size < count {
    width = @small(8)
    shift = @small(7)
    has_patches = @small(1) == 1
    var codes = @packed(min(count - numbers.size, 128), width)
    if has_patches {
      patch_count = @small(8)
      patch_width = @small(8)
      positions = @packed(patch_count, 8)
      for i, rest in @packed(patch_count, patch_width) { codes[Int(positions[i])] += rest << width }
    }

    for code in codes {
      numbers.push((if code % 2 == 0 { code / 2 } else { ~(code / 2) }) <<% shift)
    }
  }

  numbers
}

fn Bits.plain_body(edit self, count: Int) -> List<u64> {
  var readings = @column(count)
  for i in 1..count { readings[i] = readings[i] +% readings[i - 1] }
  readings
}

fn Bits.stepped_body(edit self, size: Int, scale: F64, offset: F64, is_single: Bool) -> List<u64> {
  changes = @column(size)
  corrections = @column(size)
  var readings = List<u64>(), count = u64(0), errors = List.filled(4096, u64(0))
  for i in 0..size {
    count = count +% changes[i]
    slot = Int(count % 4096)
    errors[slot] = errors[slot] +% corrections[i]
    value = F64(Int.wrap(count)) * scale + offset
    readings.push((if is_single { F64(F32(value)) } else { value }).bits() +% errors[slot])
  }

  stray_count = @small(16)
  gaps = @column(stray_count)
  var at = -1
  for i, stray in @plain_body(stray_count) {
    at += Int(gaps[i]) + 1
    readings[at] = stray
  }

  readings
}

fn checksum(bytes: [u8]) -> u32 {
  var remainder = u32.max_value()
  for byte in bytes {
    remainder ^= u32(byte)
    for _ in 0..8 {
      remainder = (remainder >> 1) ^ if remainder & 1 == 1 { 0x82f6_3b78 } else { 0 }
    }
  }

  ~remainder
}

pub fn decode(log: [u8]) -> List<u64> {
  var bits = Bits { bytes: log, position: 32 }
  if log[..4] != "HSF1".bytes {
    expect log[..4] == "HSF2".bytes and bits.small(8) <= 1
    _ = bits.packed(bits.leb128(), 64)
  }

  count = bits.leb128()
  var readings = List<u64>(), scale = 0.0, offset = 0.0, is_single = false
  while readings.size < count {
    kind = bits.small(8) % 128
    size = bits.small(16)
    if kind == 2 {
      scale = F64.from_bits(bits.number(64))
      offset = F64.from_bits(bits.number(64))
      is_single = bits.small(8) == 1
    }

    readings.append(
      if kind == 0 {
        bits.plain_body(size)
      } else {
        bits.stepped_body(size, scale, offset, is_single)
      }
    )
  }

  expect bits.number(32) == checksum(log[..log.size - 4]) and bits.position == 8 * log.size
  readings
}

// The fewest bytes that a plain segment can take for these readings, found by trying every width.
pub fn smallest_plain_size(readings: [u64]) -> Int {
  changes = List.filled_by(
    readings.size,
    i => Int.wrap(readings[i] -% if i == 0 { 0 } else { readings[i - 1] }),
  )
  var total = 3
  for group in changes.chunks(128) {
    shift =
      group.map(change => min(change.trailing_zeros(), 63)).min() else panic("a group has numbers")
    widths = group.map(change => {
      number = change >> shift
      (if number >= 0 { 2 * u64(number) } else { 2 * u64(~number) + 1 }).bit_width()
    })

    widest = widths.max() else panic("a group has numbers")
    var best = 2 + (group.size * widest).ceil_div(8)
    for width in 0..widest {
      patches = widths.count(each => each > width)
      best = min(
        best,
        4 + (group.size * width).ceil_div(8) + patches + (patches * (widest - width)).ceil_div(8),
      )
    }

    total += best
  }

  total
}
