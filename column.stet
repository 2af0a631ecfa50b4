// Codes a column of signed numbers, most of which are small.
//
// The numbers go in groups of 128, each packed at the width that makes it smallest. The few that
// don't fit that width are patched afterward, so one spike doesn't widen its whole group.

import cursor { Cursor }
import ./packing { Width, packed_size }

pub const group_size = packing.max_count

// The flag that's added to the shift, in a group's second byte.
const has_patches = 0x80

// The bytes break one of the format's rules.
pub data Malformed {}

type Shift = Int where 0 <= it < 64
type Count = Int where 0 <= it <= group_size

// How a group is packed. `shift` counts the low zero bits that all of its numbers share.
type Layout { shift: Shift, width: Width, patch_count: Count, patch_width: Width }

// Returns how many bytes `write` would append.
pub fn size(numbers: [Int]) -> Int {
  var total = 0, codes = [u64(0); group_size]
  for start in 0..numbers.size by group_size {
    group = numbers[start..min(start + group_size, numbers.size)]
    total += lay_out(group, edit codes).size(group.size)
  }

  total
}

pub fn write(numbers: [Int], edit out: List<u8>) {
  var codes = [u64(0); group_size]
  for start in 0..numbers.size by group_size {
    group = numbers[start..min(start + group_size, numbers.size)]
    layout = lay_out(group, edit codes)
    write_group(codes[..group.size], layout, edit out)
  }
}

// Fills `numbers`, whose size has to be that of the column that was written.
pub fn read(edit input: Cursor, edit numbers: [Int]) {
  for start in 0..numbers.size by group_size {
    read_group(edit input, edit numbers[start..min(start + group_size, numbers.size)])
  }
}

// The numbers 0, -1, 1, -2, 2… have the codes 0, 1, 2, 3, 4… (zigzag coding).
fn to_code(number: Int) -> u64 {
  claim from_code(result) == number by bits

  (u64.wrap(number) <<% 1) ^ u64.wrap(number >> 63)
}

fn from_code(code: u64) -> Int { Int.wrap((code >> 1) ^ (u64(0) -% (code & 1))) }

fn Layout.size(self, count: Count) -> Int {
  patches = 2 + @patch_count + packed_size(@patch_count, @patch_width)
  2 + packed_size(count, @width) + if @patch_count > 0 { patches } else { 0 }
}

// Finds a group's smallest layout, and leaves the codes of its shifted numbers in `codes`.
simd fn lay_out(group: [Int], edit codes: [u64; group_size]) -> Layout {
  require group.size <= group_size

  var any_bits = u64(0)
  for number in group { any_bits |= u64.wrap(number) }
  if any_bits == 0 {
    return Layout { shift: 0, width: 0, patch_count: 0, patch_width: 0 }
  }

  shift = any_bits.trailing_zeros()
  var widths = [u8(0); group_size], widest = u8(0)
  for i, number in group { codes[i] = to_code(number >> shift) }
  for i in 0..group.size { widths[i] = u8(codes[i].bit_width()) }
  for width in widths { widest = max(widest, width) }

  var best = Layout { shift, width: widest, patch_count: 0, patch_width: 0 }
  var best_size = best.size(group.size)
  for width in reverse 0..Int(widest) {
    patch_count = count_above(widths, u8(width))
    layout = Layout { shift, width, patch_count, patch_width: widest - width }
    layout_size = layout.size(group.size)
    if layout_size < best_size { (best, best_size) = (layout, layout_size) }

    // Any narrower layout has these patches too, and so needs their positions and all their bits.
    if patch_count + patch_count * Int(widest) / 8 >= best_size { break }
  }

  best
}

inline fn count_above(widths: [u8; group_size], limit: u8) -> Count {
  var count = u8(0)
  for width in widths { count += u8(width > limit) }
  Int(count)
}

simd fn write_group(codes: [u64], layout: Layout, edit out: List<u8>) {
  require codes.size <= group_size

  out.push(u8(layout.width))
  out.push(u8(layout.shift + if layout.patch_count > 0 { has_patches } else { 0 }))
  packing.pack(codes, layout.width, edit out)
  if layout.patch_count == 0 { return }

  var positions = [u8(0); group_size], high_parts = [u64(0); group_size], found = 0
  for start in 0..codes.size by 64 {
    var wide = u64(0)
    for k, code in codes[start..min(start + 64, codes.size)] {
      wide |= u64(code >> layout.width != 0) << k
    }

    while wide != 0 {
      position = start + wide.trailing_zeros()
      positions[found] = u8(position)
      high_parts[found] = codes[position] >> layout.width
      found += 1
      wide &= wide - 1
    }
  }

  out.extend([u8(found), u8(layout.patch_width)])
  out.extend(positions[..found])
  packing.pack(high_parts[..found], layout.patch_width, edit out)
}

simd fn read_group(edit input: Cursor, edit group: [Int]) {
  require group.size <= group_size

  width = Width.of(input.u8()) else fail Malformed {}
  flags = Int(input.u8())
  shift = Shift.of(flags % has_patches) else fail Malformed {}

  if width == 0 and flags < has_patches { return group.fill(0) }

  var codes = [u64(0); group_size]
  packing.unpack(input.bytes(packed_size(group.size, width)), width, edit codes[..group.size])
  if flags >= has_patches { apply_patches(edit input, width, edit codes[..group.size]) }
  for i in 0..group.size { group[i] = from_code(codes[i]) <<% shift }
}

fn apply_patches(edit input: Cursor, width: Width, edit codes: [u64]) {
  require codes.size <= group_size

  count = Int(input.u8())
  patch_width = Int(input.u8())
  if count > codes.size or patch_width == 0 or width + patch_width > 64 { fail Malformed {} }

  positions = input.bytes(count)
  var high_parts = [u64(0); group_size]
  packing.unpack(
    input.bytes(packed_size(count, patch_width)),
    patch_width,
    edit high_parts[..count],
  )
  for i, position in positions {
    if position >= codes.size { fail Malformed {} }
    codes[position] |= high_parts[i] <<% width
  }
}
