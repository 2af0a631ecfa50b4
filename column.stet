// Codes a column of signed numbers, most of which are small.
//
// The numbers go in groups of 128, each packed at the width that makes it smallest. The few that
// don't fit that width are patched afterward, so one spike doesn't widen its whole group.

part proofs/column

import cursor { Cursor }
import ./packing { Width, packed_size }

pub const group_size = packing.max_count

// The flag that's added to the shift, in a group's second byte.
const has_patches = 0x80

// The bytes break one of the format's rules.
pub data Malformed {}

type Shift = Int where 0 <= it < 64
type Count = Int where 0 <= it <= group_size

// How a group is packed. `shift` counts the low zero bits that all of its numbers share.
type Layout { shift: Shift, width: Width, patch_count: Count, patch_width: Width }

// Returns how many bytes `write` would append.
pub fn size(numbers: [Int]) -> Int {
  claim result == encoding(numbers).size

  var total = 0, codes = [u64(0); group_size]
  for start in 0..numbers.size by group_size {
    invariant total + encoding(numbers[min(start, numbers.size)..]).size == encoding(numbers).size

    group = numbers[start..min(start + group_size, numbers.size)]
    total += lay_out(group, edit codes).size(group.size)
  }

  total
}

pub fn write(numbers: [Int], edit out: List<u8>) {
  claim out == old out + encoding(numbers)

  var codes = [u64(0); group_size]
  for start in 0..numbers.size by group_size {
    invariant out + encoding(numbers[min(start, numbers.size)..]) == old out + encoding(numbers)

    group = numbers[start..min(start + group_size, numbers.size)]
    layout = lay_out(group, edit codes)
    write_group(codes[..group.size], layout, edit out)
  }
}

// Fills `numbers`, whose size has to be that of the column that was written.
pub fn read(edit input: Cursor, edit numbers: [Int]) {
  claim if succeeds { input.remaining() <= old input.remaining() }
  claim every written: List<Int> {
    if written.size == numbers.size and (old input.rest).starts_with(encoding(written)) {
      succeeds and numbers == written and old input.rest == encoding(written) + input.rest
    }
  }

  for start in 0..numbers.size by group_size {
    spec done = min(start, numbers.size)

    invariant every written: List<Int> {
      if written.size == numbers.size and (old input.rest).starts_with(encoding(written)) {
        numbers[..done] == written[..done]
          and input.rest == encoding(written[done..]) + (old input.rest)[encoding(written).size..]
      }
    }

    read_group(edit input, edit numbers[start..min(start + group_size, numbers.size)])
  }
}

// Moves past a column of `count` numbers without unpacking them. It refuses whatever `read` would.
pub fn skip(edit input: Cursor, count: Size) {
  claim if succeeds { input.remaining() <= old input.remaining() }
  claim every written: List<Int> {
    if written.size == count and (old input.rest).starts_with(encoding(written)) {
      succeeds and old input.rest == encoding(written) + input.rest
    }
  }

  for start in 0..count by group_size {
    spec done = min(start, count)

    invariant every written: List<Int> {
      if written.size == count and (old input.rest).starts_with(encoding(written)) {
        input.rest == encoding(written[done..]) + (old input.rest)[encoding(written).size..]
      }
    }

    skip_group(edit input, min(count - start, group_size))
  }
}

// The numbers 0, -1, 1, -2, 2… have the codes 0, 1, 2, 3, 4… (zigzag coding).
fn to_code(number: Int) -> u64 {
  claim from_code(result) == number by bits

  (u64.wrap(number) <<% 1) ^ u64.wrap(number >> 63)
}

fn from_code(code: u64) -> Int { Int.wrap((code >> 1) ^ (u64(0) -% (code & 1))) }

fn Layout.size(self, count: Count) -> Int {
  patches = 2 + @patch_count + packed_size(@patch_count, @patch_width)
  2 + packed_size(count, @width) + if @patch_count > 0 { patches } else { 0 }
}

// Finds a group's smallest layout, and leaves the codes of its shifted numbers in `codes`.
simd fn lay_out(group: [Int], edit codes: [u64; group_size]) -> Layout {
  require group.size <= group_size

  claim laid_out(codes[..group.size], result) == group_encoding(group)
  claim result.size(group.size) == group_encoding(group).size
  claim result.patch_count == 0 or result.width < 64

  proof group_fits(group)
  var any_bits = u64(0)
  for i, number in group {
    invariant any_bits == all_bits(group, i)

    any_bits |= u64.wrap(number)
  }

  if any_bits == 0 {
    proof zeros_need_no_codes(group, codes[..group.size])
    return Layout { shift: 0, width: 0, patch_count: 0, patch_width: 0 }
  }

  shift = any_bits.trailing_zeros()
  var widths = [u8(0); group_size], widest = u8(0)
  for i, number in group { codes[i] = to_code(number >> shift) }
  spec wanted = codes_of(group)
  prove codes[..group.size] == wanted
  for i in 0..group.size {
    invariant are_widths(widths, wanted[..i])

    widths[i] = u8(codes[i].bit_width())
  }

  prove are_widths(widths, wanted)
  for i, width in widths {
    invariant widest == widest_of(wanted, i)

    widest = max(widest, width)
  }

  var best = Layout { shift, width: widest, patch_count: 0, patch_width: 0 }
  var best_size = best.size(group.size)
  for width in reverse 0..Int(widest) {
    invariant best == best_layout(wanted, shift, width), best_size == best.size(group.size)

    patch_count = count_above(widths, u8(width))
    proof counts_wide_codes(widths, wanted, u8(width), group_size)
    layout = Layout { shift, width, patch_count, patch_width: widest - width }
    prove layout == layout_at(wanted, shift, width)
    layout_size = layout.size(group.size)
    if layout_size < best_size { (best, best_size) = (layout, layout_size) }

    // Any narrower layout has these patches too, and so needs their positions and all their bits.
    if patch_count + patch_count * Int(widest) / 8 >= best_size {
      proof no_narrower_is_smaller(wanted, shift, width, 0)
      break
    }
  }

  best
}

inline fn count_above(widths: [u8; group_size], limit: u8) -> Count {
  claim result == widths[..].count(width => width > limit)

  var count = u8(0)
  for width in widths { count += u8(width > limit) }
  Int(count)
}

simd fn write_group(codes: [u64], layout: Layout, edit out: List<u8>) {
  require codes.size <= group_size

  proved require layout.patch_count == 0 or layout.width < 64

  claim out == old out + laid_out(codes, layout)

  out.push(u8(layout.width))
  out.push(u8(layout.shift + if layout.patch_count > 0 { has_patches } else { 0 }))
  packing.pack(codes, layout.width, edit out)
  if layout.patch_count > 0 { write_patches(codes, layout, edit out) }
}

inline fn write_patches(codes: [u64], layout: Layout, edit out: List<u8>) {
  proved require codes.size <= group_size, layout.width < 64

  claim out == old out + patches_encoding(codes, layout)

  var positions = [u8(0); group_size], high_parts = [u64(0); group_size], found = 0
  for start in 0..codes.size by 64 {
    invariant are_patches(positions, high_parts, found, codes, layout.width, start)

    var wide = mark_wide(codes, layout.width, start)
    spec var next = start
    while wide != 0 {
      // The wide codes before `next` have been found, and the rest are still marked.
      invariant start <= next <= start + 64, marks_wide(wide, codes, layout.width, start, next)
      invariant are_patches(positions, high_parts, found, codes, layout.width, next)
      decreases wide

      position = start + wide.trailing_zeros()
      proof lowest_mark_is_next(wide, codes, layout.width, start, next)
      spec next = position + 1
      positions[found] = u8(position)
      high_parts[found] = codes[position] >> layout.width
      found += 1
      wide &= wide - 1
    }

    proof no_marks_left(codes, layout.width, start, next)
  }

  prove high_parts[..found] == high_parts_of(codes, layout.width)

  out.extend([u8(found), u8(layout.patch_width)])
  out.extend(positions[..found])
  packing.pack(high_parts[..found], layout.patch_width, edit out)
}

// Returns a bit for each of the 64 codes from `start` on, which is set if it doesn't fit the width.
inline fn mark_wide(codes: [u64], width: Width, start: Size) -> u64 {
  proved require start < codes.size, width < 64

  claim marks_wide(result, codes, width, start, start)

  var wide = u64(0)
  for k, code in codes[start..min(start + 64, codes.size)] {
    invariant every j in 0..64 {
      has_bit(wide, j) == (j < k and is_wide(codes, width, start + j))
    }

    proof mark_one(wide, code, width, k)
    wide |= u64(code >> width != 0) << k
  }

  wide
}

simd fn read_group(edit input: Cursor, edit group: [Int]) {
  require group.size <= group_size

  claim if succeeds { input.remaining() <= old input.remaining() }

  spec bytes = old input.rest
  claim every written: List<Int> {
    if written.size == group.size and bytes.starts_with(group_encoding(written)) {
      succeeds and group == written and bytes == group_encoding(written) + input.rest
    }
  }

  prove every written: List<Int> {
    if written.size == group.size and bytes.starts_with(group_encoding(written)) {
      has_group(bytes, written)
    }
  } by {
    parts_of_group(bytes, written)
  }

  width = Width.of(input.u8()) else fail Malformed {}
  flags = Int(input.u8())
  shift = Shift.of(flags % has_patches) else fail Malformed {}

  if width == 0 and flags < has_patches { return group.fill(0) }

  var codes = [u64(0); group_size]
  packing.unpack(input.bytes(packed_size(group.size, width)), width, edit codes[..group.size])
  prove every written: List<Int> {
    if written.size == group.size and bytes.starts_with(group_encoding(written)) {
      are_low_parts(codes[..group.size], codes_of(written), width)
    }
  } by {
    packing.reads_back(codes_of(written), width, codes[..group.size])
  }

  if flags >= has_patches { apply_patches(edit input, width, edit codes[..group.size]) }
  prove every written: List<Int> {
    if written.size == group.size and bytes.starts_with(group_encoding(written)) {
      codes[..group.size] == codes_of(written) and bytes == group_encoding(written) + input.rest
    }
  }

  for i in 0..group.size { group[i] = from_code(codes[i]) <<% shift }
}

fn apply_patches(edit input: Cursor, width: Width, edit codes: [u64]) {
  require codes.size <= group_size

  claim if succeeds { input.remaining() <= old input.remaining() }

  spec bytes = old input.rest
  claim every whole: List<u64>, layout: Layout {
    if has_patches_for(bytes, old codes, width, whole, layout) {
      succeeds and codes == whole and bytes == patches_encoding(whole, layout) + input.rest
    }
  }

  prove every whole: List<u64>, layout: Layout {
    if has_patches_for(bytes, old codes, width, whole, layout) {
      has_patch_parts(bytes, whole, layout)
    }
  }

  count = Int(input.u8())
  patch_width = Int(input.u8())
  if count > codes.size or patch_width == 0 or width + patch_width > 64 { fail Malformed {} }

  positions = input.bytes(count)
  var high_parts = [u64(0); group_size]
  packing.unpack(
    input.bytes(packed_size(count, patch_width)),
    patch_width,
    edit high_parts[..count],
  )
  prove every whole: List<u64>, layout: Layout {
    if has_patches_for(bytes, old codes, width, whole, layout) {
      positions == wide_positions(whole, width, whole.size)
        and bytes == patches_encoding(whole, layout) + input.rest
        and patched(codes, width, positions, high_parts[..count], count) == whole
    }
  } by {
    patches_restore(codes, whole, layout, high_parts[..count])
  }

  for i, position in positions {
    invariant codes == patched(old codes, width, positions, high_parts[..count], i)

    if position >= codes.size { fail Malformed {} }
    codes[position] |= high_parts[i] <<% width
  }
}

inline fn skip_group(edit input: Cursor, count: Count) {
  spec bytes = old input.rest
  claim every written: List<Int> {
    if written.size == count and bytes.starts_with(group_encoding(written)) {
      succeeds and bytes == group_encoding(written) + input.rest
    }
  }

  width = Width.of(input.u8()) else fail Malformed {}
  flags = Int(input.u8())
  if Shift.of(flags % has_patches) is none { fail Malformed {} }
  _ = input.bytes(packed_size(count, width))
  if flags >= has_patches { skip_patches(edit input, width, count) }
}

inline fn skip_patches(edit input: Cursor, width: Width, code_count: Count) {
  spec bytes = old input.rest
  claim every whole: List<u64>, layout: Layout {
    if whole.size == code_count and has_patches_next(bytes, width, whole, layout) {
      succeeds and bytes == patches_encoding(whole, layout) + input.rest
    }
  }

  count = Int(input.u8())
  patch_width = Int(input.u8())
  if count > code_count or patch_width == 0 or width + patch_width > 64 { fail Malformed {} }
  if input.bytes(count).any(position => position >= code_count) { fail Malformed {} }
  _ = input.bytes(packed_size(count, patch_width))
}

// ## The format

pub spec fn encoding(numbers: [Int]) -> List<u8> {
  opaque

  claim result.size >= 2 * ((numbers.size + 127) / 128)
  claim result.size <= 2 * ((numbers.size + 127) / 128) + 8 * numbers.size

  if numbers.is_empty() { return [] }
  end = min(group_size, numbers.size)
  group_encoding(numbers[..end]) + encoding(numbers[end..])
}

spec fn group_encoding(group: [Int]) -> List<u8> {
  opaque

  require group.size <= group_size

  claim 2 <= result.size <= 2 + 8 * group.size by { group_fits(group) }

  laid_out(codes_of(group), layout_of(group))
}

spec fn laid_out(codes: [u64], layout: Layout) -> List<u8> {
  low_parts = packing.encoding(codes, layout.width)
  if layout.patch_count == 0 { return [u8(layout.width), u8(layout.shift)] + low_parts }
  [u8(layout.width), u8(layout.shift + 128)] + low_parts + patches_encoding(codes, layout)
}

spec fn patches_encoding(codes: [u64], layout: Layout) -> List<u8> {
  opaque
  positions = wide_positions(codes, layout.width, codes.size)
  [u8.wrap(positions.size), u8(layout.patch_width)]
    + positions
    + packing.encoding(high_parts_of(codes, layout.width), layout.patch_width)
}

// The positions before `end` whose codes don't fit the width.
spec fn wide_positions(codes: [u64], width: Width, end: Int) -> List<u8> {
  decreases end
  claim result.size <= max(end, 0), every at in result { at < end and at < codes.size }

  if end <= 0 { return [] }
  if end > codes.size { return wide_positions(codes, width, codes.size) }
  earlier = wide_positions(codes, width, end - 1)
  if is_wide(codes, width, end - 1) { earlier + [u8.wrap(end - 1)] } else { earlier }
}

spec fn is_wide(codes: [u64], width: Width, at: Int) -> Bool { width_at(codes, at) > width }

spec fn width_at(codes: [u64], at: Int) -> Width { bits_needed(codes.get(at) else 0) }

spec fn bits_needed(code: u64) -> Width {
  opaque

  claim (result == 0) == (code == 0)

  code.bit_width()
}

spec fn high_parts_of(codes: [u64], width: Width) -> List<u64> {
  wide_positions(codes, width, codes.size).map(at => high_part(codes, width, at))
}

spec fn high_part(codes: [u64], width: Width, at: Int) -> u64 {
  if width < 64 { (codes.get(at) else 0) >> width } else { 0 }
}

// ## The layout that's chosen

spec fn codes_of(group: [Int]) -> List<u64> {
  opaque

  claim result.size == group.size

  group.map(number => to_code(Int.wrap(number) >> shift_of(group)))
}

spec fn shift_of(group: [Int]) -> Shift {
  opaque
  all_bits(group, group.size).trailing_zeros() % 64
}

// The bits that are set in any of the numbers before `end`.
spec fn all_bits(group: [Int], end: Int) -> u64 {
  require end <= group.size

  if end <= 0 { 0 } else { all_bits(group, end - 1) | u64.wrap(group[end - 1]) }
}

spec fn layout_of(group: [Int]) -> Layout {
  require group.size <= group_size

  best_layout(codes_of(group), shift_of(group), 0)
}

// The smallest layout of this width or more. A tie goes to the wider.
spec fn best_layout(codes: [u64], shift: Shift, width: Width) -> Layout {
  opaque

  require codes.size <= group_size, width <= widest_of(codes, group_size)
  decreases 64 - width

  layout = layout_at(codes, shift, width)
  if width == widest_of(codes, group_size) { return layout }
  wider = best_layout(codes, shift, width + 1)
  if layout.size(codes.size) < wider.size(codes.size) { layout } else { wider }
}

spec fn layout_at(codes: [u64], shift: Shift, width: Width) -> Layout {
  require codes.size <= group_size, width <= widest_of(codes, group_size)

  patch_count = wide_positions(codes, width, codes.size).size
  Layout { shift, width, patch_count, patch_width: widest_of(codes, group_size) - width }
}

spec fn widest_of(codes: [u64], end: Int) -> Width {
  claim every at in 0..end { width_at(codes, at) <= result }

  if end <= 0 { 0 } else { max(widest_of(codes, end - 1), width_at(codes, end - 1)) }
}
