// Why a column's writer gives its `encoding`, and why the reader undoes that.

part of column

// ## Choosing a layout

spec fn are_widths(widths: [u8], codes: [u64]) -> Bool {
  every at in 0..widths.size { widths[at] == width_at(codes, at) }
}

proof fn counts_wide_codes(widths: [u8], codes: [u64], limit: u8, end: Int) {
  require are_widths(widths, codes), limit <= 64, 0 <= end <= widths.size

  claim widths[..end].count(width => width > limit)
    == wide_positions(codes, limit, min(end, codes.size)).size

  if end > 0 { counts_wide_codes(widths, codes, limit, end - 1) }
}

proof fn none_wide_between(codes: [u64], width: Width, from: Int, to: Int) {
  require 0 <= from <= to, every at in from..to { not is_wide(codes, width, at) }
  decreases to

  claim wide_positions(codes, width, to) == wide_positions(codes, width, from)

  if from < to { none_wide_between(codes, width, from, to - 1) }
}

proof fn narrower_has_more_patches(codes: [u64], narrow: Width, wide: Width, end: Int) {
  require narrow <= wide, end <= codes.size

  claim wide_positions(codes, narrow, end).size >= wide_positions(codes, wide, end).size

  if end > 0 { narrower_has_more_patches(codes, narrow, wide, end - 1) }
}

proof fn patches_need_all_bits(layout: Layout, count: Count, patches: Count) {
  require patches <= layout.patch_count <= count

  claim layout.size(count) >= patches + patches * (layout.width + layout.patch_width) / 8
}

// This is why `lay_out` may stop early.
proof fn no_narrower_is_smaller(codes: [u64], shift: Shift, width: Width, narrow: Width) {
  require codes.size <= group_size, narrow <= width <= widest_of(codes, group_size)

  spec patches = wide_positions(codes, width, codes.size).size

  require patches + patches * widest_of(codes, group_size) / 8
    >= best_layout(codes, shift, width).size(codes.size)
  decreases width - narrow

  claim best_layout(codes, shift, narrow) == best_layout(codes, shift, width)

  if narrow < width {
    no_narrower_is_smaller(codes, shift, width, narrow + 1)
    narrower_has_more_patches(codes, narrow, width, codes.size)
    patches_need_all_bits(layout_at(codes, shift, narrow), codes.size, patches)
  }
}

// Whether the layout has room for every bit of the codes.
spec fn fits(codes: [u64], layout: Layout) -> Bool {
  codes.size <= group_size
    and layout.width + layout.patch_width == widest_of(codes, group_size)
    and layout.patch_count == wide_positions(codes, layout.width, codes.size).size
    and (layout.patch_count == 0 or layout.patch_width > 0)
}

proof fn best_layout_fits(codes: [u64], shift: Shift, width: Width) {
  require codes.size <= group_size, width <= widest_of(codes, group_size)
  decreases 64 - width

  spec best = best_layout(codes, shift, width)
  claim fits(codes, best), best.shift == shift, best.size(codes.size) <= 2 + 8 * codes.size

  if width < widest_of(codes, group_size) {
    best_layout_fits(codes, shift, width + 1)
  } else {
    none_wide_between(codes, width, 0, codes.size)
  }
}

proof fn group_fits(group: [Int]) {
  require group.size <= group_size

  spec layout = layout_of(group)
  claim fits(codes_of(group), layout), layout.shift == shift_of(group)
  claim laid_out(codes_of(group), layout).size == layout.size(group.size)
  claim 2 <= layout.size(group.size) <= 2 + 8 * group.size

  best_layout_fits(codes_of(group), shift_of(group), 0)
}

proof fn has_bits_of(group: [Int], end: Int, at: Int) {
  require 0 <= at < end <= group.size

  claim u64.wrap(group[at]) & ~all_bits(group, end) == 0

  if at < end - 1 { has_bits_of(group, end - 1, at) }
  more_bits_cover(u64.wrap(group[at]), all_bits(group, end - 1), u64.wrap(group[end - 1]))
}

proof fn more_bits_cover(word: u64, bits: u64, more: u64) {
  claim if word & ~bits == 0 { word & ~(bits | more) == 0 } by bits
}

proof fn zeros_have_no_width(codes: [u64], end: Int) {
  require every code in codes { code == 0 }

  claim widest_of(codes, end) == 0

  if end > 0 { zeros_have_no_width(codes, end - 1) }
}

// For a group of zeros, `lay_out` leaves an earlier group's codes in place.
proof fn zeros_need_no_codes(group: [Int], stale: [u64]) {
  require group.size <= group_size, all_bits(group, group.size) == 0

  claim layout_of(group) == Layout { shift: 0, width: 0, patch_count: 0, patch_width: 0 }
  claim laid_out(stale, layout_of(group)) == group_encoding(group)

  unfold codes_of(group)
  prove every at in 0..group.size { codes_of(group)[at] == 0 } by {
    has_bits_of(group, group.size, at)
  }

  zeros_have_no_width(codes_of(group), group_size)
  group_fits(group)
}

// ## Writing patches

// Whether the first `found` positions and high parts are those of the wide codes before `end`.
spec fn are_patches(
  positions: [u8],
  high_parts: [u64],
  found: Int,
  codes: [u64],
  width: Width,
  end: Int,
) -> Bool {
  0 <= found <= min(positions.size, high_parts.size)
    and positions[..found] == wide_positions(codes, width, end)
    and every i in 0..found { high_parts[i] == high_part(codes, width, positions[i]) }
}

// Whether `marks`, whose lowest bit is for `start`, has just the wide codes from `next` on.
spec fn marks_wide(marks: u64, codes: [u64], width: Width, start: Int, next: Int) -> Bool {
  opaque
  every k in 0..64 {
    has_bit(marks, k) == (start + k >= next and is_wide(codes, width, start + k))
  }
}

proof fn mark_one(marks: u64, code: u64, width: Width, k: Int) {
  require 0 <= k < 64, width < 64

  spec mark = u64(code >> width != 0) <<% k
  claim every j in 0..64 {
    has_bit(marks | mark, j) == (has_bit(marks, j) or (j == k and bits_needed(code) > width))
  }
}

proof fn lowest_bit(marks: u64, k: Int) {
  require marks != 0, 0 <= k < 64

  spec lowest = marks.trailing_zeros()
  claim lowest < 64, if k <= lowest { has_bit(marks, k) == (k == lowest) } by bits
  claim has_bit(marks & (marks -% 1), k) == (k > lowest and has_bit(marks, k)) by bits
}

proof fn lowest_mark_is_next(marks: u64, codes: [u64], width: Width, start: Int, next: Int) {
  require marks != 0, 0 <= start <= next, marks_wide(marks, codes, width, start, next)

  spec at = start + marks.trailing_zeros()
  claim next <= at < min(start + 64, codes.size)
  claim wide_positions(codes, width, at + 1) == wide_positions(codes, width, next) + [u8.wrap(at)]
  claim marks_wide(marks & (marks -% 1), codes, width, start, at + 1)

  unfold marks_wide(marks, codes, width, start, next)
  lowest_bit(marks, at - start)
  none_wide_between(codes, width, next, at)
  prove every k in 0..64 {
    has_bit(marks & (marks -% 1), k) == (start + k > at and is_wide(codes, width, start + k))
  } by {
    lowest_bit(marks, k)
  }
}

proof fn no_marks_left(codes: [u64], width: Width, start: Int, next: Int) {
  require 0 <= start <= next <= start + 64, marks_wide(0, codes, width, start, next)

  claim wide_positions(codes, width, start + 64) == wide_positions(codes, width, next)

  none_wide_between(codes, width, next, start + 64)
}

// ## Reading

spec fn are_low_parts(low_parts: [u64], codes: [u64], width: Width) -> Bool {
  low_parts.size == codes.size
    and every i in 0..codes.size { low_parts[i] == codes[i] & packing.low_mask(width) }
}

proof fn splits_at(code: u64, width: Width, patch_width: Width) {
  require bits_needed(code) <= width + patch_width

  spec low = code & packing.low_mask(width)
  claim if bits_needed(code) <= width {
    low == code
  } else {
    low | (((code >> width) & packing.low_mask(patch_width)) <<% width) == code
  }

  unfold bits_needed(code)
}

// The codes after the first `count` patches.
spec fn patched(
  codes: [u64],
  width: Width,
  positions: [u8],
  high_parts: [u64],
  count: Int,
) -> List<u64> {
  require width < 64, count <= positions.size, count <= high_parts.size

  claim result.size == codes.size

  if count <= 0 { return codes }
  earlier = patched(codes, width, positions, high_parts, count - 1)
  at = positions[count - 1]
  if at >= codes.size { return earlier }
  earlier.with_item_at(at, earlier[at] | (high_parts[count - 1] <<% width))
}

proof fn patches_restore_up_to(
  low_parts: [u64],
  codes: [u64],
  layout: Layout,
  positions: [u8],
  high_parts: [u64],
  end: Int,
) {
  spec width = layout.width
  spec done = wide_positions(codes, width, end)

  require 0 <= end <= codes.size,
    width < 64,
    fits(codes, layout),
    are_low_parts(low_parts, codes, width)
  require done.is_prefix_of(positions), positions.size == high_parts.size
  require every i in 0..positions.size {
    high_parts[i] == high_part(codes, width, positions[i]) & packing.low_mask(layout.patch_width)
  }

  decreases end

  claim patched(low_parts, width, positions, high_parts, done.size)
    == codes[..end] + low_parts[end..]

  if end == 0 { return }
  patches_restore_up_to(low_parts, codes, layout, positions, high_parts, end - 1)
  splits_at(codes[end - 1], width, layout.patch_width)
}

proof fn patches_restore(low_parts: [u64], codes: [u64], layout: Layout, high_parts: [u64]) {
  spec positions = wide_positions(codes, layout.width, codes.size)
  spec written = high_parts_of(codes, layout.width)

  require layout.width < 64, fits(codes, layout), are_low_parts(low_parts, codes, layout.width)
  require high_parts.size == positions.size
  require packing.are_fields(
    high_parts,
    packing.encoding(written, layout.patch_width),
    layout.patch_width,
  )

  claim patched(low_parts, layout.width, positions, high_parts, positions.size) == codes

  packing.reads_back(written, layout.patch_width, high_parts)
  patches_restore_up_to(low_parts, codes, layout, positions, high_parts, codes.size)
}

// Whether the bytes start with the patches that turn these low parts into `codes`.
spec fn has_patches_for(
  bytes: [u8],
  low_parts: [u64],
  width: Width,
  codes: [u64],
  layout: Layout,
) -> Bool {
  has_patches_next(bytes, width, codes, layout) and are_low_parts(low_parts, codes, width)
}

spec fn has_patches_next(bytes: [u8], width: Width, codes: [u64], layout: Layout) -> Bool {
  bytes.starts_with(patches_encoding(codes, layout))
    and fits(codes, layout)
    and layout.patch_count > 0
    and layout.width == width
}

// What `apply_patches` finds at each place.
spec fn has_patch_parts(bytes: [u8], codes: [u64], layout: Layout) -> Bool {
  middle = 2 + layout.patch_count
  end = middle + packed_size(layout.patch_count, layout.patch_width)
  end == patches_encoding(codes, layout).size
    and end <= bytes.size
    and bytes[0] == layout.patch_count
    and bytes[1] == layout.patch_width
    and bytes[2..middle] == wide_positions(codes, layout.width, codes.size)
    and bytes[middle..end]
      == packing.encoding(high_parts_of(codes, layout.width), layout.patch_width)
}

proof fn shift_loses_nothing(number: Int, bits: u64) {
  require Int.min_value() <= number <= Int.max_value(), u64.wrap(number) & ~bits == 0

  spec shift = bits.trailing_zeros() % 64
  claim (Int.wrap(number) >> shift) <<% shift == number by bits
}

// What `read_group` finds at each place.
spec fn has_group(bytes: [u8], group: [Int]) -> Bool {
  require group.size <= group_size

  (codes, layout) = (codes_of(group), layout_of(group))
  end = 2 + packed_size(group.size, layout.width)
  fits(codes, layout)
    and end <= bytes.size
    and bytes[0] == layout.width
    and bytes[2..end] == packing.encoding(codes, layout.width)
    and (every i in 0..group.size { from_code(codes[i]) <<% layout.shift == group[i] })
    and if layout.patch_count == 0 {
      bytes[1] == layout.shift
        and group_encoding(group).size == end
        and are_low_parts(codes, codes, layout.width)
        and (layout.width > 0 or every number in group { number == 0 })
    } else {
      bytes[1] == layout.shift + has_patches
        and group_encoding(group).size == end + patches_encoding(codes, layout).size
        and bytes[end..].starts_with(patches_encoding(codes, layout))
    }
}

proof fn unpatched_are_narrow(codes: [u64], width: Width, end: Int) {
  require end <= codes.size, wide_positions(codes, width, end).is_empty()

  claim every at in 0..end { not is_wide(codes, width, at) }

  if end > 0 { unpatched_are_narrow(codes, width, end - 1) }
}

proof fn parts_of_group(bytes: [u8], group: [Int]) {
  require group.size <= group_size, bytes.starts_with(group_encoding(group))
  require every number in group { Int.min_value() <= number <= Int.max_value() }

  claim has_group(bytes, group)

  (codes, layout) = (codes_of(group), layout_of(group))
  group_fits(group)
  prove every i in 0..group.size { from_code(codes[i]) <<% layout.shift == group[i] } by {
    has_bits_of(group, group.size, i)
    shift_loses_nothing(group[i], all_bits(group, group.size))
  }

  if layout.patch_count == 0 {
    unpatched_are_narrow(codes, layout.width, codes.size)
    prove every i in 0..codes.size { codes[i] == codes[i] & packing.low_mask(layout.width) } by {
      splits_at(codes[i], layout.width, 0)
    }
  }
}
