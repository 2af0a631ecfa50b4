// Writes and reads one segment, which is a run of readings that are all coded in the same way.

import cursor { Cursor }
import ./column { Malformed }
import ./plain

pub const max_size = 4096

// A segment's first byte is its kind's position in this list.
pub type Kind = plain

pub fn as_plain(readings: [u64]) -> List<u8> {
  var out = header(:plain, readings.size)
  plain.write(readings, edit out)
  out
}

// Appends the next segment's readings.
pub fn read(edit input: Cursor, edit readings: List<u64>) {
  kind = Kind.all.get(input.u8()) else fail Malformed {}
  size = Int(input.le16())
  if size == 0 or size > max_size { fail Malformed {} }

  start = readings.size
  readings.grow_by(size, 0)
  match kind {
    :plain => plain.read(edit input, edit readings[start..])
  }
}

fn header(kind: Kind, size: Size) -> List<u8> {
  require size <= max_size

  var out: List<u8> = [u8(Int(kind))]
  out.put_le16(u16(size))
  out
}
