// What a log remembers of its instrument. These are its first bytes.

import cursor { Cursor }
import leb128
import ./column { Malformed }

// A log with nothing to remember keeps the first format, which earlier versions can read.
const blank_signature = "HSF1"
const signature = "HSF2"

pub data Notes {
  // The caller said so, or the readings showed it.
  is_curved: Bool = false,
  fault_codes: List<u64> = [],
}

// These notes, with whatever is new in what the caller says.
pub fn Notes.told(self, is_curved: Bool, fault_codes: [u64]) -> Notes {
  claim result.is_curved == (@is_curved or is_curved)
  claim every code: u64 {
    result.fault_codes.has(code) == (@fault_codes.has(code) or fault_codes.has(code))
  }

  // The new codes are sorted, so that their order makes no difference to the bytes.
  var codes = Set.of(@fault_codes)
  codes.extend(fault_codes.sorted())
  Notes { is_curved: @is_curved or is_curved, fault_codes: codes.keys() }
}

pub fn has_signature(log: [u8]) -> Bool {
  log.starts_with(blank_signature) or log.starts_with(signature)
}

pub fn Notes.bytes(self) -> List<u8> {
  claim result == @encoding()

  if @is_blank() { return copy blank_signature.bytes }
  var out = copy signature.bytes
  out.push(u8(Int(@is_curved)))
  leb128.put(edit out, u64(@fault_codes.size))
  spec start = out
  for i, code in @fault_codes {
    invariant out == start + codes_encoding(@fault_codes[..i])

    out.put_le64(code)
  }

  out
}

// The input has to begin with one of the signatures.
pub fn Notes.read(edit input: Cursor) -> Notes {
  spec bytes = old input.rest
  claim every written: Notes {
    if bytes.starts_with(written.encoding()) {
      succeeds and result == written and bytes == written.encoding() + input.rest
    }
  }

  if input.bytes(signature.size) == blank_signature.bytes { return Notes {} }
  flag = input.u8()
  if flag > 1 { fail Malformed {} }
  count = input.varint_size()
  codes = input.bytes(8 * count)
  Notes { is_curved: flag == 1, fault_codes: List.filled_by(count, i => codes.load_le64(8 * i)) }
}

fn Notes.is_blank(self) -> Bool { not @is_curved and @fault_codes.is_empty() }

// Whether these notes say all that the others do.
pub spec fn Notes.covers(self, other: Notes) -> Bool {
  (@is_curved or not other.is_curved) and every code in other.fault_codes { @fault_codes.has(code) }
}

// ## The format

pub spec fn Notes.encoding(self) -> List<u8> {
  opaque

  claim result.starts_with(blank_signature) or result.starts_with(signature)

  if @is_blank() { return blank_signature.bytes }
  signature.bytes
    + [u8(Int(@is_curved))]
    + leb128.encoding(@fault_codes.size)
    + codes_encoding(@fault_codes)
}

spec fn codes_encoding(codes: [u64]) -> List<u8> {
  claim result.size == 8 * codes.size, every i, code in codes { result.load_le64(8 * i) == code }

  last = codes.last() else return []
  codes_encoding(codes[..codes.size - 1]) + last.le_bytes()
}
