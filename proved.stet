// The rules that take more than one public call to state. Each is proved for every input.

import ./segment
import ./stepfinder { decode, decode_floats, encode, encode_floats, segments }

// Every reading comes back with its original bits.
pub proof fn readings_come_back(readings: [u64]) {
  claim if encode(readings) returns log { decode(log) == readings }
}

pub proof fn floats_come_back(readings: [F64]) {
  claim if encode_floats(readings) returns log { identical(decode_floats(log), readings) }
}
