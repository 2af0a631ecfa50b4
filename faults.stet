// Sets an instrument's fault codes aside, so that nothing that looks for its steps ever sees them.

// A log's readings without its fault codes, and the position that each has in the log.
pub type Sifted {
  pub readonly readings: List<u64>,
  positions: List<Size>,
  pub readonly log_size: Size,
}
  claim 0 < @readings.size == @positions.size
  claim every position in @positions { position < @log_size }
  claim every i in 1..@positions.size { @positions[i - 1] < @positions[i] }

// Returns none if no reading is a code.
pub fn sift(log: [u64], codes: Set<u64>) -> Sifted? {
  claim never panics
  claim terminates
  claim if result is some(sifted) { sifted.log_size == log.size }

  if codes.is_empty() or not log.any(bits => codes.has(bits)) { return none }
  var positions = List<Size>()
  for position, bits in log {
    invariant every each in positions { each < position }
    invariant every i in 1..positions.size { positions[i - 1] < positions[i] }

    if not codes.has(bits) { positions.push(position) }
  }

  // A log that's all codes needs a segment too. One reading can't show any steps.
  if positions.is_empty() { positions.push(0) }
  Sifted { readings: positions.map(position => log[position]), positions, log_size: log.size }
}

// Returns where to cut the log, for a cut before this one of the sifted readings. An outage goes
// with the readings after it.
pub fn Sifted.cut(self, at: Size) -> Size {
  require 0 < at <= @readings.size

  claim result <= @log_size, (result == @log_size) == (at == @readings.size)

  if at == @readings.size { return @log_size }
  @positions[at - 1] + 1
}
