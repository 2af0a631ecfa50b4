// Sets an instrument's fault codes aside, so that nothing that looks for its steps ever sees them.

import ./grid { Grid }
import ./inference
import ./segment

// How far a cut may move to reach an outage, which is as late as a report may be.
const max_move = 32

// A log's readings without its fault codes, and the position that each has in the log.
pub type Sifted {
  pub readonly readings: List<u64>,
  positions: List<Size>,
  pub readonly log_size: Size,
}
  claim 0 < @readings.size == @positions.size
  claim every position in @positions { position < @log_size }
  claim every i in 1..@positions.size { @positions[i - 1] < @positions[i] }

// Returns none if no reading is a code.
pub fn sift(log: [u64], codes: Set<u64>) -> Sifted? {
  claim never panics
  claim terminates
  claim if result is some(sifted) { sifted.log_size == log.size }

  if codes.is_empty() or not log.any(bits => codes.has(bits)) { return none }
  var positions = List<Size>()
  for position, bits in log {
    if not codes.has(bits) { positions.push(position) }
  }

  // A log that's all codes needs a segment too. One reading can't show any steps.
  if positions.is_empty() { positions.push(0) }
  Sifted { readings: positions.map(position => log[position]), positions, log_size: log.size }
}

// Returns where to cut the log, for a cut before this one of the sifted readings. `steps` are those
// of the readings before it. An outage goes with the readings after it.
pub fn Sifted.cut(self, at: Size, steps: Grid?) -> Size {
  require 0 < at <= @readings.size

  claim never panics
  claim terminates
  claim result <= @log_size, (result == @log_size) == (at == @readings.size)

  if at == @readings.size { return @log_size }

  // If the next readings don't show the new steps, those more likely began in an outage just ahead.
  // The longer and the nearer it is, the likelier.
  next_steps = inference.infer(@readings[at..].first_items(segment.max_size))
  var best = at
  for i in at + 1..@readings.size {
    passed = @readings[i - 1]
    is_new = is_on(passed, next_steps) and not is_on(passed, steps)
    if is_new or @outage_start(i) - @positions[at] > max_move { break }

    (size, best_size) = (@outage_size(i), @outage_size(best))
    if size > 0 and (best_size == 0 or size - best_size > i - best) { best = i }
  }

  @outage_start(best)
}

// Where the codes just before this one of the sifted readings start. There may be none.
fn Sifted.outage_start(self, i: Size) -> Size {
  require 0 < i < @readings.size

  @positions[i - 1] + 1
}

fn Sifted.outage_size(self, i: Size) -> Size {
  require 0 < i < @readings.size

  @positions[i] - @outage_start(i)
}

fn is_on(bits: u64, steps: Grid?) -> Bool { steps?.count_of(bits) is not none }
