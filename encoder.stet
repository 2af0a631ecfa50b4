// Turns readings into segments. The tracker says where to cut and which steps to offer, the writer
// codes each segment, and then any wasteful cuts are undone.

import ./faults { Sifted }
import ./grid { Calibration }
import ./notes { Notes }
import ./runs
import ./series { Series }
import ./tracker { Piece, Tracker }
import ./writer { Writer }

pub data Findings {
  // Where the steps changed, and drift can't explain it. A segment starts at each that isn't in the
  // context.
  changes: List<Size>,
  // The instrument was said or shown to be curved, so those aren't recalibrations.
  is_curved: Bool,
}

pub fn Findings.reports(self) -> Set<Size> {
  if @is_curved { Set() } else { Set.of(@changes) }
}

// The first `context_size` readings are already in the log, so they're only planned and watched.
// They mustn't include fault codes. `in_force` is the log's last calibration.
//
// No segment is marked as a recalibration yet, since a curve may only show after its steps have
// first changed.
pub fn write_segments(
  readings: [u64],
  context_size: Size,
  known: Notes,
  in_force: Calibration?,
  edit out: List<u8>,
) -> Findings {
  require context_size <= readings.size

  claim never panics
  claim terminates
  claim result.is_curved or not known.is_curved
  claim every change in result.changes { change <= readings.size }

  spec inherited = grid.read_back(in_force)
  claim any written: Series {
    out == old out + written.encoding() and written.stores(readings[context_size..], inherited)
  }

  (first_byte, codes) = (out.size, Set.of(known.fault_codes))
  var output = Writer.new(readings, codes, context_size, in_force)
  found = write_as_planned(edit output, known.is_curved, edit out)
  runs.undo_wasteful_cuts(output, found.reports(), first_byte, edit out)
  found
}

// Returns what `write_segments` would, and keeps no bytes.
pub fn findings(
  readings: [u64],
  context_size: Size,
  known: Notes,
  in_force: Calibration?,
) -> Findings {
  require context_size <= readings.size

  codes = Set.of(known.fault_codes)
  var output = Writer.new(readings, codes, context_size, in_force), unused = List<u8>()
  write_as_planned(edit output, known.is_curved, edit unused)
}

// Writes all of the readings, with every cut that the planner makes.
fn write_as_planned(edit output: Writer, is_curved: Bool, edit out: List<u8>) -> Findings {
  proved require output.done == output.start, output.bytes() == []

  claim never panics
  claim terminates
  claim result.is_curved or not is_curved
  claim every change in result.changes { change <= output.readings.size }
  claim output.has_task_of(old output), output.done == output.readings.size
  claim out == old out + output.bytes()

  // The tracker never sees the fault codes, so its positions only count the other readings. The
  // context has none, so there the two numberings agree.
  sifted = faults.sift(output.readings, output.fault_codes)
  measured = if sifted is some(rest) { rest.readings[..] } else { output.readings }
  var follower = Tracker.new(measured, is_curved), changes = List<Size>()
  while follower.at < measured.size {
    invariant follower.watch.readings == measured, follower.watch.is_curved or not is_curved

    // Codes don't count as measured, but the last piece takes in any that follow it.
    invariant output.done == output.readings.size or follower.at < measured.size
    decreases measured.size - follower.at

    piece = follower.next_piece(context_size: output.start)
    start = if piece.start < output.start { piece.start } else { output.done }
    end = if sifted is some(rest) { end_among_codes(piece, rest, output.start) } else { piece.end }
    trial = output.write_until(end, :planned(piece.steps), edit out)

    // If codes were written too, the trial wasn't of the piece's readings alone.
    is_recalibrated = follower.follow(piece, if sifted is none { trial } else { none })
    if is_recalibrated { changes.push(start) }
  }

  Findings { changes, is_curved: follower.has_seen_curve() }
}

// Where a piece of the sifted readings ends among all of them.
fn end_among_codes(piece: Piece, sifted: Sifted, context_size: Size) -> Size {
  require 0 < piece.end <= sifted.readings.size

  is_in_context = piece.end <= context_size and piece.end < sifted.readings.size
  if is_in_context { piece.end } else { sifted.cut(piece.end, piece.steps) }
}
