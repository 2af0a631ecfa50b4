// Writes readings as consecutive segments, each in the smallest way that it's offered. Whoever
// chooses the cuts and the steps, the readings come back and every segment pays.

import ./grid { Calibration, Grid }
import ./loose
import ./segment { Coded, Kind }
import ./series { Series }

// What a segment may be coded on, apart from being plain. New steps are recorded if they pay.
pub type Offer =
  | planned(Grid?)  // The planner's steps, or loose ones if those code the readings better.
  | exactly(Grid?)  // These steps as they are.
  | in_force        // Only the last calibration, taken as loose if that's better.

// Where a segment's readings are, the steps that were proposed for them, and where its bytes went.
pub data Run { start: Size, end: Size, steps: Grid?, first_byte: Size, end_byte: Size }

// The steps that a segment was weighed on, and the kind that won.
pub data Trial { recorded: Grid?, proposed: Grid?, kind: Kind }

// The readings from `start` to `done` have been written.
pub type Writer {
  pub readonly readings: [u64],
  pub readonly fault_codes: read Set<u64>,
  pub readonly start: Size,
  pub readonly done: Size,
  // The last calibration before `start`, and the last steps before `done`.
  pub readonly inherited: Calibration?,
  recorded: Grid?,
  pub readonly runs: List<Run> = [],
  written: ProofOnly<Series> = proof_only(Series {}),
}
  claim @start <= @done <= @readings.size
  claim (@runs.last()?.end else @start) == @done, every run in @runs { run.end <= @done }
  claim @written.stores(@readings[@start..@done], grid.read_back(@inherited))
  claim identical(@recorded, @written.in_force(grid.read_back(@inherited)))

pub fn Writer.new(
  readings: [u64],
  fault_codes: read Set<u64>,
  start: Size,
  inherited: Calibration?,
) -> Writer {
  require start <= readings.size

  Writer {
    readings,
    fault_codes,
    start,
    done: start,
    inherited,
    recorded: grid.read_back(inherited),
  }
}

// A writer for the same readings, that has yet to write any.
pub fn Writer.restarted(self) -> Writer { Writer.new(@readings, @fault_codes, @start, @inherited) }

// Writes any readings that are left before `end`, in as few segments as can hold them. Returns the
// last one's trial.
pub fn Writer.write_until(edit self, end: Size, offer: Offer, edit out: List<u8>) -> Trial? {
  require end <= @readings.size

  claim never panics
  claim terminates
  claim @has_task_of(old self), @done == max(old @done, end)
  claim every head: List<u8> {
    if old out == head + (old self).bytes() { out == head + @bytes() }
  }

  var trial: Trial? = none
  while @done < end {
    decreases end - @done

    run = @readings[@done..min(end, @done + segment.max_size)]
    proposed = @proposal(run, offer)
    (kind, used, bytes) = if offer is :in_force {
      code_without_recording(run, @recorded)
    } else {
      code(run, @recorded, proposed)
    }

    spec coded = Coded.of(run, kind, used, proposed)
    proof series.one_more(@written, coded, grid.read_back(@inherited))
    trial = Trial { recorded: @recorded, proposed, kind }
    first_byte = out.size
    out.extend(bytes)
    @runs.push(Run {
      start: @done,
      end: @done + run.size,
      steps: proposed,
      first_byte,
      end_byte: out.size,
    })

    if kind == :new_steps { @recorded = proposed }
    @written = proof_only(@written.then(coded))
    @done += run.size
  }

  trial
}

fn Writer.proposal(self, run: [u64], offer: Offer) -> Grid? {
  require run.size <= segment.max_size

  claim offer is not :in_force or result is none

  match offer {
    :planned(steps) => loose.choose(run, @fault_codes, try steps, @recorded)
    :exactly(steps) => steps
    :in_force => none
  }
}

// Returns the smallest segment's kind, the form of the recorded steps that it was weighed on, and
// its bytes.
fn code(run: [u64], recorded: Grid?, proposed: Grid?) -> (Kind, Grid?, List<u8>) {
  require run.size <= segment.max_size

  spec coded = Coded.of(run, result.0, result.1, proposed)
  claim result.0 == coded.kind(), result.2 == coded.encoding()
  claim coded.can_follow(recorded?.calibration), coded.pays(recorded)

  (kind, bytes) =
    segment.smallest(run, recorded, if proposed == recorded { none } else { proposed })

  // Steps that were read back may have been loose. So they're also tried with the new ones'
  // tolerance, or the very same calibration could be recorded again.
  if kind == :new_steps
      and recorded is some(kept)
      and kept == grid.read_back(kept.calibration)
      and proposed is some(new) {
    refitted = Grid { ..new, calibration: kept.calibration }
    (other_kind, other_bytes) = segment.smallest(run, refitted, none)
    if other_kind == :same_steps and other_bytes.size <= bytes.size {
      return (:same_steps, refitted, other_bytes)
    }
  }

  (kind, recorded, bytes)
}

// Like `code`, with no steps to propose.
fn code_without_recording(run: [u64], recorded: Grid?) -> (Kind, Grid?, List<u8>) {
  require run.size <= segment.max_size

  spec coded = Coded.of(run, result.0, result.1, none)
  claim result.0 == coded.kind(), result.2 == coded.encoding()
  claim coded.can_follow(recorded?.calibration), coded.pays(recorded)

  used = recorded.map(tight => loose.loosened_for(run, tight))
  (kind, bytes) = segment.smallest(run, used, none)
  (kind, used, bytes)
}

// ## What a writer has written

pub spec fn Writer.bytes(self) -> List<u8> { @written.encoding() }

// Whether the two writers were made for the same readings.
pub spec fn Writer.has_task_of(self, other: Writer) -> Bool {
  @readings == other.readings and @start == other.start and identical(@inherited, other.inherited)
}
