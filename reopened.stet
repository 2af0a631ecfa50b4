// Gathers the readings that are planned again when a log is added to.

import ./archive { Archive, Place }
import ./context { Context }
import ./notes { Notes }
import ./series { Series }

// `readings` has the recalled context, then the open segments' readings, and then the batch. An
// index is a place in that list, and a position is one in the log.
pub type Reopened {
  pub readonly readings: List<u64>,
  pub readonly context_size: Size,
  pub readonly batch_index: Size,
  // Where the open segments start in the log.
  pub readonly place: Place,
  context: Context,
}
  claim @context_size <= @batch_index <= @readings.size

// Opens the log's segments from `first` on.
pub fn Reopened.of(log: Archive, first: Size, batch: [u64], known: Notes) -> Reopened {
  require first <= log.entries.size

  claim never panics
  claim terminates
  claim if succeeds { identical(result.place, log.place(first)) }
  claim every written: Series {
    if log.lists(written) {
      succeeds
        and written.first(first).readings() + result.readings[result.context_size..]
          == written.readings() + batch
    }
  }

  context = Context.before(log, first, known)
  (recalled, open) = (context.readings(), log.read_from(first))
  Reopened {
    readings: recalled[..] + open[..] + batch,
    context_size: recalled.size,
    batch_index: recalled.size + open.size,
    place: log.place(first),
    context,
  }
}

// The index of a position among the open segments.
pub fn Reopened.index_of(self, position: Size) -> Int { @context_size + position - @place.start }

// The position of the segment that a change at this index is reported on. The context's segments
// can't be cut again, so a change among them goes to the nearest start.
pub fn Reopened.position_of(self, change: Size) -> Size {
  require change <= @readings.size, @place.start <= 1 << 54

  if change > @context_size { return @place.start + change - @context_size }
  @context.start_near(change) else @place.start
}
