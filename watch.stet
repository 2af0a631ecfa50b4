// Decides where the instrument was recalibrated. The planner's grids are chosen to make the log
// small, so they can change when the instrument didn't, and go on fitting when it did.
//
// The second happens where a few decimals blur the steps. There the watch goes ahead of the
// encoder, follows a line of its own to where that stops fitting, and compares the lines on the two
// sides.

import ./curve
import ./drift
import ./grid { Decimals, Grid }
import ./inference
import ./news { News }
import ./planner
import ./segment
import ./stretch { Stretch }

// If the two sides of a moment share more of their values than this, nothing changed there.
const max_shared = 0.75

// The level didn't jump if the two sides share more values than this, or meet within this many
// steps.
const min_shared = 0.125
const min_jump = 2.5

// Across a jump, a parabola can join two calibrations by chance. So there it's only believed if
// their steps differ by less than this share.
const max_bend_in_jump = 0.003

// Lines whose steps differ by more than this share have counts that don't compare.
const max_scale_change = 0.2

// How far before the end of a line its change may really be, and how far after.
const max_lead = 64
const max_lag = 320

// An outage has no news for more than this many readings.
const min_outage = 32

// How much of the news on one side of a moment is looked at, to tell which steps it's on.
const max_news_judged = 384

// While there's no straight line to follow, the search skips ahead, twice as far each time.
const min_skip = 32
const max_skip = segment.max_size

type Skip = Int where min_skip <= it <= max_skip

// Where the steps changed. If a moving level could explain that, it isn't reported, but it may
// still show a curve.
type Change { at: Size, is_drift: Bool }

pub type Watch {
  pub readonly readings: [u64],
  // The changes so far, in order.
  changes: List<Change> = [],
  // A change that `look_ahead` has found, and that the encoder has yet to reach.
  ahead: Change? = none,
  // Where `look_ahead` goes on from.
  at: Int = 0,
  skip: Skip = min_skip,
  // How many lines have ended in a bend.
  bends: Int = 0,
  // The caller said that the instrument is curved, or a curve has been seen at a bend.
  pub readonly is_curved: Bool,
}

// What the lines on the two sides of a moment say.
type Verdict = straight | bent | changed_at(Size, Grid) | unknown

// Whether the watch is ready for a segment that begins at `start`.
pub spec fn Watch.is_at(self, start: Int) -> Bool {
  curve.are_positions(@positions(), min(start, @readings.size - 1))
    and (@ahead is none or start < @limit() < @readings.size)
    // These keep the counts from overflowing.
    and @at <= @readings.size + max_skip
    and 0 <= @bends <= max(@at, (@ahead?.at else start) + max_lead)
}

// Whether it has the changes that it had `before`, and perhaps one more that's at `at`.
pub spec fn Watch.notes_at_most(self, at: Size, before: Watch) -> Bool {
  @positions() == before.positions() or @positions() == before.positions() + [at]
}

pub fn Watch.new(readings: [u64], is_curved: Bool) -> Watch { Watch { readings, is_curved } }

fn Watch.positions(self) -> List<Size> { @changes.map(change => change.at) }

// Where the current steps began. Earlier readings say nothing about those, so no look goes further
// back.
fn Watch.steps_start(self) -> Size { @changes.last()?.at else 0 }

// Whether the last change is here, and drift can't explain it.
pub fn Watch.is_recalibrated_at(self, at: Size) -> Bool {
  @changes.last() == Change { at, is_drift: false }
}

// A curve's steps change by themselves, so none of its changes is a recalibration.
pub fn Watch.has_seen_curve(self) -> Bool {
  proved require @is_at(@readings.size)

  @is_curved or curve.shows_near(@readings, @positions())
}

// Takes note that the planner found these steps at `start`, where it had been on `earlier`.
pub fn Watch.compare_steps(edit self, start: Size, earlier: Grid, found: Grid) {
  proved require @is_at(start), start < @readings.size

  claim never panics
  claim terminates
  claim @is_at(start), @notes_at_most(start, old self)
  claim @is_curved == old @is_curved

  // A change that's just ahead is this one, and mustn't be reported twice.
  if @is_curved or (@ahead is some(change) and change.at - start <= max_lead) { return }

  if @has_changed(start, earlier, found) {
    @changes.push(Change { at: start, is_drift: @could_be_drift(start, earlier, found) })
  }
}

// Whether a moving level could explain the next change, which is at `at`.
fn Watch.could_be_drift(self, at: Size, earlier: Grid, found: Grid) -> Bool {
  require @steps_start() <= at <= @readings.size

  (first, has_drifted) = (@steps_start(), @changes.last()?.is_drift else false)
  drift.explains(@readings[first..], at - first, earlier, found, has_drifted)
}

fn Watch.has_changed(self, start: Size, earlier: Grid, found: Grid) -> Bool {
  require @steps_start() <= start <= @readings.size

  claim never panics
  claim terminates

  first = @steps_start()
  end = first + end_of_steps(@readings[first..start], earlier)
  verdict = @verdict_on(end, start, earlier, found)
  if verdict is :changed_at(change, _) { return change - start <= max_lead }
  if not found.is_recalibration_of(earlier) { return false }

  (past, future) = (@readings[first..end], @readings[start..])
  (last, next) = (news.last(past, max_news_judged), news.first(future, max_news_judged))
  if skips_steps(last, earlier, next, found) or skips_steps(next, found, last, earlier) {
    return true
  }

  verdict == :unknown and (may_be_late(earlier, found) or not values_recur_across(past, future))
}

// A few readings before an outage, or inside one, may be on new steps that they were too few to
// show. They'd pass for the old calibration's, so this returns where the readings were last clearly
// on `steps`, if an outage has come since. Otherwise it returns their end.
fn end_of_steps(readings: [u64], steps: Grid) -> Size {
  claim result <= readings.size

  var end = readings.size, later = readings.size, run = 0, passed = 0, has_outage = false
  for each in news.backward(readings) {
    if later - each.at > min_outage { (has_outage, run) = (true, 0) }
    if run == 0 { end = each.at + 1 }
    run = if each.is_on(steps) { run + 1 } else { 0 }
    (later, passed) = (each.at, passed + 1)
    if run == planner.telling_run and has_outage { return end }
    if run == planner.telling_run or passed == max_news_judged { break }
  }

  readings.size
}

// Whether one side keeps to its steps, and the other is often on finer ones in between. If a span
// is halved or doubled, the two sides can share most of their values and lie on one line.
fn skips_steps(side: [News], steps: Grid, other: [News], other_steps: Grid) -> Bool {
  steps.is_sure
    and steps.calibration.scale > other_steps.calibration.scale
    and steps.is_in_ratio_to(other_steps)
    and share_between(side, steps, other_steps) <= 1.0 / 32.0
    and share_between(other, steps, other_steps) >= 1.0 / 8.0
}

// The share of the news that's on the fine steps alone.
fn share_between(side: [News], coarse: Grid, fine: Grid) -> F64 {
  F64(side.count(each => each.is_on(fine) and not each.is_on(coarse))) / F64(side.size)
}

// An instrument that nobody touched gives the same value for the same count, however it's stored.
// Returns whether that's so of the levels that the two sides of a moment both reach.
fn values_recur_across(past: [u64], future: [u64]) -> Bool {
  before = past.last_items(segment.max_size).reversed()
  after = future.first_items(segment.max_size)
  values_recur(before, after) and values_recur(after, before)
}

// Whether most of one side's first values are somewhere on the other side too. Those beyond the
// other's first values don't count, since the level may be drifting.
fn values_recur(side: [u64], other: [u64]) -> Bool {
  bounds = inference.first_changes(other)
  within = inference.first_changes(side).filter(value => {
    bounds.any(low => low <= value) and bounds.any(high => value <= high)
  })

  // A lone value may be a fault marker, which stays the same whatever the calibration.
  within.any(value => value != within[0])
    and F64(within.count(value => other.has(value.bits()))) > max_shared * F64(within.size)
}

// Lines know better than grids, where both grids are blurred by decimals. The earlier one's
// readings stop at `end`.
fn Watch.verdict_on(self, end: Size, start: Size, earlier: Grid, found: Grid) -> Verdict {
  require @steps_start() <= end <= start <= @readings.size

  is_same_grid = found.calibration.offset == earlier.calibration.offset
  decimals = max(earlier.decimals() else return :unknown, found.decimals() else return :unknown)
  if is_same_grid or not found.shows_in(decimals) { return :unknown }
  before = @stretch_before(end, decimals) else return :unknown
  compare_lines(@readings, before, start, decimals)
}

// Looks for a change that these steps hide, in the segment that's planned from `start` to `end`.
pub fn Watch.look_ahead(edit self, start: Size, end: Size, steps: Grid) {
  proved require @is_at(start), start < end <= @readings.size

  claim never panics
  claim terminates

  // It never finds a change in what's already written, or leaves the segment empty.
  claim @is_at(start)
  claim if old @is_curved { @is_curved }

  // Steps that are too fine to follow get a few tries, in case the planner missed the real ones.
  decimals = steps.decimals() else return
  if not steps.shows_in(decimals) and @skip == max_skip { return }

  @at = max(@at, start + max_lead + 1)
  while not @is_curved and @ahead is none and @at <= end + max_lead and @at < @readings.size {
    invariant @ahead is not none or @at > start + max_lead
    invariant @is_at(start)
    decreases if @ahead is none { @readings.size + max_skip - @at } else { 0 }

    if @stretch_before(@at, decimals) is some(followed) {
      stop = @at + planner.reach(@readings[@at..], followed.grid())
      @at = after_outage(@readings, stop)
      if @at == @readings.size { return }

      before = @stretch_before(stop, decimals) else followed
      match compare_lines(@readings, before, stop, decimals) {
        :changed_at(change, next) => {
          // The lines have ruled out a bend, but they can't tell steps from a pace.
          is_pace = before.grid().is_pace or next.is_pace
          is_drift = is_pace and @could_be_drift(change, before.grid(), next)
          (@ahead, @at, @skip) = (Change { at: change, is_drift }, change, min_skip)
        }
        :straight => @skip = min_skip
        :bent => @note_bend(stop)
        :unknown => {}
      }
    }

    (@at, @skip) = (@at + @skip, min(2 * @skip, max_skip))
  }
}

// Following a curve is slow, so it pays to find out early. Looking is slow too, so it's done
// seldom.
fn Watch.note_bend(edit self, at: Size) {
  require @steps_start() <= at <= @readings.size, @bends < Int.max_value()

  @bends += 1
  if @bends.is_power_of_two() {
    @is_curved = curve.shows_around(@readings, @steps_start(), at, at)
  }
}

// Where a segment has to end at the latest, so that a change can start the next one.
pub fn Watch.limit(self) -> Size { @ahead?.at else @readings.size }

// Takes note that a segment ends here, and returns whether that's at the change that was ahead.
pub fn Watch.arrive_at(edit self, end: Size) -> Bool {
  proved require any start in 0..end { @is_at(start) }, end <= @limit()

  claim @is_at(end), @notes_at_most(end, old self)

  change = @ahead else return false
  if change.at != end { return false }
  @changes.push(change)
  @ahead = none
  true
}

fn Watch.stretch_before(self, end: Size, decimals: Decimals) -> Stretch? {
  require @steps_start() <= end <= @readings.size

  Stretch.ending(@readings[@steps_start()..end], decimals)
}

// Compares the line that the readings were on before `at` with the one that they're on after it.
fn compare_lines(readings: [u64], before: Stretch, at: Size, decimals: Decimals) -> Verdict {
  require at <= readings.size

  claim never panics
  claim terminates
  claim if result is :changed_at(change, _) { at - max_lead <= change < readings.size }

  after = Stretch.starting(readings[after_outage(readings, at)..], decimals) else return :unknown
  scale_change = (after.scale() / before.scale() - 1.0).abs()
  if scale_change > max_scale_change or not before.is_rounded_like(after) { return :unknown }
  if before.is_in_line_with(after) { return :straight }

  start = max(at - max_lead, 0)
  nearby = readings[start..].first_items(max_lead + max_lag)
  change = start + best_split(nearby, before.grid(), after.grid())
  if change == 0 or not starts_on(readings[change..], after.grid()) { return :unknown }

  shared = shared_across(readings, change)
  jump = (F64.from_bits(readings[change]) - F64.from_bits(readings[change - 1])) / before.scale()
  may_bend = shared > min_shared or jump.abs() <= min_jump or scale_change <= max_bend_in_jump
  is_bent = shared > max_shared or (may_bend and before.bends_into(after))
  if is_bent { :bent } else { :changed_at(change, after.grid()) }
}

// Whether most of the first values are on these steps. They aren't if the level jumped a little
// before the change, so that some readings are on neither line.
fn starts_on(readings: [u64], steps: Grid) -> Bool {
  claim if result { not readings.is_empty() }

  values = inference.first_changes(readings)
  3 * values.count(value => steps.count_of(value.bits()) is not none) > 2 * values.size
}

// Returns the first position after `at` whose reading is finite and isn't the one at `at`. That's
// meant to be stricter than news, since an outage can switch between its marker and a NaN.
fn after_outage(readings: [u64], at: Size) -> Size {
  require at <= readings.size

  claim at <= result <= readings.size

  rest = readings[at..]
  at + (rest.find_where(bits => bits != rest[0] and F64.from_bits(bits).is_finite()) else rest.size)
}

// Returns the cut that leaves the most readings on the steps of their own side.
fn best_split(readings: [u64], before: Grid, after: Grid) -> Size {
  var best = 0, lead = 0, best_lead = 0
  for i, bits in readings {
    // Only news moves the lead, since a NaN is on neither steps. But the cut is meant to treat the
    // others differently: it goes after a reading's repeats, and before the NaNs that follow them.
    if news.is_repeat(readings, i) {
      if best == i { best = i + 1 }
      continue
    }

    lead += Int(before.count_of(bits) is not none) - Int(after.count_of(bits) is not none)
    if lead > best_lead { (best, best_lead) = (i + 1, lead) }
  }

  best
}

// Through a 32-bit float, the old steps can go on fitting for a while after a small change. By the
// time that they stop, the readings on both sides are the new calibration's.
fn may_be_late(earlier: Grid, found: Grid) -> Bool {
  earlier.calibration.is_single
    and earlier.decimals() is none
    and (found.calibration.scale / earlier.calibration.scale).is_near(1.0, 0.1)
}

// Returns what share of the values just before `at` are also just after it, or the other way round
// if that's less.
fn shared_across(readings: [u64], at: Size) -> F64 {
  require at <= readings.size

  before = inference.first_changes(readings[..at].last_items(segment.max_size).reversed())
  after = inference.first_changes(readings[at..].first_items(segment.max_size))
  if before.is_empty() or after.is_empty() { return 0.0 }
  min(share_in(before, after), share_in(after, before))
}

fn share_in(values: [F64], others: [F64]) -> F64 {
  F64(values.count(value => others.has(value))) / F64(values.size)
}
