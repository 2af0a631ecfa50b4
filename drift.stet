// Tells whether a moving level could explain why the steps changed.
//
// Steps that are found on a curve only fit nearby. And where the sensor's own are too fine to make
// out, the level's pace passes for a step, until that pace changes. Such readings may show neither
// a curve nor a straight line, so a change among them only counts if the readings break there.

import ./curve
import ./fit { median }
import ./grid { Grid, Point }
import ./inference
import ./news { News }
import ./planner
import ./segment

// How much news on each side of a place is looked at, and how much of that is right beside it.
const look_size = 48
const side_size = 7

// A jump is between the medians of a little news, so that a spike isn't one. It's weighed against
// the changes on each side, in enough news that a few outages can't spoil those.
const median_size = 5
const jump_context = 15

// The level has stayed where it was, if it's within this many of its usual changes.
const max_stay = 16.0

// Steps are taken to fit while most of this much news is on them.
const fit_size = 32

// A pace that isn't a whole number of counts slips by one now and then. So a slip only tells after
// it has been kept for this many readings.
const min_steady_pace = 256

// A 32-bit float's last place is under this share of a reading, even after a change of units.
const single_place = 1.0 / F64(1 << 21)

// The news on the two sides of a place, in order.
type Sides { before: List<News>, after: List<News> }

// Whether drift could explain why `earlier` gave way to `found` at `at`. The readings begin at the
// change before that, and `has_drifted` says whether drift could explain that one.
pub fn explains(readings: [u64], at: Size, earlier: Grid, found: Grid, has_drifted: Bool) -> Bool {
  require at <= readings.size

  claim never panics
  claim terminates

  end = end_of_fit(readings[..at], earlier)
  past = readings[..end].last_items(segment.max_size).reversed()
  (here, there) = (Sides.of(readings, at), Sides.of(readings, end))
  is_pace = inference.keeps_pace(past, earlier.calibration.scale)
    or inference.keeps_pace(readings[at..], found.calibration.scale)

  // A pace that didn't last may be a curve's, and then even a jump leads to other steps.
  if is_pace and (has_drifted or end < at) { return true }

  // If the level came to rest only just before, the earlier steps may still be its pace.
  own = if planner.blurs(past, earlier) { inference.infer(past) else earlier } else { earlier }
  if bends_between(there.before, own, here.after, found) { return true }

  is_shown = if is_pace {
    at >= min_steady_pace and here.breaks_pace(earlier, found)
  } else {
    ends_with_filled_gap(readings[..at], earlier, found)
      or shows_change(there, here, end == at, earlier, found)
  }

  // A jump says nothing of steps that the level had already left behind.
  is_left_behind = end < at and not there.stays_until(here.before, here)
  not (is_shown or (here.has_jump() and not is_left_behind) or (end < at and there.has_jump()))
}

// Whether steps that are more than a pace can be seen to change, even with no jump. `earlier` ends
// `there` and `found` begins `here`, which may be the same place.
fn shows_change(
  there: Sides,
  here: Sides,
  is_same_place: Bool,
  earlier: Grid,
  found: Grid,
) -> Bool {
  // No curve has two sets of steps at about one level.
  stays = there.stays_until(here.after, here)
  if float_ratio(earlier, found) is some(ratio) { return stays and ratio <= grid.max_ratio }

  // Steps in a simple ratio are partly shared, so the readings needn't leave them.
  if earlier.is_in_ratio_to(found) { return stays or is_same_place }

  // Rounding that's hidden can seem exact for a while, and then slip by its last place.
  least = min(single_place * found.calibration.offset.abs(), found.calibration.scale / 32.0)
  is_slight = max(usual_miss(here.after, earlier), usual_miss(there.before, found)) < least
  if is_slight and (inference.is_unrounded(earlier) or inference.is_unrounded(found)) {
    return false
  }

  stays or (is_same_place and here.slips(earlier, found, least))
}

// Returns about where the readings were last on these steps, or their end if they still are.
fn end_of_fit(readings: [u64], steps: Grid) -> Size {
  claim result <= readings.size

  var end = readings.size, seen = 0, on_steps = 0
  for each in news.backward(readings) {
    seen += 1
    on_steps += Int(each.is_on(steps))
    if seen < fit_size { continue }
    if 2 * on_steps > seen { break }
    (end, seen, on_steps) = (each.at, 0, 0)
  }

  end
}

// A fine curve's steady levels bend too little to show it by themselves. Returns whether those on
// both sides bend by about as much as it takes to get from one size of step to the other.
fn bends_between(before: [News], earlier: Grid, after: [News], found: Grid) -> Bool {
  (from, to) = (earlier.calibration.scale, found.calibration.scale)
  needed = (to * to - from * from) / (4.0 * (level(after) - level(before)))
  inference.is_unrounded(earlier)
    and inference.is_unrounded(found)
    and (to - from).abs() > 4.0 * max(earlier.noise, found.noise)
    and [bend_of(before, earlier), bend_of(after, found)].all(bend => {
      bend is some(own) and 1.0 / 3.0 < own / needed < 3.0
    })
}

// How the news that's on these steps bends, if that's by more than its last bits.
fn bend_of(side: [News], steps: Grid) -> F64? {
  var points = side.filter_map(each => {
    Point { count: F64(try steps.count_of(each.value.bits())), value: each.value }
  })

  points.sort_by(point => point.count)
  points.dedup_by(point => point.count)
  if points.size < 3 { return none }
  (low, middle, high) = (points[0], points[points.size / 2], points[points.size - 1])
  bend = curve.bend(low, middle, high)
  height = bend.abs() * (middle.count - low.count) * (high.count - middle.count)
  if height > 2.0 * F64.epsilon() * middle.value.abs() { bend } else { none }
}

// The last place of a 32-bit float doubles at each power of two, and a change of units hides that
// it's only that. Returns the ratio of the two steps, if they could be multiples of such a place.
fn float_ratio(a: Grid, b: Grid) -> F64? {
  fine = min(a.calibration.scale, b.calibration.scale)
  ratio = max(a.calibration.scale, b.calibration.scale) / fine
  is_multiple = ratio > 1.5 and ratio.is_near(ratio.round(), 0.001)
  if is_multiple and fine < single_place * b.calibration.offset.abs() { ratio } else { none }
}

// Whether the readings end with a straight line that a historian drew between two noisy signals.
fn ends_with_filled_gap(readings: [u64], earlier: Grid, found: Grid) -> Bool {
  earlier.is_sure
    and found.is_sure
    and inference.is_ramp(readings.last_items(planner.telling_run), found)
}

fn Sides.of(readings: [u64], at: Size) -> Sides {
  require at <= readings.size

  Sides {
    before: news.last(readings[..at], look_size),
    after: news.first(readings, look_size, start: at),
  }
}

// Whether the level jumps anywhere in the news, by far more than it moves before and after that.
fn Sides.has_jump(self) -> Bool {
  both = @before + @after
  is_moving = goes_one_way(@before) or goes_one_way(@after)
  any i in jump_context..both.size - jump_context + 1 {
    (from, to) = (both[i - median_size..i], both[i..i + median_size])
    wait = to[median_size / 2].at - from[median_size / 2].at
    [both[i - jump_context..i], both[i..i + jump_context]].all(side => {
      // A level that's going one way goes on through an outage.
      moves = max(F64(median_size), if is_moving { F64(wait) / usual_wait(side) } else { 0.0 })
      (level(to) - level(from)).abs() > 2.0 * moves * usual_size(changes(side))
    })
  }
}

fn goes_one_way(side: [News]) -> Bool {
  all = changes(side)
  rises = all.count(change => change > 0.0)
  3 * max(rises, all.size - rises) > 2 * all.size
}

fn usual_wait(side: [News]) -> F64 {
  median(List.filled_by(max(side.size - 1, 0), i => F64(side[i + 1].at - side[i].at)))
}

// Whether the news slips off its steps in a way that turning a corner, or one count of a finer
// sensor, can't explain.
fn Sides.breaks_pace(self, earlier: Grid, found: Grid) -> Bool {
  (last, next) = (@before.last() else return false, @after.first() else return false)
  (left, right) = (changes(@before.last_items(side_size)), changes(@after.first_items(side_size)))
  is_leap = (next.value - last.value).abs() > 2.5 * max(usual_size(left), usual_size(right))
  is_same_pace = (median(left) / median(right)).is_near(1.0, 0.25)
  least = grid.max_tolerance_in_steps * max(earlier.calibration.scale, found.calibration.scale)
  (is_leap and @slips(earlier, found, 0.0)) or (is_same_pace and @slips(earlier, found, least))
}

// Whether the news goes from one grid to the other all at once, and misses by over `least`. A curve
// would ease off its steps.
fn Sides.slips(self, earlier: Grid, found: Grid, least: F64) -> Bool {
  (last, next) = (@before.last_items(side_size), @after.first_items(side_size))
  usual_miss(next, earlier) > max(least, 4.0 * max(usual_miss(last, earlier), earlier.noise))
    and usual_miss(last, found) > max(least, 4.0 * max(usual_miss(next, found), found.noise))
}

// Whether `later`, which is one side of `other`, is at about the level that came before this place.
fn Sides.stays_until(self, later: [News], other: Sides) -> Bool {
  (level(later) - level(@before)).abs() <= max_stay * max(@usual_change(), other.usual_change())
}

fn Sides.usual_change(self) -> F64 {
  max(usual_size(changes(@before)), usual_size(changes(@after)))
}

fn usual_miss(side: [News], steps: Grid) -> F64 {
  median(side.map(each => steps.miss(each.value, steps.nearest_count(each.value))))
}

fn level(side: [News]) -> F64 { median(side.map(each => each.value)) }

fn changes(side: [News]) -> List<F64> {
  List.filled_by(max(side.size - 1, 0), i => side[i + 1].value - side[i].value)
}

fn usual_size(values: [F64]) -> F64 { median(values.map(value => value.abs())) }
