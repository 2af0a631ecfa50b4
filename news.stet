// Picks out the readings that can say something about the calibration.
//
// A reading is news if it's finite, and doesn't have the same bits as the one just before it. A
// repeat or a NaN is no evidence for or against any steps, and is cheap even as a stray. So most
// limits count news and not readings, and then hold however long values are held or outages last.

import ./grid { Grid }

// A reading that's news, and its position.
pub data News { at: Size, value: F64 }

pub inline fn News.is_on(self, steps: Grid) -> Bool { steps.count_of(@value.bits()) is not none }

pub inline fn is_repeat(readings: [u64], i: Size) -> Bool {
  require i < readings.size

  i > 0 and readings[i] == readings[i - 1]
}

pub inline fn is_news(readings: [u64], i: Size) -> Bool {
  require i < readings.size

  not is_repeat(readings, i) and F64.from_bits(readings[i]).is_finite()
}

pub fn count(readings: [u64]) -> Size {
  var total = 0
  for i in 0..readings.size { total += Int(is_news(readings, i)) }
  total
}

// Returns up to `limit` of the first news, from position `start` on.
pub fn first(readings: [u64], limit: Size, start: Size = 0) -> List<News> {
  var found = List<News>()
  found.reserve(min(limit, readings.size))
  for at in start..readings.size {
    if found.size == limit { break }
    if is_news(readings, at) { found.push(News { at, value: F64.from_bits(readings[at]) }) }
  }

  found
}

// Returns up to `limit` of the last news, in order.
pub fn last(readings: [u64], limit: Size) -> List<News> {
  require limit > 0

  var found = List<News>()
  found.reserve(min(limit, readings.size))
  for each in backward(readings) {
    found.push(each)
    if found.size == limit { break }
  }

  found.reverse()
  found
}

// Goes through the news from the last to the first.
pub fn backward(readings: [u64]) -> Backward { Backward { unread: readings } }

pub type Backward { pub readonly unread: [u64] }

pub Backward is Iterator {
  inline fn next(edit self) -> News? {
    claim if result is some(found) { @unread.size == found.at < old @unread.size }

    for at in reverse 0..@unread.size {
      if not is_news(@unread, at) { continue }
      found = News { at, value: F64.from_bits(@unread[at]) }
      @unread = @unread[..at]
      return found
    }

    none
  }
}
