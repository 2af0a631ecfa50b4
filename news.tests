const values = [1.0, 1.0, F64.nan(), 1.0, 0.0, -0.0, F64.infinity(), 2.0, 2.0]

type Limit = Int where 1 <= it <= 20

fn positions(found: [News]) -> List<Int> { found.map(each => Int(each.at)) }

test "repeats and values that aren't finite aren't news, but a value that comes back is" {
  readings = values.map(value => value.bits())
  expect positions(first(readings, 99)) == [0, 3, 4, 5, 7]
  expect positions(first(readings, 2, start: 1)) == [3, 4]
  expect positions(last(readings, 2)) == [5, 7]
  expect count(readings) == 5
}

test "going forward and going backward find the same news" (picks: List<u8>, limit: Limit) {
  readings = picks.map(pick => values[pick % values.size].bits())
  all = first(readings, readings.size)
  expect all.size == count(readings) and all.all(each => each.value.bits() == readings[each.at])
  expect backward(readings).list() == all.reversed()
  expect first(readings, limit) == all.first_items(limit)
  expect last(readings, limit) == all.last_items(limit)
}
