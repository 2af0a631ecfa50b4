import random

fn written(numbers: [Int]) -> List<u8> {
  var out = List<u8>()
  write(numbers, edit out)
  out
}

fn read_all(bytes: [u8], count: Size) -> List<Int> {
  var input = cursor.new(bytes), numbers = List.filled(count, 99)
  read(edit input, edit numbers)
  expect input.is_at_end()
  numbers
}

test "groups, worked by hand" {
  expect written([]) == []
  expect written([0, 0, 0]) == [0, 0]

  // The codes are 6, 1 and 4. At three bits each, they fill a byte and one bit more.
  expect written([3, -1, 2]) == [3, 0, 0b00_001_110, 0b1]
  expect written([3 * 32, -32, 2 * 32]) == [3, 5, 0b00_001_110, 0b1]

  // The code of 100 is 200, whose lowest bit is packed and whose other seven are a patch.
  expect written([-1, 0, -1, 100, 0, 0, 0, 0]) == [1, 0x80, 0b0101, 1, 7, 3, 100]
}

test "a column reads back, and has the size that was foretold" (numbers: List<Int>) {
  expect read_all(written(numbers), numbers.size) == numbers
  expect size(numbers) == written(numbers).size
}

// Generated lists seldom end at a group's edge, or mix two particular widths.
test "every width, with spikes, at the edges of a group" {
  var rng = random.new(2)
  for width in 1..=64 {
    for count in [1, 127, 128, 129, 300] {
      numbers = List.filled_by(count, _ => {
        Int.wrap(rng.next()) >> if rng.chance(0.05) { rng.below(64) } else { 64 - width }
      })

      expect read_all(written(numbers), count) == numbers
      expect size(numbers) == written(numbers).size
      expect size(numbers) <= 8 * count + 2 * count.ceil_div(128)
    }
  }
}

test "an impossible width, shift or patch is refused" {
  expect read_all([65, 0], 1) fails Malformed {}
  expect read_all([0, 64], 1) fails Malformed {}
  expect read_all([0, 0x80, 2, 1, 0, 0, 3], 1) fails Malformed {}
  expect read_all([0, 0x80, 1, 0, 0], 1) fails Malformed {}
  expect read_all([1, 0x80, 0, 1, 64, 0], 1) fails Malformed {}
  expect read_all([0, 0x80, 1, 1, 1, 1], 1) fails Malformed {}
  expect read_all([8, 0, 1], 2) fails cursor.Error { kind: :truncated, .. }
}
