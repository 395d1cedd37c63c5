import strided { View }
import ../test/plain { array }
import ./samples { add }

// Folds one-byte digits into two-byte numbers, so the result shows the order that they came in.
fn as_numbers(digits: View, axis: Int) -> List<u16> {
  to = array(2, digits.pick(axis, 0).shape())
  var buffer = List.filled(to.buffer_size, u8(0))
  to.fold(edit buffer, :from(digits, [1, 2, 3, 4, 5, 6]), axis, (edit numbers, next) => {
    for i, digit in next {
      numbers.store_le16(2 * i, numbers.load_le16(2 * i) * 10 + digit)
    }
  })

  buffer.load_le16s(n => n)
}

fn must_not_run(edit _values: [u8], _records: [u8]) { panic("the operation ran") }

test "each running value meets its records from position 0 upward" {
  grid = array(1, [2, 3])
  expect as_numbers(grid, 1) == [123, 456]
  expect as_numbers(grid, 0) == [14, 25, 36]
  expect as_numbers(grid.flip(1), 1) == [321, 654]
  expect as_numbers(grid.pick(0, 1), 0) == [456]
  expect as_numbers(grid.pick(1, 0).repeat(1, 3), 1) == [111, 444]
}

test "running values of 512 KB meet their records in the same order" {
  (axis, numbers) = each((1, [123, 456][..]), (0, [14, 25, 36][..]))
  size = 512 << 10
  to = array(size, [numbers.size])
  var buffer = List.filled(to.buffer_size, u8(0)), expected = copy buffer
  to.fold(edit buffer, :from(array(1, [2, 3]), [1, 2, 3, 4, 5, 6]), axis, (edit values, next) => {
    for i, digit in next {
      values.store_le64(i * size, values.load_le64(i * size) * 10 + digit)
    }
  })

  for i, number in numbers { expected.store_le64(i * size, u64(number)) }
  expect buffer == expected
}

test "with no records, a fold changes nothing and its operation never runs" {
  var buffer: List<u8> = [7, 8]
  array(1, [2]).fold(edit buffer, :from(array(1, [2, 0]), []), 1, must_not_run)
  array(1, [0]).fold(edit buffer, :from(array(1, [2, 0]), []), 0, must_not_run)
  expect buffer == [7, 8]
}

test "a matrix can be folded into its own last row" {
  var buffer: List<u8> = [1, 2, 3, 4, 5, 6, 7, 8, 9]
  matrix = array(1, [3, 3])
  matrix.pick(0, 2).fold(edit buffer, :within(matrix), 0, add)
  expect buffer == [1, 2, 3, 4, 5, 6, 19, 23, 27]
}

test "where the destination repeats, each value starts from the old bytes and the last wins" {
  var buffer: List<u8> = [100]
  array(1, []).repeat(0, 2).fold(edit buffer, :from(array(1, [2, 3]), [1, 2, 3, 4, 5, 6]), 1, add)
  expect buffer == [115]
}

test "a bad axis, a wrong shape or a short buffer is refused before anything runs or changes" {
  var buffer: List<u8> = [7, 8]
  (to, grid) = (array(1, [2]), array(1, [2, 3]))
  axis = each(2, -1, Int.max_value(), Int.min_value())
  expect to.fold(edit buffer, :from(grid, "123456"), axis, must_not_run) fails :bad_axis(_)
  expect to.fold(edit buffer, :from(grid, "123456"), 0, must_not_run) fails :wrong_shape(
    [2, 3],
    [2],
  )
  expect to.fold(edit buffer, :from(grid, "12345"), 1, must_not_run) fails :outside_buffer
  expect to.fold(edit buffer, :within(grid), 1, must_not_run) fails :outside_buffer
  expect array(1, [3])
    .fold(edit buffer, :from(grid, "123456"), 0, must_not_run) fails :outside_buffer
  expect buffer == [7, 8]
}

test "a refusal names a short buffer first, then a bad axis, and then a wrong shape" {
  (source, axis, expected) = each(
    ("12345", 2, "the view would reach outside its buffer"),
    ("123456", 2, "the view has no axis 2"),
    ("123456", 1, "a view of shape [2, 3] doesn't suit the shape [4]"),
  )

  var buffer: List<u8> = [7, 8, 9, 10], message = ""
  array(1, [4])
      .fold(edit buffer, :from(array(1, [2, 3]), source), axis, must_not_run) catch problem {
    message = "{problem}"
  }

  expect message == expected and buffer == [7, 8, 9, 10]
}

fn add_floats(edit totals: [u8], more: [u8]) {
  for at in 0..totals.size by 4 {
    sum = F32.from_bits(totals.load_le32(at)) + F32.from_bits(more.load_le32(at))
    totals.store_le32(at, sum.bits())
  }
}

test "a sum of floats doesn't depend on the layout" {
  // Each row starts at 2^24, where adding 1 is lost to rounding. Adding the ones first keeps them.
  (rows, columns, large) = (3, 100_000, F32(1 << 24))
  matrix = each(array(4, [rows, columns]), array(4, [columns, rows]).transpose().flip(1))
  var floats = List.filled(matrix.buffer_size, u8(0)), sums = List.filled(4 * rows, u8(0))
  matrix.copy_from(edit floats, array(4, []).broadcast([rows, columns]), F32(1).bits().le_bytes())
  for row in 0..rows { matrix.set(edit floats, [row, 0], large.bits().le_bytes()) }
  array(4, [rows]).fold(edit sums, :from(matrix, floats), 1, add_floats)
  for row in 0..rows { expect sums.load_le32(4 * row) == large.bits() }
}
