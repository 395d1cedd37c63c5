const huge = Int.max_value()

test "a packed view is laid out as a C array is" {
  view = View.packed(100, 4, [2, 3, 4], offset: 4)
  expect view.rank() == 3 and view.shape() == [2, 3, 4] and view.strides() == [48, 16, 4]
  expect view.count() == 24 and not view.is_empty()
  expect view.offset_of([1, 2, 3]) == 96
  expect View.packed(99, 4, [2, 3, 4], offset: 4) fails :outside_buffer
}

test "a view may touch both ends of its buffer, but pass neither" {
  expect View(10, 2, 4, [2, 3], [-4, 2]) succeeds
  expect View(10, 2, each(3, 5), [2, 3], [-4, 2]) fails :outside_buffer
}

test "numbers that would wrap around are refused" {
  expect View(10, 1, 0, [5], [each(1 << 62, huge, Int.min_value())]) fails :outside_buffer
  expect View(10, 1, each(huge, Int.min_value()), [], []) fails :outside_buffer
  expect View.packed(10, 1, [1 << 32, 1 << 32]) fails :outside_buffer
}

test "a description that makes no sense is refused" {
  expect View(10, 0, 0, [1], [1]) fails :bad_record_size(0)
  expect View(10, 1, 0, [1, 2], [1]) fails :wrong_rank(2, 1)
  expect View(10, 1, 0, [0, -1], [1, 1]) fails :negative_length(-1)
  expect View.packed(10, -1, [1]) fails :bad_record_size(-1)
  expect View.packed(10, 1, [huge, -3]) fails :negative_length(-3)
}

test "a stride that's never taken can be anything" {
  expect View(4, 4, 0, [1], [Int.min_value()]).strides() == [0]
  empty = View(0, 4, -7, [huge, huge, 0], [huge, -1, 3])
  expect empty.is_empty() and empty.count() == 0
  expect View.packed(0, 4, [0, huge, huge]).count() == 0
}

test "a view may have more records than can be counted" {
  view = View(1, 1, 0, [huge, huge], [0, 0])
  expect view.offset_of([huge - 1, huge - 1]) == 0
  expect view.count() fails :too_large
}

test "records are read and written by their index" {
  var buffer = copy "aabbccddeeff".bytes
  view = View.packed(buffer.size, 2, [2, 3])
  expect view.get(buffer, [1, 0]) == "dd".bytes
  view.set(edit buffer, [0, 2], "XY")
  expect buffer == "aabbXYddeeff".bytes
  expect view.get(buffer, [0, 3]) fails :bad_index(3, 3)
  expect view.get(buffer, [-1, 0]) fails :bad_index(-1, 2)
  expect view.get(buffer, [0]) fails :wrong_rank(2, 1)
  expect view.get(buffer[1..], [0, 0]) fails :outside_buffer
  expect view.set(edit buffer, [0, 0], "X") fails :bad_record_size(1)
}
