import random { Rng }
import strided { Field, View }
import ../test/plain { array }
import ./model { changed, listed }
import ./samples { any_view, cut_view, noise, small_shape }

test "a copy fills one field, and leaves the bytes between alone" {
  var buffer = copy "a.b.c.d.e.f.".bytes
  gaps = View.packed(12, 2, [2, 3]).field(Field { offset: 1, size: 1 })
  gaps.copy_from(edit buffer, View.packed(6, 1, [3, 2]).transpose(), "123456")
  expect buffer == "a1b3c5d2e4f6".bytes
}

test "a copy that's refused changes nothing" {
  var buffer = copy "......".bytes
  view = View.packed(6, 1, [2, 3])
  expect view.copy_from(edit buffer, view.transpose(), "123456") fails :wrong_shape([3, 2], [2, 3])
  expect view.copy_from(edit buffer, view.pick(1, 0), "123456") fails :wrong_shape([2], [2, 3])
  expect view.copy_from(
    edit buffer,
    View.packed(12, 2, [2, 3]),
    "123456789012",
  ) fails :bad_record_size(2)
  expect view.copy_from(edit buffer, view, "12345") fails :outside_buffer
  expect view.copy_from(edit buffer[1..], view, "123456") fails :outside_buffer
  expect buffer == "......".bytes
}

test "the last record wins where the destination overlaps itself" {
  var buffer = copy "....".bytes
  View(4, 2, 2, [3], [-1]).copy_from(edit buffer, View.packed(6, 2, [3]), "aAbBcC")
  expect buffer == "cCBA".bytes
}

test "a repeated destination is written once, however often it repeats" {
  var buffer = copy "..".bytes
  view = View.packed(2, 1, [2]).broadcast([1 << 60, 1 << 60, 2])
  view.copy_from(edit buffer, view.flip(2), "ab")
  expect buffer == "ba".bytes
}

fn expect_plain_copy(edit rng: Rng, to: View, from: View) {
  source = noise(edit rng, from.buffer_size)
  var buffer = noise(edit rng, to.buffer_size)
  expected = listed(to).written(buffer, listed(from).read(source))
  to.copy_from(edit buffer, from, source)
  expect buffer == expected
}

test "a copy between small views agrees with the model" (seed: u64) {
  var rng = random.new(seed)
  for _ in 0..10 {
    shape = small_shape(edit rng)
    size = 1 + rng.below(9)
    to = any_view(edit rng, size, shape)
    from = any_view(edit rng, size, shape)
    expect_plain_copy(edit rng, to, from)
  }
}

test "packing lists the records in row-major order" (seed: u64) {
  var rng = random.new(seed)
  shape = small_shape(edit rng)
  size = 1 + rng.below(9)
  view = any_view(edit rng, size, shape)
  buffer = noise(edit rng, view.buffer_size)
  expect view.pack(buffer) == listed(view).read(buffer)
}

test "a view that no buffer could hold isn't packed" {
  view = View.packed(8, 8, []).broadcast([each(1 << 46, 1 << 61, Int.max_value()), 2])
  expect view.pack("12345678") fails :too_large
}

test "records of every size are moved whole" {
  size = each(1..=40)
  var rng = random.new(u64(size))
  to = View.packed(24 * size, size, [3, 8]).slice(1, 0, 8, step: 2)
  expect_plain_copy(edit rng, to, View.packed(12 * size, size, [4, 3]).transpose())
}

test "a copy of several tiles agrees with the model" {
  (size, shape) =
    each((1, [131, 150].list()), (12, [9, 13, 17].list()), (40, [2, 3, 2, 2, 5, 2, 3].list()))
  var rng = random.new(each(1, 2))
  to = cut_view(edit rng, size, shape)
  from = cut_view(edit rng, size, shape)
  expect_plain_copy(edit rng, to, from)
}

test "transposes around the size of a vector agree with the model" {
  size = each(1, 2, 4, 8)
  side = 16 / size
  shape = [each(side - 1, side, 2 * side + 1), each(2 * side - 1, 2 * side, 3 * side + 1)]
  var rng = random.new(1)
  from = array(size, shape.reversed()).transpose()
  for turned in [from, from.flip(0), from.flip(1)] {
    expect_plain_copy(edit rng, array(size, shape), turned)
  }
}

test "a transpose into overlapping rows keeps their order" {
  var rng = random.new(1)
  expect_plain_copy(edit rng, View(200, 4, 0, [9, 17], [12, 4]), array(4, [17, 9]).transpose())
}

test "rows that are mirrored, repeated or thinned out agree with the model" {
  size = each(1, 2, 3, 4)
  shape = [2, each(31, 32, 77)]
  var rng = random.new(1)
  for step in [-2 * size, -size, 0, 2 * size, 2 * size + 1, 3 * size, 4 * size, 5 * size] {
    // The source has no bytes to spare at either end, so reading past a row would be caught.
    span = (shape[1] - 1) * step
    from = View(span.abs() + 7 + size, size, max(-span, 0), shape, [7, step])
    expect_plain_copy(edit rng, array(size, shape), from)
  }
}

test "planes that are interleaved agree with the model" {
  size = each(1, 2, 4)
  planes = each(2..=5)
  var rng = random.new(1)
  from = array(size, [planes, 141]).transpose()
  for source in [from, from.flip(1), from.slice(1, 0, 1).broadcast(from.shape())] {
    expect_plain_copy(edit rng, array(size, from.shape()), source)
  }
}

test "a long fill keeps to whole records" {
  var rng = random.new(1)
  expect_plain_copy(edit rng, array(27, [700]), array(27, []).repeat(0, 700))
}

test "a copy of many short axes agrees with the model" {
  size = each(1, 2, 3, 4, 8, 20)
  var rng = random.new(1)
  from = array(size, [2, 3, 2, 2, 5, 2, 3, 2]).flip(3).transpose()
  expect_plain_copy(edit rng, array(size, from.shape()), from)
}

test "small blocks agree with the model, on both sides of each limit" {
  size = each(1, 3, 8)
  columns = each(7, 8, 16, 17, 32, 33, 64, 65).ceil_div(size)
  shape = each([1].list(), [8].list(), [129].list(), [3, 3].list(), [2, 65].list()) + [columns]
  var rng = random.new(1)
  block =
    array(size, changed(shape, shape.size - 1, columns + 2)).slice(shape.size - 1, 1, columns + 1)
  for (to, from) in [
    (array(size, shape), block),
    (block, block),
    (block.flip(0), block),
    (block, block.flip(0)),
  ] {
    expect_plain_copy(edit rng, to, from)
  }
}

test "the last row wins where a small block's rows overlap" {
  var rng = random.new(1)
  expect_plain_copy(
    edit rng,
    View(200, 4, 0, [3, 2, 6], [each(0, 20), each(0, 8), 4]),
    array(4, [3, 2, 6]),
  )
}

test "a small block of another shape is refused" {
  var buffer = List.filled(999, u8(0))
  shape = each([3, 8].list(), [2, 3, 7].list(), [2, 4, 8].list(), [3, 3, 8].list())
  expect array(4, [2, 3, 8]).copy_from(edit buffer, array(4, shape), [1; 999]) fails :wrong_shape(
    _, _,
  )
  expect not buffer.has(1)
}

test "a view with no records packs to nothing, however long its other axes are" {
  shape = changed(List.filled(6, 1 << 40), each(0..6), 0)
  expect View.packed(0, 4, shape).pack([]).is_empty()
}
