import random { Rng }
import ../strided { View }
import ../test/plain { array }
import ../tests/samples { any_record_size, cut_view, medium_shape, moved, noise }
import ./helpers { plainly_copied, planned }

// Says whether the copy could be made in place.
fn expect_as_through_temporary(edit rng: Rng, to: View, from: View, grain: Size) -> Bool {
  var buffer = noise(edit rng, max(to.buffer_size, from.buffer_size))
  (before, expected) = (copy buffer, plainly_copied(to, buffer, from, buffer))
  is_done = try_run(planned(to, from), edit buffer, grain)
  expect buffer == if is_done { expected } else { before }
  is_done
}

// A grain at which a copy of the view counts as large, if it has at least four bytes.
fn any_grain_for(edit rng: Rng, view: View) -> Size {
  1 + rng.below(max(view.count() * view.record_size / 4, 1))
}

test "a view that's shifted any distance agrees with a plain copy" (seed: u64) {
  var rng = random.new(seed)
  (size, shape) = (any_record_size(edit rng), medium_shape(edit rng))
  view = cut_view(edit rng, size, shape)
  shifted = moved(view, rng.below(1 + (view.buffer_size >> rng.below(10))))
  grain = 1 << rng.below(10)
  expect expect_as_through_temporary(edit rng, view, shifted, grain)
  expect expect_as_through_temporary(edit rng, shifted, view, grain)
}

test "frames are scrolled in each direction" {
  var rng = random.new(1)
  frames = array(3, [each(1, 2), 140, 9])
  (down, right) = (each(0, 1, 3, 50), each(0, 2))
  one = frames.slice(1, down, 140).slice(2, right, 9)
  other = frames.slice(1, 0, 140 - down).slice(2, 0, 9 - right)
  expect expect_as_through_temporary(edit rng, one, other, 32)
  expect expect_as_through_temporary(edit rng, other, one, 32)
}

test "frames are flipped and mirrored in place" {
  var rng = random.new(1)
  frames = array(each(1, 3), [each(1, 2), each(16, 37), 75]).slice(2, 1, each(74, 75))
  from = each(frames.flip(1), frames.flip(2), frames.flip(1).flip(2))
  expect expect_as_through_temporary(edit rng, frames, from, each(16, 256))
}

test "any large flip is done in place" (seed: u64) {
  var rng = random.new(seed)
  (size, shape) = (any_record_size(edit rng), medium_shape(edit rng))
  view = cut_view(edit rng, size, shape)
  var flipped = view
  for axis in 0..shape.size {
    if rng.below(2) == 0 { flipped = flipped.flip(axis) }
  }

  grain = any_grain_for(edit rng, view)
  expect expect_as_through_temporary(edit rng, view, flipped, grain)
}

test "a few large frames are flipped in place" {
  var rng = random.new(1)
  frames = array(2, [each(2, 3, 17), 5, 9])
  from = each(frames.flip(0), frames.flip(1), frames.flip(0).flip(2))
  expect expect_as_through_temporary(edit rng, frames, from, 8)
}

test "a few rows that each only read themselves are copied in place" {
  var rng = random.new(1)
  from = array(2, [3, 7, 20]).swap_axes(1, 2)
  expect expect_as_through_temporary(edit rng, array(2, [3, 20, 7]), from, each(16, 200))
}

// Repeats a view in each of several rows, which are `step` bytes apart.
fn in_rows(row: View, count: Int, step: Int) -> View {
  View(count * step, row.record_size, row.offset, [count] + row.shape(), [step] + row.strides())
}

test "any large rearrangement within each row is done in place" (seed: u64) {
  var rng = random.new(seed)
  (size, count) = (any_record_size(edit rng), 4 + rng.below(30))
  shape = List.filled_by(1 + rng.below(3), _ => 1 + rng.below(7))
  (one, other) = (cut_view(edit rng, size, shape), cut_view(edit rng, size, shape))
  step = max(one.buffer_size, other.buffer_size)
  var to = in_rows(one, count, step), from = in_rows(other, count, step)
  if rng.below(2) == 0 {
    to = to.flip(0)
    from = from.flip(0)
  }

  grain = any_grain_for(edit rng, to)
  expect expect_as_through_temporary(edit rng, to, from, grain)
}

test "a view and any flip of it agree with a plain copy, in place or not" (seed: u64) {
  var rng = random.new(seed)
  (size, shape) = (any_record_size(edit rng), medium_shape(edit rng))
  view = cut_view(edit rng, size, shape)
  var flipped = moved(view, rng.below(2) * rng.below(20))
  for axis in 0..shape.size {
    if rng.below(2) == 0 { flipped = flipped.flip(axis) }
  }

  grain = 1 << rng.below(10)
  _ = expect_as_through_temporary(edit rng, view, flipped, grain)
  _ = expect_as_through_temporary(edit rng, flipped, view, grain)
}

test "a source that repeats is left to be saved whole" {
  var rng = random.new(1)
  grid = array(1, [40, 40])
  expect not expect_as_through_temporary(
    edit rng,
    grid,
    grid.slice(1, 0, 1).broadcast([40, 40]),
    16,
  )
}

test "square matrices are transposed in place" {
  var rng = random.new(1)
  (size, side, grain) = each((1, 17, 1), (3, 70, 1000), (8, 45, 300), (4, 33, 64))
  matrices =
    array(size, [each(1, 2), side + 1, side + 3]).slice(1, 1, side + 1).slice(2, 2, side + 2)
  expect expect_as_through_temporary(edit rng, matrices, matrices.swap_axes(1, 2), grain)
}

test "any large square matrix is transposed in place, however it was cut" (seed: u64) {
  var rng = random.new(seed)
  (size, side) = (any_record_size(edit rng), 2 + rng.below(80))
  matrix = cut_view(edit rng, size, [side, side])
  grain = any_grain_for(edit rng, matrix)
  expect expect_as_through_temporary(edit rng, matrix, matrix.transpose(), grain)
}

test "a square matrix of a few large records is transposed in place" {
  var rng = random.new(1)
  side = each(2, 3, 7, 15)
  matrix = array(100, [side, side])
  expect expect_as_through_temporary(edit rng, matrix, matrix.transpose(), each(10, 100))
}

test "a transpose that also moves or flips the matrix is left to a temporary copy" {
  var rng = random.new(1)
  matrix = array(2, [20, 20])
  from = each(moved(matrix, 2), matrix.flip(0), matrix.flip(1)).transpose()
  expect not expect_as_through_temporary(edit rng, matrix, from, 16)
}

test "a few rows that each shift into the next one's slab are moved in order" {
  var rng = random.new(1)
  rows = array(1, [8, 40]).slice(1, 0, 39)
  expect expect_as_through_temporary(edit rng, rows, moved(rows, 5), 32)
  expect expect_as_through_temporary(edit rng, moved(rows, 5), rows, 32)
}

test "the last part of a shift may be no longer than its edge" {
  var rng = random.new(1)
  row = array(1, [1045])  // That's 29 parts of 36 bytes, and one of a single byte.
  expect expect_as_through_temporary(edit rng, row, moved(row, 1), 32)
  expect expect_as_through_temporary(edit rng, moved(row, 1), row, 32)
}
