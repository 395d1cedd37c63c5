import random { Rng }
import strided { Field, View }
import ./model { listed, product }
import ./samples { any_view, moved, noise, small_shape }

fn after_copy(text: Str, to: View, from: View) -> Text {
  var buffer = copy text.bytes
  to.copy_within(edit buffer, from)
  buffer.utf8_lossy()
}

test "an array is transposed, flipped and scrolled in place" {
  grid = View.packed(9, 1, [3, 3])
  expect after_copy("abcdefghi", grid, grid) == "abcdefghi"
  expect after_copy("abcdefghi", grid, grid.transpose()) == "adgbehcfi"
  expect after_copy("abcdefghi", grid, grid.flip(0)) == "ghidefabc"
  expect after_copy("abcdefghi", grid.slice(1, 1, 3), grid.slice(1, 0, 2)) == "aabddeggh"
  expect after_copy("abcdefghi", grid.slice(1, 0, 2), grid.slice(1, 1, 3)) == "bcceffhii"
  expect after_copy("abcdefghi", grid.pick(1, 2), grid.pick(0, 0)) == "abadebghc"
}

test "fields may overlap within each record" {
  low = View.packed(8, 4, [2]).field(Field { offset: 0, size: 3 })
  high = View.packed(8, 4, [2]).field(Field { offset: 1, size: 3 })
  expect after_copy("abcdefgh", high, low) == "aabceefg"
  expect after_copy("abcdefgh", low, high) == "bcddfghh"
}

test "views with different strides may overlap, in a buffer that's longer than they were made for" {
  (to, from) = (View(9, 1, 0, [3], [4]), View(9, 1, 2, [3], [2]))
  expect after_copy("abcdefghiXY", to, from) == "cbcdefghgXY"
}

test "a source that repeats needs no more room than it has in the buffer" {
  view = View.packed(3, 1, [3]).broadcast([1 << 60, 1 << 60, 3])
  expect after_copy("abc", view, view.flip(2)) == "cba"
}

test "a copy within a buffer is refused as one between two is" {
  grid = View.packed(6, 1, [2, 3])
  expect after_copy("abcdef", grid, grid.transpose()) fails :wrong_shape([3, 2], [2, 3])
  expect after_copy("abcdef", grid, View.packed(7, 1, [2, 3])) fails :outside_buffer
  expect after_copy("abcdef", View.packed(7, 1, [2, 3]), grid) fails :outside_buffer
}

fn expect_copy_through_temporary(edit rng: Rng, to: View, from: View) {
  var buffer = noise(edit rng, max(to.buffer_size, from.buffer_size))
  temporary = listed(from).read(buffer)
  expected = listed(to).written(buffer, temporary)
  to.copy_within(edit buffer, from)
  expect buffer == expected
}

test "any two views of a buffer copy as through a temporary one" (seed: u64) {
  var rng = random.new(seed)
  for _ in 0..5 {
    shape = small_shape(edit rng)
    size = 1 + rng.below(9)
    one = any_view(edit rng, size, shape)
    other = moved(any_view(edit rng, size, shape), rng.below(one.buffer_size + 2))
    expect_copy_through_temporary(edit rng, one, other)
    expect_copy_through_temporary(edit rng, other, one)
  }
}

test "a view and its shifted self copy as through a temporary buffer" (seed: u64) {
  var rng = random.new(seed)
  for _ in 0..5 {
    shape = small_shape(edit rng)
    size = 1 + rng.below(9)
    view = any_view(edit rng, size, shape)
    shifted = moved(view, rng.below(3 * size))
    expect_copy_through_temporary(edit rng, view, shifted)
    expect_copy_through_temporary(edit rng, shifted, view)
  }
}

test "every pair of short rows copies as through a temporary buffer" {
  var rng = random.new(1)
  size = each(1, 2)
  to = View(22, size, 10, [3], [each(-3..=3)])
  for stride in -3..=3 {
    for offset in 6..=14 {
      expect_copy_through_temporary(edit rng, to, View(22, size, offset, [3], [stride]))
    }
  }
}

test "views on both sides of the size that goes through the stack copy as through a temporary buffer" {
  var rng = random.new(1)
  row = View.packed(600, 1, [each(511, 512, 513)])
  expect_copy_through_temporary(edit rng, moved(row, 5), each(row, row.flip(0)))
}

// Most of the small views above go through the stack, so these have records that are too wide to.
test "any two views of wide records copy as through a temporary buffer" (seed: u64) {
  var rng = random.new(seed)
  shape = small_shape(edit rng)
  size = 513 / max(product(shape), 1) + 1 + rng.below(9)
  one = any_view(edit rng, size, shape)
  source = if rng.below(3) == 0 { one } else { any_view(edit rng, size, shape) }
  other = moved(source, rng.below(one.buffer_size + 2))
  expect_copy_through_temporary(edit rng, one, other)
  expect_copy_through_temporary(edit rng, other, one)
}
