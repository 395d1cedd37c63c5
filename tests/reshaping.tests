import strided { View }
import ./model { listed, product }

test "a packed view takes any shape with as many records" {
  view = View.packed(48, 2, [2, 3, 4])
  expect view.reshape([4, 1, 6]) == View.packed(48, 2, [4, 1, 6])
  expect view.reshape([5, 5]) fails :wrong_shape([2, 3, 4], [5, 5])
  expect view.reshape([1 << 62, 4, 6]) fails :wrong_shape(_, _)
  expect view.reshape([-4, -6]) fails :negative_length(-4)
}

test "rows with gaps between them can be cut, but not joined" {
  view = View.packed(40, 1, [4, 10]).slice(1, 0, 6)
  expect view.reshape([2, 2, 3, 2]).strides() == [20, 10, 2, 1]
  expect view.reshape([24]) fails :needs_copy
  expect view.reshape([6, 4]) fails :needs_copy
}

test "flipped and repeated axes join if they agree" {
  view = View.packed(6, 1, [2, 3])
  expect view.flip(0).flip(1).reshape([6]).strides() == [-1]
  expect view.flip(1).reshape([6]) fails :needs_copy
  expect view.repeat(0, 2).repeat(0, 5).reshape([10, 6]).strides() == [0, 1]
  expect view.transpose().reshape([6]) fails :needs_copy
}

test "views of no records and of one are reshaped too" {
  expect View.packed(0, 4, [3, 0]).reshape([0, 7, 7]).shape() == [0, 7, 7]
  expect View.packed(0, 4, [3, 0]).reshape([]) fails :wrong_shape(_, _)
  expect View.packed(8, 4, [1, 1], offset: 4).reshape([]).offset_of([]) == 4
}

test "a view with too many records to count is refused" {
  view = View(1, 1, 0, [1 << 40, 1 << 40], [0, 0])
  expect view.reshape([1 << 50, 1 << 30]) fails :too_large
}

// Lists every shape of three axes that has the given number of records.
fn shapes_of(total: Int) -> List<List<Int>> {
  var shapes = List<List<Int>>()
  for a in 1..=total {
    for b in 1..=total / a {
      if total % (a * b) == 0 { shapes.push([a, b, total / (a * b)]) }
    }
  }

  shapes
}

test "a copy is asked for exactly when no strides would do" {
  shape = [each(1, 2, 3), each(1, 2), each(1, 2, 4)]
  strides = [each(-8, 0, 1, 2, 4, 8), each(-4, 0, 1, 2, 4), each(-1, 0, 1, 2)]
  view = View(100, 1, 50, shape, strides)
  model = listed(view)
  for wanted in shapes_of(product(shape)) {
    if model.reshape(wanted) is some(reshaped) {
      expect listed(view.reshape(wanted)) == reshaped
    } else {
      expect view.reshape(wanted) fails :needs_copy
    }
  }
}

test "reshape_or_copy copies only when it has to" {
  view = View.packed(6, 1, [2, 3])
  flat = View.packed(6, 1, [6])
  expect view.reshape_or_copy("abcdef", [6]) == :shared(flat)
  expect view.transpose().reshape_or_copy("abcdef", [6]) == :copied(flat, copy "adbecf".bytes)
  expect view.transpose().reshape_or_copy("abcdef", [5]) fails :wrong_shape([3, 2], [5])
  expect view.reshape_or_copy("abcde", [6]) fails :outside_buffer
}

test "a repeated view is shared if its repeats keep their own axis, and is otherwise copied" {
  view = View.packed(2, 1, [2]).repeat(0, 3)
  expect view.reshape_or_copy("ab", [3, 1, 2]) == :shared(View(2, 1, 0, [3, 1, 2], [0, 0, 1]))
  expect view.reshape_or_copy("ab", [2, 3])
    == :copied(View(6, 1, 0, [2, 3], [3, 1]), copy "ababab".bytes)
}
