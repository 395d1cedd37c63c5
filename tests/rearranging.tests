import strided { Field, View }
import ./model { Model, indexes, listed, product }

const huge = Int.max_value()

// Shows the records of a view over the alphabet, in row-major order.
fn letters(view: View) -> Text {
  alphabet = "abcdefghijklmnopqrstuvwxyz"
  indexes(view.shape()).map(index => view.get(alphabet, index).utf8_lossy()).join("")
}

// abcd
// efgh
// ijkl
fn grid() -> View { View.packed(26, 1, [3, 4]) }

test "slices, flips and picks show the records that were asked for" {
  expect letters(grid().slice(0, 1, 3).slice(1, 1, 4, step: 2)) == "fhjl"
  expect letters(grid().flip(0)) == "ijklefghabcd"
  expect letters(grid().flip(1).slice(1, 0, 4, step: 3)) == "daheli"
  expect letters(grid().pick(1, 2)) == "cgk"
  expect letters(grid().pick(0, 2).pick(0, 3)) == "l"
}

test "an empty slice may start at the end of a flipped axis" {
  expect grid().flip(0).slice(0, 3, 3).shape() == [0, 4]
}

test "a huge step keeps just the first position" {
  expect letters(grid().slice(0, 1, 3, step: huge).flip(0)) == "efgh"
}

test "a range is refused, and not cut to fit" {
  expect grid().slice(1, 0, 5) fails :bad_range(0, 5, 4)
  expect grid().slice(1, -1, 2) fails :bad_range(-1, 2, 4)
  expect grid().slice(1, 3, 2) fails :bad_range(3, 2, 4)
  expect grid().slice(1, 0, 2, step: 0) fails :bad_step(0)
  expect grid().pick(0, 3) fails :bad_index(3, 3)
  expect grid().flip(2) fails :bad_axis(2)
}

test "axes can be put in any order" {
  expect letters(grid().transpose()) == "aeibfjcgkdhl"
  cube = View.packed(24, 1, [2, 3, 4])
  expect cube.permute([2, 0, 1]).shape() == [4, 2, 3]
  expect cube.permute([2, 0, 1]).strides() == [1, 12, 4]
  expect cube.swap_axes(0, 1).strides() == [4, 12, 1]
  expect cube.permute([0, 1, 1]) fails :bad_order([0, 1, 1])
  expect cube.permute([1, 0]) fails :bad_order([1, 0])
  expect cube.swap_axes(0, 3) fails :bad_axis(3)
}

test "a view can be repeated along a new axis, or one of length 1" {
  column = grid().slice(1, 0, 1)
  expect letters(column.repeat(0, 2)) == "aeiaei"
  expect letters(column.broadcast([2, 3, 2])) == "aaeeiiaaeeii"
  expect column.broadcast([3, 0]).is_empty()
  expect column.broadcast([3]) fails :wrong_shape([3, 1], [3])
  expect column.broadcast([6, 1]) fails :wrong_shape([3, 1], [6, 1])
  expect column.repeat(3, 2) fails :bad_axis(3)
  expect column.repeat(2, -1) fails :negative_length(-1)
}

test "a field of every record is a view too" {
  records = View.packed(26, 6, [4])
  expect letters(records.field(Field { offset: 4, size: 2 })) == "efklqrwx"
  expect letters(records.field(Field { offset: 2, size: 4 }).split_records(2).pick(1, 0))
    == "cdijopuv"
  expect records.field(Field { offset: each(-1, 5, huge), size: 2 }) fails :bad_field(_)
  expect records.field(Field { offset: 1, size: each(0, huge) }) fails :bad_field(_)
  expect records.split_records(4) fails :bad_record_size(4)
}

test "an empty view has fields, though its buffer has no room for them" {
  empty = View.packed(0, 8, [0]).field(Field { offset: 4, size: 4 }).split_records(2)
  expect empty.shape() == [0, 2] and empty.offset == 0
}

// These ranges go a little past what's valid, so that refusals are compared too.
type AxisNumber = Int where -1 <= it <= 3
type Small = Int where -1 <= it <= 5
type Side = Int where 0 <= it <= 5
type Shape = List<Side> where it.size <= 3
type Width = Int where 1 <= it <= 6

type Step =
  | slice(AxisNumber, Small, Small, Small)
  | flip(AxisNumber)
  | pick(AxisNumber, Small)
  | permute(List<AxisNumber>)
  | swap_axes(AxisNumber, AxisNumber)
  | transpose
  | repeat(AxisNumber, Small)
  | broadcast(Shape)
  | field(Small, Small)
  | split_records(Small)
  | join_records

fn on_view(view: View, step: Step) -> View {
  match step {
    :slice(axis, start, stop, every_nth) => view.slice(axis, start, stop, every_nth)
    :flip(axis) => view.flip(axis)
    :pick(axis, position) => view.pick(axis, position)
    :permute(order) => view.permute(order.map(axis => Int(axis)))
    :swap_axes(first, second) => view.swap_axes(first, second)
    :transpose => view.transpose()
    :repeat(axis, times) => view.repeat(axis, times)
    :broadcast(sides) => view.broadcast(sides.map(side => Int(side)))
    :field(offset, size) => view.field(Field { offset, size })
    :split_records(size) => view.split_records(size)
    :join_records => view.join_records()
  }
}

fn on_model(model: Model, step: Step) -> Model? {
  match step {
    :slice(axis, start, stop, every_nth) => model.slice(axis, start, stop, every_nth)
    :flip(axis) => model.flip(axis)
    :pick(axis, position) => model.pick(axis, position)
    :permute(order) => model.permute(order.map(axis => Int(axis)))
    :swap_axes(first, second) => model.swap_axes(first, second)
    :transpose => model.transpose()
    :repeat(axis, times) => model.repeat(axis, times)
    :broadcast(sides) => model.broadcast(sides.map(side => Int(side)))
    :field(offset, size) => model.field(offset, size)
    :split_records(size) => model.split_records(size)
    :join_records => model.join_records()
  }
}

test "any chain of steps agrees with the model" (sides: Shape, width: Width, steps: List<Step>) {
  shape = sides.map(side => Int(side))
  var view = View.packed(product(shape) * width, width, shape), model = Model.packed(width, shape)
  for step in steps {
    // The model lists every record, so it can't follow a long chain of repeats.
    if step is :repeat(_, _) and (model.starts.size > 200 or model.shape.size > 5) { continue }
    if on_model(model, step) is some(next) {
      model = next
      view = on_view(view, step)
    } else {
      expect on_view(view, step) fails _
    }

    expect listed(view) == model
  }
}

test "every order of three axes agrees with the model" {
  step = Step.permute([each(0, 1, 2), each(0, 1, 2), each(0, 1, 2)])
  view = View.packed(24, 1, [2, 3, 4])
  if on_model(Model.packed(1, [2, 3, 4]), step) is some(model) {
    expect listed(on_view(view, step)) == model
  } else {
    expect on_view(view, step) fails :bad_order(_)
  }
}

test "a view with many axes is rearranged as one with few is" {
  shape = [2, 3, 2, 2, 3, 2].first_items(each(4, 5, 6))
  (view, model) = (View.packed(product(shape), 1, shape), Model.packed(1, shape))
  axis = each(0..shape.size)
  expect listed(view.slice(axis, 1, 2)) == model.slice(axis, 1, 2, 1)
  expect listed(view.flip(axis)) == model.flip(axis)
  expect listed(view.pick(axis, 1)) == model.pick(axis, 1)
  expect listed(view.swap_axes(axis, 1)) == model.swap_axes(axis, 1)
  expect listed(view.transpose()) == model.transpose()
  expect listed(view.flip(0).join_records()) == model.flip(0)?.join_records()
  expect view.repeat(axis, 3).pick(axis, 2) == view
}
