// The axes of a view. The first four are stored in the view itself, so that making one view from
// another seldom allocates. They're fields and not an array, since the compiler then keeps them in
// registers, and a caller's constant lengths reach the loops that copy them.

import ./axes { Axis, Length, ahead, back, count, fits, has_records }
import ./shapes { is_row_major, same_shape }

const fields = 4

// Fills the fields that aren't needed, so that equal lists are stored alike. It changes no count
// or stride, so code can treat all four fields the same way.
const unused = Axis { length: 1, stride: 0 }

pub type AxisList {
  pub readonly size: Size,
  first: Axis,
  second: Axis,
  third: Axis,
  fourth: Axis,
  rest: Box<List<Axis>>?,
}
  claim if @rest is some(rest) { rest.value.size == @size - fields > 0 } else { @size <= fields }
  claim (@size > 0 or @first == unused) and (@size > 1 or @second == unused)
  claim (@size > 2 or @third == unused) and (@size > 3 or @fourth == unused)

AxisList is Equal

pub spec fn AxisList.items(self) -> [Axis] {
  all = [@first, @second, @third, @fourth]
  if @rest is some(rest) { all + rest.value } else { all[..min(@size, fields)] }
}

pub inline fn AxisList.filled_by(size: Size, axis_at: fn(Int) -> Axis) -> AxisList {
  AxisList {
    size,
    first: if size > 0 { axis_at(0) } else { unused },
    second: if size > 1 { axis_at(1) } else { unused },
    third: if size > 2 { axis_at(2) } else { unused },
    fourth: if size > 3 { axis_at(3) } else { unused },
    rest: if size > fields {
      Box.of(List.filled_by(size - fields, i => axis_at(fields + i)))
    } else {
      none
    },
  }
}

pub fn AxisList.of(axes: [Axis]) -> AxisList {
  claim result.items() == axes

  AxisList.filled_by(axes.size, i => axes[i])
}

pub fn AxisList.list(self) -> List<Axis> {
  claim result == @items()

  List.filled_by(@size, i => @at(i))
}

pub inline fn AxisList.at(self, i: Int) -> Axis {
  require 0 <= i < @size
  claim never panics
  claim result == @items()[i]

  match i {
    0 => @first
    1 => @second
    2 => @third
    3 => @fourth
    else => (@rest else panic("an axis is missing")).value[i - fields]
  }
}

pub inline fn AxisList.with_axis(self, i: Int, axis: Axis) -> AxisList {
  require 0 <= i < @size
  claim result.items() == @items().with_item_at(i, axis)

  var rest = copy @rest
  if i >= fields and edit rest is some(axes) { axes.value[i - fields] = axis }
  AxisList {
    size: @size,
    first: if i == 0 { axis } else { @first },
    second: if i == 1 { axis } else { @second },
    third: if i == 2 { axis } else { @third },
    fourth: if i == 3 { axis } else { @fourth },
    rest,
  }
}

pub inline fn AxisList.without(self, at: Int) -> AxisList {
  require 0 <= at < @size
  claim result.items() == @items().without(at)

  AxisList.filled_by(@size - 1, i => @at(if i < at { i } else { i + 1 }))
}

pub fn AxisList.inserted(self, at: Int, axis: Axis) -> AxisList {
  require 0 <= at <= @size
  claim result.items() == @items()[..at] + [axis] + @items()[at..]

  AxisList.filled_by(@size + 1, i => if i == at {
    axis
  } else {
    @at(if i < at { i } else { i - 1 })
  })
}

pub inline fn AxisList.reversed(self) -> AxisList {
  claim result.items() == @items().reversed()

  AxisList.filled_by(@size, i => @at(@size - 1 - i))
}

pub inline fn AxisList.has_empty_axis(self) -> Bool {
  claim result == (count(@items()) == 0)

  min(min(@first.length, @second.length), min(@third.length, @fourth.length)) == 0
    or (@rest is some(rest) and rest.value.any(axis => axis.length == 0))
}

// Returns the same shape with its records side by side in row-major order, and the bytes that they
// take, or none if no list could hold that many.
pub inline fn AxisList.packed(self, record_size: Size) -> (AxisList, Size)? {
  claim if result is some((axes, bytes)) { fits(bytes, record_size, 0, axes.items()) }
  claim if result is some((axes, bytes)) {
    same_shape(axes.items(), @items())
      and bytes == record_size * count(@items())
      and (bytes == 0 or is_row_major(record_size, axes.items()))
  }

  claim (result is none) == (record_size * count(@items()) > Size.max_items())

  var size: Size = if @has_empty_axis() { 0 } else { record_size }
  spec start = size
  proof bytes_by_fields(self, start)
  prove record_size * count(@items()) == start * count(@items())
  rest: Box<List<Axis>>? = if @rest is some(axes) {
    Box.of(try each_outermost(axes.value, edit size))
  } else {
    none
  }

  fourth = try outermost(@fourth.length, edit size)
  third = try outermost(@third.length, edit size)
  second = try outermost(@second.length, edit size)
  first = try outermost(@first.length, edit size)
  axes = AxisList { size: @size, first, second, third, fourth, rest }
  proof bytes_by_fields(axes, start)
  proof row_major_by_fields(axes, start)
  prove size == start * count(axes.items()) and size == start * count(@items())
  prove same_shape(axes.items(), @items())
  prove has_records(axes.items()) == has_records(@items())
  proof shapes.row_major_reach(start, axes.items())
  (axes, size)
}

// Returns an axis that steps over `size` bytes at a time, and makes that the size of all its steps.
inline fn outermost(length: Length, edit size: Size) -> Axis? {
  claim if result is some(axis) { axis == Axis(length, old size) and size == old size * length }
  claim (result is none) == (old size * length > Size.max_items())

  axis = Axis(length, size)
  total = try size.checked_mul(length)
  if total > Size.max_items() { return none }
  size = total
  axis
}

// The same for several axes, starting with the last.
fn each_outermost(axes: [Axis], edit size: Size) -> List<Axis>? {
  proved require size == 0 or has_records(axes)
  claim if result is some(laid) {
    same_shape(laid, axes)
      and count(laid) == count(axes)
      and is_row_major(old size, laid)
      and size == old size * count(axes)
  } else {
    old size * count(axes) > Size.max_items()
  }

  var laid = copy axes
  for i in reverse 0..axes.size {
    invariant same_shape(laid, axes) and count(laid[i..]) == count(axes[i..])
    invariant size == old size * count(axes[i..]) and is_row_major(old size, laid[i..])

    spec inner = laid[i + 1..]
    proof shapes.count_from_first(axes[i..])
    proof shapes.count_of_joined(axes[..i], axes[i..])
    prove old size * count(axes[i..]) <= old size * count(axes)
    laid[i] = try outermost(axes[i].length, edit size)
    proof shapes.row_major_with_outer(old size, laid[i], inner)
  }

  laid
}

// Returns how far the axes reach before the first record and after it, or none if either is farther
// than any buffer is long.
pub fn AxisList.reach(self) -> (Size, Size)? {
  claim never panics
  claim (result is none) == (max(@items().sum(back), @items().sum(ahead)) > Size.largest())
  claim if result is some((before, after)) {
    before == @items().sum(back) and after == @items().sum(ahead)
  }

  var before: Size = 0, after: Size = 0
  for i in 0..@size {
    invariant before == @items()[..i].sum(back) and after == @items()[..i].sum(ahead)

    axis = @at(i)
    span = try (axis.length - 1).checked_mul(axis.stride)
    if span < 0 {
      before = try Size.of(try before.checked_sub(span))
    } else {
      after = try Size.of(try after.checked_add(span))
    }
  }

  (before, after)
}

// Returns the number of records, or none if it doesn't fit in an Int.
pub fn AxisList.checked_count(self) -> Length? {
  claim never panics
  claim if result is some(total) {
    total == count(@items())
  } else {
    count(@items()) > Int.max_value()
  }

  if @has_empty_axis() { return 0 }
  var total: Length = 1
  for i in 0..@size {
    invariant total == count(@items()[..i])

    total = try total.checked_mul(@at(i).length)
  }

  total
}

spec fn AxisList.after_fields(self) -> [Axis] {
  if @rest is some(rest) { rest.value } else { [] }
}

// The unused fields have a length of 1, so they change no count.
proof fn bytes_by_fields(list: AxisList, record_size: Int) {
  spec fourth = record_size * count(list.after_fields()) * list.fourth.length
  spec third = fourth * list.third.length
  spec second = third * list.second.length
  spec whole = record_size * count(list.items())

  require record_size >= 0, record_size == 0 or has_records(list.items())

  claim whole == second * list.first.length
  claim record_size * count(list.after_fields()) <= fourth <= third <= second <= whole

  shapes.count_of_joined([list.first, list.second, list.third, list.fourth], list.after_fields())
  if record_size > 0 {
    prove list.first.length >= 1
      and list.second.length >= 1
      and list.third.length >= 1
      and list.fourth.length >= 1
    prove 0 <= record_size * count(list.after_fields()) <= fourth
  }
}

proof fn row_major_by_fields(list: AxisList, record_size: Int) {
  spec rest = list.after_fields()
  spec inner = record_size * count(rest)

  require is_row_major(record_size, rest)
  require list.fourth.length < 2 or list.fourth.stride == inner
  require list.third.length < 2 or list.third.stride == inner * list.fourth.length
  require list.second.length < 2
    or list.second.stride == inner * list.fourth.length * list.third.length
  require list.first.length < 2
    or list.first.stride == inner * list.fourth.length * list.third.length * list.second.length

  claim is_row_major(record_size, list.items())

  axes = list.items()
  if axes.size > 3 { shapes.count_from_first(axes[3..]) }
  if axes.size > 2 { shapes.count_from_first(axes[2..]) }
  if axes.size > 1 { shapes.count_from_first(axes[1..]) }
  prove axes[min(axes.size, fields)..] == rest
}
