// The axes of a view. The first four are stored in the view itself, so that making one view from
// another seldom allocates. They're fields and not an array, since the compiler then keeps them in
// registers, and a caller's constant lengths reach the loops that copy them.

import ./axes { Axis, Length, ahead, back, count }

const fields = 4

// Fills the fields that aren't needed, so that equal lists are stored alike. It changes no count
// or stride, so code can treat all four fields the same way.
const unused = Axis { length: 1, stride: 0 }

pub type AxisList {
  pub readonly size: Size,
  first: Axis,
  second: Axis,
  third: Axis,
  fourth: Axis,
  rest: Box<List<Axis>>?,
}
  tested claim if @rest is some(rest) {
    rest.value.size == @size - fields > 0
  } else {
    @size <= fields
  }
  tested claim (@size > 0 or @first == unused) and (@size > 1 or @second == unused)
  tested claim (@size > 2 or @third == unused) and (@size > 3 or @fourth == unused)

AxisList is Equal

pub spec fn AxisList.items(self) -> [Axis] {
  all = [@first, @second, @third, @fourth]
  if @rest is some(rest) { all + rest.value } else { all[..min(@size, fields)] }
}

pub inline fn AxisList.filled_by(size: Size, axis_at: fn(Int) -> Axis) -> AxisList {
  AxisList {
    size,
    first: if size > 0 { axis_at(0) } else { unused },
    second: if size > 1 { axis_at(1) } else { unused },
    third: if size > 2 { axis_at(2) } else { unused },
    fourth: if size > 3 { axis_at(3) } else { unused },
    rest: if size > fields {
      Box.of(List.filled_by(size - fields, i => axis_at(fields + i)))
    } else {
      none
    },
  }
}

pub fn AxisList.of(axes: [Axis]) -> AxisList {
  tested claim result.items() == axes

  AxisList.filled_by(axes.size, i => axes[i])
}

pub fn AxisList.list(self) -> List<Axis> {
  tested claim result == @items()

  List.filled_by(@size, i => @at(i))
}

pub inline fn AxisList.at(self, i: Int) -> Axis {
  require 0 <= i < @size
  tested claim result == @items()[i]

  match i {
    0 => @first
    1 => @second
    2 => @third
    3 => @fourth
    else => (@rest else panic("an axis is missing")).value[i - fields]
  }
}

pub inline fn AxisList.with_axis(self, i: Int, axis: Axis) -> AxisList {
  require 0 <= i < @size
  tested claim result.items() == @items().with_item_at(i, axis)

  var rest = @rest
  if i >= fields and edit rest is some(axes) { axes.value[i - fields] = axis }
  AxisList {
    size: @size,
    first: if i == 0 { axis } else { @first },
    second: if i == 1 { axis } else { @second },
    third: if i == 2 { axis } else { @third },
    fourth: if i == 3 { axis } else { @fourth },
    rest,
  }
}

pub inline fn AxisList.without(self, at: Int) -> AxisList {
  require 0 <= at < @size
  tested claim result.items() == @items().without(at)

  AxisList.filled_by(@size - 1, i => @at(if i < at { i } else { i + 1 }))
}

pub fn AxisList.inserted(self, at: Int, axis: Axis) -> AxisList {
  require 0 <= at <= @size
  tested claim result.items() == @items()[..at] + [axis] + @items()[at..]

  AxisList.filled_by(@size + 1, i => if i == at {
    axis
  } else {
    @at(if i < at { i } else { i - 1 })
  })
}

pub inline fn AxisList.has_empty_axis(self) -> Bool {
  tested claim result == (count(@items()) == 0)

  min(min(@first.length, @second.length), min(@third.length, @fourth.length)) == 0
    or (@rest is some(rest) and rest.value.any(axis => axis.length == 0))
}

// Returns the same shape with its records side by side in row-major order, and the bytes that they
// take, or none if no list could hold that many.
pub inline fn AxisList.packed(self, record_size: Size) -> (AxisList, Size)? {
  var size: Size = if @has_empty_axis() { 0 } else { record_size }
  var rest = @rest
  if edit rest is some(axes) {
    for i in reverse 0..axes.value.size {
      axes.value[i] = try outermost(axes.value[i].length, edit size)
    }
  }

  fourth = try outermost(@fourth.length, edit size)
  third = try outermost(@third.length, edit size)
  second = try outermost(@second.length, edit size)
  first = try outermost(@first.length, edit size)
  (AxisList { size: @size, first, second, third, fourth, rest }, size)
}

// Returns an axis that steps over `size` bytes at a time, and makes that the size of all its steps.
inline fn outermost(length: Length, edit size: Size) -> Axis? {
  axis = Axis(length, size)
  total = try size.checked_mul(length)
  if total > Size.max_items() { return none }
  size = total
  axis
}

// Returns how far the axes reach before the first record and after it, or none if either is farther
// than any buffer is long.
pub fn AxisList.reach(self) -> (Size, Size)? {
  tested claim never panics
  tested claim (result is none) == (max(@items().sum(back), @items().sum(ahead)) > Size.largest())
  tested claim if result is some((before, after)) {
    before == @items().sum(back) and after == @items().sum(ahead)
  }

  var before: Size = 0, after: Size = 0
  for i in 0..@size {
    invariant before == @items()[..i].sum(back) and after == @items()[..i].sum(ahead)

    axis = @at(i)
    span = try (axis.length - 1).checked_mul(axis.stride)
    if span < 0 {
      before = try Size.of(try before.checked_sub(span))
    } else {
      after = try Size.of(try after.checked_add(span))
    }
  }

  (before, after)
}

// Returns the number of records, or none if it doesn't fit in an Int.
pub fn AxisList.checked_count(self) -> Length? {
  tested claim never panics
  tested claim if result is some(total) {
    total == count(@items())
  } else {
    count(@items()) > Int.max_value()
  }

  if @has_empty_axis() { return 0 }
  var total: Length = 1
  for i in 0..@size {
    invariant total == count(@items()[..i])

    total = try total.checked_mul(@at(i).length)
  }

  total
}
