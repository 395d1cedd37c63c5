// What the claims mean by a shape and by row-major order, and lemmas about those.

import ./axes { Axis, ahead, back, count, has_records }

pub spec fn has_lengths(axes: [Axis], shape: [Int]) -> Bool {
  axes.size == shape.size and every i, axis in axes { axis.length == shape[i] }
}

pub spec fn same_shape(a: [Axis], b: [Axis]) -> Bool {
  a.size == b.size and every i, axis in a { axis.length == b[i].length }
}

// The number of records that a shape has.
pub spec fn product(shape: [Int]) -> Int {
  first = shape.first() else return 1
  first * product(shape[1..])
}

// Whether each axis steps over just the records of the axes after it, as in a C array.
pub spec fn is_row_major(record_size: Int, axes: [Axis]) -> Bool {
  every i, axis in axes {
    axis.length < 2 or axis.stride == record_size * count(axes[i + 1..])
  }
}

pub proof fn count_of_joined(a: [Axis], b: [Axis]) {
  claim count(a + b) == count(a) * count(b)

  if b.size > 0 { count_of_joined(a, b[..b.size - 1]) }
}

pub proof fn count_from_first(axes: [Axis]) {
  require axes.size > 0
  claim count(axes) == axes[0].length * count(axes[1..])

  if axes.size > 1 { count_from_first(axes[..axes.size - 1]) }
}

pub proof fn count_is_product(axes: [Axis], shape: [Int]) {
  require has_lengths(axes, shape)
  claim count(axes) == product(shape)

  if axes.size > 0 {
    count_from_first(axes)
    count_is_product(axes[1..], shape[1..])
  }
}

pub proof fn count_of_same_shape(a: [Axis], b: [Axis]) {
  require same_shape(a, b)
  claim count(a) == count(b)

  if a.size > 0 { count_of_same_shape(a[..a.size - 1], b[..b.size - 1]) }
}

pub proof fn product_of_part(shape: [Int], start: Int) {
  require 0 <= start <= shape.size, every length in shape { length >= 1 }
  claim 1 <= product(shape[start..]) <= product(shape)

  if shape.size > 0 { product_of_part(shape[1..], max(start - 1, 0)) }
}

pub proof fn row_major_with_outer(record_size: Int, outer: Axis, axes: [Axis]) {
  require is_row_major(record_size, axes)
  require outer.length < 2 or outer.stride == record_size * count(axes)
  claim is_row_major(record_size, [outer] + axes)
  claim count([outer] + axes) == outer.length * count(axes)

  count_from_first([outer] + axes)
}

// Records in row-major order leave no gaps.
pub proof fn row_major_reach(record_size: Int, axes: [Axis]) {
  require is_row_major(record_size, axes), record_size >= 0, record_size == 0 or has_records(axes)
  claim axes.sum(back) == 0 and axes.sum(ahead) == record_size * count(axes) - record_size

  if axes.size > 0 {
    count_from_first(axes)
    row_major_reach(record_size, axes[1..])
  }
}

// An axis of a view has no numbers that could overflow, apart from a length that takes no steps.
pub proof fn axis_is_small(axes: [Axis], at: Int) {
  require 0 <= at < axes.size, max(axes.sum(back), axes.sum(ahead)) <= Size.largest()

  spec axis = axes[at]
  claim axis.stride.abs() <= Size.largest()
    and (axis.length * axis.stride).abs() <= 2 * Size.largest()
}
