// One dimension of a view, and the arithmetic on lists of them.

pub type Length = Int where it >= 0

// An axis that never takes a step has no stride to speak of, so its stride is always 0. Otherwise a
// huge step or stride there could overflow, though it describes a view that's perfectly good.
pub data Axis { length: Length, stride: Int } where length >= 2 or stride == 0

pub fn Axis.new(length: Length, stride: Int) -> Axis {
  claim result.length == length and (length < 2 or result.stride == stride)

  Axis { length, stride: if length >= 2 { stride } else { 0 } }
}

// How many bytes before its first record an axis reaches, and how many after.
pub spec fn back(axis: Axis) -> Int {
  claim result >= 0

  if axis.stride < 0 { (axis.length - 1) * -axis.stride } else { 0 }
}

pub spec fn ahead(axis: Axis) -> Int {
  claim result >= 0

  if axis.stride > 0 { (axis.length - 1) * axis.stride } else { 0 }
}

pub spec fn has_records(axes: [Axis]) -> Bool {
  every axis in axes { axis.length > 0 }
}

// The number of records, which may be too large for an Int.
pub spec fn count(axes: [Axis]) -> Int {
  claim result >= 0
  claim (result > 0) == has_records(axes)

  last = axes.last() else return 1
  count(axes[..axes.size - 1]) * last.length
}

pub spec fn is_index(axes: [Axis], index: [Int]) -> Bool {
  index.size == axes.size and every i, axis in axes { 0 <= index[i] < axis.length }
}

// The distance in bytes from the first record to the one at an index.
pub spec fn distance(axes: [Axis], index: [Int]) -> Int {
  last = axes.last() else return 0
  position = index.last() else return 0
  distance(axes[..axes.size - 1], index[..index.size - 1]) + position * last.stride
}

// Whether the lowest and the highest record are both inside a buffer.
pub spec fn fits(buffer_size: Int, record_size: Int, offset: Int, axes: [Axis]) -> Bool {
  axes.sum(back) <= offset
    and offset + axes.sum(ahead) + (if has_records(axes) { record_size } else { 0 }) <= buffer_size
}

// Changing one axis and its position changes only that axis's share of the distance.
pub proof fn distance_with(axes: [Axis], index: [Int], at: Int, axis: Axis, position: Int) {
  require index.size == axes.size, 0 <= at < axes.size
  claim distance(axes.with_item_at(at, axis), index) - index[at] * axis.stride
    == distance(axes, index.with_item_at(at, position)) - position * axes[at].stride

  last = axes.size - 1
  if at < last {
    distance_with(axes[..last], index[..last], at, axis, position)
  }
}

pub proof fn distance_without(axes: [Axis], index: [Int], at: Int) {
  require index.size == axes.size, 0 <= at < axes.size
  claim distance(axes.without(at), index.without(at))
    == distance(axes, index) - index[at] * axes[at].stride

  last = axes.size - 1
  if at < last { distance_without(axes[..last], index[..last], at) }
}
