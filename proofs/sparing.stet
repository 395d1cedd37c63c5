// Why a source that View.spares accepts can be read while the destination is being written.

part of strided

// The range of the records that some of a view's last axes reach from its first.
spec fn View.low(self, inner: [Axis]) -> Int { @offset - inner.sum(back) }
spec fn View.high(self, inner: [Axis]) -> Int { @offset + inner.sum(ahead) + @record_size }

spec fn keeps_apart(to: View, to_axes: [Axis], from: View, from_axes: [Axis]) -> Bool {
  decreases to_axes.size

  if to.high(to_axes) <= from.low(from_axes) or from.high(from_axes) <= to.low(to_axes) {
    return true
  }

  outer = to_axes.first() else return from_axes.is_empty()
  if from_axes.first() != outer or outer.stride < 0 { return false }
  (to_inner, from_inner) = (to_axes[1..], from_axes[1..])
  span = max(to.high(to_inner), from.high(from_inner)) - min(to.low(to_inner), from.low(from_inner))
  (outer.length <= 1 or span <= outer.stride) and keeps_apart(to, to_inner, from, from_inner)
}

proof fn all_records_are_apart(to: View, from: View) {
  require keeps_apart(to, to.axes(), from, from.axes())
  claim every written: List<Int> {
    every index: List<Int> {
      if is_index(to.axes(), written) and is_index(from.axes(), index) and index != written {
        to.address(written) + to.record_size <= from.address(index)
          or from.address(index) + from.record_size <= to.address(written)
      }
    }
  } by {
    records_are_apart(to, to.axes(), written, from, from.axes(), index)
  }
}

proof fn records_are_apart(
  to: View,
  to_axes: [Axis],
  written: [Int],
  from: View,
  from_axes: [Axis],
  index: [Int],
) {
  spec to_at = to.offset + distance(to_axes, written)
  spec from_at = from.offset + distance(from_axes, index)

  require keeps_apart(to, to_axes, from, from_axes)
  require is_index(to_axes, written), is_index(from_axes, index), index != written

  claim to_at + to.record_size <= from_at or from_at + from.record_size <= to_at

  decreases to_axes.size

  // Each record is within its view's range, which settles it if the ranges lie apart.
  distance_is_in_reach(to_axes, written)
  distance_is_in_reach(from_axes, index)  // The same goes for the source.
  if to.high(to_axes) > from.low(from_axes) and from.high(from_axes) > to.low(to_axes) {
    distance_from_first(to_axes, written)
    if written[0] == index[0] {
      records_are_apart(to, to_axes[1..], written[1..], from, from_axes[1..], index[1..])
    } else {
      // They're at least one step apart, which clears all that the inner axes reach.
      distance_is_in_reach(to_axes[1..], written[1..])
      distance_is_in_reach(from_axes[1..], index[1..])
      stride = to_axes[0].stride
      prove (written[0] * stride - index[0] * stride).abs() >= stride
    }
  }
}

proof fn distance_from_first(axes: [Axis], index: [Int]) {
  require index.size == axes.size, axes.size > 0
  claim distance(axes, index) == index[0] * axes[0].stride + distance(axes[1..], index[1..])
}

proof fn distance_is_in_reach(axes: [Axis], index: [Int]) {
  require is_index(axes, index)
  claim -axes.sum(back) <= distance(axes, index) <= axes.sum(ahead)

  if axes.size > 0 {
    distance_is_in_reach(axes[..axes.size - 1], index[..index.size - 1])
  }
}
