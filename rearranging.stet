// The calls that make one view from another. None of them touches the buffer.

part of strided

// Keeps positions start, start + step and so on of one axis, up to but not including stop. The
// range must lie within the axis. To step backward, flip the axis first.
pub fn View.slice(self, axis: Int, start: Int, stop: Int, step: Int = 1) -> View fails Problem {
  claim never panics
  claim succeeds == (0 <= axis < @rank() and 0 <= start <= stop <= @axes[axis].length and step > 0)
  claim if succeeds {
    result.has_same_buffer(self)
      and result.has_shape(@shape().with_item_at(axis, (stop - start).ceil_div(step)))
  }

  claim if succeeds {
    every index: List<Int> {
      if is_index(result.axes, index) {
        result.address(index) == @address(index.with_item_at(axis, start + index[axis] * step))
      }
    }
  }

  whole = @axis(axis)
  if not (0 <= start <= stop <= whole.length) { fail :bad_range(start, stop, whole.length) }
  if step < 1 { fail :bad_step(step) }
  length = (stop - start).ceil_div(step)
  kept = Axis { length, stride: if length >= 2 { whole.stride * step } else { 0 } }
  prove every index: List<Int> {
    if index.size == @axes.size {
      distance(@axes.with_item_at(axis, kept), index) - index[axis] * kept.stride
        == distance(@axes, index.with_item_at(axis, start + index[axis] * step))
          - (start + index[axis] * step) * whole.stride
    }
  } by {
    distance_with(@axes, index, axis, kept, start + index[axis] * step)
  }

  // An empty range may start past the last record, and so outside the buffer.
  skipped = if length == 0 { 0 } else { start }
  var axes = @axes
  axes[axis] = kept
  View { ..self, offset: @offset + skipped * whole.stride, axes }
}

// Reverses one axis.
pub fn View.flip(self, axis: Int) -> View fails Problem {
  claim never panics
  claim succeeds == (0 <= axis < @rank())
  claim if succeeds { result.has_same_buffer(self) and result.has_shape(@shape()) }
  claim if succeeds {
    every index: List<Int> {
      if is_index(result.axes, index) {
        result.address(index)
          == @address(index.with_item_at(axis, @axes[axis].length - 1 - index[axis]))
      }
    }
  }

  whole = @axis(axis)
  if whole.length < 2 { return self }
  var axes = @axes
  axes[axis] = Axis(whole.length, -whole.stride)
  View { ..self, offset: @offset + (whole.length - 1) * whole.stride, axes }
}

// Keeps one position of an axis and drops that axis, as in taking a row or a column of a matrix.
pub fn View.pick(self, axis: Int, position: Int) -> View fails Problem {
  claim never panics
  claim succeeds == (0 <= axis < @rank() and 0 <= position < @axes[axis].length)
  claim if succeeds {
    result.has_same_buffer(self) and result.has_shape(@shape().without(axis))
  }

  claim if succeeds {
    every index: List<Int> {
      if is_index(@axes, index) and index[axis] == position {
        result.address(index.without(axis)) == @address(index)
      }
    }
  }

  whole = @axis(axis)
  if not (0 <= position < whole.length) { fail :bad_index(position, whole.length) }
  var axes = @axes
  axes.remove(axis)
  View { ..self, offset: @offset + position * whole.stride, axes }
}

// Reorders the axes, so that axis i of the result is axis order[i] of this view.
pub fn View.permute(self, order: [Int]) -> View fails Problem {
  claim never panics
  claim succeeds == is_permutation(order, range_list(0, @rank()))
  claim if succeeds {
    result.has_same_buffer(self)
      and result.offset == @offset
      and result.axes == order.map(axis => @axes[axis])
  }

  numbers = List.filled_by(@rank(), axis => Int(axis))
  prove numbers == range_list(0, @rank())
  if order.sorted() != numbers { fail :bad_order(order) }
  axes = order.map(axis => @axes[axis])
  prove is_permutation(axes, @axes) by {
    permutation_map(order, numbers, axis => @axes.get(axis) else Axis(0, 0))
    prove numbers.map(axis => @axes.get(axis) else Axis(0, 0)) == @axes
    prove order.map(axis => @axes.get(axis) else Axis(0, 0)) == axes
  }

  View { ..self, axes }
}

// Exchanges two axes.
pub fn View.swap_axes(self, first: Int, second: Int) -> View fails Problem {
  claim never panics
  claim succeeds == (0 <= first < @rank() and 0 <= second < @rank())
  claim if succeeds {
    result.has_same_buffer(self)
      and result.offset == @offset
      and result.axes == @axes.swapped(first, second)
  }

  _ = @axis(first)
  _ = @axis(second)
  var axes = @axes
  axes.swap(first, second)
  View { ..self, axes }
}

// Reverses the order of the axes, which transposes a matrix.
pub fn View.transpose(self) -> View {
  claim never panics
  claim result.has_same_buffer(self) and result.offset == @offset
  claim result.axes == @axes.reversed()

  View { ..self, axes: @axes.reversed() }
}

fn View.axis(self, axis: Int) -> Axis fails Problem { @axes.get(axis) else fail :bad_axis(axis) }
