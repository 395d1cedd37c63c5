// The calls that make one view from another. None of them touches the buffer.
//
// Those that a caller may use for each small copy are inlined, so that a chain of them only makes
// the last view.

part of strided

// Keeps positions start, start + step and so on of one axis, up to but not including stop. The
// range must lie within the axis. To step backward, flip the axis first.
pub inline fn View.slice(self, axis: Int, start: Int, stop: Int, step: Int = 1) -> View
    fails Problem {
  claim never panics
  claim succeeds
    == (0 <= axis < @rank() and 0 <= start <= stop <= @axes()[axis].length and step > 0)
  claim if succeeds {
    result.has_same_sizes(self)
      and result.has_shape(@shape().with_item_at(axis, (stop - start).ceil_div(step)))
  }

  claim if succeeds {
    every index: List<Int> {
      if is_index(result.axes(), index) {
        result.address(index) == @address(index.with_item_at(axis, start + index[axis] * step))
      }
    }
  }

  whole = @axis(axis)
  if not (0 <= start <= stop <= whole.length) { fail :bad_range(start, stop, whole.length) }
  if step < 1 { fail :bad_step(step) }
  length = (stop - start).ceil_div(step)

  // A step that's taken is shorter than the axis, so the new stride can't overflow.
  prove length < 2 or step <= whole.length - 1
  prove back(whole) <= @offset and ahead(whole) <= @buffer_size
  prove length < 2 or (whole.stride * step).abs() <= back(whole) + ahead(whole)
  kept = Axis { length, stride: if length >= 2 { whole.stride * step } else { 0 } }
  prove every index: List<Int> {
    if index.size == @axes().size {
      distance(@axes().with_item_at(axis, kept), index) - index[axis] * kept.stride
        == distance(@axes(), index.with_item_at(axis, start + index[axis] * step))
          - (start + index[axis] * step) * whole.stride
    }
  } by {
    distance_with(@axes(), index, axis, kept, start + index[axis] * step)
  }

  // An empty range may start past the last record, and so outside the buffer.
  skipped = if length == 0 { 0 } else { start }

  // The new axis reaches no farther than the old one, in either direction.
  prove length == 0 or start + (length - 1) * step < whole.length
  prove back(kept) - skipped * whole.stride <= back(whole)
  prove ahead(kept) + skipped * whole.stride <= ahead(whole)
  axis_list = @axis_list.with_axis(axis, kept)
  View { ..self, offset: @offset + skipped * whole.stride, axis_list }
}

// Reverses one axis.
pub inline fn View.flip(self, axis: Int) -> View fails Problem {
  claim never panics
  claim succeeds == (0 <= axis < @rank())
  claim if succeeds { result.has_same_sizes(self) and result.has_shape(@shape()) }
  claim if succeeds {
    every index: List<Int> {
      if is_index(result.axes(), index) {
        result.address(index)
          == @address(index.with_item_at(axis, @axes()[axis].length - 1 - index[axis]))
      }
    }
  }

  whole = @axis(axis)
  if whole.length < 2 { return self }
  axis_list = @axis_list.with_axis(axis, Axis(whole.length, -whole.stride))
  View { ..self, offset: @offset + (whole.length - 1) * whole.stride, axis_list }
}

// Keeps one position of an axis and drops that axis, as in taking a row or a column of a matrix.
pub inline fn View.pick(self, axis: Int, position: Int) -> View fails Problem {
  claim never panics
  claim succeeds == (0 <= axis < @rank() and 0 <= position < @axes()[axis].length)
  claim if succeeds {
    result.has_same_sizes(self) and result.has_shape(@shape().without(axis))
  }

  claim if succeeds {
    every index: List<Int> {
      if is_index(@axes(), index) and index[axis] == position {
        result.address(index.without(axis)) == @address(index)
      }
    }
  }

  whole = @axis(axis)
  if not (0 <= position < whole.length) { fail :bad_index(position, whole.length) }
  prove back(whole) <= @offset and ahead(whole) <= @buffer_size
  prove -back(whole) <= position * whole.stride <= ahead(whole)
  prove every index: List<Int> {
    if index.size == @rank() {
      distance(@axes().without(axis), index.without(axis))
        == distance(@axes(), index) - index[axis] * whole.stride
    }
  } by {
    distance_without(@axes(), index, axis)
  }

  axis_list = @axis_list.without(axis)
  View { ..self, offset: @offset + position * whole.stride, axis_list }
}

// Reorders the axes, so that axis i of the result is axis order[i] of this view.
pub fn View.permute(self, order: [Int]) -> View fails Problem {
  claim never panics
  claim succeeds == is_permutation(order, range_list(0, @rank()))
  claim if succeeds {
    result.has_same_sizes(self)
      and result.offset == @offset
      and result.axes() == order.map(axis => @axes()[axis])
  }

  numbers = List.filled_by(@rank(), axis => Int(axis))
  prove numbers == range_list(0, @rank())
  if order.sorted() != numbers { fail :bad_order(order) }
  spec axes = order.map(axis => @axes()[axis])
  prove is_permutation(axes, @axes()) by {
    permutation_map(order, numbers, axis => @axes().get(axis) else Axis(0, 0))
    prove numbers.map(axis => @axes().get(axis) else Axis(0, 0)) == @axes()
    prove order.map(axis => @axes().get(axis) else Axis(0, 0)) == axes
  }

  View { ..self, axis_list: AxisList.filled_by(order.size, i => @axis_list.at(order[i])) }
}

// Exchanges two axes.
pub fn View.swap_axes(self, first: Int, second: Int) -> View fails Problem {
  claim never panics
  claim succeeds == (0 <= first < @rank() and 0 <= second < @rank())
  claim if succeeds {
    result.has_same_sizes(self)
      and result.offset == @offset
      and result.axes() == @axes().swapped(first, second)
  }

  (one, other) = (@axis(first), @axis(second))
  View { ..self, axis_list: @axis_list.with_axis(first, other).with_axis(second, one) }
}

// Reverses the order of the axes, which transposes a matrix.
pub fn View.transpose(self) -> View {
  claim never panics
  claim result.has_same_sizes(self) and result.offset == @offset
  claim result.axes() == @axes().reversed()

  View { ..self, axis_list: @axis_list.reversed() }
}

// Inserts a new axis at the given place, along which the whole view is repeated.
pub fn View.repeat(self, axis: Int, times: Int) -> View fails Problem {
  claim never panics
  claim succeeds == (0 <= axis <= @rank() and times >= 0)
  claim if succeeds {
    result.has_same_sizes(self)
      and result.offset == @offset
      and result.axes() == @axes()[..axis] + [Axis(times, 0)] + @axes()[axis..]
  }

  if not (0 <= axis <= @rank()) { fail :bad_axis(axis) }
  if times < 0 { fail :negative_length(times) }
  View { ..self, axis_list: @axis_list.inserted(axis, Axis(times, 0)) }
}

// Repeats the view to fill a shape, by NumPy's rule. The view's axes line up with the last ones of
// the shape, and each must either have the same length or a length of 1.
pub fn View.broadcast(self, shape: [Int]) -> View fails Problem {
  claim never panics
  claim succeeds
    == (shape.size >= @rank()
      and every length in shape { length >= 0 }
      and every i, axis in @axes() {
        axis.length == 1 or axis.length == shape[shape.size - @rank() + i]
      })

  claim if succeeds {
    result.has_same_sizes(self) and result.offset == @offset and result.has_shape(shape)
  }

  // The new axes never move, and nor do those that had a length of 1, since their stride was 0.
  claim if succeeds {
    every i, axis in result.axes() {
      axis.stride
        == if i < shape.size - @rank() { 0 } else { @axes()[i - (shape.size - @rank())].stride }
    }
  }

  check_lengths(shape)
  added = shape.size - @rank()
  if added < 0 { fail :wrong_shape(@shape(), shape) }
  var axes = without_strides(shape[..added])
  for i, axis in @axis_list.list() {
    invariant axes.size == added + i and every j, done in axes { done.length == shape[j] }
    invariant axes.sum(back) == @axes()[..i].sum(back)
      and axes.sum(ahead) == @axes()[..i].sum(ahead)

    invariant if has_records(axes) { has_records(@axes()[..i]) }
    invariant every j, done in axes {
      done.stride == if j < added { 0 } else { @axes()[j - added].stride }
    }

    length = shape[added + i]
    if axis.length != length and axis.length != 1 { fail :wrong_shape(@shape(), shape) }
    axes.push(Axis { length, stride: axis.stride })
  }

  View { ..self, axis_list: AxisList.of(axes) }
}

// Selects one field of every record. The field's bytes are the records of the result, so a field
// within a field is selected by calling this again.
pub fn View.field(self, field: Field) -> View fails Problem {
  claim never panics
  claim succeeds == (0 <= field.offset < field.offset + field.size <= @record_size)
  claim if succeeds {
    result.buffer_size == @buffer_size
      and result.record_size == field.size
      and result.axes() == @axes()
      and (@is_empty() or result.offset == @offset + field.offset)
  }

  if not (0 <= field.offset and 1 <= field.size <= @record_size - field.offset) {
    fail :bad_field(field)
  }

  // The buffer of an empty view needn't have room for a record.
  skipped = if @is_empty() { 0 } else { field.offset }
  View { ..self, record_size: field.size, offset: @offset + skipped }
}

// Cuts each record into smaller ones of the given size, which run along a new last axis. This turns
// a field that holds an array, such as x, y and z, into a dimension.
pub fn View.split_records(self, size: Int) -> View fails Problem {
  claim never panics
  claim succeeds == (size >= 1 and @record_size % size == 0)
  claim if succeeds {
    result.buffer_size == @buffer_size
      and result.record_size == size
      and result.offset == @offset
      and result.has_shape(@shape() + [@record_size / size])
      and (@is_empty() or result.axes() == @axes() + [Axis(@record_size / size, size)])
  }

  if size < 1 or @record_size % size != 0 { fail :bad_record_size(size) }
  pieces = Axis(@record_size / size, if @is_empty() { 0 } else { size })
  View { ..self, record_size: size, axis_list: @axis_list.inserted(@rank(), pieces) }
}

// Joins the records along the last axis into one, and drops that axis, which undoes split_records.
// It fails with :needs_copy unless they lie side by side, from position 0 upward.
pub fn View.join_records(self) -> View fails Problem {
  spec last = @rank() - 1

  claim never panics
  claim (fails :bad_axis(_)) == (@rank() == 0)
  claim (succeeds or fails :needs_copy)
    == (@rank() > 0 and 1 <= @record_size * @axes()[last].length <= Size.largest())

  claim succeeds or fails :bad_axis(_) or fails :bad_record_size(_) or fails :needs_copy
  claim if succeeds {
    result.buffer_size == @buffer_size
      and result.record_size == @record_size * @axes()[last].length
      and result.offset == @offset
      and result.axes() == @axes()[..last]
  }

  // A new record has just the bytes of the old ones, in their order.
  claim if succeeds { result.is_made_of(self, @axes()[last].length) }

  // It only asks for a copy if no view at all would do.
  claim if fails :needs_copy {
    every other: View { not other.is_made_of(self, @axes()[last].length) }
  }

  if @rank() == 0 { fail :bad_axis(0) }
  pieces = @axis_list.at(@rank() - 1)

  // A size that overflows is far too large for a record, and is reported as the largest Int.
  size = pieces.length.saturating_mul(@record_size)
  record_size = RecordSize.of(size) else fail :bad_record_size(size)

  prove every other: View {
    if other.is_made_of(self, pieces.length) and pieces.length >= 2 and not @is_empty() {
      pieces.stride == @record_size
    }
  } by {
    pieces_lie_side_by_side(other, self, pieces)
  }

  // With any other stride, the new record would have other bytes, perhaps outside the buffer.
  if pieces.length >= 2 and pieces.stride != @record_size and not @is_empty() { fail :needs_copy }
  View { ..self, record_size, axis_list: @axis_list.without(@rank() - 1) }
}

// Gives the same records another shape, in the same row-major order. It fails with :needs_copy if
// no strides can do that.
pub fn View.reshape(self, shape: [Int]) -> View fails Problem {
  claim never panics
  claim if succeeds { result.has_same_sizes(self) and result.has_shape(shape) }
  claim if succeeds { count(result.axes()) == count(@axes()) }
  claim if succeeds { result.has_records_of(self) }

  // It has an answer for each shape that has as many records, if they can be counted.
  claim (succeeds or fails :needs_copy)
    == (every length in shape { length >= 0 }
      and product(shape) == count(@axes()) <= Int.max_value())

  // It only asks for a copy if no view at all would do.
  claim if fails :needs_copy {
    every other: View { not (other.has_shape(shape) and other.has_records_of(self)) }
  }

  check_lengths(shape)
  total = @count()
  unplaced = AxisList.filled_by(shape.size, i => Axis(shape[i], 0))
  proof shapes.count_is_product(unplaced.items(), shape)
  if unplaced.checked_count() != total { fail :wrong_shape(@shape(), shape) }
  if total == 0 { return View { ..self, axis_list: unplaced } }
  runs = merged(@axis_list.list())
  prove every other: View {
    if other.has_shape(shape) and other.has_records_of(self) { order.divides_runs(shape, runs) }
  } by {
    other_view_divides_runs(self, runs, other, shape)
  }

  axes = regrouped(runs, shape) else fail :needs_copy
  View { ..self, axis_list: AxisList.of(axes) }
}

inline fn View.axis(self, axis: Int) -> Axis fails Problem {
  if not (0 <= axis < @rank()) { fail :bad_axis(axis) }
  @axis_list.at(axis)
}

// Whether each record of this view is just `pieces` records of the other one, in row-major order.
spec fn View.is_made_of(self, other: View, pieces: Int) -> Bool {
  pieces >= 1 and every n in 0..count(other.axes()) {
    other.address(nth_index(other.axes(), n))
      == @address(nth_index(@axes(), n / pieces)) + n % pieces * other.record_size
  }
}

// Whether each record of the other view is at the same place in this one's row-major order.
spec fn View.has_records_of(self, other: View) -> Bool {
  every n in 0..count(other.axes()) {
    @address(nth_index(@axes(), n)) == other.address(nth_index(other.axes(), n))
  }
}
