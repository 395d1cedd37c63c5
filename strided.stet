// Views of many-dimensional arrays of records over one byte buffer.
//
// A View holds no bytes. It says where each record is, so any number of views can describe the same
// buffer, and the calls that read or write are given that buffer.

pub module

part computing, copying, rearranging
part compute/access, compute/batches, compute/cursor, compute/jobs, compute/running
part compute/sharing, compute/sources, compute/tiling
part proofs/advice, proofs/indexes, proofs/packing, proofs/regrouping, proofs/sparing

import parallel
import ./axes { Axis, Length, ahead, back, count, distance, fits, is_index }
import ./axes { has_records, distance_with, distance_without }
import ./axis_list { AxisList }
import ./engine/engine
import ./engine/in_place
import ./engine/moves { Move, is_copied, plain_moves, same_effect }
import ./engine/plan { Loop, Plan, cache_line, default_grain, ran_in_parts, sweep_of, writes_nest }
import ./engine/serial
import ./engine/unplanned { Layout }
import ./order { merged, nth_byte, nth_index, place_of, regrouped }
import ./shapes { has_lengths, is_row_major, product, same_shape }

pub type Problem =
  | negative_length(Int)
  | bad_record_size(Int)
  | wrong_rank(Int, Int)  // The number of axes that was needed, and the number given.
  | bad_index(Int, Int)   // The index, and the length of its axis.
  | bad_axis(Int)
  | bad_range(Int, Int, Int)  // The start, the stop and the length of the axis.
  | bad_step(Int)
  | bad_order(List<Int>)
  | bad_field(Field)
  | wrong_shape(List<Int>, List<Int>)  // A view's shape, and the one that it doesn't suit.
  | needs_copy
  | outside_buffer
  | too_large

Problem is Shown {
  fn text(self) -> Text {
    match self {
      :negative_length(length) => "an axis can't have a length of {length}"
      :bad_record_size(size) => "a record can't have {size} bytes here"
      :wrong_rank(needed, given) => "expected a number for each of {needed} axes, but got {given}"
      :bad_index(index, length) => "index {index} is outside an axis of length {length}"
      :bad_axis(axis) => "the view has no axis {axis}"
      :bad_range(start, stop, length) => "{start}..{stop} isn't a range within 0..{length}"
      :bad_step(step) => "a step must be at least 1, but it's {step}"
      :bad_order(order) => "{order} doesn't name each of the view's axes once"
      :bad_field(field) => "the record has no field of {field.size} bytes at {field.offset}"
      :wrong_shape(shape, other) => "a view of shape {shape} doesn't suit the shape {other}"
      :needs_copy => "no strides give that shape, so the records would have to be copied"
      :outside_buffer => "the view would reach outside its buffer"
      :too_large => "the view has too many records to count or to store"
    }
  }
}

pub type RecordSize = Int where 1 <= it <= 1 << 56

// A run of bytes within a record.
pub data Field { offset: Int, size: Int }

// The record at index [i, j, …] starts at byte offset + i * strides[0] + j * strides[1] + ….
pub type View {
  pub readonly buffer_size: Size,
  pub readonly record_size: RecordSize,
  pub readonly offset: Size,
  axis_list: AxisList,
}
  // No view reaches outside its buffer.
  claim fits(@buffer_size, @record_size, @offset, @axes())

View is Equal

// Makes a view with any strides, which may be negative or 0. A view with no records reaches no
// bytes, so it's accepted whatever its offset and strides are, and they're set to 0.
pub fn View.new(
  buffer_size: Size,
  record_size: Int,
  offset: Int,
  shape: [Int],
  strides: [Int],
) -> View fails Problem {
  claim never panics
  claim if succeeds {
    result.buffer_size == buffer_size
      and result.record_size == record_size
      and result.has_shape(shape)
      and strides.size == shape.size
  }

  claim if succeeds and not shape.has(0) {
    result.offset == offset
      and every i, axis in result.axes() { axis.length == 1 or axis.stride == strides[i] }
  }

  claim if succeeds and shape.has(0) {
    result.offset == 0 and every axis in result.axes() { axis.stride == 0 }
  }

  claim if shape.has(0) {
    succeeds
      == (1 <= record_size <= Size.largest()
        and strides.size == shape.size
        and every length in shape { length >= 0 })
  }

  // A view that fits is never refused.
  claim if record_size >= 1 and strides.size == shape.size and shape.all(length => length >= 1) {
    succeeds == fits(
      buffer_size,
      record_size,
      offset,
      List.filled_by(shape.size, i => Axis(shape[i], strides[i])),
    )
  }

  size = RecordSize.of(record_size) else fail :bad_record_size(record_size)
  if strides.size != shape.size { fail :wrong_rank(shape.size, strides.size) }
  check_lengths(shape)
  if shape.has(0) {
    return View {
      buffer_size,
      record_size: size,
      offset: 0,
      axis_list: AxisList.of(without_strides(shape)),
    }
  }

  axis_list = AxisList.filled_by(shape.size, i => Axis(shape[i], strides[i]))
  (before, after) = axis_list.reach() else fail :outside_buffer
  if not (before <= offset <= buffer_size - size - after) { fail :outside_buffer }
  View { buffer_size, record_size: size, offset, axis_list }
}

// Makes a view of records that follow one another in row-major order, as in a C array.
pub fn View.packed(buffer_size: Size, record_size: Int, shape: [Int], offset: Int = 0) -> View
    fails Problem {
  claim never panics
  claim if succeeds {
    result.buffer_size == buffer_size
      and result.record_size == record_size
      and result.has_shape(shape)
  }

  // It accepts just the shapes whose records fit between the offset and the end of the buffer.
  claim succeeds
    == (1 <= record_size <= Size.largest()
      and every length in shape { length >= 0 }
      and (shape.has(0) or 0 <= offset <= buffer_size - record_size * product(shape)))

  claim if succeeds and not shape.has(0) {
    result.offset == offset and is_row_major(record_size, result.axes())
  }

  if RecordSize.of(record_size) is none { fail :bad_record_size(record_size) }
  check_lengths(shape)
  var strides = List.filled(shape.size, 0)
  var stride = if shape.has(0) { 0 } else { record_size }
  spec size = stride
  spec var axes: [Axis] = []
  for i in reverse 0..shape.size {
    invariant has_lengths(axes, shape[i..]) and is_row_major(size, axes)
    invariant every j, axis in axes { axis == Axis(shape[i + j], strides[i + j]) }
    invariant count(axes) == product(shape[i..]) and stride == size * count(axes)

    proof if not shape.has(0) { shapes.product_of_part(shape, i) }
    proof shapes.row_major_with_outer(size, Axis(shape[i], stride), axes)
    spec axes = [Axis(shape[i], stride)] + axes
    strides[i] = stride
    stride = stride.checked_mul(shape[i]) else fail :outside_buffer
  }

  proof shapes.row_major_reach(size, axes)
  prove axes == List.filled_by(shape.size, i => Axis(shape[i], strides[i]))
  View(buffer_size, record_size, offset, shape, strides)
}

// The number of axes. A view with none has exactly one record.
pub fn View.rank(self) -> Size {
  claim result == @axes().size

  @axis_list.size
}

pub fn View.shape(self) -> List<Int> {
  claim @has_shape(result)

  List.filled_by(@rank(), i => Int(@axis_list.at(i).length))
}

// The step in bytes along each axis. It's 0 for an axis whose length is 0 or 1.
pub fn View.strides(self) -> List<Int> {
  claim result == @axes().map(axis => axis.stride)
  claim every i, axis in @axes() { axis.length >= 2 or result[i] == 0 }

  List.filled_by(@rank(), i => @axis_list.at(i).stride)
}

pub fn View.is_empty(self) -> Bool {
  claim result == (count(@axes()) == 0)

  @axis_list.has_empty_axis()
}

// The number of records. This only fails for a view that repeats them past the range of an Int.
pub fn View.count(self) -> Int fails Problem {
  claim if succeeds { result == count(@axes()) } else { count(@axes()) > Int.max_value() }

  @axis_list.checked_count() else fail :too_large
}

// Returns where the record at an index starts in the buffer.
pub inline fn View.offset_of(self, index: [Int]) -> Size fails Problem {
  claim never panics
  claim succeeds == is_index(@axes(), index)
  claim if succeeds { result == @address(index) }
  claim if succeeds { result + @record_size <= @buffer_size }

  if index.size != @rank() { fail :wrong_rank(@rank(), index.size) }
  var at = Int(@offset)
  for i in 0..index.size {
    invariant every j in 0..i { 0 <= index[j] < @axes()[j].length }
    invariant at == @offset + distance(@axes()[..i], index[..i])
    invariant @offset - @axes()[..i].sum(back) <= at <= @offset + @axes()[..i].sum(ahead)

    axis = @axis_list.at(i)
    if not (0 <= index[i] < axis.length) { fail :bad_index(index[i], axis.length) }
    at += index[i] * axis.stride
  }

  at
}

// Borrows the bytes of the record at an index.
pub inline fn View.get(self, buffer: [u8], index: [Int]) -> [u8] fails Problem {
  from buffer
  claim never panics
  claim succeeds == (buffer.size >= @buffer_size and is_index(@axes(), index))
  claim if succeeds { result == buffer[@address(index)..][..@record_size] }

  @check_buffer(buffer)
  at = @offset_of(index)
  buffer[at..at + @record_size]
}

// Overwrites the record at an index.
pub inline fn View.set(self, edit buffer: [u8], index: [Int], record: [u8]) fails Problem {
  claim never panics
  claim succeeds
    == (buffer.size >= @buffer_size and is_index(@axes(), index) and record.size == @record_size)
  claim if fails { buffer == old buffer }
  claim if succeeds {
    buffer
      == (old buffer)[..@address(index)] + record + (old buffer)[@address(index) + @record_size..]
  }

  @check_buffer(buffer)
  if record.size != @record_size { fail :bad_record_size(record.size) }
  at = @offset_of(index)
  buffer[at..at + @record_size].copy_from(record)
}

// A buffer may have grown since its view was made, but it mustn't have shrunk.
fn View.check_buffer(self, buffer: [u8]) fails Problem {
  if buffer.size < @buffer_size { fail :outside_buffer }
}

fn check_lengths(shape: [Int]) fails Problem {
  claim succeeds == every length in shape { length >= 0 }

  if shape.find_where(length => length < 0) is some(i) { fail :negative_length(shape[i]) }
}

fn without_strides(shape: [Int]) -> List<Axis> {
  proved require every length in shape { length >= 0 }
  claim result.size == shape.size and every i, axis in result { axis.length == shape[i] }
  claim every axis in result { axis.stride == 0 }
  claim result.sum(back) == 0 and result.sum(ahead) == 0

  List.filled_by(shape.size, i => Axis(shape[i], 0))
}

spec fn View.axes(self) -> [Axis] { @axis_list.items() }

spec fn View.has_shape(self, shape: [Int]) -> Bool { has_lengths(@axes(), shape) }

// Where the record at an index starts.
spec fn View.address(self, index: [Int]) -> Int { @offset + distance(@axes(), index) }

// A view doesn't know which buffer it's of, so the claims can only compare that buffer's size.
spec fn View.has_same_sizes(self, other: View) -> Bool {
  @buffer_size == other.buffer_size and @record_size == other.record_size
}
