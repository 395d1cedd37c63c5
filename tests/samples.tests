// Buffers, views and an operation for the tests. Most of them are random.

import random { Rng }
import strided { Field, View }
import ./model { numbers_below, product }

pub fn noise(edit rng: Rng, size: Int) -> List<u8> { List.filled_by(size, _ => u8(rng.below(256))) }

pub fn small_shape(edit rng: Rng) -> List<Int> {
  List.filled_by(rng.below(5), _ => if rng.below(30) == 0 { 0 } else { 1 + rng.below(4) })
}

// One or two long axes among some short ones.
pub fn medium_shape(edit rng: Rng) -> List<Int> {
  var shape = List.filled_by(rng.below(3), _ => 1 + rng.below(5))
  if rng.below(2) == 0 {
    shape.push(1 + rng.below(400))
  } else {
    shape.extend([1 + rng.below(40), 1 + rng.below(40)])
  }

  rng.shuffle(edit shape)
  shape
}

pub fn any_record_size(edit rng: Rng) -> Int { [1, 1, 2, 3, 4, 4, 6, 8, 12][rng.below(9)] }

// Makes a view as a program would, by cropping, stepping through, flipping and permuting a packed
// array, and selecting a field. Its records never overlap.
pub fn cut_view(edit rng: Rng, record_size: Int, shape: [Int]) -> View {
  var order = numbers_below(shape.size)
  rng.shuffle(edit order)
  steps = shape.map(_ => 1 + rarely(edit rng, 3))
  margins = shape.map(_ => rarely(edit rng, 2))
  whole = order.map(axis => shape[axis] * steps[axis] + margins[axis])
  padding = rarely(edit rng, 5)
  size = record_size + padding
  var view = View.packed(product(whole) * size, size, whole)
    .permute(numbers_below(shape.size).map(axis => order.find(axis) else panic("an axis was lost")))
    .field(Field { offset: rng.below(padding + 1), size: record_size })
  for axis, length in shape {
    view = view.slice(axis, margins[axis], margins[axis] + length * steps[axis], steps[axis])
    if rng.below(4) == 0 { view = view.flip(axis) }
  }

  view
}

// Makes a view with any small strides, so that its records often overlap.
pub fn wild_view(edit rng: Rng, record_size: Int, shape: [Int]) -> View {
  unit = if rng.below(2) == 0 { 1 } else { record_size }
  strides = shape.map(_ => (rng.below(13) - 4) * unit)
  var offset = rng.below(3), size = offset + record_size
  for axis, stride in strides {
    span = max(shape[axis] - 1, 0) * stride
    offset += max(-span, 0)
    size += span.abs()
  }

  View(size, record_size, offset, shape, strides)
}

pub fn any_view(edit rng: Rng, record_size: Int, shape: [Int]) -> View {
  if rng.below(3) == 0 {
    wild_view(edit rng, record_size, shape)
  } else {
    cut_view(edit rng, record_size, shape)
  }
}

// Makes a view that meets the same bytes again along one axis. That axis may repeat its records,
// slide over them, or take the same steps as another.
pub fn repeating_view(edit rng: Rng, record_size: Int, shape: [Int], axis: Int) -> View {
  require shape[axis] >= 2

  cut = cut_view(edit rng, record_size, List.filled_by(shape.size, i => if i == axis {
    1
  } else {
    shape[i]
  }))

  var strides = cut.strides()
  strides[axis] = [0, 0, 1, record_size - 1, strides[rng.below(shape.size)].abs()][rng.below(5)]
  buffer_size = cut.buffer_size + (shape[axis] - 1) * strides[axis]
  view = View(buffer_size, record_size, cut.offset, shape, strides)
  if rng.below(4) == 0 { view.flip(axis) } else { view }
}

// The same view, that many bytes farther into a longer buffer.
pub fn moved(view: View, distance: Int) -> View {
  offset = view.offset + distance
  View(view.buffer_size + distance, view.record_size, offset, view.shape(), view.strides())
}

// An operation that adds one-byte records.
pub fn add(edit totals: [u8], more: [u8]) {
  for i, byte in more { totals[i] += byte }
}

// Usually 0, and otherwise from 1 to `most`.
fn rarely(edit rng: Rng, most: Int) -> Int {
  if rng.below(4) == 0 { 1 + rng.below(most) } else { 0 }
}
