// Helpers for the tests that call the engine directly. They pass it a small grain, so that small
// copies take the paths that large ones do.

import random { Rng }
import ../strided { View }
import ../axes { Axis }
import ../axis_list { AxisList }
import ./engine
import ./plan { Plan }
import ../tests/model { product }
import ../tests/samples { noise }

pub fn packed(size: Int, shape: [Int]) -> View { View.packed(product(shape) * size, size, shape) }

fn axes_of(view: View) -> AxisList {
  (shape, strides) = (view.shape(), view.strides())
  AxisList.filled_by(shape.size, i => Axis(shape[i], strides[i]))
}

pub fn planned(to: View, from: View) -> Plan {
  Plan(to.record_size, to.offset, axes_of(to), from.offset, axes_of(from))
}

// Where each record starts, in row-major order. It's much quicker than the model's `listed`.
fn starts(view: View) -> List<Int> {
  var all: List<Int> = [view.offset]
  strides = view.strides()
  for axis, length in view.shape() {
    var longer = List<Int>()
    for start in all {
      for i in 0..length { longer.push(start + i * strides[axis]) }
    }

    all = longer
  }

  all
}

// Returns the buffer as it is once each record has been copied in turn.
pub fn plainly_copied(to: View, take buffer: List<u8>, from: View, source: [u8]) -> List<u8> {
  (size, from_starts) = (to.record_size, starts(from))
  for i, start in starts(to) {
    buffer[start..][..size].copy_from(source[from_starts[i]..][..size])
  }

  buffer
}

pub fn expect_plain_run(edit rng: Rng, to: View, from: View, grain: Size) {
  source = noise(edit rng, from.buffer_size)
  var buffer = noise(edit rng, to.buffer_size)
  expected = plainly_copied(to, buffer, from, source)
  engine.run(planned(to, from), edit buffer, source, grain)
  expect buffer == expected
}

// One or two long axes among some short ones.
pub fn medium_shape(edit rng: Rng) -> List<Int> {
  var shape = List.filled_by(rng.below(3), _ => 1 + rng.below(5))
  if rng.below(2) == 0 {
    shape.push(1 + rng.below(400))
  } else {
    shape.extend([1 + rng.below(40), 1 + rng.below(40)])
  }

  rng.shuffle(edit shape)
  shape
}

pub fn any_record_size(edit rng: Rng) -> Int { [1, 1, 2, 3, 4, 4, 6, 8, 12][rng.below(9)] }
