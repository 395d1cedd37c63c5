// Helpers for the tests that call the engine directly. They pass it a small grain, so that small
// copies take the paths that large ones do.

import random { Rng }
import ../strided { View }
import ../axes { Axis }
import ../axis_list { AxisList }
import ./engine
import ./plan { Plan }
import ../test/plain { starts }
import ../tests/samples { noise }

fn axes_of(view: View) -> AxisList {
  (shape, strides) = (view.shape(), view.strides())
  AxisList.filled_by(shape.size, i => Axis(shape[i], strides[i]))
}

pub fn planned(to: View, from: View) -> Plan {
  Plan(to.record_size, to.offset, axes_of(to), from.offset, axes_of(from))
}

// Returns the buffer as it is once each record has been copied in turn.
pub fn plainly_copied(to: View, take buffer: List<u8>, from: View, source: [u8]) -> List<u8> {
  (size, from_starts) = (to.record_size, starts(from))
  for i, start in starts(to) {
    buffer[start..][..size].copy_from(source[from_starts[i]..][..size])
  }

  buffer
}

pub fn expect_plain_run(edit rng: Rng, to: View, from: View, grain: Size) {
  source = noise(edit rng, from.buffer_size)
  var buffer = noise(edit rng, to.buffer_size)
  expected = plainly_copied(to, buffer, from, source)
  engine.run(planned(to, from), edit buffer, source, grain)
  expect buffer == expected
}

// Offers the copy to one of the engine's loops as part of a large one, and says whether it took it.
pub fn expect_plain_attempt(
  edit rng: Rng,
  to: View,
  from: View,
  attempt: fn(Plan, edit [u8], [u8]) -> Bool,
) -> Bool {
  source = noise(edit rng, from.buffer_size)
  var buffer = noise(edit rng, to.buffer_size)
  (before, expected) = (copy buffer, plainly_copied(to, buffer, from, source))
  is_done = attempt(Plan { ..planned(to, from), is_large: true }, edit buffer, source)
  expect buffer == if is_done { expected } else { before }
  is_done
}
