// What copy_within asks the heap for in all. test/memory.stet checks the peak of large copies.
import random
import sim
import strided { View }
import ./model { listed, product }
import ./samples { any_view, cut_view, moved, small_shape }

// A copy's plans are a few short lists, which this leaves room for.
const plans = 4096

fn allocated(to: View, from: View) -> Int {
  var buffer = List.filled(max(to.buffer_size, from.buffer_size), u8(0))
  sim.bytes_allocated(() => to.copy_within(edit buffer, from))
}

test "a copy never allocates more than its source's records, or the range that they lie in" (
  seed: u64,
) {
  var rng = random.new(seed)
  shape = small_shape(edit rng)
  size = 20_000 / max(product(shape), 1) + rng.below(9)
  to = any_view(edit rng, size, shape)
  from = any_view(edit rng, size, shape)
  starts = listed(from).starts
  range = (starts.max() else -size) + size - (starts.min() else 0)
  expect allocated(to, from) <= min(range, starts.size * size) + plans
}

test "a view that's shifted, or copied to another range, needs no temporary buffer" (seed: u64) {
  var rng = random.new(seed)
  shape = small_shape(edit rng)
  size = 20_000 / max(product(shape), 1) + rng.below(9)
  view = cut_view(edit rng, size, shape)
  shifted = moved(view, rng.below(view.buffer_size + 1))
  apart = moved(any_view(edit rng, size, shape), view.buffer_size)
  for (to, from) in [(view, shifted), (shifted, view), (view, apart), (apart, view)] {
    expect allocated(to, from) <= plans
  }
}

test "a large copy never allocates more than its source, apart from its plans" {
  frames = View.packed(2 << 20, 1024, [2, 32, 32])
  from =
    each(frames.flip(0), frames.flip(2), frames.swap_axes(1, 2), frames.flip(0).swap_axes(1, 2))
  expect allocated(frames, from) <= (2 << 20) + 16 * plans
}
