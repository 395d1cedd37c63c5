// These pass a small grain, so that small views take the paths that large ones do.

import random
import ./engine/plans { any_record_size, medium_shape }
import ./tests/samples { any_view, noise }

test "a walk's batches join to the packed records, whatever their size" (seed: u64) {
  var rng = random.new(seed)
  shape = medium_shape(edit rng)
  size = any_record_size(edit rng)
  view = any_view(edit rng, size, shape)
  buffer = noise(edit rng, view.buffer_size)
  grain = 1 << rng.below(12)
  var joined = List<u8>()
  walked = view.walk_tiles(buffer, grain, batch => {
    expect batch.size % size == 0 and size <= batch.size <= max(3 * grain, size)
    joined.extend(batch)
    :go_on
  })

  expect walked == :finished and joined == view.pack(buffer)
}
