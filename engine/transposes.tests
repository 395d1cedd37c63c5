import random { Rng }
import ../strided { View }
import ../tests/samples { noise }
import ./plans { packed, plainly_copied, planned }

// Runs the copy as part of a large one, and says whether it was taken as a transpose.
fn expect_plain_transpose(edit rng: Rng, from: View, tile_size: Size) -> Bool {
  to = packed(from.record_size, from.shape())
  source = noise(edit rng, from.buffer_size)
  var buffer = noise(edit rng, to.buffer_size)
  (before, expected) = (copy buffer, plainly_copied(to, buffer, from, source))
  is_done = try_run(Plan { ..planned(to, from), is_large: true }, edit buffer, source, tile_size)
  expect buffer == if is_done { expected } else { before }
  is_done
}

test "transposes around the size of a square agree with a plain copy" {
  var rng = random.new(1)
  (size, side) = each((3, 16), (4, 16), (8, 8), (16, 4))
  shape = [each(side - 1, side, 2 * side + 1), each(side - 1, side, side + 1)]
  from = packed(size, shape).transpose()
  for turned in [from, from.flip(0), from.flip(1)] {
    expect expect_plain_transpose(edit rng, turned, default_tile)
      == shape.all(length => length >= side)
  }
}

test "a transpose of several tiles agrees with a plain copy" (seed: u64) {
  var rng = random.new(seed)
  size = [3, 4, 8, 16][rng.below(4)]
  shape = [16 + rng.below(30), 1 + rng.below(2), 16 + rng.below(30)]
  from = packed(size, shape).flip(rng.below(3)).transpose()
  tile_size = 1 + rng.below(4000)
  expect expect_plain_transpose(edit rng, from, tile_size)
}
