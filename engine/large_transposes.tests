import random { Rng }
import ../strided { View }
import ../test/plain { array }
import ./helpers { expect_plain_attempt }

// Packs a view, and says whether that was taken as a transpose.
fn is_transposed(edit rng: Rng, view: View, tile_size: Size) -> Bool {
  packed = array(view.record_size, view.shape())
  expect_plain_attempt(edit rng, packed, view, (plan, edit to, from) => {
    try_run(plan, edit to, from, tile_size)
  })
}

test "transposes around the size of a square agree with a plain copy" {
  var rng = random.new(1)
  (size, side) = each((3, 16), (4, 16), (8, 8), (16, 4))
  shape = [each(side - 1, side, 2 * side + 1), each(side - 1, side, side + 1)]
  from = array(size, shape).transpose()
  for turned in [from, from.flip(0), from.flip(1)] {
    expect is_transposed(edit rng, turned, default_tile) == shape.all(length => length >= side)
  }
}

test "a transpose of several tiles agrees with a plain copy" (seed: u64) {
  var rng = random.new(seed)
  size = [3, 4, 8, 16][rng.below(4)]
  shape = [16 + rng.below(30), 1 + rng.below(2), 16 + rng.below(30)]
  from = array(size, shape).flip(rng.below(3)).transpose()
  tile_size = 1 + rng.below(4000)
  expect is_transposed(edit rng, from, tile_size)
}
