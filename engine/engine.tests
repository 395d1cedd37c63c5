import random
import ../strided { View }
import ../test/plain { array }
import ../tests/samples { any_record_size, any_view, cut_view, medium_shape, small_shape }
import ./helpers { expect_plain_run }

test "a copy that's cut into parts agrees with a plain one" (seed: u64) {
  var rng = random.new(seed)
  (size, shape) = (any_record_size(edit rng), medium_shape(edit rng))
  to = cut_view(edit rng, size, shape)
  from = any_view(edit rng, size, shape)
  grain = 1 << rng.below(12)
  expect_plain_run(edit rng, to, from, grain)
}

test "one long move, or a few, are cut into parts" {
  var rng = random.new(1)
  view = array(1, [each(1, 3, 20), 5000]).slice(1, 1, 4998)
  expect_plain_run(edit rng, view, view.flip(0), 100)
}

test "records are split into any number of planes" {
  var rng = random.new(1)
  from = array(2, [3, 101, each(2..=9)]).slice(1, 0, each(100, 101)).permute([2, 0, 1])
  expect_plain_run(edit rng, array(2, from.shape()), each(from, from.flip(0)), 64)
}

test "a destination that overlaps itself is never shared out" {
  var rng = random.new(1)
  expect_plain_run(edit rng, View(999, 4, 0, [40, 40], [12, 4]), array(4, [40, 40]), 1)
}

test "wide moves are copied in streams" {
  var rng = random.new(1)
  rows = array(1, [each(1, 16, 18, 150), 1500]).slice(1, 3, 3 + each(1023, 1024, 1400))
  expect_plain_run(edit rng, rows, rows.flip(0), 256)
}

test "one move is copied in streams" {
  var rng = random.new(1)
  view = array(1, [each(4096, 4100, 40_001)])
  expect_plain_run(edit rng, view, view, 1024)
}

// The package copies most of these without a plan, so its own tests seldom reach the engine.
test "a plan for any small views agrees with a plain copy" (seed: u64) {
  var rng = random.new(seed)
  for _ in 0..10 {
    (size, shape) = (1 + rng.below(9), small_shape(edit rng))
    to = any_view(edit rng, size, shape)
    from = any_view(edit rng, size, shape)
    if not to.is_empty() { expect_plain_run(edit rng, to, from, default_grain) }
  }
}
