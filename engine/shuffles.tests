import random
import ../strided { Field, View }
import ../test/plain { array }
import ./helpers { expect_plain_attempt }

// A row that has no bytes to spare at either end, so reaching past it would be caught.
fn tight_row(size: Int, length: Int, step: Int) -> View {
  span = (length - 1) * step
  View(span.abs() + size, size, max(-span, 0), [length], [step])
}

test "rows with any short steps agree with a plain copy" (seed: u64) {
  var rng = random.new(seed)
  (size, length) = (1 + rng.below(12), 2 + rng.below(700))
  to = tight_row(size, length, size + rng.below(2) * rng.below(40))
  from = tight_row(size, length, if rng.below(8) == 0 { 0 } else { rng.below(81) - 40 })
  _ = expect_plain_attempt(edit rng, to, from, try_run)
}

test "the usual changes to pixels are all shuffled" {
  var rng = random.new(1)
  (height, width) = each((1, 1100), (8, 130))
  (rgb, rgba) = (array(3, [height, width]), array(4, [height, width]))
  color = rgba.field(Field { offset: 0, size: 3 })
  alpha = rgba.field(Field { offset: 3, size: 1 })
  planes = array(1, [3, height, width]).permute([1, 2, 0])
  (to, from) = each(
    (rgb, rgb.flip(1)),
    (rgb, array(3, [height, 2 * width]).slice(1, 0, 2 * width, step: 2)),
    (rgb.split_records(1), rgb.split_records(1).flip(2)),
    (color.split_records(1), color.split_records(1).flip(2)),
    (color, rgb),
    (rgb, color),
    (planes, rgb.split_records(1)),
    (rgb.split_records(1), planes),
    (alpha, array(1, [height, width])),
    (alpha, array(1, []).broadcast([height, width])),
    (alpha, array(1, [height]).repeat(1, width)),
  )

  expect expect_plain_attempt(edit rng, to, from, try_run)
}

test "up to eight channels are split and joined" {
  var rng = random.new(1)
  channels = each(2..=9)
  (frames, planes) = (array(2, [300, channels]), array(2, [channels, 300]).transpose())
  expect expect_plain_attempt(edit rng, planes, frames, try_run) == (channels <= 8)
  _ = expect_plain_attempt(edit rng, frames, planes, try_run)
}
