import random { Rng }
import ../strided { Field, View }
import ../tests/samples { noise }
import ./plans { packed, plainly_copied, planned }

// Runs the copy as part of a large one, and says whether it could be shuffled.
fn expect_plain_shuffle(edit rng: Rng, to: View, from: View) -> Bool {
  source = noise(edit rng, from.buffer_size)
  var buffer = noise(edit rng, to.buffer_size)
  (before, expected) = (copy buffer, plainly_copied(to, buffer, from, source))
  is_done = try_run(Plan { ..planned(to, from), is_large: true }, edit buffer, source)
  expect buffer == if is_done { expected } else { before }
  is_done
}

// A row that has no bytes to spare at either end, so reaching past it would be caught.
fn tight_row(size: Int, length: Int, step: Int) -> View {
  span = (length - 1) * step
  View(span.abs() + size, size, max(-span, 0), [length], [step])
}

test "rows with any short steps agree with a plain copy" (seed: u64) {
  var rng = random.new(seed)
  (size, length) = (1 + rng.below(12), 2 + rng.below(700))
  to = tight_row(size, length, size + rng.below(2) * rng.below(40))
  from = tight_row(size, length, if rng.below(8) == 0 { 0 } else { rng.below(81) - 40 })
  _ = expect_plain_shuffle(edit rng, to, from)
}

test "the usual changes to pixels are all shuffled" {
  var rng = random.new(1)
  (height, width) = each((1, 1100), (8, 130))
  (rgb, rgba) = (packed(3, [height, width]), packed(4, [height, width]))
  color = rgba.field(Field { offset: 0, size: 3 })
  alpha = rgba.field(Field { offset: 3, size: 1 })
  planes = packed(1, [3, height, width]).permute([1, 2, 0])
  (to, from) = each(
    (rgb, rgb.flip(1)),
    (rgb, packed(3, [height, 2 * width]).slice(1, 0, 2 * width, step: 2)),
    (rgb.split_records(1), rgb.split_records(1).flip(2)),
    (color.split_records(1), color.split_records(1).flip(2)),
    (color, rgb),
    (rgb, color),
    (planes, rgb.split_records(1)),
    (rgb.split_records(1), planes),
    (alpha, packed(1, [height, width])),
    (alpha, packed(1, []).broadcast([height, width])),
    (alpha, packed(1, [height]).repeat(1, width)),
  )

  expect expect_plain_shuffle(edit rng, to, from)
}

test "up to eight channels are split and joined" {
  var rng = random.new(1)
  channels = each(2..=9)
  (frames, planes) = (packed(2, [300, channels]), packed(2, [channels, 300]).transpose())
  expect expect_plain_shuffle(edit rng, planes, frames) == (channels <= 8)
  _ = expect_plain_shuffle(edit rng, frames, planes)
}
