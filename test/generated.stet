// Checks random copies that are large enough to be shared between cores, which no proof covers.
// To search for longer, pass the number of seeds to try.
import random { Rng }
import strided { View }
import ./plain { array, is_pair_copied_right }

const default_seeds = 600

fn one_of(edit rng: Rng, choices: [Int]) -> Int { choices[rng.below(choices.size)] }

// Up to three short axes and one or two long ones, with about so many records in all.
fn any_shape(edit rng: Rng, records: Int) -> List<Int> {
  var shape = List.filled_by(rng.below(4), _ => one_of(edit rng, [1, 2, 3, 4, 5, 8, 9, 15, 16, 17]))
  var left = records
  for length in shape { left = left.ceil_div(length) }
  side = one_of(edit rng, [1, left.isqrt(), 1 + rng.below(left.isqrt())])
  shape.extend([side, if side == left.isqrt() { side } else { left / side }])
  rng.shuffle(edit shape)
  shape
}

fn flipped(edit rng: Rng, take view: View) -> View {
  for axis in 0..view.rank() {
    if rng.below(3) == 0 { view = view.flip(axis) }
  }

  view
}

// An array whose axes are in any order and direction, and may have gaps.
fn any_layout(edit rng: Rng, size: Int, shape: [Int]) -> View {
  var order = List.filled_by(shape.size, i => Int(i))
  if rng.below(2) == 0 { rng.shuffle(edit order) }
  var strides = List.filled(shape.size, 0), step = size + one_of(edit rng, [0, 0, 0, 1, size])
  for axis in order {
    strides[axis] = step
    step = step * shape[axis] + one_of(edit rng, [0, 0, 0, 1, step])
  }

  flipped(edit rng, tight(size, 0, shape, strides))
}

// A view that ends where its buffer does, so that reaching past it would be caught.
fn tight(size: Int, offset: Int, shape: [Int], strides: [Int]) -> View {
  var end = offset + size
  for axis, stride in strides { end += (shape[axis] - 1) * max(stride, 0) }
  View(end, size, offset, shape, strides)
}

fn moved(edit rng: Rng, view: View) -> View {
  distance = rng.below(2 + (view.buffer_size >> rng.below(22)))
  tight(view.record_size, view.offset + distance, view.shape(), view.strides())
}

// Swaps two axes, if they have the same length.
fn turned(edit rng: Rng, view: View) -> View {
  (shape, axis) = (view.shape(), rng.below(view.rank()))
  view.swap_axes(axis, shape.find(shape[axis]) else axis)
}

fn repeated(edit rng: Rng, view: View) -> View {
  view.slice(rng.below(view.rank()), 0, 1).broadcast(view.shape())
}

fn changed(edit rng: Rng, view: View) -> View {
  match rng.below(8) {
    0 | 1 => moved(edit rng, view)
    2 => flipped(edit rng, view)
    3 | 4 => turned(edit rng, view)
    5 => repeated(edit rng, view)
    else => any_layout(edit rng, view.record_size, view.shape())
  }
}

fn any_pair(edit rng: Rng) -> (View, View) {
  size = one_of(edit rng, [1, 1, 2, 3, 3, 4, 4, 6, 8, 12, 16, 40, 300, 1500, 70_000])
  shape = any_shape(edit rng, ((1 << 20) + rng.below(1 << (18 + rng.below(5)))) / size)
  one = any_layout(edit rng, size, shape)
  near = changed(edit rng, one)
  other = if rng.below(3) == 0 or near == one { changed(edit rng, near) } else { near }
  if rng.below(2) == 0 { (one, other) } else { (other, one) }
}

fn main() -> u8 {
  seeds = Env.args().first()?.to_int() else default_seeds
  for seed in 0..seeds {
    var rng = random.new(u64(seed))
    (to, from) = any_pair(edit rng)
    if not is_pair_copied_right(to, from) {
      Log.line(
        "wrong bytes for seed {seed}: shape {to.shape()}, from strides {from.strides()} to {to.strides()}"
      )
      return 1
    }
  }

  0
}
