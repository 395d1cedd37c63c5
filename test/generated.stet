// Checks random copies, transforms, folds and walks that are large enough to be shared between
// cores or cut into tiles, which no proof covers. To search for longer, pass the number of seeds.
import random { Rng }
import strided { Field, Source, View }
import ./plain { array, is_pair_copied_right, mix, noise }
import ./plain { plain_pack, plainly_folded, plainly_transformed }

const default_seeds = 600

fn one_of(edit rng: Rng, choices: [Int]) -> Int { choices[rng.below(choices.size)] }

// Up to three short axes and one or two long ones, with about so many records in all.
fn any_shape(edit rng: Rng, records: Int) -> List<Int> {
  var shape = List.filled_by(rng.below(4), _ => one_of(edit rng, [1, 2, 3, 4, 5, 8, 9, 15, 16, 17]))
  var left = records
  for length in shape { left = left.ceil_div(length) }
  side = one_of(edit rng, [1, left.isqrt(), 1 + rng.below(left.isqrt())])
  shape.extend([side, if side == left.isqrt() { side } else { left / side }])
  rng.shuffle(edit shape)
  shape
}

fn flipped(edit rng: Rng, take view: View) -> View {
  for axis in 0..view.rank() {
    if rng.below(3) == 0 { view = view.flip(axis) }
  }

  view
}

// An array whose axes are in any order and direction, and may have gaps.
fn any_layout(edit rng: Rng, size: Int, shape: [Int]) -> View {
  var order = List.filled_by(shape.size, i => Int(i))
  if rng.below(2) == 0 { rng.shuffle(edit order) }
  var strides = List.filled(shape.size, 0), step = size + one_of(edit rng, [0, 0, 0, 1, size])
  for axis in order {
    strides[axis] = step
    step = step * shape[axis] + one_of(edit rng, [0, 0, 0, 1, step])
  }

  flipped(edit rng, tight(size, 0, shape, strides))
}

// A view that ends where its buffer does, so that reaching past it would be caught.
fn tight(size: Int, offset: Int, shape: [Int], strides: [Int]) -> View {
  var end = offset + size
  for axis, stride in strides { end += (shape[axis] - 1) * max(stride, 0) }
  View(end, size, offset, shape, strides)
}

fn moved(edit rng: Rng, view: View) -> View {
  distance = rng.below(2 + (view.buffer_size >> rng.below(22)))
  tight(view.record_size, view.offset + distance, view.shape(), view.strides())
}

// Swaps two axes, if they have the same length.
fn turned(edit rng: Rng, view: View) -> View {
  (shape, axis) = (view.shape(), rng.below(view.rank()))
  view.swap_axes(axis, shape.find(shape[axis]) else axis)
}

fn repeated(edit rng: Rng, view: View) -> View {
  view.slice(rng.below(view.rank()), 0, 1).broadcast(view.shape())
}

fn changed(edit rng: Rng, view: View) -> View {
  match rng.below(8) {
    0 | 1 => moved(edit rng, view)
    2 => flipped(edit rng, view)
    3 | 4 => turned(edit rng, view)
    5 => repeated(edit rng, view)
    else => any_layout(edit rng, view.record_size, view.shape())
  }
}

fn any_pair(edit rng: Rng) -> (View, View) {
  size = one_of(edit rng, [1, 1, 2, 3, 3, 4, 4, 6, 8, 12, 16, 40, 300, 1500, 70_000])
  shape = any_shape(edit rng, ((1 << 20) + rng.below(1 << (18 + rng.below(5)))) / size)
  one = any_layout(edit rng, size, shape)
  near = changed(edit rng, one)
  other = if rng.below(3) == 0 or near == one { changed(edit rng, near) } else { near }
  if rng.below(2) == 0 { (one, other) } else { (other, one) }
}

fn any_field(edit rng: Rng, view: View) -> View {
  offset = one_of(edit rng, [0, rng.below(view.record_size)])
  size = view.record_size - offset
  view.field(Field { offset, size: one_of(edit rng, [size, 1 + rng.below(size)]) })
}

fn any_source(edit rng: Rng, whole: View, other: [u8]) -> Source {
  view = any_field(edit rng, whole)
  if rng.below(2) == 0 { :from(view, other) } else { :within(view) }
}

fn is_transformed_right(edit rng: Rng, to: View, from: View) -> Bool {
  var buffer = noise(max(to.buffer_size, from.buffer_size))
  other = buffer.map(byte => ~byte)
  first = any_source(edit rng, from, other)
  second = any_source(edit rng, to, other)
  edited = any_field(edit rng, to)
  expected = plainly_transformed(edited, buffer, [first, second])
  edited.transform_with_both(edit buffer, first, second, (edit batch, a, b) => {
    mix(edit batch, edited.record_size, a)
    mix(edit batch, edited.record_size, b)
  })

  buffer == expected
}

fn is_folded_right(edit rng: Rng, to: View, from: View) -> Bool {
  var buffer = noise(max(to.buffer_size, from.buffer_size))
  other = buffer.map(byte => ~byte)
  source = any_source(edit rng, from, other)
  axis = rng.below(to.rank())
  edited = any_field(edit rng, to).pick(axis, rng.below(to.shape()[axis]))
  expected = plainly_folded(edited, buffer, source, axis)
  edited.fold(edit buffer, source, axis, (edit batch, a) => mix(edit batch, edited.record_size, a))
  buffer == expected
}

fn is_walked_right(view: View) -> Bool {
  buffer = noise(view.buffer_size)
  var joined = List<u8>()
  walked = view.walk(buffer, batch => {
    joined.extend(batch)
    :go_on
  })

  walked == :finished and joined == plain_pack(view, buffer)
}

// Every pair is copied, and three in four then get one of the other calls.
fn wrong_call(edit rng: Rng, to: View, from: View) -> Str? {
  if not is_pair_copied_right(to, from) { return "copy" }
  match rng.below(4) {
    0 if not is_transformed_right(edit rng, to, from) => "transform"
    1 if not is_folded_right(edit rng, to, from) => "fold"
    2 if not is_walked_right(from) => "walk"
    else => none
  }
}

fn main() -> u8 {
  seeds = Env.args().first()?.to_int() else default_seeds
  for seed in 0..seeds {
    var rng = random.new(u64(seed))
    (to, from) = any_pair(edit rng)
    if wrong_call(edit rng, to, from) is some(call) {
      Log.line(
        "wrong {call} for seed {seed}: shape {to.shape()}, from strides {from.strides()} to {to.strides()}"
      )
      return 1
    }
  }

  0
}
