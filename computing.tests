// These pass a small grain, so that small views take the paths that large ones do.

import random { Rng }
import sim
import ./test/plain { mix, plain_pack, plainly_folded, plainly_transformed }
import ./tests/model { listed }
import ./tests/samples { any_record_size, any_view, cut_view, medium_shape, moved, noise }
import ./tests/samples { repeating_view, small_shape, wild_view }

test "a walk's batches join to the packed records, whatever their size" (seed: u64) {
  var rng = random.new(seed)
  shape = medium_shape(edit rng)
  size = any_record_size(edit rng)
  view = any_view(edit rng, size, shape)
  buffer = noise(edit rng, view.buffer_size)
  grain = 1 << rng.below(12)
  var joined = List<u8>()
  walked = view.walk_tiles(buffer, grain, batch => {
    expect batch.size % size == 0 and size <= batch.size <= max(3 * grain, size)
    joined.extend(batch)
    :go_on
  })

  expect walked == :finished and joined == plain_pack(view, buffer)
}

fn any_shape(edit rng: Rng) -> List<Int> {
  if rng.below(4) == 0 { medium_shape(edit rng) } else { small_shape(edit rng).map(n => max(n, 1)) }
}

fn any_field(edit rng: Rng, view: View) -> View {
  offset = rng.below(view.record_size)
  view.field(Field { offset, size: 1 + rng.below(view.record_size - offset) })
}

// A view of the same shape, which may be the same, nearly the same, or unrelated.
fn relative(edit rng: Rng, view: View) -> View {
  size = any_record_size(edit rng)
  match rng.below(8) {
    0 | 1 => any_field(edit rng, view)
    2 => moved(any_field(edit rng, view), rng.below(2 * view.record_size))
    3 if view.rank() > 0 => view.flip(rng.below(view.rank()))
    4 => any_view(edit rng, size, view.shape())
    5 => moved(any_view(edit rng, size, view.shape()), view.buffer_size - rng.below(2))
    else => view
  }
}

fn any_source(edit rng: Rng, view: View, other: [u8]) -> Source {
  if rng.below(3) == 0 { :from(view, other) } else { :within(view) }
}

test "a transform gives what packing first would, however its views overlap" (seed: u64) {
  var rng = random.new(seed)
  for _ in 0..8 {
    (shape, size) = (any_shape(edit rng), any_record_size(edit rng))
    base = any_view(edit rng, size, shape)
    to = relative(edit rng, base)
    views = List.filled_by(rng.below(3), _ => relative(edit rng, base))
    buffer_size = max(to.buffer_size, views.map(view => view.buffer_size).max() else 0)
    var buffer = noise(edit rng, buffer_size)
    other = buffer.map(byte => ~byte)
    sources = views.map(view => any_source(edit rng, view, other))
    expected = plainly_transformed(to, buffer, sources)
    one_pass = sources.map(source => source.with_view(source.view().in_one_pass()))
    compute(to, edit buffer, one_pass, 1 << rng.below(12), (edit batch, first, second) => {
      mix(edit batch, to.record_size, first)
      mix(edit batch, to.record_size, second)
    })

    expect buffer == expected
  }
}

test "a fold gives what packing first would, however its views overlap" (seed: u64) {
  var rng = random.new(seed)
  for _ in 0..8 {
    (shape, size) = (any_shape(edit rng), any_record_size(edit rng))
    if shape.is_empty() { continue }
    base = any_view(edit rng, size, shape)
    axis = rng.below(shape.size)
    position = rng.below(shape[axis])
    (to, from) = (relative(edit rng, base.pick(axis, position)), relative(edit rng, base))
    var buffer = noise(edit rng, max(to.buffer_size, from.buffer_size)), tiled = copy buffer
    other = buffer.map(byte => ~byte)
    source = any_source(edit rng, from, other)
    expected = plainly_folded(to, buffer, source, axis)
    to.fold(edit buffer, source, axis, (edit batch, more) => mix(edit batch, to.record_size, more))
    passes = source.with_view(from.with_axis_first(axis))
    compute(to, edit tiled, [passes], 1 << rng.below(12), (edit batch, more, _) => {
      mix(edit batch, to.record_size, more)
    })

    expect buffer == expected and tiled == expected
  }
}

// The bytes that are saved of the destination, and of a source in its buffer whose axis 0 is
// folded.
fn saved_sizes(to: View, passes: View) -> List<Int> {
  buffer = List.filled(max(to.buffer_size, passes.buffer_size), u8(0))
  sources = [Source.within(passes)]
  job = Job(to, sources, default_grain)
  ([job.before] + job.sources).map(
    source => Int(job.save_if_needed(source, buffer)?.bytes.size else 0)
  )
}

test "nothing is saved for a cut view and itself, any of its fields, or a separate range" (
  seed: u64,
) {
  var rng = random.new(seed)
  shape = any_shape(edit rng)
  whole = cut_view(edit rng, 24, shape)
  (to, other) = (any_field(edit rng, whole), any_field(edit rng, whole))
  for from in [to, other, whole] { expect saved_sizes(to, from.in_one_pass()) == [0, 0] }

  // Two fields that are arrays, as in adding a velocity to a position.
  position = whole.field(Field { offset: 0, size: 12 }).split_records(4)
  velocity = whole.field(Field { offset: 12, size: 6 }).split_records(2)
  expect saved_sizes(position, velocity.in_one_pass()) == [0, 0]

  length = 1 + rng.below(3)
  passes = any_view(edit rng, 3, [length] + shape)
  expect saved_sizes(to, moved(passes, to.buffer_size)) == [0, 0]
  expect saved_sizes(moved(to, passes.buffer_size), passes) == [0, 0]
}

test "what's saved of a view is at most its records or its range, whichever is smaller" (
  seed: u64,
) {
  var rng = random.new(seed)
  shape = [1 + rng.below(3)] + small_shape(edit rng).map(n => max(n, 1))
  views = [any_view(edit rng, 3, shape[1..]), any_view(edit rng, 2, shape)]
  for i, saved in saved_sizes(views[0], views[1]) {
    (starts, size) = (listed(views[i]).starts.sorted(), views[i].record_size)
    expect saved <= min(starts.size * size, starts[starts.size - 1] + size - starts[0])
  }
}

test "records that share a byte are seen to overlap, and those of a cut view never are" (
  seed: u64,
) {
  var rng = random.new(seed)
  for _ in 0..20 {
    (shape, size) = (small_shape(edit rng).map(n => max(n, 1)), any_record_size(edit rng))
    expect not cut_view(edit rng, size, shape).may_overlap_itself()
    view = wild_view(edit rng, size, shape)
    starts = listed(view).starts.sorted()
    for i in 1..starts.size {
      if starts[i] - starts[i - 1] < size { expect view.may_overlap_itself() }
    }
  }
}

// A view with a few dozen records at most, which repeats them in some way.
fn any_repeating(edit rng: Rng, record_size: Int) -> View {
  var shape = List.filled_by(1 + rng.below(3), _ => 1 + rng.below(3))
  axis = rng.below(shape.size)
  shape[axis] = 2 + rng.below(6)
  repeating_view(edit rng, record_size, shape, axis)
}

// A destination, and a source that repeats, which needn't be saved though they share a buffer.
// They lie in separate ranges, or each source record lies beside the destination's that meet it.
fn any_neighbors(edit rng: Rng, record_size: Int) -> (View, View) {
  from = any_repeating(edit rng, record_size)
  if rng.below(3) > 0 {
    size = any_record_size(edit rng)
    to = cut_view(edit rng, size, from.shape())
    return if rng.below(2) == 0 {
      (to, moved(from, to.buffer_size))
    } else {
      (moved(to, from.buffer_size), from)
    }
  }

  width = 2 + rng.below(6)
  rows = cut_view(edit rng, record_size + width, from.shape()[1..])
  pixels = rows.field(Field { offset: record_size, size: width }).split_records(1)
  (pixels, rows.field(Field { offset: 0, size: record_size }).repeat(rows.rank(), width))
}

test "large records that repeat are read where they lie, and never copied" (seed: u64) {
  var rng = random.new(seed)
  size = [32 << 10, 64 << 10, 100_001, 256 << 10][rng.below(4)]
  (to, from) = any_neighbors(edit rng, size)
  var buffer = List.filled(max(to.buffer_size, from.buffer_size), u8(0))
  other = List.filled(from.buffer_size, u8(0))
  (first, second) = (any_source(edit rng, from, other), any_source(edit rng, from, other))
  axis = rng.below(from.rank())
  values = cut_view(edit rng, 4, from.pick(axis, 0).shape())
  var totals = List.filled(values.buffer_size, u8(0))
  by_transform = sim.bytes_allocated(() => {
    to.transform_with_both(edit buffer, first, second, (edit _, _, _) => {})
  })

  by_fold = sim.bytes_allocated(() => {
    values.fold(edit totals, :from(from, other), axis, (edit _, _) => {})
  })

  by_walk = sim.bytes_allocated(() => { _ = from.walk(other, _ => :go_on) })

  // A copy would need room for at least one record.
  expect [by_transform, by_fold, by_walk].map(bytes => bytes / size) == [0, 0, 0]
}

// If one did, its large records would be packed, hundreds at a time.
test "no tile has gaps from the first unbroken axis on, even if it's cut short" (seed: u64) {
  var rng = random.new(seed)
  for _ in 0..50 {
    lengths = List.filled_by(1 + rng.below(3), _ => 1 + rng.below(5))
    view = wild_view(edit rng, 1, lengths).in_one_pass()
    shape = view.shape()
    sides = shape.map(length => 1 + rng.below(length))
    batch_axis = max(view.first_unbroken_axis_of_tiles(sides) - 1, 0)
    var corner = List.filled(shape.size, 0)
    loop {
      expect view.tile(corner, sides).batches(batch_axis) is not none
      if not next_corner(edit corner, shape, sides) { break }
    }
  }
}

test "large records that repeat give what packing first would" (seed: u64) {
  var rng = random.new(seed)
  (size, grain) = ([1023, 1024, 1027, 2048, 2051][rng.below(5)], 1 << (8 + rng.below(9)))
  (neighbor, from) = any_neighbors(edit rng, size)
  to = if rng.below(2) == 0 { neighbor } else { relative(edit rng, neighbor) }
  another = relative(edit rng, from)
  before = noise(edit rng, max(to.buffer_size, max(from.buffer_size, another.buffer_size)))
  other = before.map(byte => ~byte)
  var sources: List<Source> = [
    any_source(edit rng, from, other),
    any_source(edit rng, another, other),
  ]
  if rng.below(2) == 0 { sources.reverse() }

  var transformed = copy before
  one_pass = sources.map(source => source.with_view(source.view().in_one_pass()))
  compute(to, edit transformed, one_pass, grain, (edit batch, first, second) => {
    mix(edit batch, to.record_size, first)
    mix(edit batch, to.record_size, second)
  })

  expect transformed == plainly_transformed(to, before, sources)

  var folded = copy before
  (source, axis) = (any_source(edit rng, from, other), rng.below(from.rank()))
  values = to.pick(axis, 0)
  compute(
    values,
    edit folded,
    [source.with_view(from.with_axis_first(axis))],
    grain,
    (edit batch, more, _) => { mix(edit batch, values.record_size, more) },
  )

  expect folded == plainly_folded(values, before, source, axis)

  var joined = List<u8>()
  _ = from.walk_tiles(before, grain, batch => {
    joined.extend(batch)
    :go_on
  })

  expect joined == plain_pack(from, before)
}

// Starting a tile takes as long as a quick operation does for a dozen records.
test "a fold's tiles are worth starting and add little memory, however large its values" (
  seed: u64,
) {
  var rng = random.new(seed)
  var shape = any_shape(edit rng)
  value_size = (1 << rng.below(23)) + rng.below(3)
  to = any_view(edit rng, value_size, shape)
  shape.insert(0, 2 + rng.below(1 << rng.below(20)))
  is_table = rng.below(4) == 0
  size = if is_table { 1024 + rng.below(1 << 20) } else { 1 + rng.below(1 << rng.below(11)) }
  from = if is_table {
    repeating_view(edit rng, size, shape, 0)
  } else {
    any_view(edit rng, size, shape)
  }

  job = Job(to, [:from(from, [])], default_grain)
  sides = job.tiling(job.access(), default_grain).sides
  expect sides[0] == shape[0] or model.product(sides) >= 64

  packed = model.product(sides[1..]) * value_size
    + if is_table { 0 } else { model.product(sides) * size }
  expect packed <= max(1 << 20, value_size + (256 << 10))
}
