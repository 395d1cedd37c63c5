// Carries out a transform or a fold, a tile at a time. Each tile is read before it's written.
//
// Both make passes over the destination, and axis 0 of a source has its records for each pass. A
// transform makes one pass, and a fold makes one for each position of the folded axis.

part of strided

// The views have at least one record, and the same shape, except that the destination's axis 0
// always has a length of 1.
data Job {
  to: View,
  // The destination's records from before the call, and then the caller's sources.
  inputs: List<Source>,
  // The destination runs forward and no two of its records overlap, so tiles can go in any order.
  is_disjoint: Bool = false,
  // It's all or part of a job that's unlikely to be in the cache.
  is_large: Bool,
}

// `grain` sets the size of a tile and of a core's part. Only tests change it. The operation gets an
// empty batch for each source that's left out.
fn compute(
  to: View,
  edit buffer: [u8],
  sources: [Source],
  grain: Size,
  operation: pure fn(edit [u8], [u8], [u8]),
) {
  job = Job(to, sources, grain)
  saved = job.inputs.map(input => job.save_if_needed(input, buffer))
  var inputs = copy job.inputs
  for i in 0..inputs.size {
    if saved[i] is some(kept) { inputs[i] = :from(kept.view, kept.bytes) }
  }

  ready = Job { ..job, inputs }
  if job.is_disjoint and job.is_large {
    ready.run_on_cores(edit buffer, grain, operation)
  } else {
    ready.run(edit buffer, grain, operation)
  }
}

fn Job.new(to: View, sources: [Source], grain: Size) -> Job {
  once = to.in_one_pass()
  inputs = [Source.within(once)] + sources
  is_large = inputs.any(input => input.view().is_large(grain))
  whole = Job { to: once, inputs, is_large }
  whole.map(view => view.without_repeats_of(once)).in_best_order()
}

fn View.in_one_pass(self) -> View {
  View { ..self, axis_list: @axis_list.inserted(0, Axis(1, 0)) }
}

// Where a destination repeats, each result would be overwritten by the next. So this keeps only the
// last position of those axes, and drops them. The passes all stay.
fn View.without_repeats_of(self, to: View) -> View {
  require not @is_empty()

  var offset = Int(@offset), kept = List<Axis>()
  for i, axis in @axis_list.list() {
    invariant offset - kept.sum(back) >= @offset - @axes()[..i].sum(back)
    invariant offset + kept.sum(ahead) <= @offset + @axes()[..i].sum(ahead)

    if i > 0 and to.axis_list.at(i).stride == 0 {
      offset += (axis.length - 1) * axis.stride
    } else {
      kept.push(axis)
    }
  }

  View { ..self, offset, axis_list: AxisList.of(kept) }
}

// Reorders the axes to write from the lowest address to the highest, unless the destination's
// records may overlap, since then the order decides what's left there.
fn Job.in_best_order(self) -> Job {
  strides = @to.strides()
  var sorted = copy self, order = List.filled_by(strides.size, axis => Int(axis))
  for axis, stride in strides {
    if stride < 0 { sorted = sorted.map(view => view.flip(axis)) }
  }

  order[1..].sort_by(axis => -strides[axis].abs())
  sorted = sorted.map(view => view.permute(order))
  if sorted.to.spares(sorted.to) { Job { ..sorted, is_disjoint: true } } else { self }
}

// The number of passes, and then the destination's shape.
fn Job.shape(self) -> List<Int> { @inputs[@inputs.size - 1].view().shape() }

// Rearranges every view in the same way, which keeps their records matched. The caller's request
// has been checked by now, so a refusal here is a bug.
fn Job.map(self, change: fn(View) -> View fails Problem) -> Job {
  {
    inputs = @inputs.map(input => input.with_view(change(input.view())))
    Job { ..self, to: change(@to), inputs }
  } catch _ {
    panic("a job's views don't match")
  }
}

fn Job.save_if_needed(self, input: Source, buffer: [u8]) -> Saved? {
  if input is :within(view) and not @to.spares(view) { view.save(buffer) } else { none }
}

fn Job.tiling(self, grain: Size) -> Tiling {
  views = @inputs.map(Source.view)
  most_records = tile_records(views.sum(view => Int(view.record_size)), grain)
  sides = if @is_disjoint {
    compact_sides(@shape(), views, most_records)
  } else {
    row_major_sides(@shape(), most_records)
  }

  Tiling {
    sides,
    batch_axis: if @shape()[0] > 1 { 0 } else { axis_of_long_rows(sides) else 0 },
    is_large: @is_large,
  }
}

fn Job.run(self, edit buffer: [u8], grain: Size, operation: pure fn(edit [u8], [u8], [u8])) {
  (shape, tiling, before) = (@shape(), @tiling(grain), @inputs[0])
  var corner = List.filled(shape.size, 0)
  var values = List<u8>(), first_scratch = List<u8>(), second_scratch = List<u8>()
  loop {
    tile = @to.tile(corner, tiling.sides)

    // A fold edits a copy, or two cores might contend for one cache line on every pass.
    in_buffer = if @is_disjoint and shape[0] == 1 { tile.batches(tiling.batch_axis) } else { none }
    batches = in_buffer else tiling.gather(before.view(), corner, before.bytes(buffer), edit values)
    while corner[0] < shape[0] {
      first = @load(1, tiling, corner, buffer, edit first_scratch)
      second = @load(2, tiling, corner, buffer, edit second_scratch)
      first_bytes = @holder(1, first, first_scratch)
      second_bytes = @holder(2, second, second_scratch)
      edit bytes = if batches.is_copy { values[..] } else { buffer[..] }
      for i in 0..tiling.side(shape, corner, tiling.batch_axis) {
        operation(
          edit bytes[batches.start(i)..][..batches.size],
          first_bytes[first.start(i)..][..first.size],
          second_bytes[second.start(i)..][..second.size],
        )
      }

      corner[0] += tiling.side(shape, corner, 0)
    }

    corner[0] = 0

    // allow(slow-guard): it only looks at the tile's axes.
    if batches.is_copy { tile.scatter(edit buffer, values, tiling.is_large) }
    if not next_corner(edit corner[1..], shape[1..], tiling.sides[1..]) { return }
  }
}

// Finds the batches of an input's tile, packing it into `scratch` unless they're already side by
// side in another buffer. In the destination's own, the operation may be about to edit them.
fn Job.load(
  self,
  input: Int,
  tiling: Tiling,
  corner: [Int],
  own: [u8],
  edit scratch: List<u8>,
) -> Batches {
  source = @inputs.get(input) else return Batches { first: 0, step: 0, size: 0, is_copy: true }
  if source is :from(view, _)
      and view.tile(corner, tiling.sides).batches(tiling.batch_axis) is some(batches) {
    return batches
  }

  tiling.gather(source.view(), corner, source.bytes(own), edit scratch)
}

// The bytes that `load` found those batches in.
fn Job.holder(self, input: Int, batches: Batches, scratch: [u8]) -> [u8] {
  if not batches.is_copy and @inputs[input] is :from(_, bytes) { bytes } else { scratch }
}
