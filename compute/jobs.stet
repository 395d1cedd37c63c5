// Carries out a transform or a fold, a tile at a time. Each tile is read before it's written.
//
// Both make passes over the destination, and axis 0 of a source has its records for each pass. A
// transform makes one pass, and a fold makes one for each position of the folded axis.

part of strided

// The views have at least one record, and the same shape, except that the destination's axis 0
// always has a length of 1.
data Job {
  to: View,
  // The destination's records from before the call, and then the caller's sources.
  inputs: List<Source>,
  // The destination runs forward and no two of its records overlap, so tiles can go in any order.
  is_disjoint: Bool = false,
}

// `grain` sets the size of a tile. Only tests change it. The operation gets an empty batch for each
// source that's left out.
fn compute(
  to: View,
  edit buffer: [u8],
  sources: [Source],
  grain: Size,
  operation: pure fn(edit [u8], [u8], [u8]),
) fails Problem {
  job = Job(to, sources)
  saved = job.inputs.map(input => job.save_if_needed(input, buffer))
  var inputs = copy job.inputs
  for i in 0..inputs.size {
    if saved[i] is some(kept) { inputs[i] = :from(kept.view, kept.bytes) }
  }

  Job { ..job, inputs }.run(edit buffer, grain, operation)
}

fn Job.new(to: View, sources: [Source]) -> Job fails Problem {
  once = to.repeat(0, 1)
  whole = Job { to: once, inputs: [Source.within(once)] + sources }
  whole.map(view => view.without_repeats_of(once)).in_best_order()
}

// Where a destination repeats, each result would be overwritten by the next. So this keeps only the
// last position of those axes, and drops them. The passes all stay.
fn View.without_repeats_of(self, to: View) -> View {
  var offset = Int(@offset), kept = List<Axis>()
  for i, axis in @axis_list.list() {
    if i > 0 and to.axis_list.at(i).stride == 0 {
      offset += (axis.length - 1) * axis.stride
    } else {
      kept.push(axis)
    }
  }

  View { ..self, offset, axis_list: AxisList.of(kept) }
}

// Reorders the axes to write from the lowest address to the highest, unless the destination's
// records may overlap, since then the order decides what's left there.
fn Job.in_best_order(self) -> Job fails Problem {
  strides = @to.strides()
  var sorted = copy self, order = List.filled_by(strides.size, axis => Int(axis))
  for axis, stride in strides {
    if stride < 0 { sorted = sorted.map(view => view.flip(axis)) }
  }

  order[1..].sort_by(axis => -strides[axis].abs())
  sorted = sorted.map(view => view.permute(order))
  if sorted.to.spares(sorted.to) { Job { ..sorted, is_disjoint: true } } else { self }
}

// The number of passes, and then the destination's shape.
fn Job.shape(self) -> List<Int> { @inputs[@inputs.size - 1].view().shape() }

// Rearranges every view in the same way, which keeps their records matched.
fn Job.map<E>(self, change: fn(View) -> View fails E) -> Job fails E {
  inputs = @inputs.map(input => input.with_view(change(input.view())))
  Job { ..self, to: change(@to), inputs }
}

fn Job.save_if_needed(self, input: Source, buffer: [u8]) -> Saved? fails Problem {
  if input is :within(view) and not @to.spares(view) { view.save(buffer) } else { none }
}

fn Job.run(self, edit buffer: [u8], grain: Size, operation: pure fn(edit [u8], [u8], [u8])) {
  (shape, is_large) = (@shape(), @inputs.any(input => input.view().is_large(grain)))
  sides =
    row_major_sides(shape, tile_records(@inputs.sum(input => Int(input.view().record_size)), grain))
  (before, sources) = (@inputs[0], @inputs[1..])
  var corner = List.filled(shape.size, 0), values = List<u8>(), tiles = List.filled(2, List<u8>())
  loop {
    before.view().tile(corner, sides).gather(before.bytes(buffer), edit values, is_large)
    while corner[0] < shape[0] {
      for i, source in sources {
        source.view().tile(corner, sides).gather(source.bytes(buffer), edit tiles[i], is_large)
      }

      passes = min(sides[0], shape[0] - corner[0])
      (first_size, second_size) = (tiles[0].size / passes, tiles[1].size / passes)
      for pass in 0..passes {
        operation(edit values, tiles[0].chunk(pass, first_size), tiles[1].chunk(pass, second_size))
      }

      corner[0] += passes
    }

    corner[0] = 0
    @to.tile(corner, sides).scatter(edit buffer, values, is_large)
    if not next_corner(edit corner[1..], shape[1..], sides[1..]) { return }
  }
}
