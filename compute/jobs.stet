// Carries out a transform, a tile at a time. Each tile is read in full before it's written.

part of strided

// The views all have the same shape, and at least one record.
data Job {
  to: View,
  // The destination's records from before the call, and then the caller's sources.
  inputs: List<Source>,
}

// `grain` sets the size of a tile. Only tests change it. The operation gets an empty batch for each
// source that's left out.
fn compute(
  to: View,
  edit buffer: [u8],
  sources: [Source],
  grain: Size,
  operation: pure fn(edit [u8], [u8], [u8]),
) fails Problem {
  // Where the destination repeats, each result would be overwritten by the next.
  job = Job { to, inputs: [Source.within(to)] + sources }.map(view => view.last_of_repeats(to))
  saved = job.inputs.map(input => job.save_if_needed(input, buffer))
  var inputs = copy job.inputs
  for i in 0..inputs.size {
    if saved[i] is some(kept) { inputs[i] = :from(kept.view, kept.bytes) }
  }

  Job { ..job, inputs }.run(edit buffer, grain, operation)
}

// Rearranges every view in the same way, which keeps their records matched.
fn Job.map<E>(self, change: fn(View) -> View fails E) -> Job fails E {
  Job { to: change(@to), inputs: @inputs.map(input => input.with_view(change(input.view()))) }
}

fn Job.save_if_needed(self, input: Source, buffer: [u8]) -> Saved? fails Problem {
  if input is :within(view) and not @to.spares(view) { view.save(buffer) } else { none }
}

fn Job.run(self, edit buffer: [u8], grain: Size, operation: pure fn(edit [u8], [u8], [u8])) {
  (shape, is_large) = (@to.shape(), @inputs.any(input => input.view().is_large(grain)))
  sides =
    row_major_sides(shape, tile_records(@inputs.sum(input => Int(input.view().record_size)), grain))
  var corner = List.filled(shape.size, 0), batches = List.filled(3, List<u8>())
  loop {
    for i, input in @inputs {
      input.view().tile(corner, sides).gather(input.bytes(buffer), edit batches[i], is_large)
    }

    operation(edit batches[0], batches[1], batches[2])
    @to.tile(corner, sides).scatter(edit buffer, batches[0], is_large)
    if not next_corner(edit corner, shape, sides) { return }
  }
}
