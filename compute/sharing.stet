// Shares a large transform or fold between cores. Each gets its own stretch of the destination's
// buffer, and makes every pass over it, so the result doesn't depend on how many there are.

part of strided

// More parts than cores let those that finish early help the others.
const most_parts = 32

// Beyond a few parts, a job isn't cut where that would leave a view with short runs.
const few_parts = 4
const long_run = 2048

// Has the sources that lie apart from the destination read as other buffers, which all cores share.
fn Job.run_on_cores(
  self,
  edit buffer: [u8],
  grain: Size,
  operation: pure fn(edit [u8], [u8], [u8]),
) {
  (start, end) = @edited_range()
  buffer.edit_split(start, (edit below, edit rest) => {
    rest.edit_split(end - start, (edit edited, edit above) => {
      job = Job {
        ..self,
        to: @to.rebased(start, end),
        before: @before.between(below, edited.size, above),
        sources: @sources.map(source => source.between(below, edited.size, above)),
      }

      job.run_in_parts(edit edited, 1, grain, operation)
    })
  })
}

// The destination's range, widened until no source is partly inside it.
fn Job.edited_range(self) -> (Int, Int) {
  var (start, end) = @to.range()
  for _ in @sources {
    for (from_start, from_end) in @own_ranges() {
      if from_start < end and start < from_end {
        (start, end) = (min(start, from_start), max(end, from_end))
      }
    }
  }

  (start, end)
}

// The ranges of the views that are of the destination's buffer.
fn Job.own_ranges(self) -> List<(Int, Int)> {
  [@to.range()]
    + @sources.filter_map(source => if source is :within(view) { view.range() } else { none })
}

// The same records, once the destination's buffer is cut down to `size` bytes between two others.
fn Source.between(self, below: [u8], size: Int, above: [u8]) -> Source {
  :within(view) = self else return self
  (start, end) = (below.size, below.size + size)
  if view.offset < start {
    :from(view.rebased(0, start), below)
  } else if view.offset >= end {
    :from(view.rebased(end, end + above.size), above)
  } else {
    :within(view.rebased(start, end))
  }
}

// Runs a job that's one of so many parts, and halves it again if that's worth it.
fn Job.run_in_parts(
  self,
  edit buffer: [u8],
  parts: Int,
  grain: Size,
  operation: pure fn(edit [u8], [u8], [u8]),
) {
  require parts >= 1
  decreases max(most_parts - parts, 0)

  if parts < most_parts
      and @axis_to_halve(parts, grain) is some(axis)
      and @halves(axis) is some((low, cut, high)) {
    (first, second) = (low.rebased(0, cut), high.rebased(cut, buffer.size))
    buffer.edit_split(cut, (edit low_bytes, edit high_bytes) => {
      _ = parallel.both_complete(
        () => first.run_in_parts(edit low_bytes, 2 * parts, grain, operation),
        () => second.run_in_parts(edit high_bytes, 2 * parts, grain, operation),
      )
    })
  } else {
    @run(edit buffer, grain, operation)
  }
}

// The destination's outermost axis, or none if the job is better left whole.
fn Job.axis_to_halve(self, parts: Int, grain: Size) -> Int? {
  (shape, views) = (@to.shape(), @read_views())
  if not views.any(view => view.is_large(grain)) { return none }

  // With so few running values, each half of a fold would take as long as the whole.
  if has_at_most(shape, cache_line / views.sum(view => Int(view.record_size))) { return none }
  axis = try shape.find_where(length => length > 1)
  if parts >= few_parts and shape[axis] / 2 * shortest_step(views, axis) < long_run { return none }
  axis
}

// The two halves of an axis and the byte that divides them, or none if no byte does.
fn Job.halves(self, axis: Int) -> (Job, Int, Job)? {
  length = @shape()[axis]
  low = @map(view => view.slice(axis, 0, length / 2))
  high = @map(view => view.slice(axis, length / 2, length))
  cut = try low.own_ranges().map(((_, end)) => end).max()
  if high.own_ranges().all(((start, _)) => start >= cut) { (low, cut, high) } else { none }
}

// The same job, in a slice of the destination's buffer.
fn Job.rebased(self, start: Int, end: Int) -> Job {
  Job {
    ..self,
    to: @to.rebased(start, end),
    before: @before.rebased(start, end),
    sources: @sources.map(source => source.rebased(start, end)),
  }
}

// A source in another buffer stays as it is.
fn Source.rebased(self, start: Int, end: Int) -> Source {
  if self is :within(view) { :within(view.rebased(start, end)) } else { self }
}
