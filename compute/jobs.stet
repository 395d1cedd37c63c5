// Prepares a transform or a fold: orders its axes, saves what it needs to, and chooses its tiles.
//
// Both make passes over the destination, and axis 0 of a source has its records for each pass. A
// transform makes one pass, and a fold makes one for each position of the folded axis.

part of strided

// The views have at least one record, and the same shape after axis 0. Along that axis, a source
// has a position for each pass, and the destination has just one.
data Job {
  to: View,
  // The destination's records from before the call, which are where they were unless they're saved.
  before: Source,
  // There are at most two.
  sources: List<Source>,
  passes: Int,
  // The destination runs forward and no two of its records overlap, so tiles can go in any order.
  is_disjoint: Bool = false,
  // It's all or part of a job that's unlikely to be in the cache.
  is_large: Bool,
  // It's all or part of a job that has a source whose records are large and repeat.
  repeats_large_records: Bool,
}

// `grain` sets the size of a tile and of a core's part. Only tests change it. The operation gets an
// empty batch for each source that's left out.
fn compute(
  to: View,
  edit buffer: [u8],
  sources: [Source],
  grain: Size,
  operation: pure fn(edit [u8], [u8], [u8]),
) {
  job = Job(to, sources, grain)
  saved_before = job.save_if_needed(job.before, buffer)
  saved_sources = job.sources.map(source => job.save_if_needed(source, buffer))
  ready = Job {
    ..job,
    before: job.before.or_saved(saved_before),
    sources: List.filled_by(sources.size, i => job.sources[i].or_saved(saved_sources[i])),
  }

  if job.is_disjoint and job.is_large {
    ready.run_on_cores(edit buffer, grain, operation)
  } else {
    ready.run(edit buffer, grain, operation)
  }
}

fn Job.new(to: View, sources: [Source], grain: Size) -> Job {
  once = to.in_one_pass()
  whole = Job {
    to: once,
    before: :within(once),
    sources,
    passes: sources.first()?.view().axis_list.at(0).length else 1,
    is_large: once.is_large(grain) or sources.any(source => source.view().is_large(grain)),
    repeats_large_records: sources.any(source => source.view().repeats_large_records()),
  }

  whole.map(view => view.without_repeats_of(once)).in_best_order()
}

fn View.in_one_pass(self) -> View {
  View { ..self, axis_list: @axis_list.inserted(0, Axis(1, 0)) }
}

// Where a destination repeats, each result would be overwritten by the next. So this keeps only the
// last position of those axes, and drops them. The passes all stay.
fn View.without_repeats_of(self, to: View) -> View {
  require not @is_empty()

  var offset = Int(@offset), kept = List<Axis>()
  for i, axis in @axis_list.list() {
    invariant offset - kept.sum(back) >= @offset - @axes()[..i].sum(back)
    invariant offset + kept.sum(ahead) <= @offset + @axes()[..i].sum(ahead)

    if i > 0 and to.axis_list.at(i).stride == 0 {
      offset += (axis.length - 1) * axis.stride
    } else {
      kept.push(axis)
    }
  }

  View { ..self, offset, axis_list: AxisList.of(kept) }
}

// Reorders the axes to write from the lowest address to the highest, unless the destination's
// records may overlap, since then the order decides what's left there.
fn Job.in_best_order(take self) -> Job {
  if @to.may_overlap_itself() { return self }
  strides = @to.strides()
  var sorted = Job { ..self, is_disjoint: true }
  var order = List.filled_by(strides.size, axis => Int(axis))
  for axis, stride in strides {
    if stride < 0 { sorted = sorted.map(view => view.flip(axis)) }
  }

  order[1..].sort_by(axis => -strides[axis].abs())
  sorted.map(view => view.permute(order))
}

// The number of passes, and then the destination's shape.
fn Job.shape(self) -> List<Int> {
  var shape = @to.shape()
  shape[0] = @passes
  shape
}

// The views of all the records that the job reads.
fn Job.read_views(self) -> List<View> {
  var views = List<View>()
  views.push(@before.view())
  for source in @sources { views.push(source.view()) }
  views
}

// Rearranges every view in the same way, which keeps their records matched. The caller's request
// has been checked by now, so a refusal here is a bug.
fn Job.map(self, change: fn(View) -> View fails Problem) -> Job {
  {
    Job {
      ..self,
      to: change(@to),
      before: @before.with_view(change(@before.view())),
      sources: @sources.map(source => source.with_view(change(source.view()))),
    }
  } catch _ {
    panic("a job's views don't match")
  }
}

fn Job.save_if_needed(self, source: Source, buffer: [u8]) -> Saved? {
  if source is :within(view) and not @to.spares(view) { view.save(buffer) } else { none }
}

// The room in a tile for one record of each source. One that's read in place needs none, but gets
// a little, so that a tile is still short enough for the other views to stay in the cache.
fn Job.source_room(self, access: JobAccess) -> Int {
  var room = 0
  for i, source in @sources {
    room += if access.sources[i] is :in_place { large_record } else { source.view().record_size }
  }

  room
}

// The sides of a tile that needs so many bytes of room for each index.
fn Job.sides(self, room: Int, grain: Size) -> List<Int> {
  most_records = tile_records(room, grain)
  if @is_disjoint {
    compact_sides(@shape(), @read_views(), most_records)
  } else {
    row_major_sides(@shape(), most_records)
  }
}

fn Job.fold_sides(self, source_room: Int, grain: Size) -> List<Int> {
  // The next pass may meet the same bytes, so even those that are read in place count in full.
  var sides = @sides(@read_views().sum(view => Int(view.record_size)), grain)

  // All passes share the running values, so however much room those took, there's enough for the
  // passes that make the tile worth starting.
  var passes = (grain / 4).ceil_div(source_room)
  for side in sides[1..] { passes = passes.ceil_div(side) }
  sides[0] = passes.clamp(sides[0], @passes)
  sides
}

fn Job.tiling(self, access: JobAccess, grain: Size) -> Tiling {
  (is_fold, room) = (@passes > 1, @source_room(access))
  sides = if is_fold { @fold_sides(room, grain) } else { @sides(@to.record_size + room, grain) }
  var batch_axis = if is_fold { 0 } else { axis_of_long_rows(sides) else 0 }
  for i, source in @sources {
    if access.sources[i] is :in_place {
      batch_axis = max(batch_axis, source.view().first_unbroken_axis_of_tiles(sides) - 1)
    }
  }

  Tiling { sides, batch_axis, is_large: @is_large }
}
