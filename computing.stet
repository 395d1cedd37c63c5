// The calls that run a caller's operation over views. Each hands it batches, which are one or more
// whole records side by side.

part of strided

// What a walk's operation asks for after each batch, and how the walk ended.
pub type Next = go_on | stop
pub type Walked = finished | stopped

// Gives `visit` the view's records in row-major order, a batch at a time, until it stops or fails.
pub fn View.walk<E>(self, buffer: [u8], visit: fn([u8]) -> Next fails E) -> Walked
    fails Problem | E {
  claim if buffer.size < @buffer_size { fails }
  claim View.walk_tiles called == (buffer.size >= @buffer_size and has_records(@axes()))

  @check_buffer(buffer)
  if @is_empty() { return :finished }
  @walk_tiles(buffer, default_grain, visit)
}

// `grain` sets the size of a tile. Only tests change it.
fn View.walk_tiles<E>(self, buffer: [u8], grain: Size, visit: fn([u8]) -> Next fails E) -> Walked
    fails E {
  (shape, is_large) = (@shape(), @is_large(grain))
  sides = @walk_sides(shape, grain)
  var corner = List.filled(shape.size, 0), scratch = List<u8>()
  loop {
    tile = @tile(corner, sides)
    batch = if tile.first_unbroken_axis() == 0 {
      buffer[tile.offset..][..tile.size_from(0)]
    } else {
      // allow(slow-guard): it only looks at the tile's axes.
      tile.pack_into(buffer, edit scratch, is_large)
      scratch[..]
    }

    if visit(batch) is :stop { return :stopped }
    if not next_corner(edit corner, shape, sides) { return :finished }
  }
}

// A view to read, either of another buffer or of the destination's own.
pub type Source = from(View, [u8]) | within(View)

// Has `operation` edit each of this view's records, starting from its bytes before the call. It has
// to treat each record alone, since batches may run in any order and on several cores. If this
// view's own records overlap, the later ones in row-major order win.
pub fn View.transform(self, edit buffer: [u8], operation: pure fn(edit [u8])) fails Problem {
  claim succeeds == (buffer.size >= @buffer_size)
  claim if fails or not has_records(@axes()) { buffer == old buffer and compute never called }

  @transform_any(edit buffer, [], (edit batch, _, _) => operation(edit batch))
}

// Like transform, and `operation` also gets the source's records for the same indexes, as they were
// before the call. The source must have this view's shape, and may have any record size.
pub fn View.transform_with(
  self,
  edit buffer: [u8],
  source: Source,
  operation: pure fn(edit [u8], [u8]),
) fails Problem {
  claim succeeds == (buffer.size >= @buffer_size and @can_read(source, buffer))
  claim if fails or not has_records(@axes()) { buffer == old buffer and compute never called }

  @transform_any(edit buffer, [source], (edit batch, from, _) => operation(edit batch, from))
}

// The same with two sources.
pub fn View.transform_with_both(
  self,
  edit buffer: [u8],
  first: Source,
  second: Source,
  operation: pure fn(edit [u8], [u8], [u8]),
) fails Problem {
  claim succeeds
    == (buffer.size >= @buffer_size and @can_read(first, buffer) and @can_read(second, buffer))
  claim if fails or not has_records(@axes()) { buffer == old buffer and compute never called }

  @transform_any(edit buffer, [first, second], operation)
}

fn View.transform_any(
  self,
  edit buffer: [u8],
  sources: [Source],
  operation: pure fn(edit [u8], [u8], [u8]),
) fails Problem {
  @check_buffer(buffer)
  for source in sources { source.view().check_buffer(source.bytes(buffer)) }
  for source in sources {
    if source.view().shape() != @shape() { fail :wrong_shape(source.view().shape(), @shape()) }
  }

  if @is_empty() { return }
  one_pass = sources.map(source => source.with_view(source.view().in_one_pass()))
  compute(self, edit buffer, one_pass, default_grain, operation)
}

// Folds one axis of a source into this view, which must have the shape of the other axes, and whose
// records are the starting values. `operation` gets a batch of running values to edit, and one
// source record for each. Every value meets its records once each, from position 0 upward. In all
// else it's like transform_with.
pub fn View.fold(
  self,
  edit buffer: [u8],
  source: Source,
  axis: Int,
  operation: pure fn(edit [u8], [u8]),
) fails Problem {
  spec from_axes = source.view().axes()
  claim succeeds
    == (buffer.size >= @buffer_size
      and source.fits_buffer(buffer)
      and 0 <= axis < from_axes.size
      and same_shape(@axes(), from_axes.without(axis)))
  claim if fails or not has_records(from_axes) { buffer == old buffer and compute never called }

  from = source.view()
  @check_buffer(buffer)
  from.check_buffer(source.bytes(buffer))
  passes = from.with_axis_first(axis)
  if passes.shape()[1..] != @shape() { fail :wrong_shape(from.shape(), @shape()) }
  if from.is_empty() { return }
  compute(
    self,
    edit buffer,
    [source.with_view(passes)],
    default_grain,
    (edit values, records, _) => { operation(edit values, records) },
  )
}

fn View.with_axis_first(self, axis: Int) -> View fails Problem {
  claim succeeds == (0 <= axis < @rank())
  claim if succeeds {
    result.has_same_sizes(self)
      and result.offset == @offset
      and result.axes() == [@axes()[axis]] + @axes().without(axis)
  }

  first = @axis(axis)
  View { ..self, axis_list: @axis_list.without(axis).inserted(0, first) }
}

spec fn Source.fits_buffer(self, own: [u8]) -> Bool { @bytes(own).size >= @view().buffer_size }

spec fn View.can_read(self, source: Source, own: [u8]) -> Bool {
  source.fits_buffer(own) and same_shape(@axes(), source.view().axes())
}
