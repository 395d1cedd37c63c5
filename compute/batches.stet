// Finds a tile's batches where they lie, or packs the tile so that it has some.

part of strided

// Where the batches of a tile are, and the bytes in each. `lines` has the axes before the batch
// axis, and `step` is the stride along it.
data Batches { first: Int, lines: AxisList, step: Int, size: Size }

// The batches at one position of those axes.
data Line { first: Int, step: Int, size: Size }

inline fn Batches.line(self, position: [Int]) -> Line {
  var first = @first
  for i in 0..@lines.size { first += position[i] * @lines.at(i).stride }
  Line { first, step: @step, size: @size }
}

fn Line.start(self, position: Int) -> Int { @first + position * @step }

// The first axis from which on the records lie side by side, in row-major order.
fn View.first_unbroken_axis(self) -> Int {
  require not @is_empty()

  var size = Int(@record_size)
  for i in reverse 0..@rank() {
    axis = @axis_list.at(i)
    if axis.length > 1 and axis.stride != size { return i + 1 }
    size *= axis.length
  }

  0
}

// The same for every tile with these sides. That can differ from the first tile's answer, since the
// last tile along an axis may be cut short, which leaves gaps along the axes before it.
fn View.first_unbroken_axis_of_tiles(self, sides: [Int]) -> Int {
  for_first = @tile(List.filled(@rank(), 0), sides).first_unbroken_axis()
  for i in reverse for_first..@rank() {
    if 1 < sides[i] < @axis_list.at(i).length { return i }
  }

  for_first
}

// The bytes of the records along this axis and the later ones.
fn View.size_from(self, first_axis: Int) -> Size {
  var size = Int(@record_size)
  for i in first_axis..@rank() { size *= @axis_list.at(i).length }
  size
}

// Where a tile's batches are, if the records of each are already side by side.
fn View.batches(self, batch_axis: Int) -> Batches? {
  if @first_unbroken_axis() > batch_axis + 1 { return none }
  Batches {
    first: @offset,
    lines: AxisList.filled_by(batch_axis, i => @axis_list.at(i)),
    step: @axis_list.at(batch_axis).stride,
    size: @size_from(batch_axis + 1),
  }
}

// Packs a tile on this core, into a list that's used again for the next.
fn View.pack_into(self, buffer: [u8], edit batch: List<u8>, is_large: Bool) {
  require not @is_empty()

  packed = @side_by_side() else panic("a tile is too large to pack")
  batch.truncate(packed.buffer_size)
  batch.grow_to(packed.buffer_size, 0)
  serial.run(Plan { ..packed.plan_from(self), is_large }, edit batch, buffer)
}

// Writes a packed tile back.
fn View.unpack_from(self, edit buffer: [u8], batch: [u8], is_large: Bool) {
  require not @is_empty()

  packed = @side_by_side() else panic("a tile is too large to pack")
  serial.run(Plan { ..@plan_from(packed), is_large }, edit buffer, batch)
}
