// Cuts a view into tiles, and turns a tile into a batch.
//
// A tile has a side for each axis, and its corner is the index of its first record. Unlike a copy's
// tiles, these never overlap, since an operation must meet each record just once.

part of strided

// How many records of this many bytes a tile has room for. That fits in a second-level cache.
fn tile_records(record_size: Int, grain: Size) -> Int { max(3 * grain / record_size, 1) }

// Whether the records are unlikely to be in the cache.
fn View.is_large(self, grain: Size) -> Bool {
  packed = @side_by_side() else return true
  packed.buffer_size >= 4 * grain
}

// The sides of tiles whose records, taken a tile at a time, are in row-major order.
fn row_major_sides(shape: [Int], most_records: Int) -> List<Int> {
  var sides = List.filled(shape.size, 1), room = most_records
  for i in reverse 0..shape.size {
    sides[i] = min(shape[i], room)
    room /= sides[i]
  }

  sides
}

// Moves on to the next tile, as an odometer does, or returns false if there is none.
fn next_corner(edit corner: [Int], shape: [Int], sides: [Int]) -> Bool {
  for i in reverse 0..shape.size {
    if sides[i] < shape[i] - corner[i] {
      corner[i] += sides[i]
      return true
    }

    corner[i] = 0
  }

  false
}

// The tile at a corner, which is cut short where the view ends.
fn View.tile(self, corner: [Int], sides: [Int]) -> View {
  var offset = Int(@offset)
  for i in 0..@rank() { offset += corner[i] * @axis_list.at(i).stride }
  axis_list = AxisList.filled_by(@rank(), i => {
    whole = @axis_list.at(i)
    Axis(min(sides[i], whole.length - corner[i]), whole.stride)
  })

  View { ..self, offset, axis_list }
}

// The bytes that the records take, if they're already side by side in row-major order.
fn View.unbroken_size(self) -> Size? {
  packed = try @side_by_side()
  if packed.axis_list == @axis_list { packed.buffer_size } else { none }
}

// Packs a tile on this core, into a list that's used again for the next.
fn View.gather(self, buffer: [u8], edit batch: List<u8>, is_large: Bool) {
  packed = @side_by_side() else panic("a tile is too large to pack")
  batch.truncate(packed.buffer_size)
  batch.grow_to(packed.buffer_size, 0)
  serial.run(Plan { ..packed.plan_from(self), is_large }, edit batch, buffer)
}

// Writes a batch back to its tile.
fn View.scatter(self, edit buffer: [u8], batch: [u8], is_large: Bool) {
  packed = @side_by_side() else panic("a tile is too large to pack")
  serial.run(Plan { ..@plan_from(packed), is_large }, edit buffer, batch)
}
