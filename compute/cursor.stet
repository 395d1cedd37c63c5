// Steps through a job's tiles, and finds or packs any view's records for the current one.

part of strided

// How far a job has got: the corner of a tile, and the position of a line within it.
data Cursor { shape: List<Int>, tiling: Tiling, corner: List<Int>, line: List<Int> }

fn Cursor.new(take shape: List<Int>, take tiling: Tiling) -> Cursor {
  (corner, line) = (List.filled(shape.size, 0), List.filled(tiling.batch_axis, 0))
  Cursor { shape, tiling, corner, line }
}

fn Cursor.tile(self, view: View) -> View { view.tile(@corner, @tiling.sides) }

fn Cursor.side(self, axis: Int) -> Int { min(@tiling.sides[axis], @shape[axis] - @corner[axis]) }

// Where the batches of a view's tile are, if the records of each are already side by side.
fn Cursor.batches(self, view: View) -> Batches? { @tile(view).batches(@tiling.batch_axis) }

// Packs a view's tile, and returns where its batches then are.
fn Cursor.pack(self, view: View, bytes: [u8], edit packed: List<u8>) -> Batches {
  tile = @tile(view)

  // allow(slow-guard): it only looks at the tile's axes.
  tile.pack_into(bytes, edit packed, @tiling.is_large)

  // A fold's running values have a stride of 0 along axis 0, so every pass gets the same ones.
  tile.side_by_side()?.batches(@tiling.batch_axis) else panic("a packed tile has gaps")
}

// Each of these moves on, or goes back to the first and returns false if there is no next one.
inline fn Cursor.next_line(edit self) -> Bool {
  for axis in reverse 0..@line.size {
    @line[axis] += 1
    if @line[axis] < @side(axis) { return true }
    @line[axis] = 0
  }

  false
}

fn Cursor.next_passes(edit self) -> Bool {
  next_corner(edit @corner[..1], @shape[..1], @tiling.sides[..1])
}

fn Cursor.next_tile(edit self) -> Bool {
  next_corner(edit @corner[1..], @shape[1..], @tiling.sides[1..])
}
