// The calls that run a caller's operation over views. Each hands it batches, which are one or more
// whole records side by side.

part of strided

// What a walk's operation asks for after each batch, and how the walk ended.
pub type Next = go_on | stop
pub type Walked = finished | stopped

// Gives `visit` the view's records in row-major order, a batch at a time, until it stops or fails.
pub fn View.walk<E>(self, buffer: [u8], visit: fn([u8]) -> Next fails E) -> Walked
    fails Problem | E {
  @check_buffer(buffer)
  if @is_empty() { return :finished }
  @walk_tiles(buffer, default_grain, visit)
}

// `grain` sets the size of a tile. Only tests change it.
fn View.walk_tiles<E>(self, buffer: [u8], grain: Size, visit: fn([u8]) -> Next fails E) -> Walked
    fails E {
  (shape, is_large) = (@shape(), @is_large(grain))
  sides = row_major_sides(shape, tile_records(@record_size, grain))
  var corner = List.filled(shape.size, 0), scratch = List<u8>()
  loop {
    tile = @tile(corner, sides)
    batch = if tile.unbroken_size() is some(size) {
      buffer[tile.offset..][..size]
    } else {
      tile.gather(buffer, edit scratch, is_large)
      scratch[..]
    }

    if visit(batch) is :stop { return :stopped }
    if not next_corner(edit corner, shape, sides) { return :finished }
  }
}
