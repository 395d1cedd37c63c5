// Cuts a view into tiles.
//
// A tile has a side for each axis, and its corner is the index of its first record. Unlike a copy's
// tiles, these never overlap, since an operation must meet each record just once.

part of strided

// An operation on fewer records than this spends much of its time on starting.
const long_batch = 128

// How the views of a transform or a fold are cut. A batch has the records of a tile's axes after
// `batch_axis`, and the batches along that axis are a line. Unless large records repeat, the axes
// before it have sides of 1, so a tile has one line.
data Tiling { sides: List<Int>, batch_axis: Int, is_large: Bool }

// How many records of this many bytes a tile has room for. That fits in a second-level cache.
fn tile_records(record_size: Int, grain: Size) -> Int { max(3 * grain / record_size, 1) }

// Whether the records are unlikely to be in the cache.
fn View.is_large(self, grain: Size) -> Bool {
  packed = @side_by_side() else return true
  packed.buffer_size >= 4 * grain
}

// A walk's tiles are its batches, so one that's read in place ends wherever there's a gap.
fn View.walk_sides(self, shape: [Int], grain: Size) -> List<Int> {
  var sides = row_major_sides(shape, tile_records(@record_size, grain))
  if @walk_access() is :in_place {
    for axis in 0..@first_unbroken_axis_of_tiles(sides) { sides[axis] = 1 }
  }

  sides
}

// The sides of tiles whose records, taken a tile at a time, are in row-major order.
fn row_major_sides(shape: [Int], most_records: Int) -> List<Int> {
  var sides = List.filled(shape.size, 1), room = most_records
  for i in reverse 0..shape.size {
    sides[i] = min(shape[i], room)
    room /= sides[i]
  }

  sides
}

// The sides of tiles that have long unbroken runs in all the views. As a copy's tiles do, they come
// from halving whichever side spans the most bytes in the view where it spans the fewest.
fn compact_sides(shape: [Int], views: [View], most_records: Int) -> List<Int> {
  steps = List.filled_by(shape.size, axis => shortest_step(views, axis))
  var sides = copy shape
  while not has_at_most(sides, most_records) {
    var widest = 0
    for axis, side in sides {
      if (side - 1) * steps[axis] > (sides[widest] - 1) * steps[widest] { widest = axis }
    }

    sides[widest] = 1 << ((sides[widest] - 1).bit_width() - 1)
  }

  sides
}

// The shortest step that any view takes along an axis, or 1 if none of them moves.
fn shortest_step(views: [View], axis: Int) -> Int {
  views.map(view => view.axis_list.at(axis).stride.abs()).filter(step => step > 0).min() else 1
}

fn has_at_most(shape: [Int], most_records: Int) -> Bool {
  var room = most_records
  for length in shape { room /= length }
  room >= 1
}

// A tile's outermost axis, if each of its positions is worth a batch. A row is often unbroken where
// the whole tile isn't, and then needs no copy.
fn axis_of_long_rows(sides: [Int]) -> Int? {
  axis = try sides.find_where(side => side > 1)
  if has_at_most(sides[axis + 1..], long_batch - 1) { none } else { axis }
}

// Moves on to the next tile, as an odometer does, or returns false if there is none.
fn next_corner(edit corner: [Int], shape: [Int], sides: [Int]) -> Bool {
  for i in reverse 0..shape.size {
    if sides[i] < shape[i] - corner[i] {
      corner[i] += sides[i]
      return true
    }

    corner[i] = 0
  }

  false
}

// The tile at a corner, which is cut short where the view ends.
fn View.tile(self, corner: [Int], sides: [Int]) -> View {
  require corner.size == @rank(), sides.size == @rank()
  require every i in 0..@rank() { 0 <= corner[i] < @axis_list.at(i).length and sides[i] >= 1 }
  claim result.has_same_sizes(self) and result.offset == @address(corner)
  claim has_records(result.axes()) and result.rank() == @rank()
  claim every i, axis in @axes() {
    result.axes()[i] == Axis(min(sides[i], axis.length - corner[i]), axis.stride)
  }

  axis_list = AxisList.filled_by(@rank(), i => part_of(@axis_list.at(i), corner[i], sides[i]))
  spec parts = axis_list.items()
  prove every i, axis in @axes() { parts[i] == part_of(axis, corner[i], sides[i]) }
  var offset = Int(@offset)
  for i in 0..@rank() {
    invariant offset == @offset + distance(@axes()[..i], corner[..i])
    invariant offset - parts[..i].sum(back) >= @offset - @axes()[..i].sum(back)
    invariant offset + parts[..i].sum(ahead) <= @offset + @axes()[..i].sum(ahead)

    prove parts[i] == part_of(@axes()[i], corner[i], sides[i])
    offset += corner[i] * @axis_list.at(i).stride
  }

  View { ..self, offset, axis_list }
}

fn part_of(whole: Axis, start: Int, side: Int) -> Axis {
  require 0 <= start < whole.length, side >= 1
  claim result.length >= 1
  claim back(result) - start * whole.stride <= back(whole)
  claim ahead(result) + start * whole.stride <= ahead(whole)

  Axis(min(side, whole.length - start), whole.stride)
}
