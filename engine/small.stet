// Copies a few records with no plan, since making one would take longer than the copy does.
//
// Such a copy mostly waits for memory. The fewer instructions it takes, the sooner the processor
// reaches the caller's next one, and can wait for both at once.

import ../axis_list { AxisList }
import ./block { Block }
import ./plan { Loop, once }
import ./scalar { move }

// A copy with more moves than this, or wider ones, may gain from a plan.
const most_moves = 128
const widest_move = 4096

// Where the records of a view are, apart from their size.
pub data Layout { start: Size, axes: read AxisList }

// Copies in row-major order between views of the same shape. Returns false, having done nothing, if
// that takes more than two short loops, or there are no records.
pub fn try_copy(
  record_size: Size,
  to: Layout,
  edit to_buffer: [u8],
  from: Layout,
  from_buffer: [u8],
) -> Bool {
  var width = Int(record_size), rows = once, columns = once
  for i in reverse 0..to.axes.size {
    (axis, from_step) = (to.axes.at(i), from.axes.at(i).stride)
    if axis.length == 1 { continue }
    if columns.length == 1 and axis.stride == width and from_step == width {
      width *= axis.length
      continue
    }

    if rows.length > 1 or not (2 <= axis.length <= most_moves) { return false }
    pass = Loop { length: axis.length, to_step: axis.stride, from_step }
    if columns.length == 1 { columns = pass } else { rows = pass }
  }

  if rows.length * columns.length > most_moves or width > widest_move { return false }
  block = Block { to_start: to.start, from_start: from.start, width, rows, columns }
  scalar.copy_block(block, edit to_buffer, from_buffer)
  true
}

// These ranges are small enough that no offset can overflow.
type Count = Int where 1 <= it <= most_moves
type Forward = Int where 0 <= it < 1 << 40

// An axis of both views.
data Side { length: Count = 1, to_step: Forward = 0, from_step: Forward = 0 }

// Copies the commonest small thing, a block of two or three axes whose rows are unbroken and have
// 8 to 64 bytes. Returns false, having done nothing, for any other views, including those of
// different shapes. It's inlined, so a block whose sides are constants takes no loop at all.
pub inline fn try_rows(
  record_size: Size,
  to: Layout,
  edit to_buffer: [u8],
  from: Layout,
  from_buffer: [u8],
) -> Bool {
  if to.axes.size != from.axes.size { return false }
  match from.axes.size {
    2 => try_rank<2>(record_size, to, edit to_buffer, from, from_buffer)
    3 => try_rank<3>(record_size, to, edit to_buffer, from, from_buffer)
    else => false
  }
}

inline fn try_rank<rank>(
  record_size: Size,
  to: Layout,
  edit to_buffer: [u8],
  from: Layout,
  from_buffer: [u8],
) -> Bool {
  require to.axes.size == rank, from.axes.size == rank

  (to_row, from_row) = (to.axes.at(rank - 1), from.axes.at(rank - 1))
  if to_row != from_row or from_row.stride != record_size { return false }
  rows = side(to, from, rank - 2) else return false
  planes = (if rank == 3 { side(to, from, 0) } else { Side {} }) else return false
  width = from_row.length * record_size
  if 8 <= width <= 16 {
    copy_rows<8>(width, planes, rows, edit to_buffer[to.start..], from_buffer[from.start..])
  } else if 16 < width <= 32 {
    copy_rows<16>(width, planes, rows, edit to_buffer[to.start..], from_buffer[from.start..])
  } else if 32 < width <= 64 {
    copy_rows<32>(width, planes, rows, edit to_buffer[to.start..], from_buffer[from.start..])
  } else {
    return false
  }

  true
}

inline fn side(to: Layout, from: Layout, i: Int) -> Side? {
  require 0 <= i < to.axes.size, i < from.axes.size

  if to.axes.at(i).length != from.axes.at(i).length { return none }
  Side {
    length: try Count.of(from.axes.at(i).length),
    to_step: try Forward.of(to.axes.at(i).stride),
    from_step: try Forward.of(from.axes.at(i).stride),
  }
}

// Covers each row with two moves of `half` bytes, which may overlap.
inline fn copy_rows<half>(width: Size, planes: Side, rows: Side, edit to: [u8], from: [u8]) {
  require half <= width <= 2 * half
  require (planes.length - 1) * planes.to_step + (rows.length - 1) * rows.to_step + width <= to.size
  require (planes.length - 1) * planes.from_step + (rows.length - 1) * rows.from_step + width
    <= from.size

  for plane in 0..planes.length {
    for row in 0..rows.length {
      to_at = plane * planes.to_step + row * rows.to_step
      from_at = plane * planes.from_step + row * rows.from_step
      move(edit to, to_at, from, from_at, half)
      move(edit to, to_at + width - half, from, from_at + width - half, half)
    }
  }
}
