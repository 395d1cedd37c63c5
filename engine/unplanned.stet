// Copies a few records with no plan, since making one would take longer than the copy does.
//
// Such a copy mostly waits for memory. The fewer instructions it takes, the sooner the processor
// reaches the caller's next one, and can wait for both at once.

import ../axes { Axis, ahead, back, fits, has_records }
import ../axis_list { AxisList }
import ../shapes { same_shape }
import ./block { Block, inside_if_extent_fits }
import ./moves { Move, Sweep, bytes_of, is_copied, paired, plain_moves, same_loops }
import ./moves { along, grid_before, spread }
import ./plan { Loop, once, sweep_of }
import ./by_record { move }

// A copy with more moves than this, or wider ones, may gain from a plan.
const most_moves = 128
const widest_move = 4096

// Where the records of a view are, apart from their size.
pub data Layout { start: Size, axes: read AxisList }

spec fn Layout.is_in(self, buffer: [u8], record_size: Int) -> Bool {
  fits(buffer.size, record_size, @start, @axes.items())
}

spec fn Layout.is_short(self) -> Bool {
  max(@axes.items().sum(back), @axes.items().sum(ahead)) <= Size.largest()
}

spec fn moves_between(record_size: Int, to: Layout, from: Layout) -> [Move] {
  require record_size >= 1

  plain_moves(
    record_size,
    Move { to: to.start, from: from.start },
    to.axes.items(),
    from.axes.items(),
  )
}

// The loops that take any steps, and then the bytes of a move.
spec fn sweeps_of(rows: Loop, columns: Loop, width: Int) -> [Sweep] {
  if rows.length > 1 { return [sweep_of(rows), sweep_of(columns), bytes_of(width)] }
  if columns.length > 1 { return [sweep_of(columns), bytes_of(width)] }
  [bytes_of(width)]
}

// Copies in row-major order between views of the same shape. Returns false, having done nothing, if
// that takes more than two short loops, or there are no records.
pub fn try_copy(
  record_size: Size,
  to: Layout,
  edit to_buffer: [u8],
  from: Layout,
  from_buffer: [u8],
) -> Bool {
  spec axes = to.axes.items()
  proved require record_size >= 1, same_shape(axes, from.axes.items())
  proved require to.is_in(to_buffer, record_size), from.is_in(from_buffer, record_size)
  claim never panics
  claim if result {
    is_copied(moves_between(record_size, to, from), from_buffer, old to_buffer, to_buffer)
  } else {
    to_buffer == old to_buffer
  }

  block = block_of(record_size, to, from) else return false
  proof moves.loops_make_plain_moves(record_size, block.start(), axes, from.axes.items())
  proof moves.extent_of_views(record_size, block.start(), axes, from.axes.items())
  proof inside_if_extent_fits(block, to_buffer.size, from_buffer.size)
  by_record.copy_block(block, edit to_buffer, from_buffer)
  true
}

inline fn block_of(record_size: Size, to: Layout, from: Layout) -> Block? {
  spec axes = to.axes.items()
  spec start = Move { to: to.start, from: from.start }
  spec sweeps = paired(axes, from.axes.items()) + [bytes_of(record_size)]
  proved require record_size >= 1, same_shape(axes, from.axes.items())
  proved require to.is_short(), from.is_short()
  claim never panics
  claim if result is some(block) {
    has_records(axes)
      and block.start() == start
      and block.width >= 1
      and same_loops(start, block.sweeps(), sweeps)
  }

  var width = Int(record_size), rows = once, columns = once
  for i in reverse 0..to.axes.size {
    invariant same_loops(start, sweeps[..i] + sweeps_of(rows, columns, width), sweeps)
    invariant has_records(axes[i..]) and rows.hop == 1 and columns.hop == 1
    invariant width >= record_size and rows.length >= 1 and columns.length >= min(rows.length, 2)

    spec inner = sweeps_of(rows, columns, width)
    spec all = sweeps[..i] + ([sweeps[i]] + inner)
    prove sweeps[..i + 1] + inner == all
    proof shapes.axis_is_small(axes, i)
    proof shapes.axis_is_small(from.axes.items(), i)
    (axis, from_step) = (to.axes.at(i), from.axes.at(i).stride)
    proof if axis.length == 1 { moves.single_can_go(start, sweeps[..i], sweeps[i], inner) }
    if axis.length == 1 { continue }
    if columns.length == 1 and axis.stride == width and from_step == width {
      width *= axis.length
      proof moves.joining_changes_nothing(start, all, i + 1)
      prove moves.joined_at(all, i + 1) == sweeps[..i] + sweeps_of(rows, columns, width)
      continue
    }

    if rows.length > 1 or not (2 <= axis.length <= most_moves) { return none }
    pass = Loop { length: axis.length, to_step: axis.stride, from_step }
    if columns.length == 1 { columns = pass } else { rows = pass }
    prove sweeps_of(rows, columns, width) == [sweeps[i]] + inner
  }

  if rows.length * columns.length > most_moves or width > widest_move { return none }
  proof if rows.length == 1 {
    moves.single_can_go(start, [], sweep_of(rows), [sweep_of(columns), bytes_of(width)])
  }

  proof if columns.length == 1 {
    moves.single_can_go(start, [], sweep_of(columns), [bytes_of(width)])
  }

  Block { to_start: to.start, from_start: from.start, width, rows, columns }
}

// These ranges are small enough that no offset can overflow.
type Count = Int where 1 <= it <= most_moves
type Forward = Int where 0 <= it < 1 << 40

// An axis of both views.
data Side { length: Count = 1, to_step: Forward = 0, from_step: Forward = 0 }

spec fn Side.sweep(self) -> Sweep {
  Sweep { length: @length, to_step: @to_step, from_step: @from_step }
}

// Copies the commonest small thing, a block of two or three axes whose rows are unbroken and have
// 8 to 64 bytes. Returns false, having done nothing, for any other views, including those of
// different shapes. It's inlined, so a block whose sides are constants takes no loop at all.
pub inline fn try_rows(
  record_size: Size,
  to: Layout,
  edit to_buffer: [u8],
  from: Layout,
  from_buffer: [u8],
) -> Bool {
  proved require record_size >= 1,
    to.is_in(to_buffer, record_size),
    from.is_in(from_buffer, record_size)
  claim never panics
  claim if result {
    same_shape(to.axes.items(), from.axes.items())
      and is_copied(moves_between(record_size, to, from), from_buffer, old to_buffer, to_buffer)
  } else {
    to_buffer == old to_buffer
  }

  if to.axes.size != from.axes.size { return false }
  match from.axes.size {
    2 => try_rank<2>(record_size, to, edit to_buffer, from, from_buffer)
    3 => try_rank<3>(record_size, to, edit to_buffer, from, from_buffer)
    else => false
  }
}

inline fn try_rank<rank>(
  record_size: Size,
  to: Layout,
  edit to_buffer: [u8],
  from: Layout,
  from_buffer: [u8],
) -> Bool {
  require to.axes.size == rank, from.axes.size == rank
  proved require record_size >= 1,
    to.is_in(to_buffer, record_size),
    from.is_in(from_buffer, record_size)
  claim never panics
  claim if result {
    same_shape(to.axes.items(), from.axes.items())
      and is_copied(moves_between(record_size, to, from), from_buffer, old to_buffer, to_buffer)
  } else {
    to_buffer == old to_buffer
  }

  (to_row, from_row) = (to.axes.at(rank - 1), from.axes.at(rank - 1))
  if to_row != from_row or from_row.stride != record_size { return false }
  rows = side(to, from, rank - 2) else return false
  planes = (if rank == 3 { side(to, from, 0) } else { Side {} }) else return false
  width = from_row.length * record_size
  spec start = Move { to: to.start, from: from.start }
  spec sweeps = [planes.sweep(), rows.sweep(), bytes_of(width)]
  proof sides_make_plain_moves(record_size, start, to.axes.items(), from.axes.items(), sweeps)
  prove sweeps.sum(moves.to_back) == 0
  prove start.to + (planes.length - 1) * planes.to_step + (rows.length - 1) * rows.to_step + width
    <= to_buffer.size
  prove start.from
      + (planes.length - 1) * planes.from_step
      + (rows.length - 1) * rows.from_step
      + width
    <= from_buffer.size
  if 8 <= width <= 16 {
    copy_rows<8>(width, planes, rows, edit to_buffer[to.start..], from_buffer[from.start..])
  } else if 16 < width <= 32 {
    copy_rows<16>(width, planes, rows, edit to_buffer[to.start..], from_buffer[from.start..])
  } else if 32 < width <= 64 {
    copy_rows<32>(width, planes, rows, edit to_buffer[to.start..], from_buffer[from.start..])
  } else {
    return false
  }

  proof moves.copied_in_slices(start, sweeps, from_buffer, old to_buffer, to_buffer)
  true
}

// The last axis joins the bytes of a record, and a block of two axes has a single plane.
proof fn sides_make_plain_moves(
  record_size: Int,
  start: Move,
  to: [Axis],
  from: [Axis],
  sides: [Sweep],
) {
  spec axes = paired(to, from)

  require record_size >= 1,
    same_shape(to, from),
    has_records(to),
    2 <= to.size <= 3,
    sides.size == 3
  require if to.size == 3 { sides[0] == axes[0] } else { sides[0].length == 1 }
  require sides[1] == axes[to.size - 2], moves.continues(axes[to.size - 1], bytes_of(record_size))
  require sides[2] == bytes_of(axes[to.size - 1].length * record_size)

  claim spread([start], sides) == plain_moves(record_size, start, to, from)
  claim moves.extent_of(start, sides) == moves.plain_extent(record_size, start, to, from)

  moves.loops_make_plain_moves(record_size, start, to, from)
  moves.extent_of_views(record_size, start, to, from)
  moves.joining_changes_nothing(start, axes + [bytes_of(record_size)], to.size)
  prove moves.joined_at(axes + [bytes_of(record_size)], to.size) == sides[3 - to.size..]
  if to.size == 2 { moves.single_can_go(start, [], sides[0], sides[1..]) }
}

inline fn side(to: Layout, from: Layout, i: Int) -> Side? {
  require 0 <= i < to.axes.size, i < from.axes.size

  if to.axes.at(i).length != from.axes.at(i).length { return none }
  Side {
    length: try Count.of(from.axes.at(i).length),
    to_step: try Forward.of(to.axes.at(i).stride),
    from_step: try Forward.of(from.axes.at(i).stride),
  }
}

// Covers each row with two moves of `half` bytes, which may overlap.
inline fn copy_rows<half>(width: Size, planes: Side, rows: Side, edit to: [u8], from: [u8]) {
  require half <= width <= 2 * half
  require (planes.length - 1) * planes.to_step + (rows.length - 1) * rows.to_step + width <= to.size
  require (planes.length - 1) * planes.from_step + (rows.length - 1) * rows.from_step + width
    <= from.size
  spec start = Move { to: 0, from: 0 }
  spec outer = planes.sweep()
  spec inner = rows.sweep()
  claim is_copied(spread([start], [outer, inner, bytes_of(width)]), from, old to, to)

  for plane in 0..planes.length {
    proof moves.next_row(start, outer, inner, plane)
    for row in 0..rows.length {
      spec done = grid_before(start, outer, inner, plane, row)

      invariant is_copied(along(done, bytes_of(width)), from, old to, to)

      spec before = to
      to_at = plane * planes.to_step + row * rows.to_step
      from_at = plane * planes.from_step + row * rows.from_step
      move(edit to, to_at, from, from_at, half)
      move(edit to, to_at + width - half, from, from_at + width - half, half)
      proof moves.one_more_run(
        done,
        Move { to: to_at, from: from_at },
        width,
        from,
        old to,
        before,
        to,
      )
      proof moves.next_column(start, outer, inner, plane, row)
    }
  }
}
