// Copies a block with any steps, in order and a record at a time.

import ./block { Block }
import ./moves { Move, along, bytes_of, grid_before, is_copied, is_moved }
import ./plan { sweep_of }

// A call of memmove for each record would cost several times as much as the move itself, so a small
// width gets a loop that's built for it.
pub fn copy_block(block: Block, edit to: [u8], from: [u8]) {
  claim is_copied(block.moves(), from, old to, to)

  match block.width {
    1 => exact<1>(block, edit to, from)
    2 => exact<2>(block, edit to, from)
    3 => in_two_moves<2>(block, edit to, from)
    4 => exact<4>(block, edit to, from)
    5..=7 => in_two_moves<4>(block, edit to, from)
    8 => exact<8>(block, edit to, from)
    9..=15 => in_two_moves<8>(block, edit to, from)
    16 => exact<16>(block, edit to, from)
    17..=32 => in_two_moves<16>(block, edit to, from)
    else => wide(block, edit to, from)
  }
}

// The same within one buffer, where a record may overlap the place that it moves to.
pub simd fn shift_block(block: Block, edit buffer: [u8]) {
  require block.is_inside(buffer.size, buffer.size)
  claim is_moved(block.records(), block.width, old buffer, buffer)

  match block.width {
    1 => shift_records<1>(block, edit buffer)
    2 => shift_records<2>(block, edit buffer)
    4 => shift_records<4>(block, edit buffer)
    8 => shift_records<8>(block, edit buffer)
    else => shift_records<any_width>(block, edit buffer)
  }
}

const any_width = 0

inline fn shift_records<width>(block: Block, edit buffer: [u8]) {
  require width == any_width or width == block.width, block.is_inside(buffer.size, buffer.size)
  claim is_moved(block.records(), block.width, old buffer, buffer)

  spec (start, rows, columns) = (block.start(), sweep_of(block.rows), sweep_of(block.columns))
  for row in 0..block.rows.length {
    for column in 0..block.columns.length {
      spec done = grid_before(start, rows, columns, row, column)

      invariant is_moved(done, block.width, old buffer, buffer)

      spec before = buffer
      (to, from) = (block.to_at(row, column), block.from_at(row, column))
      match width {
        1 => buffer[to] = buffer[from]
        2 => buffer.store_le16(to, buffer.load_le16(from))
        4 => buffer.store_le32(to, buffer.load_le32(from))
        8 => buffer.store_le64(to, buffer.load_le64(from))
        else => buffer.copy_items(from, to, block.width)
      }

      proof moves.one_more_moved(done, Move { to, from }, block.width, old buffer, before, buffer)
      proof moves.next_column(start, rows, columns, row, column)
    }

    proof moves.next_row(start, rows, columns, row)
  }
}

// `simd` also keeps each of these loops out of line, where it has the registers to itself.
simd fn exact<width>(block: Block, edit to: [u8], from: [u8]) {
  require block.width == width, block.is_inside(to.size, from.size)
  claim is_copied(block.moves(), from, old to, to)

  copy_records<1>(block, width, edit to, from)
}

// Covers a record of up to 2 * half bytes with two moves, which may overlap.
simd fn in_two_moves<half>(block: Block, edit to: [u8], from: [u8]) {
  require half <= block.width <= 2 * half, block.is_inside(to.size, from.size)
  claim is_copied(block.moves(), from, old to, to)

  copy_records<2>(block, half, edit to, from)
}

simd fn wide(block: Block, edit to: [u8], from: [u8]) {
  require block.is_inside(to.size, from.size)
  claim is_copied(block.moves(), from, old to, to)

  copy_records<1>(block, block.width, edit to, from)
}

// Copies each record in turn, by one or two moves of `piece` bytes.
inline fn copy_records<pieces>(block: Block, piece: Size, edit to: [u8], from: [u8]) {
  require pieces <= 2, piece <= block.width <= pieces * piece, block.is_inside(to.size, from.size)
  claim is_copied(block.moves(), from, old to, to)

  spec (start, rows, columns) = (block.start(), sweep_of(block.rows), sweep_of(block.columns))
  spec record = bytes_of(block.width)
  proof moves.grid_ends(start, rows, columns, record)
  rest = block.width - piece
  for row in 0..block.rows.length {
    for column in 0..block.columns.length {
      spec done = grid_before(start, rows, columns, row, column)

      // The records so far have been copied, in order.
      invariant is_copied(along(done, record), from, old to, to)

      spec before = to
      (to_at, from_at) = (block.to_at(row, column), block.from_at(row, column))
      move(edit to, to_at, from, from_at, piece)
      if pieces == 2 { move(edit to, to_at + rest, from, from_at + rest, piece) }
      proof moves.one_more_run(
        done,
        Move { to: to_at, from: from_at },
        block.width,
        from,
        old to,
        before,
        to,
      )
      proof moves.next_column(start, rows, columns, row, column)
    }

    proof moves.next_row(start, rows, columns, row)
  }
}

pub inline fn move(edit to: [u8], to_at: Int, from: [u8], from_at: Int, width: Int) {
  to[to_at..to_at + width].copy_from(from[from_at..from_at + width])
}
