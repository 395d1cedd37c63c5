// Transposes a block in vector registers.

import ./block as blocks { Block }
import ./lanes
import ./moves { is_written }

// Copies a transpose of small records, in no particular order. Returns false, having done nothing,
// for any other block.
pub fn try_copy(block: Block, edit to: [u8], from: [u8]) -> Bool {
  claim if result { is_written(block.moves(), from, old to, to) } else { to == old to }

  width = block.width
  if not block.is_transpose() { return false }
  if block.rows.length * width < 16 or block.columns.length * width < 32 { return false }
  forward = if block.rows.from_step < 0 { block.with_rows_reversed() } else { block }
  match width {
    1 => transpose<1, 16>(forward, edit to, from)
    2 => transpose<2, 8>(forward, edit to, from)
    4 => transpose<4, 4>(forward, edit to, from)
    8 => transpose<8, 2>(forward, edit to, from)
    else => return false
  }

  true
}

// Takes two squares of n by n records at a time, one in each half of a vector. At a ragged edge,
// the last ones are moved back to overlap those before them.
simd fn transpose<width, n>(block: Block, edit to: [u8], from: [u8]) {
  require width * n == 16, block.width == width, block.is_inside(to.size, from.size)
  require block.columns.to_step == width, block.rows.from_step == width
  require block.rows.length >= n, block.columns.length >= 2 * n
  claim is_written(block.moves(), from, old to, to)

  spec var rows_done = 0
  for next_row in 0..block.rows.length by n {
    invariant rows_done == min(next_row, block.rows.length)
      and block.has_rows(rows_done, from, old to, to)

    row = min(next_row, block.rows.length - n)
    spec (strip, before_strip) = (block.strip(row, n), to)
    spec var columns_done = 0
    proof blocks.strip_begins(strip, from, to)
    for next_column in 0..block.columns.length by 2 * n {
      // A square that's moved back only rewrites columns that were done already.
      invariant columns_done == min(next_column, block.columns.length)
        and strip.has_columns(columns_done, from, before_strip, to)

      column = min(next_column, block.columns.length - 2 * n)
      spec before = to
      copy_squares<width, n>(block, row, column, edit to, from)
      proof blocks.one_more_square(
        strip,
        columns_done,
        column,
        2 * n,
        from,
        before_strip,
        before,
        to,
      )
      spec columns_done = column + 2 * n
    }

    proof blocks.one_more_strip(block, rows_done, row, n, from, old to, before_strip, to)
    spec rows_done = row + n
  }
}

inline fn copy_squares<width, n>(block: Block, row: Size, column: Size, edit to: [u8], from: [u8]) {
  spec square = block.strip(row, n).square(column, 2 * n)
  require width * n == 16, block.width == width, block.is_inside(to.size, from.size)
  require block.columns.to_step == width, block.rows.from_step == width
  require row + n <= block.rows.length, column + 2 * n <= block.columns.length
  claim square.has_rows(n, from, old to, to)

  var lines = [[u8(0); 32]; n]
  for i in 0..n {
    invariant every j in 0..i {
      every k in 0..32 {
        lines[j][k]
          == from.get(square.start.from + (k / 16 * n + j) * square.columns.from_step + k % 16)
      }
    }

    (left, right) = (block.from_at(row, column + i), block.from_at(row, column + n + i))
    for k in 0..16 { lines[i][k] = from[left + k] }
    for k in 0..16 { lines[i][16 + k] = from[right + k] }
  }

  lanes.transpose<32, width, n>(edit lines)
  prove every i in 0..n {
    every k in 0..32 {
      lines[i][k] == from.get(
        square.start.from + i * width + k / width * square.columns.from_step + k % width
      )
    }
  }

  proof blocks.strip_begins(square, from, to)
  for i in 0..n {
    invariant square.has_rows(i, from, old to, to)

    spec before = to
    at = block.to_at(row + i, column)
    for k in 0..32 { to[at + k] = lines[i][k] }
    proof blocks.one_more_line(square, i, from, old to, before, to)
  }
}
