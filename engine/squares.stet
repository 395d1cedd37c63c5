// Transposes a block in vector registers.

import ./block { Block }

// Copies a transpose of small records, in no particular order. Returns false, having done nothing,
// for any other block.
pub fn try_copy(block: Block, edit to: [u8], from: [u8]) -> Bool {
  width = block.width
  if not block.is_transpose() { return false }
  if block.rows.length * width < 16 or block.columns.length * width < 32 { return false }
  forward = if block.rows.from_step < 0 { block.with_rows_reversed() } else { block }
  match width {
    1 => transpose<1, 16>(forward, edit to, from)
    2 => transpose<2, 8>(forward, edit to, from)
    4 => transpose<4, 4>(forward, edit to, from)
    8 => transpose<8, 2>(forward, edit to, from)
    else => return false
  }

  true
}

// Takes two squares of n by n records at a time, one in each half of a vector. At a ragged edge,
// the last ones are moved back to overlap those before them.
simd fn transpose<width, n>(block: Block, edit to: [u8], from: [u8]) {
  require width * n == 16, block.width == width, block.is_inside(to.size, from.size)
  require block.columns.to_step == width, block.rows.from_step == width
  require block.rows.length >= n, block.columns.length >= 2 * n

  for next_row in 0..block.rows.length by n {
    row = min(next_row, block.rows.length - n)
    for next_column in 0..block.columns.length by 2 * n {
      column = min(next_column, block.columns.length - 2 * n)
      var lines = [[u8(0); 32]; n]
      for i in 0..n {
        (left, right) = (block.from_at(row, column + i), block.from_at(row, column + n + i))
        for k in 0..16 { lines[i][k] = from[left + k] }
        for k in 0..16 { lines[i][16 + k] = from[right + k] }
      }

      // Interleaving the first half of the lines with the second, log2(n) times, transposes them.
      for _ in 0..u32(n).trailing_zeros() {
        var mixed = [[u8(0); 32]; n]
        for i in 0..n / 2 {
          mixed[2 * i] = interleave<width, 0>(lines[i], lines[n / 2 + i])
          mixed[2 * i + 1] = interleave<width, 8>(lines[i], lines[n / 2 + i])
        }

        lines = copy mixed
      }

      for i in 0..n {
        at = block.to_at(row + i, column)
        for k in 0..32 { to[at + k] = lines[i][k] }
      }
    }
  }
}

// Takes records from a and b in turn, from the 8 bytes at `start` of each half. It's one
// instruction.
inline fn interleave<width, start>(a: [u8; 32], b: [u8; 32]) -> [u8; 32] {
  var mixed = [u8(0); 32]
  for k in 0..32 {
    source = k / 16 * 16 + start + k % 16 / (2 * width) * width + k % width
    mixed[k] = if k / width % 2 == 0 { a[source] } else { b[source] }
  }

  mixed
}
