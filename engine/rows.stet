// Vector loops for rows that are unbroken in the destination, and follow a common pattern in the
// source. Each is plain code whose steps are constants, which lets the compiler use shuffles.

import ./block { Block, interleaved_is_written, one_more_row }
import ./moves { is_written }

// Rows that are shorter than this gain less from vectors than it costs to start.
const shortest_row = 32

// Copies a block that mirrors, thins out, repeats or interleaves its records, in no particular
// order. Returns false, having done nothing, for any other.
pub fn try_copy(block: Block, edit to: [u8], from: [u8]) -> Bool {
  claim if result { is_written(block.moves(), from, old to, to) } else { to == old to }

  if block.columns.length < shortest_row { return false }
  if block.columns.to_step == block.width and block.columns.from_step == 0 {
    fill(block, edit to, from)
    return true
  }

  match block.width {
    1 => try_width<1>(block, edit to, from)
    2 => try_width<2>(block, edit to, from)
    4 => try_width<4>(block, edit to, from)
    else => false
  }
}

fn try_width<width>(block: Block, edit to: [u8], from: [u8]) -> Bool {
  proved require block.width == width
  claim if result { is_written(block.moves(), from, old to, to) } else { to == old to }

  (rows, columns) = (block.rows, block.columns)
  if columns.to_step == width and columns.from_step % width == 0 {
    match columns.from_step / width {
      -1 => mirror<width>(block, edit to, from)
      2 => thin_out<width, 2>(block, edit to, from)
      3 => thin_out<width, 3>(block, edit to, from)
      4 => thin_out<width, 4>(block, edit to, from)
      else => return false
    }

    return true
  }

  if columns.from_step != width or rows.to_step != width or columns.to_step != rows.length * width {
    return false
  }

  match rows.length {
    2 => interleave<width, 2>(block, edit to, from)
    3 => interleave<width, 3>(block, edit to, from)
    4 => interleave<width, 4>(block, edit to, from)
    else => return false
  }

  true
}

// Writes one record of each row, and then keeps doubling what's written. It stops doubling at a
// size that stays in the cache.
fn fill(block: Block, edit to: [u8], from: [u8]) {
  proved require block.is_gather(block.width, 0)
  claim is_written(block.moves(), from, old to, to)

  width = block.width
  for row in 0..block.rows.length {
    spec before = to
    fill_row(
      edit to[block.to_at(row, 0)..][..block.columns.length * width],
      from[block.from_at(row, 0)..][..width],
    )
    proof one_more_row(block, row, from, old to, before, to)
  }
}

inline fn fill_row(edit line: [u8], record: [u8]) {
  proved require record.size >= 1
  claim every i, byte in line { byte == record[i % record.size] }

  line[..record.size].copy_from(record)
  var done: Int = record.size, pattern: Int = record.size
  while done < line.size {
    invariant 1 <= pattern <= done <= line.size

    // Each copy starts on a whole record, so it continues the pattern.
    invariant every i in 0..done { line[i] == record[i % record.size] }
    invariant done == line.size or (done % record.size == 0 and pattern % record.size == 0)

    size = min(pattern, line.size - done)
    line.copy_items(0, done, size)
    done += size
    if pattern < 4096 { pattern = done }
  }
}

simd fn mirror<width>(block: Block, edit to: [u8], from: [u8]) {
  proved require block.is_gather(width, -width)
  claim is_written(block.moves(), from, old to, to)

  count = block.columns.length
  for row in 0..block.rows.length {
    spec before = to
    edit line = to[block.to_at(row, 0)..][..count * width]
    source = from[block.from_at(row, count - 1)..][..count * width]
    for i in 0..count {
      for byte in 0..width {
        line[i * width + byte] = source[(count - 1 - i) * width + byte]
      }
    }

    proof one_more_row(block, row, from, old to, before, to)
  }
}

// Takes every nth record, as in separating one color from an image's pixels.
simd fn thin_out<width, n>(block: Block, edit to: [u8], from: [u8]) {
  proved require block.is_gather(width, n * width)
  claim is_written(block.moves(), from, old to, to)

  count = block.columns.length
  for row in 0..block.rows.length {
    spec before = to
    edit line = to[block.to_at(row, 0)..][..count * width]
    source = from[block.from_at(row, 0)..][..((count - 1) * n + 1) * width]
    for i in 0..count {
      for byte in 0..width { line[i * width + byte] = source[i * n * width + byte] }
    }

    proof one_more_row(block, row, from, old to, before, to)
  }
}

// Takes a record from each of n rows in turn, as in joining an image's colors into pixels.
simd fn interleave<width, n>(block: Block, edit to: [u8], from: [u8]) {
  proved require block.width == width, block.rows.length == n, block.rows.to_step == width
  proved require block.columns.to_step == n * width, block.columns.from_step == width
  claim is_written(block.moves(), from, old to, to)

  count = block.columns.length
  edit line = to[block.to_start..][..count * n * width]
  first = from[block.from_at(0, 0)..][..count * width]
  second = from[block.from_at(1, 0)..][..count * width]
  third = from[block.from_at(min(2, n - 1), 0)..][..count * width]
  fourth = from[block.from_at(min(3, n - 1), 0)..][..count * width]
  for i in 0..count {
    for byte in 0..width {
      (to_at, from_at) = (i * n * width + byte, i * width + byte)
      line[to_at] = first[from_at]
      line[to_at + width] = second[from_at]
      if n > 2 { line[to_at + 2 * width] = third[from_at] }
      if n > 3 { line[to_at + 3 * width] = fourth[from_at] }
    }
  }

  proof interleaved_is_written(block, width, n, from, old to, to)
}
