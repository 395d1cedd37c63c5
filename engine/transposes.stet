// Transposes a large array at about the speed of a straight copy.
//
// Memory is only fast for runs of a kilobyte or two, so a tile here has runs that long in both
// buffers, and fills much of a second-level cache. Its source is fetched first, a run at a time.
// Then its destination is written a few rows at a time, from squares whose sides are whole vectors.

import ./block { Block }
import ./plan { Loop, Plan, cache_line }
import ./streams { most_streams }

const vector = 64

const default_tile = 512 << 10

// The bytes that are prefetched from one run before turning to the next.
const piece = 512

// Carries out the plan, or returns false, having done nothing, if it isn't such a transpose.
pub fn try_run(plan: Plan, edit to: [u8], from: [u8], tile_size: Size = default_tile) -> Bool {
  require plan.is_disjoint, plan.is_inside(to.size, from.size)

  width = plan.width
  if width is not 3 | 4 | 8 | 16 { return false }
  columns = plan.loops.last() else return false
  level = plan.loops.find_where(pass => pass.from_step.abs() == width) else return false
  side = vector / width.round_up(4)
  if columns.to_step != width or level == plan.loops.size - 1 { return false }
  if min(plan.loops[level].length, columns.length) < side { return false }

  var outer = copy plan
  if outer.loops[level].from_step < 0 { outer.reverse_loop(level) }
  _ = outer.loops.pop()
  var rows = outer.loops.remove(level), across = columns
  records = tile_size / width
  cut(edit outer, edit rows, max(records.isqrt() * 3 / 2, records / columns.length), side)
  cut(edit outer, edit across, records / rows.length, side)
  for (to_start, from_start) in outer.positions() {
    decreases _rest.left().size

    tile = Block { to_start, from_start, width, rows, columns: across }
    if plan.is_large { prefetch_source(tile, from) }
    match width {
      3 => transpose<3, 16>(tile, edit to, from)
      4 => transpose<4, 16>(tile, edit to, from)
      8 => transpose<8, 8>(tile, edit to, from)
      else => transpose<16, 4>(tile, edit to, from)
    }
  }

  true
}

// Shortens a loop to one side of a tile, and adds the loop from tile to tile.
fn cut(edit outer: Plan, edit pass: Loop, longest: Int, square: Int) {
  side = pass.length.ceil_div(pass.length.ceil_div(max(longest, 1))).round_up(square)
  if side >= pass.length { return }
  outer.loops.push(Loop { ..pass, length: pass.length - side + 1, hop: side })
  pass.length = side
}

fn prefetch_source(tile: Block, from: [u8]) {
  size = tile.rows.length * tile.width
  gap = tile.columns.length.ceil_div(most_streams)
  for first in 0..gap {
    for start in 0..size by piece {
      for column in first..tile.columns.length by gap {
        run = tile.from_at(0, column)
        for at in run + start..run + min(start + piece, size) by cache_line { from.prefetch(at) }
        if start + piece >= size { from.prefetch(run + size - 1) }
      }
    }
  }
}

// Takes a square of n by n records at a time. At a ragged edge, the last ones are moved back to
// overlap those before them.
simd fn transpose<width, n>(tile: Block, edit to: [u8], from: [u8]) {
  require tile.width == width, tile.is_inside(to.size, from.size)
  require tile.columns.to_step == width, tile.rows.from_step == width
  require tile.rows.length >= n, tile.columns.length >= n

  for next_row in 0..tile.rows.length by n {
    row = min(next_row, tile.rows.length - n)
    for next_column in 0..tile.columns.length by n {
      column = min(next_column, tile.columns.length - n)
      var lines = [[u8(0); vector]; n]
      for i in 0..n { lines[i] = load<width>(from, tile.from_at(row, column + i)) }

      // Interleaving the first half of the lines with the second, log2(n) times, transposes them.
      for _ in 0..u32(n).trailing_zeros() {
        var mixed = [[u8(0); vector]; n]
        for i in 0..n / 2 {
          mixed[2 * i] = interleave<vector / n, 0>(lines[i], lines[n / 2 + i])
          mixed[2 * i + 1] = interleave<vector / n, vector / 2>(lines[i], lines[n / 2 + i])
        }

        lines = copy mixed
      }

      // This is the square after the next, which may be in the next rows.
      soon = column + 2 * n
      ahead = if soon < tile.columns.length {
        tile.to_at(row, soon)
      } else {
        tile.to_at(row + n, soon - tile.columns.length)
      }

      for i in 0..n {
        to.prefetch(ahead + i * tile.rows.to_step)
        store<width>(edit to, tile.to_at(row + i, column), lines[i])
      }
    }
  }
}

// Records of 3 bytes are padded to 4 while they're in a vector.
inline fn load<width>(from: [u8], at: Int) -> [u8; vector] {
  require 0 <= at <= from.size - (if width == 3 { 48 } else { vector })

  var line = [u8(0); vector]
  if width != 3 {
    for k in 0..vector { line[k] = from[at + k] }
    return line
  }

  var ends = [u8(0); vector]
  for k in 0..32 { ends[k] = from[at + k] }
  for k in 0..32 { ends[32 + k] = from[at + 16 + k] }
  for k in 0..vector { line[k] = ends[k / 4 * 3 + min(k % 4, 2) + k / 32 * 16] }
  line
}

inline fn store<width>(edit to: [u8], at: Int, line: [u8; vector]) {
  require 0 <= at <= to.size - (if width == 3 { 48 } else { vector })

  if width != 3 {
    for k in 0..vector { to[at + k] = line[k] }
    return
  }

  var packed = [u8(0); vector]
  for k in 0..vector { packed[k] = line[(k / 3 * 4 + k % 3) % vector] }
  for k in 0..32 { to[at + k] = packed[k] }
  for k in 0..16 { to[at + 32 + k] = packed[32 + k] }
}

// Takes records from a and b in turn, from the half of each that begins at `start`.
inline fn interleave<width, start>(a: [u8; vector], b: [u8; vector]) -> [u8; vector] {
  var mixed = [u8(0); vector]
  for k in 0..vector {
    source = start + k / (2 * width) * width + k % width
    mixed[k] = if k / width % 2 == 0 { a[source] } else { b[source] }
  }

  mixed
}
