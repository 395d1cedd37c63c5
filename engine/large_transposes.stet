// Transposes a large array at about the speed of a straight copy.
//
// Memory is only fast for runs of a kilobyte or two, so a tile here has runs that long in both
// buffers, and fills much of a second-level cache. Its source is fetched first, a run at a time.
// Then its destination is written a few rows at a time, from squares whose sides are whole vectors.

import ./block as blocks { Block }
import ./lanes
import ./moves { Move, bytes_of, is_written, same_moves, spread }
import ./plan { Loop, Plan, cache_line, sweep_of }
import ./positions { has_no_hops }
import ./streams { most_streams }

const vector = 64

const default_tile = 512 << 10

// The bytes that are prefetched from one run before turning to the next.
const piece = 512

// Carries out the plan, or returns false, having done nothing, if it isn't such a transpose.
pub fn try_run(plan: Plan, edit to: [u8], from: [u8], tile_size: Size = default_tile) -> Bool {
  require plan.is_disjoint, plan.is_inside(to.size, from.size)
  claim if result and has_no_hops(plan.loops) { is_written(plan.moves(), from, old to, to) }
  claim result or to == old to

  width = plan.width
  if width is not 3 | 4 | 8 | 16 { return false }
  columns = plan.loops.last() else return false
  level = plan.loops.find_where(pass => pass.from_step.abs() == width) else return false
  side = vector / width.round_up(4)
  if columns.to_step != width or level == plan.loops.size - 1 { return false }
  if min(plan.loops[level].length, columns.length) < side { return false }

  var outer = copy plan
  if outer.loops[level].from_step < 0 { outer.reverse_loop(level) }
  (rows, across) = take_tile(edit outer, level, tile_size / width, side)
  copy_tiles(outer, rows, across, edit to, from)
  proof if has_no_hops(plan.loops) {
    moves.written_in_any_order(tiled(outer, rows, across), plan.moves(), from, old to, to)
  }

  true
}

// The moves of a tile at each position of the outer loops.
spec fn tiled(outer: Plan, rows: Loop, columns: Loop) -> [Move] {
  spread(outer.stops(), [sweep_of(rows), sweep_of(columns), bytes_of(outer.width)])
}

// Returns the sides of a tile of about so many records, and leaves the loops from tile to tile.
fn take_tile(edit outer: Plan, level: Size, records: Int, square: Int) -> (Loop, Loop) {
  require level < outer.loops.size - 1
  claim outer.width == old outer.width
  claim if has_no_hops(old outer.loops) {
    same_moves(tiled(outer, result.0, result.1), (old outer).moves())
  }

  var columns = outer.loops.remove(outer.loops.size - 1), rows = outer.loops.remove(level)
  proof if has_no_hops(old outer.loops) { two_can_be_innermost(old outer, outer, rows, columns) }
  cut(
    edit outer,
    edit rows,
    proof_only(columns),
    max(records.isqrt() * 3 / 2, records / columns.length),
    square,
  )
  cut(edit outer, edit columns, proof_only(rows), records / rows.length, square)
  (rows, columns)
}

proof fn two_can_be_innermost(plan: Plan, outer: Plan, rows: Loop, columns: Loop) {
  require has_no_hops(plan.loops), is_permutation(outer.loops + [rows, columns], plan.loops)
  require outer.start() == plan.start(), outer.width == plan.width
  claim same_moves(tiled(outer, rows, columns), plan.moves())

  inner = [sweep_of(rows), sweep_of(columns), bytes_of(outer.width)]
  positions.split_stops(plan.start(), outer.loops, 0, inner)
  prove outer.loops.map(sweep_of) + inner
    == (outer.loops + [rows, columns]).map(sweep_of) + [bytes_of(plan.width)]
  moves.sorting_keeps_moves([plan.start()], outer.loops.map(sweep_of) + inner, plan.sweeps())
}

// Shortens a loop to one side of a tile, and adds the loop from tile to tile.
fn cut(edit outer: Plan, edit pass: Loop, beside: ProofOnly<Loop>, longest: Int, square: Int) {
  claim outer.width == old outer.width
  claim same_moves(tiled(outer, pass, beside), tiled(old outer, old pass, beside))
  claim same_moves(tiled(outer, beside, pass), tiled(old outer, beside, old pass))

  side = pass.length.ceil_div(pass.length.ceil_div(max(longest, 1))).round_up(square)
  if side >= pass.length { return }
  hops = Loop { ..pass, length: pass.length - side + 1, hop: side }
  spec (whole, other, bytes) = (sweep_of(pass), sweep_of(beside), bytes_of(outer.width))
  proof positions.cutting_keeps_moves(outer.start(), outer.loops, hops, [whole, other, bytes], 0)
  proof positions.cutting_keeps_moves(outer.start(), outer.loops, hops, [other, whole, bytes], 1)
  outer.loops.push(hops)
  pass.length = side
}

fn copy_tiles(outer: Plan, rows: Loop, columns: Loop, edit to: [u8], from: [u8]) {
  claim is_written(tiled(outer, rows, columns), from, old to, to)

  spec inner = [sweep_of(rows), sweep_of(columns), bytes_of(outer.width)]
  spec var done: [Move] = []
  for (to_start, from_start) in outer.positions() {
    invariant done + _rest.left() == outer.stops()
      and is_written(spread(done, inner), from, old to, to)
    decreases _rest.left().size

    spec before = to
    tile = Block { to_start, from_start, width: outer.width, rows, columns }
    if outer.is_large { prefetch_source(tile, from) }
    match tile.width {
      3 => transpose<3, 16>(tile, edit to, from)
      4 => transpose<4, 16>(tile, edit to, from)
      8 => transpose<8, 8>(tile, edit to, from)
      else => transpose<16, 4>(tile, edit to, from)
    }

    proof moves.one_more_stop(done, tile.start(), inner, from, old to, before, to)
    spec done = done + [tile.start()]
  }
}

fn prefetch_source(tile: Block, from: [u8]) {
  size = tile.rows.length * tile.width
  gap = tile.columns.length.ceil_div(most_streams)
  for first in 0..gap {
    for start in 0..size by piece {
      for column in first..tile.columns.length by gap {
        run = tile.from_at(0, column)
        for at in run + start..run + min(start + piece, size) by cache_line { from.prefetch(at) }
        if start + piece >= size { from.prefetch(run + size - 1) }
      }
    }
  }
}

// Takes a square of n by n records at a time. At a ragged edge, the last ones are moved back to
// overlap those before them.
simd fn transpose<width, n>(tile: Block, edit to: [u8], from: [u8]) {
  require tile.width == width, tile.is_inside(to.size, from.size)
  require tile.columns.to_step == width, tile.rows.from_step == width
  require tile.rows.length >= n, tile.columns.length >= n
  claim is_written(tile.moves(), from, old to, to)

  spec var rows_done = 0
  for next_row in 0..tile.rows.length by n {
    invariant rows_done == min(next_row, tile.rows.length)
      and tile.has_rows(rows_done, from, old to, to)

    row = min(next_row, tile.rows.length - n)
    spec (strip, before_strip) = (tile.strip(row, n), to)
    spec var columns_done = 0
    proof blocks.strip_begins(strip, from, to)
    for next_column in 0..tile.columns.length by n {
      // A square that's moved back only rewrites columns that were done already.
      invariant columns_done == min(next_column, tile.columns.length)
        and strip.has_columns(columns_done, from, before_strip, to)

      column = min(next_column, tile.columns.length - n)
      spec before = to
      copy_square<width, n>(tile, row, column, edit to, from)
      proof blocks.one_more_square(strip, columns_done, column, n, from, before_strip, before, to)
      spec columns_done = column + n
    }

    proof blocks.one_more_strip(tile, rows_done, row, n, from, old to, before_strip, to)
    spec rows_done = row + n
  }
}

inline fn copy_square<width, n>(tile: Block, row: Size, column: Size, edit to: [u8], from: [u8]) {
  spec square = tile.strip(row, n).square(column, n)
  require tile.width == width, tile.is_inside(to.size, from.size)
  require tile.columns.to_step == width, tile.rows.from_step == width
  require row + n <= tile.rows.length, column + n <= tile.columns.length
  claim square.has_rows(n, from, old to, to)

  spec (first, step) = (square.start.from, square.columns.from_step)
  var lines = [[u8(0); vector]; n]
  for i in 0..n {
    invariant every j in 0..i {
      every k in 0..n * width { lines[j][padded<width>(k)] == from.get(first + j * step + k) }
    }

    lines[i] = load<width>(from, tile.from_at(row, column + i))
  }

  spec loaded = lines
  lanes.transpose<vector, vector / n, n>(edit lines)
  prove every i in 0..n {
    every k in 0..n * width {
      lines[i][padded<width>(k)] == from.get(first + i * width + k / width * step + k % width)
    }
  } by {
    prove lines[i][padded<width>(k)] == loaded[k / width][padded<width>(i * width + k % width)]
  }

  // This is the square after the next, which may be in the next rows.
  soon = column + 2 * n
  ahead = if soon < tile.columns.length {
    tile.to_at(row, soon)
  } else {
    tile.to_at(row + n, soon - tile.columns.length)
  }

  for i in 0..n {
    invariant square.has_rows(i, from, old to, to)

    spec before = to
    to.prefetch(ahead + i * tile.rows.to_step)
    store<width>(edit to, tile.to_at(row + i, column), lines[i])
    proof blocks.one_more_line(square, i, from, old to, before, to)
  }
}

// Where the kth byte of some records is in a vector.
spec fn padded<width>(k: Int) -> Int {
  if width == 3 { k / 3 * 4 + k % 3 } else { k }
}

// Records of 3 bytes are padded to 4 while they're in a vector.
inline fn load<width>(from: [u8], at: Int) -> [u8; vector] {
  require 0 <= at <= from.size - (if width == 3 { 48 } else { vector })
  claim every k in 0..(if width == 3 { 48 } else { vector }) {
    result[padded<width>(k)] == from[at + k]
  }

  var line = [u8(0); vector]
  if width != 3 {
    for k in 0..vector { line[k] = from[at + k] }
    return line
  }

  var ends = [u8(0); vector]
  for k in 0..32 { ends[k] = from[at + k] }
  for k in 0..32 { ends[32 + k] = from[at + 16 + k] }
  for k in 0..vector { line[k] = ends[k / 4 * 3 + min(k % 4, 2) + k / 32 * 16] }
  line
}

inline fn store<width>(edit to: [u8], at: Int, line: [u8; vector]) {
  require 0 <= at <= to.size - (if width == 3 { 48 } else { vector })
  spec end = at + if width == 3 { 48 } else { vector }
  claim every i, byte in to {
    byte == if at <= i < end { line[padded<width>(i - at)] } else { (old to)[i] }
  }

  if width != 3 {
    for k in 0..vector { to[at + k] = line[k] }
    return
  }

  var packed = [u8(0); vector]
  for k in 0..vector { packed[k] = line[(k / 3 * 4 + k % 3) % vector] }
  for k in 0..32 { to[at + k] = packed[k] }
  for k in 0..16 { to[at + 32 + k] = packed[32 + k] }
}
