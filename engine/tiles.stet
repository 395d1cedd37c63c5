// Cuts a copy into tiles that fit in the cache.
//
// When the two views run in different directions, as in a transpose, following one of them uses
// only a few bytes of each cache line of the other before that line is evicted. A tile is small
// enough that all its lines stay until they've been used up.

import ./plan { Loop, Plan, bytes_moved, once }

// The bytes that a tile moves. Both its source and its destination fit in a first-level cache.
const cache_budget = 16 << 10

// A move this wide already uses up the lines that it touches.
const wide_move = 256

// A loop shorter than this spends more time starting than moving.
const short_loop = 8

// A tile's long sides are multiples of this, so that they take whole vectors.
const vector_bytes = 16

// Replaces the loops with ones from tile to tile, followed by the ones within a tile.
pub fn cut(edit plan: Plan, tile_size: Int = cache_budget) {
  require plan.is_disjoint

  if not is_worth_cutting(plan, tile_size) { return }
  var within = copy plan.loops, between = List<Loop>()
  shrink(edit within, plan.width, tile_size)
  for i, edit side in within {
    whole = plan.loops[i]
    if side.length == whole.length { continue }
    side.length = even_side(whole.length, side.length)
    between.push(Loop { ..whole, length: whole.length - side.length + 1, hop: side.length })
  }

  within.retain(side => side.length > 1)
  order_within_tile(edit within)

  // The last two loops become a block, which can't hop, so both must be within the tile.
  while within.size < 2 { within.insert(0, once) }
  plan.loops = between + within
}

fn is_worth_cutting(plan: Plan, tile_size: Int) -> Bool {
  if plan.loops.size < 2 or plan.width >= wide_move { return false }
  if bytes_moved(plan.loops, plan.width) <= tile_size / 64 { return false }
  inner = plan.loops[plan.loops.size - 1]
  if plan.loops.size == 2 and inner.length >= short_loop and plan.size() <= tile_size {
    return false
  }

  inner.length < short_loop or plan.loops.any(pass => source_distance(pass) < inner.from_step.abs())
}

// A whole tile is in the cache, so its order only has to suit the loops that move it. They do best
// with the destination's fastest loop innermost and the source's next, unless that's too short.
fn order_within_tile(edit sides: [Loop]) {
  last = sides.size - 1
  if last < 1 { return }
  if sides[last].length < short_loop {
    sides.sort_with((a, b) => a.length < b.length)
  } else if sides[..last].find_min_by(side => source_distance(side)) is some(fastest) {
    sides[fastest..last].rotate_left(1)
  }
}

// A loop that stays on one record of the source reads no new lines, so it can go anywhere.
fn source_distance(pass: Loop) -> Int {
  if pass.from_step == 0 { Int.max_value() } else { pass.from_step.abs() }
}

// Halves loops until they cover one tile. Each time it picks the loop that's widest in the buffer
// where it's narrower, which leaves long unbroken runs in both.
fn shrink(edit sides: [Loop], width: Int, tile_size: Int) {
  require width <= tile_size

  while bytes_moved(sides, width) > tile_size {
    decreases sides.sum(side => side.length)

    widest = sides.find_max_by(side => (side.length - 1) * min(side.to_step, source_distance(side)))
      else panic("no loops")
    sides[widest].length = 1 << ((sides[widest].length - 1).bit_width() - 1)
  }
}

// The last tile is moved back to end with the loop, and so copies some records a second time. This
// keeps those few, by choosing the shortest side that needs no more tiles than `longest` does.
fn even_side(length: Int, longest: Int) -> Int {
  side = length.ceil_div(length.ceil_div(longest))
  min(side.round_up(vector_bytes), longest)
}
