// Cuts a copy into tiles that fit in the cache.
//
// When the two views run in different directions, as in a transpose, following one of them uses
// only a few bytes of each cache line of the other before that line is evicted. A tile is small
// enough that all its lines stay until they've been used up.

import ./moves { Move, bytes_of, same_moves, spread }
import ./plan { Loop, Plan, bytes_moved, once, sweep_of }
import ./positions { has_no_hops, stops }

// The bytes that a tile moves. Both its source and its destination fit in a first-level cache.
const cache_budget = 16 << 10

// A move this wide already uses up the lines that it touches.
const wide_move = 256

// A loop shorter than this spends more time starting than moving.
const short_loop = 8

// A tile's long sides are multiples of this, so that they take whole vectors.
const vector_bytes = 16

// Replaces the loops with ones from tile to tile, followed by the ones within a tile.
pub fn cut(edit plan: Plan, tile_size: Int = cache_budget) {
  require plan.is_disjoint
  claim plan == Plan { ..old plan, loops: plan.loops }
  claim if has_no_hops(old plan.loops) { same_moves(plan.tiled_moves(), (old plan).moves()) }

  spec bytes = [bytes_of(plan.width)]
  proof if has_no_hops(plan.loops) { positions.split_stops(plan.start(), plan.loops, 0, bytes) }
  if not is_worth_cutting(plan, tile_size) { return }
  var within = copy plan.loops, between = List<Loop>()
  shrink(edit within, plan.width, tile_size)
  spec var sweeps = plan.sweeps()
  for i in 0..within.size {
    invariant sweeps == (within[..i] + plan.loops[i..]).map(sweep_of) + bytes
    invariant same_moves(spread(stops(plan.start(), between), sweeps), plan.moves())

    whole = plan.loops[i]
    if within[i].length == whole.length { continue }
    side = even_side(whole.length, within[i].length)
    within[i].length = side
    hops = Loop { ..whole, length: whole.length - side + 1, hop: side }
    proof positions.cutting_keeps_moves(plan.start(), between, hops, sweeps, i)
    spec sweeps = sweeps.with_item_at(i, sweep_of(within[i]))
    between.push(hops)
  }

  prove sweeps == within.map(sweep_of) + bytes
  arrange(edit within, proof_only(stops(plan.start(), between)), proof_only(plan.width))
  spec loops = between + within
  proof if has_no_hops(within) {
    positions.split_stops(plan.start(), loops, between.size, bytes)
  }

  plan.loops = between + within
}

// Turns the sides of a tile into the loops within it.
fn arrange(edit sides: List<Loop>, tiles: ProofOnly<List<Move>>, width: ProofOnly<Int>) {
  spec bytes = [bytes_of(width)]
  spec all = spread(tiles, (old sides).map(sweep_of) + bytes)
  claim same_moves(spread(tiles, sides.map(sweep_of) + bytes), all)
  claim if has_no_hops(old sides) { has_no_hops(sides) }

  proof positions.singles_can_go(tiles, sides, bytes)
  sides.retain(side => side.length > 1)
  spec unsorted = sides
  order_within_tile(edit sides)
  proof permutation_map(sides, unsorted, sweep_of)
  proof moves.sorting_keeps_moves(
    tiles,
    sides.map(sweep_of) + bytes,
    unsorted.map(sweep_of) + bytes,
  )

  // The last two loops become a block, which can't hop, so both must be within the tile.
  while sides.size < 2 {
    spec before = sides.map(sweep_of) + bytes
    sides.insert(0, once)
    prove (sides.map(sweep_of) + bytes)[1..] == before
    proof moves.along_single(tiles, sweep_of(once))
  }
}

spec fn has_same_steps(a: [Loop], b: [Loop]) -> Bool {
  a.size == b.size and every i, pass in a { pass == Loop { ..b[i], length: pass.length } }
}

fn is_worth_cutting(plan: Plan, tile_size: Int) -> Bool {
  if plan.loops.size < 2 or plan.width >= wide_move { return false }
  if bytes_moved(plan.loops, plan.width) <= tile_size / 64 { return false }
  inner = plan.loops[plan.loops.size - 1]
  if plan.loops.size == 2 and inner.length >= short_loop and plan.size() <= tile_size {
    return false
  }

  inner.length < short_loop or plan.loops.any(pass => source_distance(pass) < inner.from_step.abs())
}

// A whole tile is in the cache, so its order only has to suit the loops that move it. They do best
// with the destination's fastest loop innermost and the source's next, unless that's too short.
fn order_within_tile(edit sides: [Loop]) {
  claim is_permutation(sides, old sides)

  last = sides.size - 1
  if last < 1 { return }
  if sides[last].length < short_loop {
    sides.sort_with((a, b) => a.length < b.length)
  } else if sides[..last].find_min_by(side => source_distance(side)) is some(fastest) {
    sides[fastest..last].rotate_left(1)
  }
}

// A loop that stays on one record of the source reads no new lines, so it can go anywhere.
fn source_distance(pass: Loop) -> Int {
  if pass.from_step == 0 { Int.max_value() } else { pass.from_step.abs() }
}

// Halves loops until they cover one tile. Each time it picks the loop that's widest in the buffer
// where it's narrower, which leaves long unbroken runs in both.
fn shrink(edit sides: [Loop], width: Int, tile_size: Int) {
  require width <= tile_size
  claim has_same_steps(sides, old sides)

  while bytes_moved(sides, width) > tile_size {
    decreases sides.sum(side => side.length)

    // A single move fits in a tile, so this never reaches its `panic`.
    prove sides.size > 0
    widest = sides.find_max_by(side => (side.length - 1) * min(side.to_step, source_distance(side)))
      else panic("no loops")
    sides[widest].length = 1 << ((sides[widest].length - 1).bit_width() - 1)
  }
}

// The last tile is moved back to end with the loop, and so copies some records a second time. This
// keeps those few, by choosing the shortest side that needs no more tiles than `longest` does.
fn even_side(length: Int, longest: Int) -> Int {
  side = length.ceil_div(length.ceil_div(longest))
  min(side.round_up(vector_bytes), longest)
}
