// Carries out a planned copy on one core.

import ./block { Block }
import ./block_transposes
import ./by_record
import ./large_transposes
import ./listed
import ./moves { Move, is_copied, is_moved, is_rising, is_written, spread }
import ./plan { Plan, cache_line, once, sweep_of }
import ./positions { has_no_hops }
import ./rows
import ./shuffles
import ./streams
import ./tiles

// Copies from one buffer to another.
pub fn run(take plan: Plan, edit to: [u8], from: [u8]) {
  spec all = (old plan).moves()
  spec is_covered = (old plan).is_as_planned()
  claim terminates
  claim if is_covered { is_copied(all, from, old to, to) }

  if not plan.is_disjoint {
    proof if is_covered {
      positions.split_stops(plan.start(), plan.loops, 0, [moves.bytes_of(plan.width)])
    }

    run_blocks(plan, edit to, from)
    return
  }

  run_in_any_order(plan, edit to, from)
}

inline fn run_in_any_order(take plan: Plan, edit to: [u8], from: [u8]) {
  spec all = (old plan).moves()
  spec is_covered = (old plan).is_as_planned()
  require plan.is_disjoint
  claim if is_covered { is_written(all, from, old to, to) }

  // The first three are for large copies. Within the cache, the loops below start sooner and run
  // as fast, except that they have no vectors for transposing 3-byte records.
  if plan.is_large and streams.try_run(plan, edit to, from) { return }

  // allow(slow-guard): it only looks at a few loops.
  if (plan.is_large or plan.width == 3) and large_transposes.try_run(plan, edit to, from) { return }
  if plan.is_large and shuffles.try_run(plan, edit to, from) { return }
  tiles.cut(edit plan)
  spec tiled = plan.tiled_moves()
  if not listed.try_run(plan, edit to, from) { run_blocks(plan, edit to, from) }

  proof if is_covered { moves.written_in_any_order(tiled, all, from, old to, to) }
}

// Runs the innermost two loops as a block, at each position of the others.
fn run_blocks(take plan: Plan, edit to: [u8], from: [u8]) {
  spec all = (old plan).tiled_moves()
  claim is_written(all, from, old to, to)
    and (old plan.is_disjoint or is_copied(all, from, old to, to))

  block = take_block(edit plan)
  should_prefetch = plan.is_large and is_scattered(block)
  spec inner = block.sweeps()
  spec var done: [Move] = []
  proof moves.nothing_is_written(inner, from, to)
  for (to_start, from_start) in plan.positions() {
    invariant done + _rest.left() == plan.stops()
      and is_written(spread(done, inner), from, old to, to)
    invariant plan.is_disjoint or is_copied(spread(done, inner), from, old to, to)
    decreases _rest.left().size

    spec before = to
    here = Block { ..block, to_start, from_start }
    if should_prefetch { here.prefetch(to, from) }
    is_done = plan.is_disjoint
      and (block_transposes.try_copy(here, edit to, from) or rows.try_copy(here, edit to, from))
    if not is_done { by_record.copy_block(here, edit to, from) }
    proof {
      if not is_done { moves.copied_is_written(here.moves(), from, before, to) }
      moves.spread_joined(done, [here.start()], inner)
      if not plan.is_disjoint {
        moves.copied_in_turn(spread(done, inner), here.moves(), from, old to, before, to)
      }
    }

    spec done = done + [here.start()]
  }
}

// Copies within one buffer, with no temporary one. As memmove does, it starts at the end that the
// bytes move toward, so that each has been read before it's overwritten.
pub fn shift(take plan: Plan, edit buffer: [u8]) {
  spec all = (old plan).moves()
  spec is_covered = (old plan).is_as_planned() and old plan.width >= 1
  require plan.is_shift()
  claim terminates
  claim if is_covered { is_copied(all, old buffer, old buffer, buffer) }

  proof moves.all_go_as_far([plan.start()], plan.sweeps(), plan.to_start - plan.from_start)
  if plan.to_start == plan.from_start { return }
  spec nested = plan.loops.map(sweep_of)
  if plan.to_start > plan.from_start { plan.reverse_loops() }
  spec turned = plan
  shift_blocks(plan, edit buffer)
  proof if is_covered {
    moves.shift_reads_first(turned.start(), turned.loops.map(sweep_of), nested, turned.width)
    positions.split_stops(turned.start(), turned.loops, 0, [])
    positions.split_stops(turned.start(), turned.loops, 0, [moves.bytes_of(turned.width)])
    prove is_copied(turned.moves(), old buffer, old buffer, buffer)
    moves.written_in_any_order(turned.moves(), all, old buffer, old buffer, buffer)
    moves.written_is_copied(all, old buffer, old buffer, buffer)
  }
}

fn shift_blocks(take plan: Plan, edit buffer: [u8]) {
  claim is_moved((old plan).stops(), old plan.width, old buffer, buffer)

  block = take_block(edit plan)
  spec inner = [sweep_of(block.rows), sweep_of(block.columns)]
  spec var done: [Move] = []
  proof moves.spread_joined([], [], inner)
  for (to_start, from_start) in plan.positions() {
    // The blocks so far have been moved as one copy, if their order is safe.
    invariant is_moved(spread(done, inner), plan.width, old buffer, buffer)
    invariant done + _rest.left() == plan.stops()
    decreases _rest.left().size

    spec before = buffer
    here = Block { ..block, to_start, from_start }
    by_record.shift_block(here, edit buffer)
    proof moves.moved_in_turn(
      spread(done, inner),
      here.records(),
      plan.width,
      old buffer,
      before,
      buffer,
    )
    spec done = done + [here.start()]
  }
}

// Removes the innermost two loops, which run together as a block.
fn take_block(edit plan: Plan) -> Block {
  claim plan == Plan { ..old plan, loops: plan.loops } and result.width == plan.width
  claim spread(plan.stops(), result.sweeps()) == (old plan).tiled_moves()
  claim spread(plan.stops(), [sweep_of(result.rows), sweep_of(result.columns)])
    == (old plan).stops()

  inner = plan.loops.pop() else once
  outer = plan.loops.pop() else once
  block = Block {
    to_start: plan.to_start,
    from_start: plan.from_start,
    width: plan.width,
    rows: outer,
    columns: inner,
  }

  proof {
    pair = [sweep_of(outer), sweep_of(inner)]
    positions.split_stops(plan.start(), old plan.loops, plan.loops.size, [])
    moves.along_single(plan.stops(), sweep_of(once))
    prove spread(plan.stops(), pair) == (old plan).stops()
  }

  block
}

fn is_scattered(block: Block) -> Bool {
  block.is_transpose() and min(block.rows.length, block.columns.length) * block.width >= cache_line
}
