// Carries out a planned copy on one core.

import ./block { Block }
import ./listed
import ./plan { Plan, cache_line, once }
import ./rows
import ./scalar
import ./shuffles
import ./squares
import ./streams
import ./tiles
import ./transposes

// Copies from one buffer to another.
pub fn run(take plan: Plan, edit to: [u8], from: [u8]) {
  claim terminates

  if plan.is_disjoint {
    // The first three are for large copies. Within the cache, the loops below start sooner and run
    // as fast, except that they have no vectors for transposing 3-byte records.
    if plan.is_large and streams.try_run(plan, edit to, from) { return }

    // allow(slow-guard): it only looks at a few loops.
    if (plan.is_large or plan.width == 3) and transposes.try_run(plan, edit to, from) { return }
    if plan.is_large and shuffles.try_run(plan, edit to, from) { return }
    tiles.cut(edit plan)
    if listed.try_run(plan, edit to, from) { return }
  }

  block = take_block(edit plan)
  should_prefetch = plan.is_large and is_scattered(block)
  for (to_start, from_start) in plan.positions() {
    decreases _rest.left().size

    here = Block { ..block, to_start, from_start }
    if should_prefetch { here.prefetch(to, from) }
    is_done = plan.is_disjoint
      and (squares.try_copy(here, edit to, from) or rows.try_copy(here, edit to, from))
    if not is_done { scalar.copy_block(here, edit to, from) }
  }
}

// Copies within one buffer, with no temporary one. As memmove does, it starts at the end that the
// bytes move toward, so that each has been read before it's overwritten.
pub fn shift(take plan: Plan, edit buffer: [u8]) {
  require plan.is_shift()
  claim terminates

  if plan.to_start == plan.from_start { return }
  if plan.to_start > plan.from_start {
    for i in 0..plan.loops.size { plan.reverse_loop(i) }
  }

  block = take_block(edit plan)
  for (to_start, from_start) in plan.positions() {
    decreases _rest.left().size

    scalar.shift_block(Block { ..block, to_start, from_start }, edit buffer)
  }
}

// Removes the innermost two loops, which run together as a block.
fn take_block(edit plan: Plan) -> Block {
  inner = plan.loops.pop() else once
  outer = plan.loops.pop() else once
  Block {
    to_start: plan.to_start,
    from_start: plan.from_start,
    width: plan.width,
    rows: outer,
    columns: inner,
  }
}

fn is_scattered(block: Block) -> Bool {
  block.is_transpose() and min(block.rows.length, block.columns.length) * block.width >= cache_line
}
