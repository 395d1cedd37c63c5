// How many moves a plan makes, and running it in parts of its buffers.

part of plan

// The number of positions that some loops have.
pub spec fn count_positions(loops: [Loop]) -> Int {
  claim result >= 1

  inner = loops.last() else return 1
  count_positions(loops[..loops.size - 1]) * inner.length
}

proof fn positions_are_counted(start: Move, loops: [Loop]) {
  claim spread([start], loops.map(sweep_of)).size == count_positions(loops)

  if loops.last() is some(inner) {
    outer = loops[..loops.size - 1].map(sweep_of)
    positions_are_counted(start, loops[..loops.size - 1])
    moves.spread_twice([start], outer, [sweep_of(inner)])
    moves.along_size(spread([start], outer), sweep_of(inner))
  }
}

// A plan that writes no byte twice makes no more moves than any list with the same effect.
proof fn no_more_work(plan: Plan, all: [Move], records: Int, record_size: Int) {
  require plan.is_sound(), is_rising(plan.moves()), same_effect(plan.moves(), all)
  require all.size == records * record_size, 1 <= record_size <= plan.width
  claim plan.most_work() <= records * max(record_size, cache_line)

  starts = spread([plan.start()], plan.loops.map(sweep_of))
  moves.moves_are_in_extent(plan.start(), plan.sweeps())
  prove every move in plan.moves() { all.has(move) } by {
    prove moves.source_of(plan.moves(), move.to) == move.from
  }

  pigeonhole(plan.moves(), move => move, all)
  positions_are_counted(plan.start(), plan.loops)
  moves.spread_twice([plan.start()], plan.loops.map(sweep_of), [bytes_of(plan.width)])
  moves.along_size(starts, bytes_of(plan.width))
  prove starts.size * plan.width <= records * record_size
}

pub proof fn ran_in_parts(
  plan: Plan,
  part: Plan,
  parts: Extent,
  source: [u8],
  before: [u8],
  after: [u8],
) {
  spec base = Move { to: parts.to_start, from: parts.from_start }

  require part.sweeps() == plan.sweeps(), moves.plus(part.start(), base) == plan.start()
  require after.size == before.size,
    parts.fits(before.size, source.size),
    plan.extent().is_within(parts)
  require moves.is_copied(
    part.moves(),
    source[base.from..parts.from_end],
    before[base.to..parts.to_end],
    after[base.to..parts.to_end],
  )
  require after[..base.to] == before[..base.to], after[parts.to_end..] == before[parts.to_end..]

  claim moves.is_copied(plan.moves(), source, before, after)

  moves.spread_shifted([part.start()], plan.sweeps(), base)
  moves.moves_are_in_extent(part.start(), plan.sweeps())
  moves.copied_in_parts(part.moves(), parts, source, before, after)
}
