// What the claims mean by a copy: a list of the bytes that it moves, in order. None of this is
// built.

part proofs/covering, proofs/effects, proofs/extents, proofs/joining
part proofs/nesting, proofs/reordering, proofs/shifting, proofs/writing

import ../axes { Axis, ahead, back, count, has_records }
import ../order { nth_byte, nth_distance }
import ../shapes { same_shape }

// An offset in the destination, and one in the source.
pub spec data Move { to: Int, from: Int }

// The moves of a plain copy between two views, which takes their bytes in row-major order.
pub spec fn plain_moves(record_size: Int, start: Move, to: [Axis], from: [Axis]) -> [Move] {
  require record_size >= 1

  range_list(0, count(to) * record_size).map(n => Move {
    to: start.to + nth_byte(to, record_size, n),
    from: start.from + nth_byte(from, record_size, n),
  })
}

// Where a byte of the destination ends up coming from, or none if no move writes it.
pub spec fn source_of(all: [Move], byte: Int) -> Int? {
  claim if result is some(from) {
    all.has(Move { to: byte, from })
  } else {
    every move in all { move.to != byte }
  }

  last = try all.last()
  if last.to == byte { last.from } else { source_of(all[..all.size - 1], byte) }
}

pub spec fn byte_after(all: [Move], source: [u8], before: [u8], byte: Int) -> u8? {
  if source_of(all, byte) is some(from) { source.get(from) } else { before.get(byte) }
}

// Whether a destination holds what the moves bring from the source, and is otherwise as it was.
pub spec fn is_copied(all: [Move], source: [u8], before: [u8], after: [u8]) -> Bool {
  after.size == before.size
    and every byte in 0..after.size { after[byte] == byte_after(all, source, before, byte) }
}

// The same for moves that are made in any order, and perhaps more than once.
pub spec fn is_written(all: [Move], source: [u8], before: [u8], after: [u8]) -> Bool {
  opaque

  after.size == before.size and every byte in 0..after.size {
    all.any(move => move.to == byte and after[byte] == source.get(move.from))
      or (after[byte] == before[byte] and all.all(move => move.to != byte))
  }
}

// Whether two lists of moves leave the same bytes in any destination.
pub spec fn same_effect(a: [Move], b: [Move]) -> Bool {
  every byte: Int { source_of(a, byte) == source_of(b, byte) }
}

// A loop of a copy. The bytes of a record are one too, with steps of 1.
pub spec data Sweep { length: Int, to_step: Int, from_step: Int }

pub spec fn bytes_of(width: Int) -> Sweep { Sweep { length: width, to_step: 1, from_step: 1 } }

pub spec fn stepped(start: Move, sweep: Sweep, steps: Int) -> Move {
  Move { to: start.to + steps * sweep.to_step, from: start.from + steps * sweep.from_step }
}

// The positions of one loop.
pub spec fn line(start: Move, sweep: Sweep) -> [Move] {
  range_list(0, sweep.length).map(steps => stepped(start, sweep, steps))
}

// The same from each of several starts in turn.
pub spec fn along(starts: [Move], sweep: Sweep) -> [Move] {
  last = starts.last() else return []
  along(starts[..starts.size - 1], sweep) + line(last, sweep)
}

// The positions of loops that are inside one another, listed from the outermost in.
pub spec fn spread(starts: [Move], sweeps: [Sweep]) -> [Move] {
  decreases sweeps.size

  outer = sweeps.first() else return starts
  spread(along(starts, outer), sweeps[1..])
}

pub spec fn is_among(a: [Move], b: [Move]) -> Bool {
  every move in a { b.has(move) }
}

// Whether two lists have the same moves, in any order.
pub spec fn same_moves(a: [Move], b: [Move]) -> Bool { is_among(a, b) and is_among(b, a) }

// Whether each move writes a higher byte than all the earlier ones, so that none is written twice.
pub spec fn is_rising(all: [Move]) -> Bool {
  every j in 0..all.size {
    every i in 0..j { all[i].to < all[j].to }
  }
}

// How far a loop goes in the destination.
pub spec fn span(sweep: Sweep) -> Int {
  claim result >= 0

  max(sweep.length - 1, 0) * sweep.to_step.abs()
}

// Whether each loop steps forward, clear of all that the loops inside it write.
pub spec fn is_nested(sweeps: [Sweep]) -> Bool {
  outer = sweeps.first() else return true
  outer.length >= 1 and outer.to_step > sweeps[1..].sum(span) and is_nested(sweeps[1..])
}

// The first byte that a copy touches in each buffer, and the one after the last.
pub spec data Extent { to_start: Int, to_end: Int, from_start: Int, from_end: Int }

pub spec fn plain_extent(record_size: Int, start: Move, to: [Axis], from: [Axis]) -> Extent {
  Extent {
    to_start: start.to - to.sum(back),
    to_end: start.to + to.sum(ahead) + record_size,
    from_start: start.from - from.sum(back),
    from_end: start.from + from.sum(ahead) + record_size,
  }
}

pub spec fn extent_of(start: Move, sweeps: [Sweep]) -> Extent {
  Extent {
    to_start: start.to - sweeps.sum(to_back),
    to_end: start.to + sweeps.sum(to_ahead) + 1,
    from_start: start.from - sweeps.sum(from_back),
    from_end: start.from + sweeps.sum(from_ahead) + 1,
  }
}

pub spec fn Extent.has(self, move: Move) -> Bool {
  @to_start <= move.to < @to_end and @from_start <= move.from < @from_end
}

pub spec fn Extent.is_within(self, limits: Extent) -> Bool {
  limits.to_start <= @to_start
    and @to_end <= limits.to_end
    and limits.from_start <= @from_start
    and @from_end <= limits.from_end
}

pub spec fn Extent.fits(self, to_size: Int, from_size: Int) -> Bool {
  0 <= @to_start and @to_end <= to_size and 0 <= @from_start and @from_end <= from_size
}

pub spec fn Extent.could_fit(self) -> Bool { @fits(Size.largest(), Size.largest()) }
