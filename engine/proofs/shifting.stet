// Why a shift within one buffer needs no temporary copy, if it starts at the right end.

part of moves

// Whether no record is read from bytes that an earlier one was moved to.
pub spec fn reads_first(records: [Move], width: Int) -> Bool {
  every j in 0..records.size {
    every i in 0..j { (records[i].to - records[j].from).abs() >= width }
  }
}

// What moving records in turn within a buffer does: a copy from its old bytes, if the order is
// safe.
pub spec fn is_moved(records: [Move], width: Int, before: [u8], after: [u8]) -> Bool {
  opaque

  not reads_first(records, width)
    or is_copied(along(records, bytes_of(width)), before, before, after)
}

pub proof fn moved_in_turn(
  a: [Move],
  b: [Move],
  width: Int,
  before: [u8],
  between: [u8],
  after: [u8],
) {
  require is_moved(a, width, before, between), is_moved(b, width, between, after)
  claim is_moved(a + b, width, before, after)

  if reads_first(a + b, width) {
    (first, second) = (along(a, bytes_of(width)), along(b, bytes_of(width)))
    prove every load in second {
      every store in first { store.to != load.from }
    }

    copied_in_turn(first, second, before, before, between, after)
    along_joined(a, b, bytes_of(width))
  }
}

pub proof fn one_more_moved(
  done: [Move],
  at: Move,
  width: Int,
  before: [u8],
  between: [u8],
  after: [u8],
) {
  require is_moved(done, width, before, between), is_run_copied(at, width, between, between, after)
  claim is_moved(done + [at], width, before, after)

  run_is_copied(at, width, between, between, after)
  moved_in_turn(done, [at], width, before, between, after)
}

pub proof fn all_go_as_far(starts: [Move], sweeps: [Sweep], distance: Int) {
  require every sweep in sweeps { sweep.to_step == sweep.from_step }
  require every start in starts { start.to - start.from == distance }
  claim every move in spread(starts, sweeps) { move.to - move.from == distance }
  decreases sweeps.size

  if sweeps.first() is some(outer) { all_go_as_far(along(starts, outer), sweeps[1..], distance) }
}

proof fn records_are_spaced(starts: [Move], sweeps: [Sweep], width: Int) {
  require is_nested(sweeps + [bytes_of(width)]),
    width >= 1,
    is_spaced(starts, width + sweeps.sum(span))
  claim is_spaced(spread(starts, sweeps), width)
  decreases sweeps.size

  if sweeps.first() is some(outer) {
    along_is_spaced(starts, outer, width + sweeps[1..].sum(span))
    records_are_spaced(along(starts, outer), sweeps[1..], width)
  }
}

spec fn negated(all: [Move]) -> [Move] { all.map(move => Move { to: -move.to, from: -move.from }) }

proof fn along_negated(starts: [Move], sweep: Sweep) {
  claim along(negated(starts), reversed(sweep)) == negated(along(starts, sweep))

  if starts.last() is some(last) { along_negated(starts[..starts.size - 1], sweep) }
}

proof fn spread_negated(starts: [Move], sweeps: [Sweep]) {
  claim spread(negated(starts), sweeps.map(reversed)) == negated(spread(starts, sweeps))
  decreases sweeps.size

  if sweeps.first() is some(outer) {
    along_negated(starts, outer)
    spread_negated(along(starts, outer), sweeps[1..])
  }
}

// Nested loops are safe for a shift toward lower bytes, and the same ones reversed for the other
// way.
pub proof fn shift_reads_first(start: Move, sweeps: [Sweep], nested: [Sweep], width: Int) {
  require is_nested(nested + [bytes_of(width)]),
    width >= 1,
    every sweep in nested { sweep.to_step == sweep.from_step }
  require sweeps == if start.to > start.from { nested.map(reversed) } else { nested }
  claim reads_first(spread([start], sweeps), width)

  first = if start.to > start.from { Move { to: -start.to, from: -start.from } } else { start }
  records_are_spaced([first], nested, width)
  all_go_as_far([first], nested, first.to - first.from)
  if start.to > start.from { spread_negated([first], nested) }
}
