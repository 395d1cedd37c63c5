// Ways of cutting and joining loops that keep their moves, in the same order.

part of moves

pub proof fn along_joined(a: [Move], b: [Move], sweep: Sweep) {
  claim along(a + b, sweep) == along(a, sweep) + along(b, sweep)

  if b.size > 0 { along_joined(a, b[..b.size - 1], sweep) }
}

pub proof fn spread_joined(a: [Move], b: [Move], sweeps: [Sweep]) {
  claim spread(a + b, sweeps) == spread(a, sweeps) + spread(b, sweeps)
  decreases sweeps.size

  if sweeps.first() is some(outer) {
    along_joined(a, b, outer)
    spread_joined(along(a, outer), along(b, outer), sweeps[1..])
  }
}

pub proof fn spread_twice(starts: [Move], outer: [Sweep], inner: [Sweep]) {
  claim spread(starts, outer + inner) == spread(spread(starts, outer), inner)
  decreases outer.size

  if outer.size > 0 { spread_twice(along(starts, outer[0]), outer[1..], inner) }
}

// Whether a step of one loop goes just as far as a whole pass of the next.
pub spec fn continues(outer: Sweep, inner: Sweep) -> Bool {
  outer.length >= 0
    and outer.to_step == inner.length * inner.to_step
    and outer.from_step == inner.length * inner.from_step
}

pub spec fn joined(outer: Sweep, inner: Sweep) -> Sweep {
  Sweep { ..inner, length: outer.length * inner.length }
}

pub proof fn line_in_two(start: Move, sweep: Sweep, at: Int) {
  require 0 <= at <= sweep.length
  claim line(start, sweep)
    == line(start, Sweep { ..sweep, length: at })
      + line(stepped(start, sweep, at), Sweep { ..sweep, length: sweep.length - at })
}

proof fn lines_join(start: Move, outer: Sweep, inner: Sweep) {
  require continues(outer, inner)
  claim along(line(start, outer), inner) == line(start, joined(outer, inner))
  decreases outer.length

  if outer.length > 0 {
    shorter = Sweep { ..outer, length: outer.length - 1 }
    lines_join(start, shorter, inner)
    if inner.length >= 0 {
      line_in_two(start, joined(outer, inner), shorter.length * inner.length)
    }
  }
}

proof fn pair_joins(starts: [Move], outer: Sweep, inner: Sweep) {
  require continues(outer, inner)
  claim along(along(starts, outer), inner) == along(starts, joined(outer, inner))

  if starts.last() is some(last) {
    pair_joins(starts[..starts.size - 1], outer, inner)
    along_joined(along(starts[..starts.size - 1], outer), line(last, outer), inner)
    lines_join(last, outer, inner)
  }
}

// The loops, once the one at `at` has been joined to the one before it.
pub spec fn joined_at(sweeps: [Sweep], at: Int) -> [Sweep] {
  require 1 <= at < sweeps.size

  sweeps[..at - 1] + [joined(sweeps[at - 1], sweeps[at])] + sweeps[at + 1..]
}

proof fn joining_keeps_moves(starts: [Move], sweeps: [Sweep], at: Int) {
  require 1 <= at < sweeps.size, continues(sweeps[at - 1], sweeps[at])
  claim spread(starts, joined_at(sweeps, at)) == spread(starts, sweeps)
  decreases at

  if at == 1 {
    pair_joins(starts, sweeps[0], sweeps[1])
  } else {
    joining_keeps_moves(along(starts, sweeps[0]), sweeps[1..], at - 1)
  }
}

pub proof fn joining_changes_nothing(start: Move, sweeps: [Sweep], at: Int) {
  require 1 <= at < sweeps.size, continues(sweeps[at - 1], sweeps[at])

  spec fewer = joined_at(sweeps, at)
  claim spread([start], fewer) == spread([start], sweeps)
  claim if is_nested(sweeps) { is_nested(fewer) }
  claim if sweeps[at - 1].length >= 1 and sweeps[at].length >= 1 {
    extent_of(start, fewer) == extent_of(start, sweeps)
  }

  joining_keeps_moves([start], sweeps, at)
  joining_keeps_nesting(sweeps, at)
  joining_keeps_extent(start, sweeps, at)
}

// Whether two lists of loops make the same moves in the same order, and so have one extent.
pub spec fn same_loops(start: Move, a: [Sweep], b: [Sweep]) -> Bool {
  spread([start], a) == spread([start], b) and extent_of(start, a) == extent_of(start, b)
}

pub proof fn along_single(starts: [Move], single: Sweep) {
  require single.length == 1
  claim along(starts, single) == starts

  if starts.size > 0 { along_single(starts[..starts.size - 1], single) }
}

pub proof fn single_can_go(start: Move, outer: [Sweep], single: Sweep, inner: [Sweep]) {
  require single.length == 1
  claim same_loops(start, outer + ([single] + inner), outer + inner)

  spread_twice([start], outer, [single] + inner)
  spread_twice([start], outer, inner)
  along_single(spread([start], outer), single)
}
