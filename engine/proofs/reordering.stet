// Reversing and reordering loops keeps their moves, in another order.

part of moves

pub spec fn reversed(sweep: Sweep) -> Sweep {
  Sweep { length: sweep.length, to_step: -sweep.to_step, from_step: -sweep.from_step }
}

pub spec fn plus(move: Move, distance: Move) -> Move {
  Move { to: move.to + distance.to, from: move.from + distance.from }
}

pub spec fn shifted(all: [Move], distance: Move) -> [Move] { all.map(move => plus(move, distance)) }

proof fn along_shifted(starts: [Move], sweep: Sweep, distance: Move) {
  claim along(shifted(starts, distance), sweep) == shifted(along(starts, sweep), distance)

  if starts.last() is some(last) {
    along_shifted(starts[..starts.size - 1], sweep, distance)
    prove line(plus(last, distance), sweep) == shifted(line(last, sweep), distance)
  }
}

pub proof fn spread_shifted(starts: [Move], sweeps: [Sweep], distance: Move) {
  claim spread(shifted(starts, distance), sweeps) == shifted(spread(starts, sweeps), distance)
  decreases sweeps.size

  if sweeps.first() is some(outer) {
    along_shifted(starts, outer, distance)
    spread_shifted(along(starts, outer), sweeps[1..], distance)
  }
}

proof fn along_has(starts: [Move], sweep: Sweep, start: Move, steps: Int) {
  require starts.has(start), 0 <= steps < sweep.length
  claim along(starts, sweep).has(stepped(start, sweep, steps))

  if starts[starts.size - 1] == start {
    prove line(start, sweep)[steps] == stepped(start, sweep, steps)
  } else {
    along_has(starts[..starts.size - 1], sweep, start, steps)
  }
}

// A start and a number of steps that lead to a move.
spec fn origin(starts: [Move], sweep: Sweep, move: Move) -> (Move, Int) {
  claim if along(starts, sweep).has(move) {
    starts.has(result.0)
      and 0 <= result.1 < sweep.length
      and move == stepped(result.0, sweep, result.1)
  }

  last = starts.last() else return (move, 0)
  steps = line(last, sweep).find(move) else return origin(starts[..starts.size - 1], sweep, move)
  (last, steps)
}

pub proof fn spread_among(a: [Move], b: [Move], sweeps: [Sweep]) {
  require is_among(a, b)
  claim is_among(spread(a, sweeps), spread(b, sweeps))
  decreases sweeps.size

  if sweeps.first() is some(outer) {
    prove every move in along(a, outer) { along(b, outer).has(move) } by {
      (start, steps) = origin(a, outer, move)
      along_has(b, outer, start, steps)
    }

    spread_among(along(a, outer), along(b, outer), sweeps[1..])
  }
}

proof fn pair_commutes(starts: [Move], a: Sweep, b: Sweep, inner: [Sweep]) {
  spec a_first = along(along(starts, a), b)
  spec b_first = along(along(starts, b), a)
  claim is_among(spread(a_first, inner), spread(b_first, inner))

  prove every move in a_first { b_first.has(move) } by {
    (middle, b_steps) = origin(along(starts, a), b, move)
    (start, a_steps) = origin(starts, a, middle)
    along_has(along(starts, b), a, stepped(start, b, b_steps), a_steps)
  }

  spread_among(a_first, b_first, inner)
}

pub proof fn any_can_be_outermost(starts: [Move], sweeps: [Sweep], at: Int) {
  require 0 <= at < sweeps.size
  claim same_moves(spread(starts, sweeps), spread(along(starts, sweeps[at]), sweeps.without(at)))
  decreases at

  if at > 0 {
    (a, b, inner) = (sweeps[0], sweeps[at], sweeps[1..].without(at - 1))
    any_can_be_outermost(along(starts, a), sweeps[1..], at - 1)
    pair_commutes(starts, a, b, inner)
    pair_commutes(starts, b, a, inner)
  }
}

proof fn sorting_adds_no_moves(starts: [Move], a: [Sweep], b: [Sweep]) {
  require is_permutation(a, b)
  claim is_among(spread(starts, a), spread(starts, b))
  decreases a.size

  if a.first() is some(outer) {
    at = b.find(outer) else 0
    sorting_adds_no_moves(along(starts, outer), a[1..], b.without(at))
    any_can_be_outermost(starts, b, at)
  }
}

pub proof fn sorting_keeps_moves(starts: [Move], a: [Sweep], b: [Sweep]) {
  require is_permutation(a, b)
  claim same_moves(spread(starts, a), spread(starts, b))

  sorting_adds_no_moves(starts, a, b)
}

proof fn reversing_loses_no_moves(start: Move, sweeps: [Sweep], at: Int) {
  require 0 <= at < sweeps.size
  claim is_among(
    spread([start], sweeps),
    spread(
      [stepped(start, sweeps[at], sweeps[at].length - 1)],
      sweeps.with_item_at(at, reversed(sweeps[at])),
    ),
  )

  (outer, sweep, inner) = (sweeps[..at], sweeps[at], sweeps[at + 1..])
  distance = stepped(Move { to: 0, from: 0 }, sweep, sweep.length - 1)
  end = stepped(start, sweep, sweep.length - 1)
  (starts, ends) = (spread([start], outer), spread([end], outer))
  spread_shifted([start], outer, distance)
  prove every move in along(starts, sweep) { along(ends, reversed(sweep)).has(move) } by {
    (first, steps) = origin(starts, sweep, move)
    along_has(ends, reversed(sweep), plus(first, distance), sweep.length - 1 - steps)
  }

  spread_among(along(starts, sweep), along(ends, reversed(sweep)), inner)
  spread_twice([start], outer, [sweep] + inner)
  spread_twice([end], outer, [reversed(sweep)] + inner)
}

pub proof fn reversing_keeps_moves(start: Move, sweeps: [Sweep], at: Int) {
  require 0 <= at < sweeps.size

  spec end = stepped(start, sweeps[at], sweeps[at].length - 1)
  spec turned = sweeps.with_item_at(at, reversed(sweeps[at]))
  claim same_moves(spread([start], sweeps), spread([end], turned))

  reversing_loses_no_moves(start, sweeps, at)
  reversing_loses_no_moves(end, turned, at)
}

pub proof fn swapping_keeps_moves(start: Move, a: Sweep, b: Sweep, inner: Sweep) {
  claim same_moves(spread([start], [a, b, inner]), spread([start], [b, a, inner]))

  sorting_keeps_moves([start], [a, b, inner], [b, a, inner])
}

// The same moves from each of several starts in turn.
pub spec fn from_each(starts: [Move], all: [Move]) -> [Move] {
  last = starts.last() else return []
  from_each(starts[..starts.size - 1], all) + shifted(all, last)
}

pub proof fn spread_from_each(starts: [Move], sweeps: [Sweep]) {
  spec zero = Move { to: 0, from: 0 }
  claim from_each(starts, spread([zero], sweeps)) == spread(starts, sweeps)

  spread_joined([], [], sweeps)
  if starts.last() is some(last) {
    earlier = starts[..starts.size - 1]
    spread_from_each(earlier, sweeps)
    spread_joined(earlier, [last], sweeps)
    spread_shifted([zero], sweeps, last)
  }
}
