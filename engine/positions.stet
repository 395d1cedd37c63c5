// Steps through the positions of a plan's loops, as an odometer does.

part proofs/hopping, proofs/tiling

import ./moves { Move, Sweep, along, line, same_moves, spread, stepped }
import ./plan { Loop, sweep_of }

pub spec fn has_no_hops(loops: [Loop]) -> Bool {
  every pass in loops { pass.hop == 1 }
}

// The positions that some loops stop at, in order.
pub spec fn stops(start: Move, loops: [Loop]) -> [Move] {
  inner = loops.last() else return [start]
  hops_along(stops(start, loops[..loops.size - 1]), inner)
}

// Where one loop stops, from each of several starts in turn.
pub spec fn hops_along(starts: [Move], pass: Loop) -> [Move] {
  first = starts.first() else return []
  [first] + hops_after(first, pass, 0) + hops_along(starts[1..], pass)
}

spec fn hops_after(start: Move, pass: Loop, steps: Int) -> [Move] {
  decreases max(pass.length - steps, 0)

  if steps >= pass.length - 1 { return [] }
  next = min(steps + pass.hop, pass.length - 1)
  [stepped(start, sweep_of(pass), next)] + hops_after(start, pass, next)
}

// Gives the offset in each buffer of every position.
pub type Positions {
  loops: [Loop],
  steps: List<Size>,
  to_at: Int,
  from_at: Int,
  has_begun: Bool = false,
  has_ended: Bool = false,
}
  claim is_position(@loops, @steps)

pub inline fn Positions.new(to_start: Int, from_start: Int, loops: [Loop]) -> Positions {
  spec start = Move { to: to_start, from: from_start }
  claim result.left() == stops(start, loops)

  steps = List.filled(loops.size, Size(0))
  proof first_comes_first(start, loops, steps)
  Positions { loops, steps, to_at: to_start, from_at: from_start }
}

spec fn Positions.here(self) -> Move { Move { to: @to_at, from: @from_at } }

// The positions that it has yet to give.
pub spec fn Positions.left(self) -> [Move] {
  opaque

  if @has_ended { return [] }
  later = stops_after(@here(), @loops, @steps)
  if @has_begun { later } else { [@here()] + later }
}

pub Positions is Iterator {
  inline fn next(edit self) -> (Int, Int)? {
    claim if result is some((to, from)) {
      (old self).left() == [Move { to, from }] + @left()
    } else {
      (old self).left().is_empty()
    }

    if @has_ended { return none }
    if @has_begun {
      @has_ended = not advance(@loops, edit @steps, edit @to_at, edit @from_at)
    }

    @has_begun = true
    if @has_ended { none } else { (@to_at, @from_at) }
  }
}

// Moves on to the next position, or returns false if there is none.
inline fn advance(loops: [Loop], edit steps: [Size], edit to_at: Int, edit from_at: Int) -> Bool {
  spec was = Move { to: old to_at, from: old from_at }
  proved require is_position(loops, steps)
  claim is_position(loops, steps)
  claim if result {
    comes_next(loops, was, old steps, Move { to: to_at, from: from_at }, steps)
  } else {
    stops_after(was, loops, old steps).is_empty()
  }

  for level, pass in reverse loops {
    invariant Move { to: to_at, from: from_at } == wound_back(was, loops, old steps, level)

    if steps[level] < pass.length - 1 {
      hop = min(pass.hop, pass.length - 1 - steps[level])
      steps[level] += hop
      to_at += hop * pass.to_step
      from_at += hop * pass.from_step
      proof hop_comes_next(loops, was, old steps, Move { to: to_at, from: from_at }, steps, level)
      return true
    }

    proof wound_back_one_more(was, loops, old steps, level)
    to_at -= steps[level] * pass.to_step
    from_at -= steps[level] * pass.from_step
    steps[level] = 0
  }

  proof last_comes_last(was, loops, old steps)
  false
}
