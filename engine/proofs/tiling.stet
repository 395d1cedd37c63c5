// Loops that hop from tile to tile miss none of the moves of the loops that they were cut from.

part of positions

proof fn hops_of_one(start: Move, pass: Loop, steps: Int) {
  require pass.hop == 1, 0 <= steps < pass.length
  claim hops_after(start, pass, steps) == line(start, sweep_of(pass))[steps + 1..]
  decreases pass.length - steps

  if steps < pass.length - 1 { hops_of_one(start, pass, steps + 1) }
}

proof fn every_step_is_taken(starts: [Move], pass: Loop) {
  require pass.hop == 1
  claim hops_along(starts, pass) == along(starts, sweep_of(pass))

  if starts.first() is some(first) {
    every_step_is_taken(starts[1..], pass)
    hops_of_one(first, pass, 0)
    moves.along_joined([first], starts[1..], sweep_of(pass))
  }
}

// Inner loops that don't hop make all of their moves at each stop of the outer ones.
pub proof fn split_stops(start: Move, loops: [Loop], at: Int, last: [Sweep]) {
  require 0 <= at <= loops.size, has_no_hops(loops[at..])
  claim spread(stops(start, loops), last)
    == spread(stops(start, loops[..at]), loops[at..].map(sweep_of) + last)
  decreases loops.size

  if at < loops.size {
    (outer, inner) = (loops[..loops.size - 1], loops[loops.size - 1])
    every_step_is_taken(stops(start, outer), inner)
    split_stops(start, outer, at, [sweep_of(inner)] + last)
    prove outer[..at] == loops[..at] and ([sweep_of(inner)] + last)[1..] == last
  }
}

// Whether a loop goes from each tile of a whole one to the next.
spec fn hops_over(between: Loop, whole: Sweep) -> Bool {
  sweep_of(between) == Sweep { ..whole, length: whole.length - between.hop + 1 }
}

proof fn tiles_cover_line(start: Move, whole: Sweep, between: Loop, steps: Int) {
  spec side = Sweep { ..whole, length: between.hop }
  spec here = stepped(start, whole, steps)

  require hops_over(between, whole), 0 <= steps < between.length

  claim same_moves(
    along([here] + hops_after(start, between, steps), side),
    line(start, whole)[steps..],
  )

  decreases between.length - steps

  all = line(start, whole)
  moves.along_joined([here], hops_after(start, between, steps), side)
  prove along([here], side) == all[steps..steps + side.length]
  if steps < between.length - 1 {
    next = min(steps + between.hop, between.length - 1)
    tiles_cover_line(start, whole, between, next)
    prove same_moves(along(hops_after(start, between, steps), side), all[next..])
    prove same_moves(all[steps..steps + side.length] + all[next..], all[steps..])
  }
}

proof fn tiles_cover_lines(starts: [Move], whole: Sweep, between: Loop) {
  spec side = Sweep { ..whole, length: between.hop }

  require hops_over(between, whole)

  claim same_moves(along(hops_along(starts, between), side), along(starts, whole))

  if starts.first() is some(first) {
    tiles_cover_lines(starts[1..], whole, between)
    tiles_cover_line(first, whole, between, 0)
    prove same_moves(along([first] + hops_after(first, between, 0), side), along([first], whole))
    moves.along_joined([first], starts[1..], whole)
    moves.along_joined(
      [first] + hops_after(first, between, 0),
      hops_along(starts[1..], between),
      side,
    )
  }
}

pub proof fn cutting_keeps_moves(
  start: Move,
  outer: [Loop],
  between: Loop,
  inner: [Sweep],
  at: Int,
) {
  require 0 <= at < inner.size, hops_over(between, inner[at])

  spec side = Sweep { ..inner[at], length: between.hop }
  spec cut = spread(stops(start, outer + [between]), inner.with_item_at(at, side))
  claim same_moves(cut, spread(stops(start, outer), inner))

  (starts, tiles) = (stops(start, outer), stops(start, outer + [between]))
  tiles_cover_lines(starts, inner[at], between)
  moves.spread_among(along(tiles, side), along(starts, inner[at]), inner.without(at))
  moves.spread_among(along(starts, inner[at]), along(tiles, side), inner.without(at))
  moves.any_can_be_outermost(starts, inner, at)
  moves.any_can_be_outermost(tiles, inner.with_item_at(at, side), at)
  prove inner.with_item_at(at, side).without(at) == inner.without(at)
}

pub proof fn singles_can_go(starts: [Move], loops: [Loop], last: [Sweep]) {
  spec kept = loops.filter(pass => pass.length > 1)
  claim spread(starts, kept.map(sweep_of) + last) == spread(starts, loops.map(sweep_of) + last)

  decreases loops.size

  if loops.first() is some(outer) {
    rest = loops[1..].filter(pass => pass.length > 1)
    singles_can_go(along(starts, sweep_of(outer)), loops[1..], last)
    prove (loops.map(sweep_of) + last)[1..] == loops[1..].map(sweep_of) + last
    if outer.length == 1 {
      moves.along_single(starts, sweep_of(outer))
    } else {
      prove (kept.map(sweep_of) + last)[1..] == rest.map(sweep_of) + last
    }
  }
}
