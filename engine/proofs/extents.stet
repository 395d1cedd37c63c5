// The ranges that loops stay within.

part of moves

pub spec fn to_back(sweep: Sweep) -> Int { reach(sweep.length, -sweep.to_step) }
pub spec fn to_ahead(sweep: Sweep) -> Int { reach(sweep.length, sweep.to_step) }
pub spec fn from_back(sweep: Sweep) -> Int { reach(sweep.length, -sweep.from_step) }
pub spec fn from_ahead(sweep: Sweep) -> Int { reach(sweep.length, sweep.from_step) }

pub spec fn reach(length: Int, step: Int) -> Int {
  claim result >= 0

  max((length - 1) * step, 0)
}

proof fn spread_stays_within(starts: [Move], sweeps: [Sweep], limits: Extent) {
  require every start in starts { extent_of(start, sweeps).is_within(limits) }
  claim every move in spread(starts, sweeps) { limits.has(move) }
  decreases sweeps.size

  if sweeps.first() is some(outer) {
    prove every move in along(starts, outer) { extent_of(move, sweeps[1..]).is_within(limits) } by {
      (start, steps) = origin(starts, outer, move)
      step_stays_within(outer, steps)
    }

    spread_stays_within(along(starts, outer), sweeps[1..], limits)
  }
}

pub proof fn step_stays_within(sweep: Sweep, steps: Int) {
  require 0 <= steps < sweep.length
  claim -to_back(sweep) <= steps * sweep.to_step <= to_ahead(sweep)
  claim -from_back(sweep) <= steps * sweep.from_step <= from_ahead(sweep)
}

pub proof fn moves_are_in_extent(start: Move, sweeps: [Sweep]) {
  claim every move in spread([start], sweeps) { extent_of(start, sweeps).has(move) }

  spread_stays_within([start], sweeps, extent_of(start, sweeps))
}

proof fn joining_keeps_extent(start: Move, sweeps: [Sweep], at: Int) {
  require 1 <= at < sweeps.size, continues(sweeps[at - 1], sweeps[at])
  claim if sweeps[at - 1].length >= 1 and sweeps[at].length >= 1 {
    extent_of(start, joined_at(sweeps, at)) == extent_of(start, sweeps)
  }

  (outer, inner) = (sweeps[at - 1], sweeps[at])
  if outer.length >= 1 and inner.length >= 1 {
    reaches_add_up(outer.length, inner.length, inner.to_step)
    reaches_add_up(outer.length, inner.length, -inner.to_step)
    reaches_add_up(outer.length, inner.length, inner.from_step)
    reaches_add_up(outer.length, inner.length, -inner.from_step)
    prove sweeps == sweeps[..at - 1] + [outer, inner] + sweeps[at + 1..]
  }
}

proof fn reaches_add_up(outer: Int, inner: Int, step: Int) {
  require outer >= 1, inner >= 1
  claim reach(outer, inner * step) + reach(inner, step) == reach(outer * inner, step)
}

pub proof fn extent_of_views(record_size: Int, start: Move, to: [Axis], from: [Axis]) {
  require same_shape(to, from), record_size >= 1
  claim extent_of(start, paired(to, from) + [bytes_of(record_size)])
    == plain_extent(record_size, start, to, from)

  if paired(to, from).last() is some(sweep) {
    last = to.size - 1
    prove paired(to, from) == paired(to[..last], from[..last]) + [sweep]
    prove to_back(sweep) == back(to[last]) and to_ahead(sweep) == ahead(to[last])
    prove from_back(sweep) == back(from[last]) and from_ahead(sweep) == ahead(from[last])
    extent_of_views(record_size, start, to[..last], from[..last])
  }
}

// A loop that stays inside its buffers has no numbers that could overflow.
pub proof fn sweep_is_small(start: Move, sweeps: [Sweep], at: Int) {
  require 0 <= at < sweeps.size

  spec sweep = sweeps[at]
  claim if extent_of(start, sweeps).could_fit() and sweep.length >= 2 {
    is_small(start.to, sweep.length, sweep.to_step)
      and is_small(start.from, sweep.length, sweep.from_step)
      and (sweep.to_step == 0 or sweep.length <= Size.largest())
  }

  prove from_back(sweep) <= sweeps.sum(from_back) and from_ahead(sweep) <= sweeps.sum(from_ahead)
}

spec fn is_small(start: Int, length: Int, step: Int) -> Bool {
  0 <= start < Size.largest()
    and 0 <= start + (length - 1) * step < Size.largest()
    and -Size.largest() < step < Size.largest()
    and -2 * Size.largest() < length * step < 2 * Size.largest()
}

pub proof fn span_is_extent(sweeps: [Sweep]) {
  claim sweeps.sum(span) <= sweeps.sum(to_back) + sweeps.sum(to_ahead)

  if sweeps.first() is some(outer) { span_is_extent(sweeps[1..]) }
}
