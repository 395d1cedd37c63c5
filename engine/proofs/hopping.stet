// Why the odometer misses no position.

part of positions

spec fn is_position(loops: [Loop], steps: [Size]) -> Bool {
  steps.size == loops.size and every level, pass in loops { steps[level] < pass.length }
}

// The positions after the one that's `here`, where each loop has taken so many steps.
spec fn stops_after(here: Move, loops: [Loop], steps: [Size]) -> [Move] {
  inner = loops.last() else return []
  taken = steps.last() else return []
  start = stepped(here, sweep_of(inner), -taken)
  outer = stops_after(start, loops[..loops.size - 1], steps[..steps.size - 1])
  hops_after(start, inner, taken) + hops_along(outer, inner)
}

spec fn comes_next(loops: [Loop], was: Move, before: [Size], now: Move, steps: [Size]) -> Bool {
  stops_after(was, loops, before) == [now] + stops_after(now, loops, steps)
}

spec fn wound_back(here: Move, loops: [Loop], steps: [Size], level: Int) -> Move {
  inner = loops.last() else return here
  taken = steps.last() else return here
  if loops.size <= level { return here }
  wound_back(
    stepped(here, sweep_of(inner), -taken),
    loops[..loops.size - 1],
    steps[..steps.size - 1],
    level,
  )
}

proof fn wound_back_one_more(here: Move, loops: [Loop], steps: [Size], level: Int) {
  require steps.size == loops.size, 0 <= level < loops.size
  claim wound_back(here, loops, steps, level)
    == stepped(wound_back(here, loops, steps, level + 1), sweep_of(loops[level]), -steps[level])
  decreases loops.size

  last = loops.size - 1
  if level < last {
    wound_back_one_more(
      stepped(here, sweep_of(loops[last]), -steps[last]),
      loops[..last],
      steps[..last],
      level,
    )
  }
}

proof fn first_comes_first(start: Move, loops: [Loop], steps: [Size]) {
  require steps.size == loops.size, every taken in steps { taken == 0 }
  claim stops(start, loops) == [start] + stops_after(start, loops, steps)

  if loops.size > 0 {
    first_comes_first(start, loops[..loops.size - 1], steps[..steps.size - 1])
  }
}

proof fn last_comes_last(here: Move, loops: [Loop], steps: [Size]) {
  require steps.size == loops.size, every i, pass in loops { steps[i] == pass.length - 1 }
  claim stops_after(here, loops, steps).is_empty()
  decreases loops.size

  last = loops.size - 1
  if last >= 0 {
    last_comes_last(
      stepped(here, sweep_of(loops[last]), -steps[last]),
      loops[..last],
      steps[..last],
    )
  }
}

proof fn hop_comes_next(
  loops: [Loop],
  was: Move,
  before: [Size],
  now: Move,
  steps: [Size],
  level: Int,
) {
  require 0 <= level < loops.size, before.size == loops.size, steps.size == loops.size

  spec pass = loops[level]

  require steps[..level] == before[..level]
  require every i in level + 1..loops.size { before[i] == loops[i].length - 1 and steps[i] == 0 }
  require before[level] < pass.length - 1,
    steps[level] == min(before[level] + pass.hop, pass.length - 1)
  require now == stepped(
    wound_back(was, loops, before, level + 1),
    sweep_of(pass),
    steps[level] - before[level],
  )

  claim comes_next(loops, was, before, now, steps)

  decreases loops.size

  last = loops.size - 1
  start = stepped(was, sweep_of(loops[last]), -before[last])
  if level < last {
    hop_comes_next(loops[..last], start, before[..last], now, steps[..last], level)
  } else {
    prove stepped(start, sweep_of(pass), steps[last]) == now
  }
}
