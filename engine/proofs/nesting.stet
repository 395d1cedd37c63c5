// Loops that step clear of those inside them write each byte once, from the lowest to the highest.

part of moves

// Whether each move writes at least `gap` bytes after all the earlier ones.
spec fn is_spaced(all: [Move], gap: Int) -> Bool {
  every j in 0..all.size {
    every i in 0..j { all[i].to + gap <= all[j].to }
  }
}

proof fn along_is_spaced(starts: [Move], sweep: Sweep, gap: Int) {
  require 1 <= gap <= sweep.to_step, is_spaced(starts, gap + span(sweep))
  claim is_spaced(along(starts, sweep), gap)

  if starts.last() is some(last) {
    earlier = starts[..starts.size - 1]
    along_is_spaced(earlier, sweep, gap)
  }
}

pub proof fn nested_loops_rise(starts: [Move], sweeps: [Sweep]) {
  require is_nested(sweeps), is_spaced(starts, 1 + sweeps.sum(span))
  claim is_rising(spread(starts, sweeps))
  decreases sweeps.size

  if sweeps.first() is some(outer) {
    along_is_spaced(starts, outer, 1 + sweeps[1..].sum(span))
    nested_loops_rise(along(starts, outer), sweeps[1..])
  }
}

proof fn joining_keeps_nesting(sweeps: [Sweep], at: Int) {
  require 1 <= at < sweeps.size, continues(sweeps[at - 1], sweeps[at])
  claim if is_nested(sweeps) {
    is_nested(joined_at(sweeps, at)) and joined_at(sweeps, at).sum(span) == sweeps.sum(span)
  }

  decreases at

  if at > 1 {
    prove joined_at(sweeps, at)[1..] == joined_at(sweeps[1..], at - 1)
    joining_keeps_nesting(sweeps[1..], at - 1)
  } else if is_nested(sweeps) {
    prove is_nested(sweeps[1..])
    prove span(joined(sweeps[0], sweeps[1])) == span(sweeps[0]) + span(sweeps[1])
  }
}

// How far the loops reach between them, if their steps are no longer than this.
pub spec fn span_up_to(sweeps: [Sweep], step: Int) -> Int {
  sweeps.sum(sweep => if sweep.to_step.abs() <= step { span(sweep) } else { 0 })
}

// Whether loops would be nested around moves of this width, once they were reversed and sorted.
pub spec fn can_nest(sweeps: [Sweep], width: Int) -> Bool {
  every sweep in sweeps { sweep.length >= 1 and steps_clear(sweep, sweeps, width) }
}

pub spec fn steps_clear(sweep: Sweep, sweeps: [Sweep], width: Int) -> Bool {
  width + span_up_to(sweeps, sweep.to_step.abs()) - span(sweep) <= sweep.to_step.abs()
}

pub proof fn reversed_can_nest(sweeps: [Sweep], width: Int, at: Int) {
  require can_nest(sweeps, width), 0 <= at < sweeps.size

  spec turned = sweeps.with_item_at(at, reversed(sweeps[at]))
  claim can_nest(turned, width)
}

pub proof fn sorted_can_nest(sorted: [Sweep], sweeps: [Sweep], width: Int) {
  require is_permutation(sorted, sweeps), can_nest(sweeps, width)
  claim can_nest(sorted, width)
}

pub proof fn sorted_is_nested(sweeps: [Sweep], width: Int, at: Int) {
  require can_nest(sweeps, width), width >= 1, 0 <= at <= sweeps.size
  require every j in 0..sweeps.size {
    every i in 0..=j { sweeps[i].to_step >= sweeps[j].to_step >= 0 }
  }

  claim is_nested(sweeps[at..] + [bytes_of(width)])
  decreases sweeps.size - at

  if at < sweeps.size {
    step = sweeps[at].to_step
    sorted_is_nested(sweeps, width, at + 1)
    prove span_up_to(sweeps[at..], step) == sweeps[at..].sum(span)
    prove span_up_to(sweeps[at..], step) <= span_up_to(sweeps, step)
  }
}
