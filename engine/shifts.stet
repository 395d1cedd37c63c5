// Copies within one buffer where every byte moves the same distance, as in scrolling.

import parallel
import ./engine
import ./moves { is_copied }
import ./plan { Plan }
import ./serial

pub fn run(take plan: Plan, edit buffer: [u8], grain: Size) {
  require plan.is_shift()
  claim if (old plan).is_for_one_core(grain) {
    is_copied((old plan).moves(), old buffer, old buffer, buffer)
  }

  if plan.to_start == plan.from_start or not plan.is_worth_sharing(grain) {
    serial.shift(plan, edit buffer)
    return
  }

  // Turns start at the end that the bytes move toward, so that none overwrites a later one's
  // source.
  is_forward = plan.to_start > plan.from_start
  var turns = plan.in_turns(grain, _ => true)
  if is_forward { turns.outer.reverse_loops() }
  for turn in turns.plans() { share(turn, edit buffer, grain) }
}

fn share(plan: Plan, edit buffer: [u8], grain: Size) {
  outer = plan.outer_loop()
  distance = (plan.from_start - plan.to_start).abs()
  edge = distance.ceil_div(outer.to_step)
  if plan.slab_start(0) is some(start) {
    positions = outer.share(plan.count_parts(grain))
    plan.each_part(edit buffer[start..], positions, (first, stop, edit chunk) => {
      base = start + first * outer.to_step

      // allow(slow-guard): it only looks at a few loops.
      serial.shift(plan.part(first, stop).rebased(base, base), edit chunk)
    })
  } else if edge <= outer.length / 16 {
    shift_with_edges(plan, edge, edit buffer, grain)
  } else if distance >= outer.to_step {
    shift_in_waves(plan, distance / outer.to_step, edit buffer, grain)
  } else {
    // allow(slow-guard): it only looks at a few loops.
    serial.shift(plan, edit buffer)
  }
}

// For a short distance. Each core shifts its own part, except for the positions at one edge, whose
// source may be in the next part. Those are saved first.
fn shift_with_edges(plan: Plan, edge: Size, edit buffer: [u8], grain: Size) {
  outer = plan.outer_loop()
  var parts = plan.count_parts(grain)
  if edge * parts > outer.length / 32 { parts = 4 }
  positions = outer.share(parts)
  saved = parallel.filled_by(outer.length.ceil_div(positions), k => {
    (outside, _) = cut_edge(plan, k * positions, min((k + 1) * positions, outer.length), edge)
    var bytes = List.filled(outside.size(), u8(0))
    serial.run(outside.through_temporary().0, edit bytes, buffer)
    bytes
  })

  plan.each_part(edit buffer[plan.to_start..], positions, (first, stop, edit chunk) => {
    base = plan.to_start + first * outer.to_step
    (outside, inside) = cut_edge(plan.rebased(base, base), first, stop, edge)

    // allow(slow-guard): it only looks at a few loops.
    if inside is some(rest) { serial.shift(rest, edit chunk) }
    serial.run(outside.through_temporary().1, edit chunk, saved[first / positions])
  })
}

// Divides positions first..stop into the edge that's nearer to the source, and any others.
fn cut_edge(plan: Plan, first: Int, stop: Int, edge: Size) -> (Plan, Plan?) {
  if stop - first <= edge { return (plan.part(first, stop), none) }
  if plan.from_start > plan.to_start {
    (plan.part(stop - edge, stop), plan.part(first, stop - edge))
  } else {
    (plan.part(first, first + edge), plan.part(first + edge, stop))
  }
}

// For a long distance. A wave is short enough to lie apart from its source.
fn shift_in_waves(plan: Plan, wave: Size, edit buffer: [u8], grain: Size) {
  length = plan.outer_loop().length
  for done in 0..length by wave {
    size = min(wave, length - done)
    first = if plan.from_start > plan.to_start { done } else { length - done - size }
    if not engine.try_apart(plan.part(first, first + size), edit buffer, grain) {
      panic("a wave overlaps its source")
    }
  }
}
