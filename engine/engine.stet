// Carries out a planned copy.

import ./plan { Plan, once }

// Copies from one buffer to another.
pub fn run(take plan: Plan, edit to: [u8], from: [u8]) {
  width = plan.width
  inner = plan.loops.pop() else once
  plan.each_position((to_start, from_start) => {
    for i in 0..inner.length {
      to_at = to_start + i * inner.to_step
      from_at = from_start + i * inner.from_step
      to[to_at..to_at + width].copy_from(from[from_at..from_at + width])
    }
  })
}

// Copies within one buffer, with no temporary one. As memmove does, it starts at the end that the
// bytes move toward, so that each has been read before it's overwritten.
pub fn shift(take plan: Plan, edit buffer: [u8]) {
  require plan.is_shift()

  if plan.to_start == plan.from_start { return }
  if plan.to_start > plan.from_start {
    for i in 0..plan.loops.size { plan.reverse_loop(i) }
  }

  width = plan.width
  inner = plan.loops.pop() else once
  plan.each_position((to_start, from_start) => {
    for i in 0..inner.length {
      buffer.copy_items(from_start + i * inner.from_step, to_start + i * inner.to_step, width)
    }
  })
}
