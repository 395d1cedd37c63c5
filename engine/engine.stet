// Carries out a planned copy.

import ./plan { Plan, once }

// Copies from one buffer to another.
pub fn run(take plan: Plan, edit to: [u8], from: [u8]) {
  width = plan.width
  inner = plan.loops.pop() else once
  plan.each_position((to_start, from_start) => {
    for i in 0..inner.length {
      to_at = to_start + i * inner.to_step
      from_at = from_start + i * inner.from_step
      to[to_at..to_at + width].copy_from(from[from_at..from_at + width])
    }
  })
}
