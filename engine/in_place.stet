// Copies between overlapping views of one buffer, without a temporary copy of the whole source.

import ./plan { Plan, default_grain }
import ./shifts

// Carries out the plan, or returns false, having done nothing, if it needs that temporary copy.
pub fn try_run(take plan: Plan, edit buffer: [u8], grain: Size = default_grain) -> Bool {
  if plan.is_shift() {
    shifts.run(plan, edit buffer, grain)
    return true
  }

  false
}
