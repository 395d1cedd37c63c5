// Reads and writes a large copy in several places at once.
//
// One core gets the most from memory when it follows a few separate streams, and asks for each line
// a little before it's needed. That's about half as fast again as a plain memmove.

import ./by_record { move }
import ./plan { Loop, Plan, cache_line, once }

// How far ahead of each load and store to prefetch, in bytes.
pub const lead = 512

// More streams than this are more than the processor can follow.
pub const most_streams = 4

// The bytes that are copied from one stream before turning to the next.
const piece = 256

// A narrower move would spend much of its prefetching on the bytes after it.
const narrowest_move = 1024

// Shortens the outer loop to one of `count` stretches that cover it, and returns the loop that goes
// from each to the next. Stretches start at multiples of `unit`, and may overlap a little. If
// they'd overlap much, it leaves a single one.
pub fn split(edit plan: Plan, count: Int, unit: Int) -> Loop {
  require plan.is_disjoint, count >= 1, unit >= 1

  outer = plan.outer_loop()
  gap = outer.length / count / unit * unit
  length = outer.length - (count - 1) * gap
  if length - gap > gap / 8 { return once }
  plan = plan.part(0, length)
  Loop { length: count, to_step: gap * outer.to_step, from_step: gap * outer.from_step }
}

// Carries out a large plan whose moves are wide, or returns false, having done nothing.
pub fn try_run(plan: Plan, edit to: [u8], from: [u8]) -> Bool {
  require plan.is_disjoint

  if plan.width < narrowest_move { return false }
  var stretch = plan
  streams = split(edit stretch, most_streams, if plan.loops.is_empty() { cache_line } else { 1 })
  for (to_start, from_start) in stretch.positions() {
    decreases _rest.left().size

    copy_pieces(edit to, to_start, from, from_start, stretch.width, streams)
  }

  true
}

// The last piece is moved back to end with the move.
simd fn copy_pieces(
  edit to: [u8],
  to_start: Size,
  from: [u8],
  from_start: Size,
  width: Size,
  streams: Loop,
) {
  require width >= piece

  for next in 0..width by piece {
    at = min(next, width - piece)
    for stream in 0..streams.length {
      to_at = to_start + at + stream * streams.to_step
      from_at = from_start + at + stream * streams.from_step
      for line in 0..piece / cache_line {
        from.prefetch(from_at + lead + line * cache_line)
        to.prefetch(to_at + lead + line * cache_line)
      }

      move(edit to, to_at, from, from_at, piece)
    }
  }
}
