// Copies views that have many axes and no long one. Their loops would spend most of the time
// starting and stopping, so the moves of the inner ones are listed once, and that list is run many
// times.

import ./plan { Loop, Plan, bytes_moved }
import ./scalar { move }

// Two inner loops that make this many moves run well enough as they are.
const enough_moves = 32

// The list is short enough to stay in the cache, and is only made if it will be run a few times.
const longest_list = 256
const fewest_runs = 4

// Carries out the plan, or returns false, having done nothing, if it doesn't have such loops.
pub fn try_run(plan: Plan, edit to: [u8], from: [u8]) -> Bool {
  require plan.is_disjoint

  if count_moves(plan.loops.last_items(2)) >= enough_moves { return false }
  if count_moves(plan.loops) < longest_list * fewest_runs { return false }
  var split = plan.loops.size
  while count_moves(plan.loops[split - 1..]) <= longest_list and plan.loops[split - 1].hop == 1 {
    split -= 1
  }

  var moves = List<(Int, Int)>()
  inner = Plan { ..plan, to_start: 0, from_start: 0, loops: plan.loops[split..] }
  for (to_at, from_at) in inner.positions() {
    decreases _rest.left().size

    moves.push((to_at, from_at))
  }

  outer = Plan { ..plan, loops: plan.loops[..split] }
  match plan.width {
    1 => run_list(outer, moves, 1, edit to, from)
    2 => run_list(outer, moves, 2, edit to, from)
    4 => run_list(outer, moves, 4, edit to, from)
    8 => run_list(outer, moves, 8, edit to, from)
    else => run_list(outer, moves, plan.width, edit to, from)
  }

  true
}

// It's inlined so that a literal width becomes a plain load and store.
inline fn run_list(outer: Plan, moves: [(Int, Int)], width: Int, edit to: [u8], from: [u8]) {
  for (to_start, from_start) in outer.positions() {
    decreases _rest.left().size

    for (to_at, from_at) in moves {
      move(edit to, to_start + to_at, from, from_start + from_at, width)
    }
  }
}

fn count_moves(loops: [Loop]) -> Int { bytes_moved(loops, 1) }
