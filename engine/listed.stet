// Copies views that have many axes and no long one. Their loops would spend most of the time
// starting and stopping, so the moves of the inner ones are listed once, and that list is run many
// times.

import ./by_record { move }
import ./moves { Move, along, bytes_of, from_each, is_copied, shifted }
import ./plan { Loop, Plan, bytes_moved, sweep_of }
import ./positions { has_no_hops }

// Two inner loops that make this many moves run well enough as they are.
const enough_moves = 32

// The list is short enough to stay in the cache, and is only made if it will be run a few times.
const longest_list = 256
const fewest_runs = 4

// Carries out the plan, or returns false, having done nothing, if it doesn't have such loops.
pub fn try_run(plan: Plan, edit to: [u8], from: [u8]) -> Bool {
  require plan.is_disjoint
  claim if result { is_copied(plan.tiled_moves(), from, old to, to) } else { to == old to }

  if count_moves(plan.loops.last_items(2)) >= enough_moves { return false }
  if count_moves(plan.loops) < longest_list * fewest_runs { return false }
  var split = plan.loops.size
  while count_moves(plan.loops[split - 1..]) <= longest_list and plan.loops[split - 1].hop == 1 {
    invariant has_no_hops(plan.loops[split..])

    split -= 1
  }

  offsets = list_positions(Plan { ..plan, to_start: 0, from_start: 0, loops: plan.loops[split..] })
  outer = Plan { ..plan, loops: plan.loops[..split] }
  prove from_each(outer.stops(), offsets.map(move_of)) == plan.stops() by {
    positions.split_stops(plan.start(), plan.loops, split, [])
    positions.split_stops(Move { to: 0, from: 0 }, plan.loops[split..], 0, [])
    moves.spread_from_each(outer.stops(), plan.loops[split..].map(sweep_of))
  }

  match plan.width {
    1 => run_list(outer, offsets, 1, edit to, from)
    2 => run_list(outer, offsets, 2, edit to, from)
    4 => run_list(outer, offsets, 4, edit to, from)
    8 => run_list(outer, offsets, 8, edit to, from)
    else => run_list(outer, offsets, plan.width, edit to, from)
  }

  true
}

spec fn move_of(offsets: (Int, Int)) -> Move { Move { to: offsets.0, from: offsets.1 } }

fn list_positions(plan: Plan) -> List<(Int, Int)> {
  claim result.map(move_of) == plan.stops()

  var offsets = List<(Int, Int)>()
  for position in plan.positions() {
    invariant offsets.map(move_of) + _rest.left() == plan.stops()
    decreases _rest.left().size

    offsets.push(position)
  }

  offsets
}

// It's inlined so that a literal width becomes a plain load and store.
inline fn run_list(outer: Plan, offsets: [(Int, Int)], width: Int, edit to: [u8], from: [u8]) {
  spec inner = offsets.map(move_of)
  claim is_copied(along(from_each(outer.stops(), inner), bytes_of(width)), from, old to, to)

  spec var starts: [Move] = []
  for (to_start, from_start) in outer.positions() {
    invariant starts + _rest.left() == outer.stops()
    decreases _rest.left().size

    spec start = Move { to: to_start, from: from_start }
    for i, (to_at, from_at) in offsets {
      spec done = from_each(starts, inner) + shifted(inner, start)[..i]

      // The whole list has been run at each earlier start, and its first i moves at this one.
      invariant is_copied(along(done, bytes_of(width)), from, old to, to)

      spec before = to
      move(edit to, to_start + to_at, from, from_start + from_at, width)
      proof moves.one_more_run(done, shifted(inner, start)[i], width, from, old to, before, to)
    }

    spec starts = starts + [start]
  }
}

fn count_moves(loops: [Loop]) -> Int { bytes_moved(loops, 1) }
