fn moves(plan: Plan) -> List<(Int, Int)> {
  var all = List<(Int, Int)>()
  for (to, from) in plan.positions() { all.push((to, from)) }
  all
}

fn packing(lengths: [Int], from_steps: [Int]) -> Plan {
  var loops = List<Loop>(), to_step = 1
  for i, length in reverse lengths {
    loops.insert(0, Loop { length, to_step, from_step: from_steps[i] })
    to_step *= length
  }

  Plan { to_start: 0, from_start: 0, width: 1, loops, is_disjoint: true }
}

test "a large transpose goes by square tiles" {
  var plan = packing([1000, 1000], [1, 1000])
  cut(edit plan)
  expect plan.loops.map(pass => (pass.length, pass.hop))
    == [(873, 128), (873, 128), (128, 1), (128, 1)]
}

test "a short axis doesn't stay innermost" {
  var plan = packing([1 << 20, 3], [3, -1])
  cut(edit plan)
  expect plan.loops.last_items(2).map(pass => pass.length) == [3, 4096]
}

test "long rows that run the same way in both views are left whole" {
  whole = packing([1000, 1000], [2000, each(-1, 0, 2)])
  var plan = copy whole
  cut(edit plan)
  expect plan == whole
}

type Side = Int where 2 <= it <= 40
type Depth = Int where 2 <= it <= 5
type TileSize = Int where 1 <= it <= 2000

test "tiles make every move, and no others" (
  a: Side,
  b: Depth,
  c: Side,
  steps: [i8; 3],
  size: TileSize,
) {
  whole = packing([a, b, c], steps.map(step => Int(step)))
  var plan = copy whole
  cut(edit plan, size)
  expect Set.of(moves(plan)) == Set.of(moves(whole))
  expect plan.loops.last_items(2).all(pass => pass.hop == 1)
}

// A block visits every position of its two loops, so a loop over tiles there would copy each record
// as many times as the tile is long.
test "a tile with only one side still supplies both loops of a block" {
  var plan = packing([2, 100_000], [19_999, 20_000])
  cut(edit plan)
  expect plan.loops.any(pass => pass.hop > 1)
  expect plan.loops.last_items(2).all(pass => pass.hop == 1)
}
