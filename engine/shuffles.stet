// Copies small records that lie close together in both buffers, a vector at a time.
//
// Along a loop with short steps, the bytes move in a pattern that repeats. A table for one period
// of it says where each byte of each vector comes from. That covers mirroring, thinning out,
// reordering colors, splitting and joining planes, and reading or writing a field, for records of
// any size.

import ./block { Block }
import ./plan { Loop, Plan, Step, bytes_moved }
import ./streams { lead, most_streams }

const vector = 64

// Marks a byte that a Load doesn't supply.
const no_lane = 128

// A period of about this many bytes spends little of its time on starting.
const long_period = 256

// A copy that would need more of either is nearer to a transpose.
const most_loads = 8
const most_planes = 8

// A vector of the source, and for each byte of a Store, the lane of it that goes there.
data Load { at: Step, lanes: [u8; vector] = [no_lane; vector] }

// A vector of the destination. Its first `count` loads supply `size` of its bytes, and the others
// keep their values.
data Store { at: Size, size: Size = 0, count: Size = 0, loads: [Load; most_loads] }

// The moves of `period` positions of a loop. Offsets are from those of the first move.
data Table { period: Size, stores: List<Store>, from_low: Int, from_high: Int }

// Carries out the plan, or returns false, having done nothing, if it has no such pattern.
pub fn try_run(plan: Plan, edit to: [u8], from: [u8]) -> Bool {
  require plan.is_disjoint, plan.is_inside(to.size, from.size)

  level = plan.loops.find_max_by(pass => if has_short_steps(pass) { pass.length } else { 0 })
    else return false
  var line = Plan { ..plan, loops: [plan.loops[level]] }
  if not has_short_steps(line.outer_loop()) { return false }

  // A period takes in the loops inside that one, and any outer ones that read the same lines.
  planes = plan.loops[..level].filter(Loop.shares_lines)
  var outer = Plan { ..plan, loops: plan.loops[..level].filter(pass => not pass.shares_lines()) }
  inner = plan.loops[level + 1..]
  period = period_of(line.outer_loop())
  if bytes_moved(planes, 1) > most_planes or line.outer_loop().length < period { return false }
  loops = planes + [Loop { ..line.outer_loop(), length: period }] + inner
  table =
    Table(Plan { to_start: 0, from_start: 0, width: plan.width, loops }, period) else return false

  // Several planes in either buffer are already several streams.
  has_planes = not planes.is_empty() or not inner.all(has_short_steps)
  count = if has_planes { 2 } else { most_streams }
  across = if outer.loops.is_empty() {
    streams.split(edit line, count, period)
  } else {
    streams.split(edit outer, count, 1)
  }

  for (to_start, from_start) in outer.positions() {
    decreases _rest.left().size

    table.copy_lines(
      Block { to_start, from_start, width: plan.width, rows: across, columns: line.outer_loop() },
      edit to,
      from,
    )
  }

  true
}

fn has_short_steps(pass: Loop) -> Bool { pass.to_step <= vector and pass.from_step.abs() <= vector }

// A number of positions that write whole vectors. Unless they all read the same bytes, they also
// span a vector of the source, so that no load has to reach outside it.
fn period_of(pass: Loop) -> Size {
  whole = vector / pass.to_step.gcd(vector)
  least = if pass.from_step == 0 { 1 } else { (vector - 1).ceil_div(pass.from_step.abs()) + 1 }
  wanted = min(long_period / max(pass.to_step, pass.from_step.abs()), pass.length)
  max(least.round_up(whole), wanted / whole * whole)
}

// Makes the table for some moves, which are in the order of the destination.
fn Table.new(moves: Plan, period: Size) -> Table? {
  (from_low, from_high) = moves.from_range()
  var table = Table { period, stores: [], from_low, from_high }, fits = true
  for (to_at, from_at) in moves.positions() {
    decreases _rest.left().size

    for byte in 0..moves.width { fits = fits and table.add(to_at + byte, from_at + byte) }
  }

  if fits { table } else { none }
}

// Adds one byte, or returns false if its Store would need too many loads.
inline fn Table.add(edit self, to_at: Int, from_at: Int) -> Bool {
  end = if @stores.last() is some(last) { last.at + vector } else { 0 }
  if to_at >= end {
    at = if to_at < end + vector { end } else { to_at }
    @stores.push(Store { at, loads: [Load { at: @from_low }; most_loads] })
  }

  at = max(min(from_at - (from_at - @from_low) % vector, @from_high - vector), @from_low)
  edit store = @stores[@stores.size - 1]
  i = store.loads[..store.count].find_last_where(load => load.at == at) else store.count
  if i == most_loads { return false }
  store.count = max(store.count, i + 1)
  store.size += 1
  store.loads[i].at = at
  store.loads[i].lanes[to_at - store.at] = u8(from_at - at)
  true
}

// Copies rows that each have at least one period, taking care not to reach outside the buffers.
fn Table.copy_lines(self, block: Block, edit to: [u8], from: [u8]) {
  if @from_high - @from_low >= vector {
    @copy_to_end(block, edit to, from)
    return
  }

  // Each row repeats a few bytes, which may be too near the end of the source to load as a vector.
  var padded = [u8(0); most_streams * vector]
  for row in 0..block.rows.length {
    bytes = from[block.from_at(row, 0) + @from_low..][..@from_high - @from_low]
    padded[row * vector..][..bytes.size].copy_from(bytes)
  }

  rows = Loop { ..block.rows, from_step: vector }
  @copy_to_end(Block { ..block, from_start: -@from_low, rows }, edit to, padded)
}

// The last vector may pass the end of the destination, though its records don't.
fn Table.copy_to_end(self, block: Block, edit to: [u8], from: [u8]) {
  last = block.columns.length - @period
  if block.to_at(block.rows.length - 1, last) + @stores[@stores.size - 1].at + vector <= to.size {
    @copy_vectors(block, edit to, from)
    return
  }

  if last >= @period {
    @copy_vectors(Block { ..block, columns: Loop { ..block.columns, length: last } }, edit to, from)
  } else {
    @copy_bytes(block, 0, edit to, from)
  }

  @copy_bytes(block, last, edit to, from)
}

// Copies the period at one column of each row, a byte at a time.
fn Table.copy_bytes(self, block: Block, column: Int, edit to: [u8], from: [u8]) {
  for row in 0..block.rows.length {
    for store in @stores {
      for load in store.loads[..store.count] {
        (to_at, from_at) =
          (block.to_at(row, column) + store.at, block.from_at(row, column) + load.at)
        for k, lane in load.lanes {
          if lane != no_lane { to[to_at + k] = from[from_at + lane] }
        }
      }
    }
  }
}

fn Table.copy_vectors(self, block: Block, edit to: [u8], from: [u8]) {
  match @stores.max_by(store => store.count)?.count else 0 {
    1 => shuffle<1>(self, block, edit to, from)
    2 => shuffle<2>(self, block, edit to, from)
    3 => shuffle<3>(self, block, edit to, from)
    4 => shuffle<4>(self, block, edit to, from)
    5 | 6 => shuffle<6>(self, block, edit to, from)
    else => shuffle<most_loads>(self, block, edit to, from)
  }
}

// Takes a period from each row in turn. The last period is moved back to end with the row.
simd fn shuffle<loads>(table: Table, block: Block, edit to: [u8], from: [u8]) {
  require block.columns.length >= table.period > 0, to.size >= vector, from.size >= vector

  from_lead = if block.columns.from_step < 0 { -lead } else { lead }
  for next in 0..block.columns.length by table.period {
    column = min(next, block.columns.length - table.period)
    for row in 0..block.rows.length {
      to_start: Size = block.to_at(row, column)
      from_start: Size = block.from_at(row, column)
      for store in table.stores {
        to_at = to_start + store.at
        to.prefetch(to_at + lead)
        edit target = to[to_at..to_at + vector]
        var bytes = [u8(0); vector]

        // Reading a new buffer before writing it would make each of its pages fault twice.
        if store.size < vector {
          for k in 0..vector { bytes[k] = target[k] }
        }

        for i in 0..loads {
          load = store.loads[i]
          from_at = from_start + load.at
          from.prefetch(from_at + from_lead)
          source = from[from_at..from_at + vector]
          var loaded = [u8(0); vector]
          for k in 0..vector { loaded[k] = source[k] }
          for k in 0..vector {
            bytes[k] = if load.lanes[k] < no_lane {
              loaded[Int(load.lanes[k] % vector)]
            } else {
              bytes[k]
            }
          }
        }

        for k in 0..vector { target[k] = bytes[k] }
      }
    }
  }
}
