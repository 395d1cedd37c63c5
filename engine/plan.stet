// Turns a copy between two views into as few loops as it can, in the order that suits memory.

part dividing, slabs, proofs/plans

import ../axes { count, has_records }
import ../axis_list { AxisList }
import ../shapes { same_shape }
import ./moves { Move, Sweep, bytes_of, can_nest, is_nested, is_rising, same_moves, spread }
import ./moves { Extent, extent_of, paired, plain_extent, plain_moves, same_effect }
import ./positions { Positions, has_no_hops, stops }

pub const cache_line = 64

// No step is longer than a buffer. Saying so keeps tests for overflow out of the inner loops.
pub type Step = Int where -(1 << 56) <= it <= 1 << 56

pub type Count = Int where 1 <= it <= 1 << 56

// One axis of a copy, with its step in bytes in each buffer. A loop over tiles advances `hop`
// positions at a time, and takes a shorter hop if it needs one to end on its last position.
pub data Loop { length: Count, to_step: Step, from_step: Step, hop: Count = 1 }

pub const once = Loop { length: 1, to_step: 0, from_step: 0 }

// Whether positions that are next to each other may read the same cache line.
pub fn Loop.shares_lines(self) -> Bool { 0 < @from_step.abs() < cache_line }

// Moves `width` bytes at each position of the loops, which are listed from the outermost in.
pub data Plan {
  to_start: Int,
  from_start: Int,
  width: Int,
  loops: List<Loop>,
  // No byte is written twice, so the moves can be made in any order.
  is_disjoint: Bool = false,
  // It's all or part of a copy that's unlikely to be in the cache, so prefetching pays.
  is_large: Bool = false,
}

pub spec fn sweep_of(pass: Loop) -> Sweep {
  Sweep { length: pass.length, to_step: pass.to_step, from_step: pass.from_step }
}

pub spec fn Plan.start(self) -> Move { Move { to: @to_start, from: @from_start } }

pub spec fn Plan.sweeps(self) -> [Sweep] { @loops.map(sweep_of) + [bytes_of(@width)] }

// The bytes that the plan moves, in order, before it's cut into tiles.
pub spec fn Plan.moves(self) -> [Move] { spread([@start()], @sweeps()) }

pub spec fn Plan.extent(self) -> Extent { extent_of(@start(), @sweeps()) }

// Whether every loop takes a step in the destination, and some buffers could hold all the moves.
pub spec fn Plan.is_sound(self) -> Bool {
  @width >= 1 and every pass in @loops { takes_steps(pass) } and @extent().could_fit()
}

// Whether it hasn't been cut up, and is only marked as disjoint if it writes no byte twice.
pub spec fn Plan.is_as_planned(self) -> Bool {
  not @is_large
    and has_no_hops(@loops)
    and (not @is_disjoint or (is_rising(@moves()) and is_nested(@sweeps())))
}

spec fn takes_steps(pass: Loop) -> Bool { pass.length >= 2 and pass.to_step != 0 and pass.hop == 1 }

// Plans a copy between two views that have the same shape and at least one record.
pub fn Plan.new(
  record_size: Int,
  to_start: Int,
  to: AxisList,
  from_start: Int,
  from: AxisList,
) -> Plan {
  spec start = Move { to: to_start, from: from_start }
  spec extent = plain_extent(record_size, start, to.items(), from.items())
  proved require record_size >= 1, same_shape(to.items(), from.items()), has_records(to.items())
  proved require extent.could_fit()
  claim never panics
  claim result.is_sound() and result.extent().is_within(extent) and not result.is_large

  // It leaves the same bytes as copying each record in turn.
  claim same_effect(result.moves(), plain_moves(record_size, start, to.items(), from.items()))

  claim if result.is_disjoint {
    result.most_work() <= count(to.items()) * max(record_size, cache_line)
  }

  // A plan that's marked as disjoint writes no byte twice.
  claim if result.is_disjoint { is_rising(result.moves()) and is_nested(result.sweeps()) }

  var plan = Plan { to_start, from_start, width: record_size, loops: [] }
  spec sweeps = paired(to.items(), from.items()) + [bytes_of(record_size)]
  proof moves.loops_make_plain_moves(record_size, start, to.items(), from.items())
  proof moves.extent_of_views(record_size, start, to.items(), from.items())
  for i in 0..to.size {
    invariant every pass in plan.loops { takes_steps(pass) }
    invariant extent_of(plan.start(), plan.loops.map(sweep_of) + sweeps[i..]).is_within(extent)
    invariant same_effect(
      spread([plan.start()], plan.loops.map(sweep_of) + sweeps[i..]),
      spread([start], sweeps),
    )

    spec done = plan.loops.map(sweep_of)
    prove sweeps[i..] == [sweeps[i]] + sweeps[i + 1..]
    proof moves.sweep_is_small(plan.start(), done + sweeps[i..], done.size)
    (axis, from_step) = (to.at(i), from.at(i).stride)
    if axis.stride == 0 {
      // Each pass would overwrite the one before it, so only the last is made.
      proof moves.repeats_can_go(plan.start(), done, sweeps[i], sweeps[i + 1..])
      plan.from_start += (axis.length - 1) * from_step
    } else {
      plan.loops.push(Loop { length: axis.length, to_step: axis.stride, from_step })
      prove plan.loops.map(sweep_of) + sweeps[i + 1..] == done + sweeps[i..]
    }
  }

  prove plan.is_sound()
  proof moves.span_is_extent(plan.sweeps())

  // Where records of the destination overlap, the order of the writes decides what's left there.
  plan.is_disjoint = writes_nest(plan.loops, record_size)
  if plan.is_disjoint { plan.follow_destination() }
  plan.merge_loops()
  proof if plan.is_disjoint {
    no_more_work(plan, spread([start], sweeps), count(to.items()), record_size)
  }

  plan
}

// Whether each loop steps clear of all that the loops with smaller steps write. That holds for any
// view that was cut from a packed one. It can say no to interleaved records that never touch, which
// only costs speed.
pub fn writes_nest(loops: [Loop], width: Int) -> Bool {
  spec sweeps = loops.map(sweep_of)
  proved require every pass in loops { pass.length >= 2 }
  proved require 1 <= width <= Size.largest() - sweeps.sum(moves.span)
  claim never panics
  claim if result { can_nest(sweeps, width) }

  for i, outer in loops {
    invariant every sweep in sweeps[..i] { moves.steps_clear(sweep, sweeps, width) }

    var covered = width
    for j, inner in loops {
      invariant covered
        == width
          + moves.span_up_to(sweeps[..j], outer.to_step.abs())
          - if i < j { moves.span(sweeps[i]) } else { 0 }

      prove moves.span_up_to(sweeps[..j + 1], outer.to_step.abs()) <= sweeps.sum(moves.span)
      if j != i and inner.to_step.abs() <= outer.to_step.abs() {
        covered += (inner.length - 1) * inner.to_step.abs()
      }
    }

    if covered > outer.to_step.abs() { return false }
  }

  true
}

// Reorders the loops to write from the lowest address to the highest.
fn Plan.follow_destination(edit self) {
  proved require @is_sound(), can_nest(@loops.map(sweep_of), @width)
  claim never panics
  claim @is_sound() and @extent() == (old self).extent()
  claim same_effect(@moves(), (old self).moves()) and is_rising(@moves()) and is_nested(@sweeps())

  for i in 0..@loops.size {
    invariant same_moves(@moves(), (old self).moves()) and can_nest(@loops.map(sweep_of), @width)
    invariant @is_sound() and @extent() == (old self).extent()
    invariant every pass in @loops[..i] { pass.to_step >= 0 }

    proof moves.reversed_can_nest(@loops.map(sweep_of), @width, i)
    proof moves.sweep_is_small(@start(), @sweeps(), i)
    if @loops[i].to_step < 0 { @reverse_loop(i) }
  }

  spec unsorted = self
  @loops.sort_with((a, b) => a.to_step > b.to_step)
  proof permutation_map(@loops, unsorted.loops, sweep_of)
  proof moves.sorting_keeps_moves([@start()], @sweeps(), unsorted.sweeps())
  proof moves.sorted_can_nest(@loops.map(sweep_of), unsorted.loops.map(sweep_of), @width)
  proof moves.sorted_is_nested(@loops.map(sweep_of), @width, 0)
  proof moves.nested_loops_rise([@start()], @sweeps())
  proof moves.any_order_will_do(@moves(), (old self).moves())
}

// Makes the same moves, from the last to the first.
pub fn Plan.reverse_loops(edit self) {
  spec sweeps = (old @loops).map(sweep_of)
  claim same_moves(@moves(), (old self).moves())
    and @loops.map(sweep_of) == sweeps.map(moves.reversed)
  claim @width == old @width and has_no_hops(@loops) == has_no_hops(old @loops)
  claim if (old self).is_shift() { @to_start - @from_start == old @to_start - old @from_start }

  for i in 0..@loops.size {
    // The loops so far have been reversed, and the others haven't.
    invariant @loops.map(sweep_of) == sweeps[..i].map(moves.reversed) + sweeps[i..]
    invariant if (old self).is_shift() {
      @to_start - @from_start == old @to_start - old @from_start
    }

    @reverse_loop(i)
  }
}

// Makes one loop visit the same positions from the other end.
pub fn Plan.reverse_loop(edit self, at: Int) {
  claim same_moves(@moves(), (old self).moves()) and @extent() == (old self).extent()
  claim @loops.map(sweep_of)
    == (old @loops).map(sweep_of).with_item_at(at, moves.reversed(sweep_of((old @loops)[at])))

  Loop { length, to_step, from_step, hop } = @loops[at]
  spec before = @sweeps()
  proof moves.reversing_keeps_moves(@start(), before, at)
  @to_start += (length - 1) * to_step
  @from_start += (length - 1) * from_step
  @loops[at] = Loop { length, to_step: -to_step, from_step: -from_step, hop }
  prove @sweeps() == before.with_item_at(at, moves.reversed(before[at]))
}

// Joins each loop that just continues the next one in both buffers. If the innermost then has no
// gaps in either, it becomes a single wide move.
fn Plan.merge_loops(edit self) {
  claim @moves() == (old self).moves()
  claim if (old self).is_sound() {
    @width >= old @width and @is_sound() and @extent() == (old self).extent()
  }

  claim if is_nested((old self).sweeps()) { is_nested(@sweeps()) }

  for i in reverse 1..@loops.size {
    invariant @moves() == (old self).moves()
    invariant if (old self).is_sound() { @is_sound() and @extent() == (old self).extent() }
    invariant if is_nested((old self).sweeps()) { is_nested(@sweeps()) }

    outer = @loops[i - 1]
    inner = @loops[i]
    prove if (old self).is_sound() {
      max((inner.length * inner.to_step).abs(), (inner.length * inner.from_step).abs())
        < 2 * Size.largest()
    } by {
      moves.sweep_is_small(@start(), @sweeps(), i)
    }

    if outer.to_step == inner.length * inner.to_step
        and outer.from_step == inner.length * inner.from_step {
      spec before = @sweeps()
      proof moves.joining_changes_nothing(@start(), before, i)
      prove if (old self).is_sound() { 2 <= outer.length * inner.length <= Size.largest() } by {
        moves.sweep_is_small(@start(), moves.joined_at(before, i), i - 1)
      }

      @loops[i - 1] = Loop { ..inner, length: outer.length * inner.length }
      @loops.remove(i)
      prove @sweeps() == moves.joined_at(before, i)
    }
  }

  if @loops.last() is some(inner) and inner.to_step == @width and inner.from_step == @width {
    spec before = @sweeps()
    proof moves.joining_changes_nothing(@start(), before, @loops.size)
    proof moves.sweep_is_small(@start(), before, @loops.size - 1)
    @width *= inner.length
    _ = @loops.pop()
    prove @sweeps() == moves.joined_at(before, @loops.size + 1)
  }
}

// For loops whose writes are disjoint, which makes this at most the size of the destination.
pub fn bytes_moved(loops: [Loop], width: Int) -> Int {
  claim result == count_positions(loops) * width

  var total = width
  for pass in loops { total *= pass.length }

  total
}

pub fn Plan.size(self) -> Size { bytes_moved(@loops, @width) }

// The first byte that's written, and the one after the last.
pub fn Plan.to_range(self) -> (Int, Int) {
  claim if @width >= 1 {
    result.0 == @extent().to_start and result.1 == @extent().to_end
  }

  claim if @width >= 1 {
    every move in @moves() { result.0 <= move.to < result.1 }
  }

  proof moves.moves_are_in_extent(@start(), @sweeps())
  @range(@to_start, pass => pass.to_step)
}

// The same for the bytes that are read.
pub fn Plan.from_range(self) -> (Int, Int) {
  claim if @width >= 1 {
    result.0 == @extent().from_start and result.1 == @extent().from_end
  }

  claim if @width >= 1 {
    every move in @moves() { result.0 <= move.from < result.1 }
  }

  proof moves.moves_are_in_extent(@start(), @sweeps())
  @range(@from_start, pass => pass.from_step)
}

pub fn Plan.is_inside(self, to_size: Size, from_size: Size) -> Bool {
  claim if @width >= 1 { result == @extent().fits(to_size, from_size) }

  ((to_start, to_end), (from_start, from_end)) = (@to_range(), @from_range())
  0 <= to_start and to_end <= to_size and 0 <= from_start and from_end <= from_size
}

inline fn Plan.range(self, first: Int, step_of: fn(Loop) -> Int) -> (Int, Int) {
  var start = first, end = first + @width
  for i, pass in @loops {
    invariant start == first - @loops[..i].sum(done => moves.reach(done.length, -step_of(done)))
    invariant end
      == first + @width + @loops[..i].sum(done => moves.reach(done.length, step_of(done)))

    span = (pass.length - 1) * step_of(pass)
    if span < 0 { start += span } else { end += span }
  }

  (start, end)
}

// The offset in each buffer of every position of the loops, in order.
pub inline fn Plan.positions(self) -> Positions {
  claim result.left() == @stops()

  Positions(@to_start, @from_start, @loops)
}

pub spec fn Plan.stops(self) -> [Move] { stops(@start(), @loops) }

// The bytes that the plan moves, in order, even if it has been cut into tiles.
pub spec fn Plan.tiled_moves(self) -> [Move] { spread(@stops(), [bytes_of(@width)]) }
