// Divides a plan between cores, by positions of its outer loop.

part of plan

// The bytes of work that are worth giving to another core.
pub const default_grain = 256 << 10

// A loop with fewer positions than this can't be shared out evenly.
pub const few_positions = 16

// More parts than cores let those that finish early help the others.
const most_parts = 32

// Its footprint is at most this.
pub spec fn Plan.most_work(self) -> Int { count_positions(@loops) * max(@width, cache_line) }

// Whether it's a new plan that isn't shared between cores. The engine's claims cover just these.
pub spec fn Plan.is_for_one_core(self, grain: Int) -> Bool {
  @width >= 1 and @is_as_planned() and (not @is_disjoint or @most_work() < 4 * grain)
}

// About how many bytes pass through the cache. That's more than are moved, if the moves have gaps.
pub fn Plan.footprint(self) -> Int {
  claim result <= @most_work()

  var to_step = cache_line, from_step = cache_line
  for pass in @loops {
    to_step = min(to_step, pass.to_step.abs())
    from_step = min(from_step, pass.from_step.abs())
  }

  bytes_moved(@loops, max(@width, max(to_step, from_step)))
}

pub fn Plan.is_worth_sharing(self, grain: Size) -> Bool {
  @is_disjoint and @footprint() >= 4 * grain
}

// How many parts to share the work in. It's a power of two, as the number of cores usually is.
pub fn Plan.count_parts(self, grain: Size) -> Int {
  1 << ((@footprint() / grain).clamp(4, most_parts).bit_width() - 1)
}

// How many positions go in each of so many parts. Where it costs little balance, that's a round
// number, which takes whole vectors and cache lines.
pub fn Loop.share(self, parts: Int) -> Int {
  even = @length.ceil_div(parts)
  even.round_up(
    if even >= 1024 { 64 } else if even >= 128 { 16 } else if even >= 32 { 4 } else { 1 }
  )
}

// A single move counts as a loop over its bytes, so that it can be cut into parts too.
pub fn Plan.outer_loop(self) -> Loop {
  @loops.first() else Loop { length: @width, to_step: 1, from_step: 1 }
}

// The moves at positions start..stop of the outer loop.
pub fn Plan.part(self, start: Int, stop: Int) -> Plan {
  require 0 <= start < stop <= @outer_loop().length
  claim result.loops.size < @loops.size
    or (result.loops.size == @loops.size and result.outer_loop().length == stop - start)

  outer = @outer_loop()
  var part = copy self
  part.to_start += start * outer.to_step
  part.from_start += start * outer.from_step
  if part.loops.is_empty() {
    part.width = stop - start
  } else if stop - start == 1 {
    part.loops.remove(0)
  } else {
    part.loops[0].length = stop - start
  }

  part
}

pub fn Plan.at_position(self, position: Int) -> Plan { @part(position, position + 1) }

// Whether the outer loop is too short to share out evenly, though each of its positions could be.
fn Plan.is_better_in_turns(self, grain: Size) -> Bool {
  @loops.size > 0 and @loops[0].length < few_positions and @at_position(0).is_worth_sharing(grain)
}

// A large plan as its short outer loops, and the rest, which is run at each of their positions.
pub data Turns { outer: Plan, inner: Plan }

// Takes off the outer loops that are better taken in turns, for as long as `allows` accepts the
// plan that's left. If it takes none, there's one turn.
pub inline fn Plan.in_turns(take self, grain: Size, allows: fn(Plan) -> Bool) -> Turns {
  var outer = Plan { ..self, loops: [] }
  while @is_better_in_turns(grain) and allows(self) { outer.loops.push(@loops.remove(0)) }
  Turns { outer, inner: self }
}

// Gives the plan of each turn, in order.
pub type TurnPlans { inner: read Plan, positions: Positions }

pub inline fn Turns.plans(self) -> TurnPlans {
  TurnPlans { inner: @inner, positions: @outer.positions() }
}

pub TurnPlans is Iterator {
  fn next(edit self) -> Plan? {
    (to_start, from_start) = try @positions.next()
    Plan { ..copy @inner, to_start, from_start, is_large: true }
  }
}

// Calls visit on several cores, for the outer loop's positions first..stop and their slabs. A slab
// is the bytes of one step of that loop in the destination, and `slabs` begins with the first.
pub inline fn Plan.each_part(
  self,
  edit slabs: [u8],
  positions: Size,
  visit: pure fn(Int, Int, edit [u8]),
) {
  outer = @outer_loop()
  slabs.first_items(outer.length * outer.to_step)
    .parallel_chunks(positions * outer.to_step, (at, edit chunk) => {
      first = at / outer.to_step
      visit(first, min(first + positions, outer.length), edit chunk)
    })
}
