// What a copy within one buffer needs from its plan: where its slabs are, and how to go through a
// temporary buffer. A slab is the bytes of one step of the outer loop, such as a row of a frame.

part of plan

// Whether every byte moves the same distance, to a place that no other byte moves to.
pub fn Plan.is_shift(self) -> Bool {
  @is_disjoint and @loops.all(pass => pass.to_step == pass.from_step)
}

// Where the first slab could start so that it holds both what the first position writes and what
// the given one reads, or none if those are too far apart.
pub fn Plan.slab_start(self, reader: Int) -> Int? {
  (to_start, to_end) = @at_position(0).to_range()
  (from_start, from_end) = @at_position(reader).from_range()
  start = min(to_start, from_start)
  if max(to_end, from_end) - start <= @outer_loop().to_step { start } else { none }
}

// The same moves, in slices of the buffers that begin at the given offsets.
pub fn Plan.rebased(self, to_base: Int, from_base: Int) -> Plan {
  claim if @is_as_planned() { result.is_as_planned() }

  spec distance = Move { to: -to_base, from: -from_base }
  moved = Plan { ..self, to_start: @to_start - to_base, from_start: @from_start - from_base }
  proof moves.spread_shifted([@start()], @sweeps(), distance)
  moved
}

// Returns the copy as two: one into a packed buffer of `size()` bytes, and one out of it.
pub fn Plan.through_temporary(self) -> (Plan, Plan) {
  require @is_disjoint

  var save = Plan { ..self, to_start: 0 }, restore = Plan { ..self, from_start: 0 }, step = @width
  for i in reverse 0..@loops.size {
    save.loops[i].to_step = step
    restore.loops[i].from_step = step
    step *= @loops[i].length
  }

  save.merge_loops()
  restore.merge_loops()
  (save, restore)
}
