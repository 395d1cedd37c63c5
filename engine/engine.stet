// Carries out a planned copy between two buffers, on several cores if it's large.

import parallel
import ./moves { is_copied }
import ./plan { Loop, Plan, cache_line, default_grain, few_positions, ran_in_parts }
import ./serial

// A source that runs across the parts is read fastest in runs of at least this many bytes.
const long_run = 1536

// A parallel loop can only edit slices that it names, so this is as many as run_by_planes names.
const most_planes = 8

// `grain` is the least work that's worth giving to another core. Only tests change it.
pub fn run(take plan: Plan, edit to: [u8], from: [u8], grain: Size = default_grain) {
  require plan.is_inside(to.size, from.size)
  claim if (old plan).is_for_one_core(grain) { is_copied((old plan).moves(), from, old to, to) }

  if not plan.is_worth_sharing(grain) {
    serial.run(plan, edit to, from)
    return
  }

  turns = plan.in_turns(grain, rest => not rest.outer_loop().shares_lines())
  for turn in turns.plans() {
    if splits_records(turn) {
      run_by_planes(turn, edit to, from, grain)
    } else {
      run_in_parts(turn, edit to, from, grain)
    }
  }
}

// Copies within one buffer if the source is all on one side of the destination. Otherwise returns
// false, having done nothing.
pub fn try_apart(plan: Plan, edit buffer: [u8], grain: Size = default_grain) -> Bool {
  claim if result and plan.is_for_one_core(grain) {
    is_copied(plan.moves(), old buffer, old buffer, buffer)
  }

  claim result or buffer == old buffer

  (to_start, to_end) = plan.to_range()
  (from_start, from_end) = plan.from_range()
  if from_start < to_end and to_start < from_end { return false }
  part = plan.rebased(to_start, from_start)
  spec moved = part
  if to_end <= from_start {
    run(part, edit buffer[..from_start][to_start..to_end], buffer[from_start..from_end], grain)
  } else {
    run(part, edit buffer[to_start..to_end], buffer[..to_start][from_start..from_end], grain)
  }

  proof if plan.is_for_one_core(grain) {
    ran_in_parts(plan, moved, plan.extent(), old buffer, old buffer, buffer)
  }

  true
}

// Whether the outer loop writes a few planes that each take a piece of every line of the source.
fn splits_records(plan: Plan) -> Bool {
  outer = plan.outer_loop()
  plan.loops.size >= 2
    and plan.loops[1].length >= few_positions
    and outer.length <= most_planes
    and 0 < outer.length * outer.from_step.abs() <= cache_line
}

// Gives each core some positions of the outermost loop, and the stretch of bytes that they write.
fn run_in_parts(plan: Plan, edit to: [u8], from: [u8], grain: Size) {
  outer = plan.outer_loop()
  var parts = plan.count_parts(grain)
  if plan.loops.any(pass => pass.from_step.abs() > outer.from_step.abs() > 0) {
    span = outer.length * outer.from_step.abs()
    while parts > 4 and span / parts < long_run { parts /= 2 }

    // Parts that each used only a little of every line would read the source many times over.
    while parts > 1 and span / parts < cache_line / 2 { parts /= 2 }
  }

  plan.each_part(edit to[plan.to_start..], outer.share(parts), (first, stop, edit chunk) => {
    serial.run(Plan { ..plan.part(first, stop), to_start: 0 }, edit chunk, from)
  })
}

// A core that wrote a whole plane would have to read the whole source. So each takes a stretch of
// the source that stays in its cache, and writes its share of every plane.
fn run_by_planes(plan: Plan, edit to: [u8], from: [u8], grain: Size) {
  (planes, inner) = (plan.loops[0], plan.loops[1])
  first_plane = Plan { ..plan.at_position(0), to_start: 0 }
  positions = inner.share(max(plan.footprint() / (2 * grain), 4))
  size = positions * inner.to_step
  (start, end) = plan.to_range()
  in_two(edit to[start..end], 4 * planes.to_step, (edit low, edit high) => {
    in_four(edit low, planes.to_step, (edit a, edit b, edit c, edit d) => {
      in_four(edit high, planes.to_step, (edit e, edit f, edit g, edit h) => {
        parallel.each_index(inner.length.ceil_div(positions), k => {
          part = first_plane.part(k * positions, min((k + 1) * positions, inner.length))
          run_plane(part, planes, 0, edit a.chunk_up_to(k, size), from)
          run_plane(part, planes, 1, edit b.chunk_up_to(k, size), from)
          if planes.length > 2 {
            run_plane(part, planes, 2, edit c.chunk_up_to(k, size), from)
          }

          if planes.length > 3 {
            run_plane(part, planes, 3, edit d.chunk_up_to(k, size), from)
          }

          if planes.length > 4 {
            run_plane(part, planes, 4, edit e.chunk_up_to(k, size), from)
          }

          if planes.length > 5 {
            run_plane(part, planes, 5, edit f.chunk_up_to(k, size), from)
          }

          if planes.length > 6 {
            run_plane(part, planes, 6, edit g.chunk_up_to(k, size), from)
          }

          if planes.length > 7 {
            run_plane(part, planes, 7, edit h.chunk_up_to(k, size), from)
          }
        })
      })
    })
  })
}

// Moves a part of the first plane to the same part of another, and runs it.
fn run_plane(part: Plan, planes: Loop, plane: Int, edit to: [u8], from: [u8]) {
  from_start = part.from_start + plane * planes.from_step
  serial.run(Plan { ..part, to_start: 0, from_start }, edit to, from)
}

// These cut bytes into pieces of one size. If the bytes run out, the last pieces are short or
// empty.
inline fn in_two(edit bytes: [u8], size: Int, visit: fn(edit [u8], edit [u8])) {
  bytes.edit_split(min(size, bytes.size), visit)
}

inline fn in_four(
  edit bytes: [u8],
  size: Int,
  visit: fn(edit [u8], edit [u8], edit [u8], edit [u8]),
) {
  in_two(edit bytes, 2 * size, (edit low, edit high) => {
    in_two(edit low, size, (edit a, edit b) => {
      in_two(edit high, size, (edit c, edit d) => visit(edit a, edit b, edit c, edit d))
    })
  })
}
