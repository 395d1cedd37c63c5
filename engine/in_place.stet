// Copies between overlapping views of one buffer, without a temporary copy of the whole source.
//
// The usual such copies fall into pieces that only read their own bytes, or into pairs that only
// read each other's. Each of those goes through a small temporary buffer, which stays in the cache.
// slabs.stet says what a slab is.

part flips

import parallel
import ./engine
import ./moves { is_copied }
import ./plan { Count, Loop, Plan, default_grain, few_positions }
import ./serial
import ./shifts

// Carries out the plan, or returns false, having done nothing, if it needs that temporary copy.
pub fn try_run(take plan: Plan, edit buffer: [u8], grain: Size = default_grain) -> Bool {
  claim if (old plan).is_for_one_core(grain) {
    if result {
      is_copied((old plan).moves(), old buffer, old buffer, buffer)
    } else {
      buffer == old buffer
    }
  }

  if plan.is_shift() {
    shifts.run(plan, edit buffer, grain)
    return true
  }

  if not plan.is_worth_sharing(grain) or has_repeats(plan) { return false }
  plan.is_large = true
  if is_flip(plan) and not has_many_small_slabs(plan, grain) {
    flip(plan, edit buffer, grain)
    return true
  }

  turns = plan.in_turns(grain, rest => own_slab(rest) is not none)
  if turns.outer.loops.is_empty() { return try_turn(turns.inner, edit buffer, grain) }

  // A turn only reads its own slab, so at worst that's all that has to be saved.
  var scratch = List<u8>()
  for turn in turns.plans() {
    if not try_turn(turn, edit buffer, grain) {
      (save, restore) = turn.through_temporary()
      scratch.grow_to(turn.size(), 0)
      engine.run(save, edit scratch, buffer, grain)
      engine.run(restore, edit buffer, scratch, grain)
    }
  }

  true
}

fn has_many_small_slabs(plan: Plan, grain: Size) -> Bool {
  plan.outer_loop().length >= few_positions and is_one_piece(plan.at_position(0), grain)
}

// If a source has more records than room for them, it takes less memory to save its whole range.
fn has_repeats(plan: Plan) -> Bool {
  (start, end) = plan.from_range()
  plan.size() > end - start
}

// Where the first slab starts, if each slab only reads itself.
fn own_slab(plan: Plan) -> Int? {
  if plan.outer_loop().from_step == plan.outer_loop().to_step { plan.slab_start(0) } else { none }
}

fn try_turn(plan: Plan, edit buffer: [u8], grain: Size) -> Bool {
  outer = plan.outer_loop()
  if own_slab(plan) is some(start) {
    by_slabs(plan.rebased(start, start), edit buffer[start..], grain)
  } else if outer.length >= few_positions
      and outer.from_step == -outer.to_step
      and plan.slab_start(outer.length - 1) is some(start) {
    by_opposite_slabs(plan.rebased(start, start), edit buffer[start..], grain)
  } else if as_own_transpose(plan) is some(square) {
    start = plan.to_start
    transpose_band(
      square.rebased(start, start),
      Band { start: 0, stop: outer.length },
      edit buffer[start..],
      grain,
    )
  } else {
    return false
  }

  true
}

// How many slabs to take at a time. A power of two divides evenly into streams and vectors.
fn group_size(plan: Plan, grain: Size) -> Int {
  slab = plan.footprint() / plan.outer_loop().length
  1 << (max(grain / slab, 1).bit_width() - 1)
}

// For slabs that only read themselves, as in mirroring each row.
fn by_slabs(plan: Plan, edit slabs: [u8], grain: Size) {
  (outer, group) = (plan.outer_loop(), group_size(plan, grain))
  plan.each_part(edit slabs, outer.share(plan.count_parts(grain)), (first, stop, edit chunk) => {
    base = first * outer.to_step
    var scratch = List<u8>()
    for start in first..stop by group {
      through(
        plan.part(start, min(start + group, stop)).rebased(base, base),
        edit chunk,
        edit scratch,
      )
    }
  })
}

// For slabs that each read the one that's as far from the other end, as in flipping a frame.
fn by_opposite_slabs(plan: Plan, edit slabs: [u8], grain: Size) {
  outer = plan.outer_loop()
  half = outer.length / 2
  if outer.length % 2 == 1 {
    var scratch = List<u8>()
    through(plan.at_position(half), edit slabs, edit scratch)
  }

  at = (outer.length - half) * outer.to_step
  swap_ends(plan, 0, half, edit slabs[..at], edit slabs[at..], plan.count_parts(grain), grain)
}

// Exchanges slabs first..stop, which begin `low`, with their opposites, which begin `high`.
fn swap_ends(
  plan: Plan,
  first: Int,
  stop: Int,
  edit low: [u8],
  edit high: [u8],
  parts: Int,
  grain: Size,
) {
  decreases max(parts, 0)

  Loop { length, to_step: step, .. } = plan.outer_loop()
  if parts > 1 and stop - first > 1 {
    middle = (first + stop) / 2
    low.edit_split((middle - first) * step, (edit outer_low, edit inner_low) => {
      high.edit_split((stop - middle) * step, (edit inner_high, edit outer_high) => {
        _ = parallel.both_complete(
          () => swap_ends(plan, first, middle, edit outer_low, edit outer_high, parts / 2, grain),
          () => swap_ends(plan, middle, stop, edit inner_low, edit inner_high, parts / 2, grain),
        )
      })
    })

    return
  }

  (low_base, high_base) = (first * step, (length - stop) * step)
  group = group_size(plan, grain)
  var scratch = List<u8>()
  for start in first..stop by group {
    end = min(start + group, stop)
    to_low = plan.part(start, end).rebased(low_base, high_base)
    to_high = plan.part(length - end, length - start).rebased(high_base, low_base)
    exchange(to_low, edit low, to_high, edit high, edit scratch)
  }
}

// If the plan transposes a square matrix, returns it with its loops along that matrix's rows and
// columns. The columns run backward if just one of the matrix's axes is flipped.
fn as_own_transpose(take plan: Plan) -> Plan? {
  if plan.loops.size == 2 and plan.loops[1].from_step < 0 { plan.reverse_loop(1) }
  if is_own_transpose(plan) { plan } else { none }
}

fn is_own_transpose(plan: Plan) -> Bool {
  [rows, columns] = plan.loops else return false
  plan.to_start == plan.from_start
    and rows.length == columns.length
    and rows.from_step == columns.to_step
    and columns.from_step == rows.to_step
}

// Some rows of a square matrix, or the columns that have the same numbers.
data Band { start: Size, stop: Size } where start < stop

fn Band.size(self) -> Count { @stop - @start }

// Where it can, it cuts at a multiple of the records that are transposed at a time.
fn Band.halves(self) -> (Band, Band) {
  half = @size() / 2
  middle = @start + if half >= 32 { half.round_up(16) } else { half }
  (Band { start: @start, stop: middle }, Band { start: middle, stop: @stop })
}

// The part of a transpose that writes where two bands cross. Each buffer begins with a band's rows.
fn crossing(plan: Plan, rows: Band, columns: Band) -> Plan {
  var tile = copy plan
  tile.to_start += columns.start * plan.loops[1].to_step
  tile.from_start += rows.start * plan.loops[1].to_step
  tile.loops[0].length = rows.size()
  tile.loops[1].length = columns.size()

  // The code that runs a plan expects it to go forward through the destination.
  if tile.loops[1].to_step < 0 { tile.reverse_loop(1) }
  tile
}

fn is_small(tile: Plan, grain: Size) -> Bool {
  tile.footprint() <= 2 * grain or tile.loops.any(pass => pass.length == 1)
}

// Transposes the square where a band, whose rows begin `rows`, crosses itself.
fn transpose_band(plan: Plan, band: Band, edit rows: [u8], grain: Size) {
  decreases band.size()

  square = crossing(plan, band, band)
  if is_small(square, grain) {
    var scratch = List<u8>()
    through(square, edit rows, edit scratch)
    return
  }

  (a, b) = band.halves()
  rows.edit_split(a.size() * plan.loops[0].to_step, (edit a_rows, edit b_rows) => {
    _ = parallel.both_complete(
      () => transpose_band(plan, a, edit a_rows, grain),
      () => transpose_band(plan, b, edit b_rows, grain),
    )
    swap_bands(plan, a, edit a_rows, b, edit b_rows, grain)
  })
}

// Exchanges the two tiles where different bands cross. Halving both gives four pairs of smaller
// bands, and two pairs that have no rows in common can be done at once.
fn swap_bands(
  plan: Plan,
  top: Band,
  edit top_rows: [u8],
  bottom: Band,
  edit bottom_rows: [u8],
  grain: Size,
) {
  decreases top.size()

  to_top = crossing(plan, top, bottom)
  if is_small(to_top, grain) {
    var scratch = List<u8>()
    exchange(to_top, edit top_rows, crossing(plan, bottom, top), edit bottom_rows, edit scratch)
    return
  }

  ((a, b), (c, d)) = (top.halves(), bottom.halves())
  step = plan.loops[0].to_step
  top_rows.edit_split(a.size() * step, (edit a_rows, edit b_rows) => {
    bottom_rows.edit_split(c.size() * step, (edit c_rows, edit d_rows) => {
      _ = parallel.both_complete(
        () => swap_bands(plan, a, edit a_rows, c, edit c_rows, grain),
        () => swap_bands(plan, b, edit b_rows, d, edit d_rows, grain),
      )
      _ = parallel.both_complete(
        () => swap_bands(plan, a, edit a_rows, d, edit d_rows, grain),
        () => swap_bands(plan, b, edit b_rows, c, edit c_rows, grain),
      )
    })
  })
}

// Runs a plan within one buffer.
fn through(plan: Plan, edit buffer: [u8], edit scratch: List<u8>) {
  (save, restore) = plan.through_temporary()
  scratch.grow_to(plan.size(), 0)
  serial.run(save, edit scratch, buffer)
  serial.run(restore, edit buffer, scratch)
}

// Runs two plans that each read from the other's buffer.
fn exchange(to_low: Plan, edit low: [u8], to_high: Plan, edit high: [u8], edit scratch: List<u8>) {
  (save, restore) = to_low.through_temporary()
  scratch.grow_to(to_low.size(), 0)
  serial.run(save, edit scratch, high)
  serial.run(to_high, edit high, low)
  serial.run(restore, edit low, scratch)
}
