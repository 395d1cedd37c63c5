// Flips an array in place, with little memory however few and large its slabs are.
//
// A flip exchanges bytes in pairs. So it's halved again and again, into pieces that hold both bytes
// of each pair, or into two pieces that are exchanged.

part of in_place

// Whether the source is the destination with some of its loops reversed.
fn is_flip(plan: Plan) -> Bool {
  plan.loops.all(pass => pass.from_step.abs() == pass.to_step)
    and plan.from_range() == plan.to_range()
}

fn is_one_piece(plan: Plan, grain: Size) -> Bool {
  plan.footprint() <= 2 * grain or plan.outer_loop().length < 2
}

// allow(deep-input): each call has about half of the bytes.
fn flip(plan: Plan, edit buffer: [u8], grain: Size) {
  decreases (plan.loops.size, plan.outer_loop().length)

  if plan.is_shift() { return }
  if is_one_piece(plan, grain) {
    var scratch = List<u8>()
    through(plan, edit buffer, edit scratch)
    return
  }

  outer = plan.outer_loop()
  half = outer.length / 2
  (first, second) = (plan.part(0, half), plan.part(half, outer.length))
  at = second.to_start
  if outer.from_step > 0 {
    buffer.edit_split(at, (edit low, edit high) => {
      _ = parallel.both_complete(
        () => flip(first, edit low, grain),
        () => flip(second.rebased(at, at), edit high, grain),
      )
    })
  } else {
    if outer.length % 2 == 1 { flip(plan.at_position(half), edit buffer, grain) }
    swap_pieces(first.rebased(0, at), edit buffer[..at], edit buffer[at..], grain)
  }
}

// Exchanges the bytes that part of a flip writes in `low` with those that it reads in `high`.
// allow(deep-input): each call has about half of the bytes.
fn swap_pieces(plan: Plan, edit low: [u8], edit high: [u8], grain: Size) {
  decreases (plan.loops.size, plan.outer_loop().length)

  if is_one_piece(plan, grain) {
    distance = plan.from_range().0 - plan.to_start
    var scratch = List<u8>()
    exchange(plan, edit low, plan.rebased(-distance, distance), edit high, edit scratch)
    return
  }

  outer = plan.outer_loop()
  (first, second) = (plan.part(0, outer.length / 2), plan.part(outer.length / 2, outer.length))
  to_cut = second.to_start
  from_cut = max(first.from_range().0, second.from_range().0)
  low.edit_split(to_cut, (edit a, edit b) => {
    high.edit_split(from_cut, (edit c, edit d) => {
      _ = if outer.from_step > 0 {
        parallel.both_complete(
          () => swap_pieces(first, edit a, edit c, grain),
          () => swap_pieces(second.rebased(to_cut, from_cut), edit b, edit d, grain),
        )
      } else {
        parallel.both_complete(
          () => swap_pieces(first.rebased(0, from_cut), edit a, edit d, grain),
          () => swap_pieces(second.rebased(to_cut, 0), edit b, edit c, grain),
        )
      }
    })
  })
}
