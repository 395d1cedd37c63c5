// Lists of moves that leave the same bytes, and the loops that make a view's moves.

part of moves

pub proof fn source_in_joined(a: [Move], b: [Move], byte: Int) {
  claim source_of(a + b, byte) == (source_of(b, byte) else source_of(a, byte))

  if b.size > 0 { source_in_joined(a, b[..b.size - 1], byte) }
}

// If no byte is written twice, the order doesn't matter.
pub proof fn any_order_will_do(a: [Move], b: [Move]) {
  require is_rising(a), same_moves(a, b)
  claim same_effect(a, b)
}

proof fn joined_effects(a: [Move], b: [Move], c: [Move], d: [Move]) {
  require same_effect(a, c), same_effect(b, d)
  claim same_effect(a + b, c + d)

  prove every byte: Int { source_of(a + b, byte) == source_of(c + d, byte) }
}

// A loop that stays in one place in the destination overwrites all but its last pass.
proof fn last_pass_wins(start: Move, sweep: Sweep, inner: [Sweep]) {
  require sweep.length >= 1, sweep.to_step == 0

  spec end = stepped(start, sweep, sweep.length - 1)
  claim same_effect(spread(line(start, sweep), inner), spread([end], inner))

  decreases sweep.length

  shorter = Sweep { ..sweep, length: sweep.length - 1 }
  prove line(start, sweep) == line(start, shorter) + [end]
  if sweep.length > 1 {
    before = stepped(start, shorter, shorter.length - 1)
    last_pass_wins(start, shorter, inner)
    spread_joined(line(start, shorter), [end], inner)
    spread_shifted([before], inner, Move { to: 0, from: sweep.from_step })
    prove every byte: Int {
      source_of(spread(line(start, sweep), inner), byte) == source_of(spread([end], inner), byte)
    } by {
      source_in_joined(spread(line(start, shorter), inner), spread([end], inner), byte)
    }
  }
}

proof fn last_passes_win(starts: [Move], sweep: Sweep, inner: [Sweep]) {
  require sweep.length >= 1, sweep.to_step == 0

  spec distance = Move { to: 0, from: (sweep.length - 1) * sweep.from_step }
  claim same_effect(spread(along(starts, sweep), inner), spread(shifted(starts, distance), inner))

  if starts.last() is some(last) {
    earlier = starts[..starts.size - 1]
    end = stepped(last, sweep, sweep.length - 1)
    last_passes_win(earlier, sweep, inner)
    last_pass_wins(last, sweep, inner)
    prove shifted(starts, distance) == shifted(earlier, distance) + [end]
    spread_joined(along(earlier, sweep), line(last, sweep), inner)
    spread_joined(shifted(earlier, distance), [end], inner)
    joined_effects(
      spread(along(earlier, sweep), inner),
      spread(line(last, sweep), inner),
      spread(shifted(earlier, distance), inner),
      spread([end], inner),
    )
  }
}

pub proof fn repeats_can_go(start: Move, outer: [Sweep], sweep: Sweep, inner: [Sweep]) {
  require sweep.length >= 1, sweep.to_step == 0

  spec end = stepped(start, sweep, sweep.length - 1)
  claim same_effect(spread([start], outer + ([sweep] + inner)), spread([end], outer + inner))

  distance = Move { to: 0, from: (sweep.length - 1) * sweep.from_step }
  spread_shifted([start], outer, distance)
  spread_twice([start], outer, [sweep] + inner)
  last_passes_win(spread([start], outer), sweep, inner)
}

// A loop for each axis of two views.
pub spec fn paired(to: [Axis], from: [Axis]) -> [Sweep] {
  range_list(0, min(to.size, from.size))
    .map(i => Sweep { length: to[i].length, to_step: to[i].stride, from_step: from[i].stride })
}

pub proof fn along_size(starts: [Move], sweep: Sweep) {
  require sweep.length >= 0
  claim along(starts, sweep).size == starts.size * sweep.length

  if starts.size > 0 { along_size(starts[..starts.size - 1], sweep) }
}

pub proof fn nth_along(starts: [Move], sweep: Sweep, n: Int) {
  require sweep.length >= 1, 0 <= n < along(starts, sweep).size
  claim n / sweep.length < starts.size
    and along(starts, sweep)[n] == stepped(starts[n / sweep.length], sweep, n % sweep.length)

  earlier = starts[..starts.size - 1]
  along_size(earlier, sweep)
  if n < earlier.size * sweep.length { nth_along(earlier, sweep, n) }
}

proof fn loops_visit_records(start: Move, to: [Axis], from: [Axis]) {
  require same_shape(to, from), has_records(to)

  spec records = spread([start], paired(to, from))
  claim records.size == count(to)
  claim every n, record in records {
    record.to == start.to + nth_distance(to, n)
      and record.from == start.from + nth_distance(from, n)
  }

  if paired(to, from).last() is some(sweep) {
    last = to.size - 1
    outer = paired(to[..last], from[..last])
    loops_visit_records(start, to[..last], from[..last])
    prove paired(to, from) == outer + [sweep]
    spread_twice([start], outer, [sweep])
    prove records == along(spread([start], outer), sweep)
    along_size(spread([start], outer), sweep)
    prove every n, record in records {
      record.to == start.to + nth_distance(to, n)
        and record.from == start.from + nth_distance(from, n)
    } by {
      nth_along(spread([start], outer), sweep, n)
    }
  }
}

pub proof fn loops_make_plain_moves(record_size: Int, start: Move, to: [Axis], from: [Axis]) {
  require same_shape(to, from), has_records(to), record_size >= 1

  spec all = spread([start], paired(to, from) + [bytes_of(record_size)])
  spec plain = plain_moves(record_size, start, to, from)
  claim all == plain

  records = spread([start], paired(to, from))
  loops_visit_records(start, to, from)
  spread_twice([start], paired(to, from), [bytes_of(record_size)])
  prove all == along(records, bytes_of(record_size))
  along_size(records, bytes_of(record_size))
  prove every n in 0..all.size { all[n] == plain[n] } by {
    nth_along(records, bytes_of(record_size), n)
  }
}

pub proof fn last_move_wins(all: [Move], at: Int) {
  require 0 <= at < all.size, every n in at + 1..all.size { all[n].to != all[at].to }
  claim source_of(all, all[at].to) == all[at].from

  if at < all.size - 1 { last_move_wins(all[..all.size - 1], at) }
}
