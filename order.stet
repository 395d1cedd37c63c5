// Regroups axes without changing the order in which they visit their records.

part proofs/cuts

import ./axes { Axis, ahead, back, count, distance, has_records }
import ./shapes { has_lengths, product }

// The index of the nth record in row-major order, in which the last axis moves fastest.
pub spec fn nth_index(axes: [Axis], n: Int) -> [Int] {
  claim result.size == axes.size

  last = axes.last() else return []
  length = max(last.length, 1)
  nth_index(axes[..axes.size - 1], n / length) + [n % length]
}

// How many records come before the one at an index.
pub spec fn place_of(axes: [Axis], index: [Int]) -> Int {
  last = axes.last() else return 0
  position = index.last() else return 0
  place_of(axes[..axes.size - 1], index[..index.size - 1]) * last.length + position
}

pub spec fn nth_distance(axes: [Axis], n: Int) -> Int { distance(axes, nth_index(axes, n)) }

// The distance to the nth byte, counting through each record in turn.
pub spec fn nth_byte(axes: [Axis], record_size: Int, n: Int) -> Int {
  require record_size >= 1

  nth_distance(axes, n / record_size) + n % record_size
}

// Whether two lists of axes visit the same records in the same order.
pub spec fn same_order(a: [Axis], b: [Axis]) -> Bool {
  count(a) == count(b)
    and a.sum(back) == b.sum(back)
    and a.sum(ahead) == b.sum(ahead)
    and every n: Int { n < 0 or nth_distance(a, n) == nth_distance(b, n) }
}

// Whether every axis takes a step, and none just continues the next one.
pub spec fn is_merged(runs: [Axis]) -> Bool {
  every run in runs { run.length >= 2 }
    and every i in 1..runs.size { runs[i - 1].stride != runs[i].length * runs[i].stride }
}

// Whether a shape has as many records as the runs, and ends an axis wherever a run ends.
pub spec fn divides_runs(shape: [Int], runs: [Axis]) -> Bool {
  product(shape) == count(runs) and every i in 0..=runs.size { has_cut(shape, count(runs[..i])) }
}

// Whether some first axes of a shape have just this many positions between them.
spec fn has_cut(shape: [Int], positions: Int) -> Bool {
  any i in 0..=shape.size { product(shape[..i]) == positions }
}

// Returns the fewest axes that visit the same records in the same order. Two adjoining axes become
// one if a step of the outer goes just as far as a whole pass of the inner.
pub fn merged(axes: [Axis]) -> List<Axis> {
  proved require has_records(axes), count(axes) <= Int.max_value()
  claim never panics
  claim same_order(result, axes) and is_merged(result)

  var runs = List<Axis>()
  for i, axis in axes {
    invariant same_order(runs, axes[..i]) and is_merged(runs)

    proof same_with_axis(runs, axes[..i], axis)
    prove axes[..i + 1] == axes[..i] + [axis]
    prove count(axes[..i + 1]) <= count(axes)
    if axis.length == 1 {
      proof single_is_ignored(runs, axis)
    } else if runs.last() is some(outer) and axis.length.checked_mul(axis.stride) == outer.stride {
      run = Axis(outer.length * axis.length, axis.stride)
      proof pair_is_one_run(runs[..runs.size - 1], outer, axis, run)
      prove run.length * run.stride == outer.length * outer.stride
      runs[runs.size - 1] = run
    } else {
      runs.push(axis)
    }
  }

  runs
}

// Cuts each run into one or more axes, so that they have the given lengths. Returns none if an axis
// would have to cross from one run into the next, where the distance between records changes.
pub fn regrouped(runs: [Axis], shape: [Int]) -> List<Axis>? {
  proved require is_merged(runs), every length in shape { length >= 1 }
  proved require runs.sum(back) <= Size.largest(), runs.sum(ahead) <= Size.largest()
  claim never panics
  claim if result is some(axes) {
    same_order(axes, runs)
      and axes.size == shape.size
      and every i, axis in axes { axis.length == shape[i] }
  }

  claim if divides_runs(shape, runs) { result is not none }

  // `rest` is the inner part of the latest run, which no axis covers yet.
  var axes = List<Axis>(), rest = Axis(1, 0), taken: Size = 0
  proof single_is_ignored([], rest)
  for i, length in shape {
    invariant taken <= runs.size and rest.length >= 1 and same_order(axes + [rest], runs[..taken])
    invariant axes.size == i and every j, axis in axes { axis.length == shape[j] }

    proof shapes.count_is_product(axes, shape[..i])
    if rest.length == 1 and length > 1 {
      prove product(shape[..i]) < product(shape) by { more_to_come(shape, i) }
      next = try runs.get(taken)
      proof single_is_ignored(axes, rest)
      proof same_with_axis(axes, runs[..taken], next)
      prove runs[..taken + 1] == runs[..taken] + [next]
      rest = next
      taken += 1
    }

    prove count(runs[..taken]) == product(shape[..i]) * rest.length
    proof if divides_runs(shape, runs) and length > 1 { next_length_divides(shape, i, rest.length) }
    if rest.length % length != 0 { return none }
    inner = Axis(rest.length / length, rest.stride)
    prove back(rest) <= Size.largest() and ahead(rest) <= Size.largest()
    outer = Axis { length, stride: if length == 1 { 0 } else { inner.length * rest.stride } }
    proof pair_is_one_run(axes, outer, inner, rest)
    axes.push(outer)
    rest = inner
  }

  proof shapes.count_is_product(axes, shape)
  proof if divides_runs(shape, runs) { nothing_is_left(runs, taken, rest.length) }
  if rest.length > 1 or taken < runs.size { return none }
  proof single_is_ignored(axes, rest)
  axes
}

pub proof fn last_moves_fastest(axes: [Axis], last: Axis, n: Int) {
  require last.length >= 1
  claim nth_distance(axes + [last], n)
    == nth_distance(axes, n / last.length) + n % last.length * last.stride
}

proof fn same_with_axis(a: [Axis], b: [Axis], last: Axis) {
  require same_order(a, b), last.length >= 1
  claim same_order(a + [last], b + [last])

  // On both sides, the last axis takes the same share of n and leaves the same for the others.
  prove every n: Int {
    n < 0 or nth_distance(a + [last], n) == nth_distance(b + [last], n)
  } by {
    last_moves_fastest(a, last, n)
  }
}

proof fn single_is_ignored(axes: [Axis], single: Axis) {
  require single.length == 1
  claim same_order(axes + [single], axes)
}

proof fn pair_is_one_run(axes: [Axis], outer: Axis, inner: Axis, run: Axis) {
  require outer.length >= 1, inner.length >= 1, run.length == outer.length * inner.length
  require outer.length == 1 or outer.stride == inner.length * run.stride
  require inner.length == 1 or inner.stride == run.stride
  claim same_order(axes + [outer] + [inner], axes + [run])

  // Together, the two reach just as far as the run does.
  prove back(outer) + back(inner) == back(run) and ahead(outer) + ahead(inner) == ahead(run)
  prove every n: Int {
    n < 0 or nth_distance(axes + [outer] + [inner], n) == nth_distance(axes + [run], n)
  } by {
    last_moves_fastest(axes + [outer], inner, n)
    last_moves_fastest(axes, outer, n / inner.length)
    last_moves_fastest(axes, run, n)
    if n >= 0 { dividing_twice(n, inner.length, outer.length) }
  }
}

proof fn dividing_twice(n: Int, a: Int, b: Int) {
  require n >= 0, a >= 1, b >= 1
  claim n / a / b == n / (b * a) and n % (b * a) == n / a % b * a + n % a
}
