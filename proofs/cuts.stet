// Why a reshape that `regrouped` refuses can't be done by any strides.

part of order

// Whether two lists of axes put each of their records at the same distance from the first.
pub spec fn same_distances(a: [Axis], b: [Axis]) -> Bool {
  count(a) == count(b) and every n in 0..count(a) { nth_distance(a, n) == nth_distance(b, n) }
}

pub proof fn first_has_no_distance(axes: [Axis]) {
  claim nth_distance(axes, 0) == 0

  if axes.size > 0 { first_has_no_distance(axes[..axes.size - 1]) }
}

// The distance between records changes where a run ends, so any axes that visit the same records
// have to end one there too.
pub proof fn only_cuts_keep_order(runs: [Axis], axes: [Axis], shape: [Int]) {
  require is_merged(runs), is_in_range(runs), same_distances(runs, axes), has_lengths(axes, shape)
  claim divides_runs(shape, runs)

  shapes.count_is_product(axes, shape)
  prove every i in 0..=runs.size { has_cut(shape, count(runs[..i])) } by {
    run_ends_at_cut(runs, axes, shape, i)
  }
}

pub spec fn is_in_range(runs: [Axis]) -> Bool {
  count(runs) <= Int.max_value() and max(runs.sum(back), runs.sum(ahead)) <= Size.largest()
}

// Takes the last axis off the last run, until that run is used up.
proof fn run_ends_at_cut(runs: [Axis], axes: [Axis], shape: [Int], i: Int) {
  require is_merged(runs), is_in_range(runs), same_distances(runs, axes), has_lengths(axes, shape)
  require 0 <= i <= runs.size
  claim has_cut(shape, count(runs[..i]))
  decreases axes.size

  shapes.count_is_product(axes, shape)
  if i < runs.size {
    (outer, last) = (axes[..axes.size - 1], axes[axes.size - 1])
    left = without_inner(runs, last.length)
    outer_axes_agree(runs, outer, last)
    run_ends_at_cut(left, outer, shape[..shape.size - 1], i)
  }
}

// The runs that visit only every `length`th record.
spec fn without_inner(runs: [Axis], length: Int) -> [Axis] {
  run = runs.last() else return runs
  if length < 2 or (length * run.stride).abs() > Int.max_value() { return runs }
  outer = runs[..runs.size - 1]
  if length == run.length {
    outer
  } else {
    outer + [Axis(run.length / length, length * run.stride)]
  }
}

proof fn outer_axes_agree(runs: [Axis], outer: [Axis], last: Axis) {
  spec left = without_inner(runs, last.length)

  require runs.size > 0, is_merged(runs), is_in_range(runs), same_distances(runs, outer + [last])

  claim is_merged(left) and is_in_range(left) and same_distances(left, outer)

  (before, run) = (runs[..runs.size - 1], runs[runs.size - 1])
  prove runs == before + [run]
  prove last.length >= 1
  if last.length == 1 {
    single_is_ignored(outer, last)
  } else {
    last_axis_divides_run(before, run, outer, last)
    times = run.length / last.length
    prove run.length == times * last.length and times >= 1
    prove back(run) <= Size.largest() and ahead(run) <= Size.largest()
    prove last.length <= run.length
    prove (last.length * run.stride).abs() <= 2 * Size.largest()
    rest = Axis(times, last.length * run.stride)
    pair_is_one_run(before, rest, last, run)
    same_without_last(before + [rest], outer, last)
    prove is_in_range(before + [rest])
    if times == 1 {
      single_is_ignored(before, rest)
    } else {
      prove rest.length * rest.stride == run.length * run.stride
      prove left == before + [rest]
    }
  }
}

// If the run ended partway along the axis, the axis would go straight on where the run doesn't.
proof fn last_axis_divides_run(before: [Axis], run: Axis, outer: [Axis], last: Axis) {
  require is_merged(before + [run]),
    same_distances(before + [run], outer + [last]),
    last.length >= 2
  claim last.stride == run.stride and run.length % last.length == 0

  prove count(before + [run]) >= 2

  second_is_one_step(before, run)
  second_is_one_step(outer, last)
  prove last.stride == run.stride
  if before.size > 0 {
    next = before[before.size - 1]
    prove next.length >= 2 and next.stride != run.length * run.stride
    second_is_one_step(before[..before.size - 1], next)
    prove nth_distance(before + [run], run.length) == next.stride

    prove nth_distance(before + [run], run.length - 1) == (run.length - 1) * run.stride by {
      first_has_no_distance(before)
    }

    if run.length % last.length != 0 { one_step_on(outer, last, run.length) }
  }
}

proof fn second_is_one_step(outer: [Axis], last: Axis) {
  require last.length >= 2
  claim nth_distance(outer + [last], 1) == last.stride

  first_has_no_distance(outer)
}

proof fn one_step_on(outer: [Axis], last: Axis, n: Int) {
  require last.length >= 1, n >= 1, n % last.length != 0
  claim nth_distance(outer + [last], n) == nth_distance(outer + [last], n - 1) + last.stride
}

proof fn same_without_last(a: [Axis], b: [Axis], last: Axis) {
  require same_distances(a + [last], b + [last]), last.length >= 1
  claim same_distances(a, b)

  prove every n in 0..count(a) { nth_distance(a, n) == nth_distance(b, n) } by {
    last_moves_fastest(a, last, n * last.length)
  }
}

proof fn more_to_come(shape: [Int], i: Int) {
  require every length in shape { length >= 1 }, 0 <= i < shape.size, shape[i] > 1
  claim product(shape[..i]) < product(shape)

  shapes.product_of_part(shape, i + 1)
}

proof fn next_length_divides(shape: [Int], i: Int, rest: Int) {
  require every length in shape { length >= 1 }, 0 <= i < shape.size, rest >= 2
  require has_cut(shape, product(shape[..i]) * rest)
  claim rest % shape[i] == 0
}

proof fn nothing_is_left(runs: [Axis], taken: Int, rest: Int) {
  require is_merged(runs), 0 <= taken <= runs.size, count(runs[..taken]) == count(runs) * rest
  claim rest == 1 and taken == runs.size

  shapes.count_of_joined(runs[..taken], runs[taken..])
}
