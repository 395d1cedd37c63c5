// Why `join_records` and `reshape` only ask for a copy if no view would do, and why joining undoes
// cutting.

part of strided

// The first two pieces of the first record are one stride apart.
proof fn pieces_lie_side_by_side(whole: View, cut: View, pieces: Axis) {
  require cut.axes().last() == pieces, pieces.length >= 2, has_records(cut.axes())
  require whole.is_made_of(cut, pieces.length)
  claim pieces.stride == cut.record_size

  prove count(cut.axes()) >= 2
  prove cut.address(nth_index(cut.axes(), 0)) == whole.address(nth_index(whole.axes(), 0))
  prove cut.address(nth_index(cut.axes(), 1))
    == whole.address(nth_index(whole.axes(), 0)) + cut.record_size
}

// Joining undoes cutting, for any view and any size that its records can be cut into. The claim
// also says that neither call fails.
pub proof fn joining_undoes_cutting(view: View, size: Int) {
  require size >= 1, view.record_size % size == 0
  claim view.split_records(size).join_records() == view
}

// Any view that has the same records in another shape ends an axis wherever a run ends.
proof fn other_view_divides_runs(view: View, runs: [Axis], other: View, shape: [Int]) {
  require order.same_order(runs, view.axes()), order.is_merged(runs)
  require product(shape) == count(view.axes()), 0 < product(shape) <= Int.max_value()
  require other.has_shape(shape), other.has_records_of(view)
  claim order.divides_runs(shape, runs)

  shapes.count_is_product(other.axes(), shape)
  order.first_has_no_distance(view.axes())
  order.first_has_no_distance(other.axes())
  order.only_cuts_keep_order(runs, other.axes(), shape)
}
