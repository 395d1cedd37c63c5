// The check that README.md tells callers to make before they pack. The package never calls it.

part of strided

fn packs_within(view: View, limit: Int) -> Bool {
  claim never panics
  claim never allocates

  // The claims of `pack` and `reshape_or_copy` say that their new buffer has just this many bytes.
  claim result == (view.byte_count() <= limit)

  records = view.count() catch _ { return false }
  records <= limit.floor_div(view.record_size)  // Multiplying could overflow.
}
