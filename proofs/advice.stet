// The check that README.md tells callers to make before they pack. The package never calls it.

part of strided

fn packs_within(view: View, limit: Int) -> Bool {
  records = view.count() catch _ { return false }
  records <= limit
}
