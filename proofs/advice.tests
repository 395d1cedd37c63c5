const gigabyte = 1 << 30
const readme: Str = embed "../README.md"
const advice: Str = embed "advice.stet"

test "README.md shows the check that's proved, without its claims" {
  code = advice.lines().filter(line => {
    not line.is_blank() and not ["//", "part ", "claim "].any(word => line.trim().starts_with(word))
  })

  expect readme.contains("```stet\n{code.join("\n")}\n```")
}

test "sliding windows are judged by their bytes, and not by their count" {
  million = View(2 << 20, 1, 0, [1 << 20, 1 << 20], [1, 1]).join_records()
  expect not packs_within(million, gigabyte)

  three = View(5, 1, 0, [3, 3], [1, 1]).join_records()
  expect packs_within(three, 9) and not packs_within(three, 8)
  expect three.pack("abcde") == "abcbcdcde".bytes
}

test "more bytes or records than an Int can count are turned away" {
  expect not packs_within(View.packed(1 << 20, 1 << 20, []).repeat(0, 1 << 50), gigabyte)
  expect not packs_within(View.packed(1, 1, []).broadcast([1 << 40, 1 << 40]), gigabyte)
}

test "a view with no records is within any limit that isn't negative" {
  empty = View.packed(0, 1 << 20, [0, 1 << 50])
  expect packs_within(empty, each(gigabyte, 0))
  expect not packs_within(empty, each(-1, Int.min_value()))
}
