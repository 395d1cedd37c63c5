// A program that uses the package. It looks at one small map of tiles in several ways, and then
// edits it. Each tile is a record of two bytes: a letter, and a digit for its height.
import strided { Field, View }

const letter = Field { offset: 0, size: 1 }
const height = Field { offset: 1, size: 1 }

fn print_line(title: Str, text: Str) { Console.print("{title.pad_end(18)} {text}") }

fn show(title: Str, view: View, buffer: [u8]) {
  var rows = List<Text>()
  for row in 0..view.shape()[0] { rows.push(view.pick(0, row).pack(buffer).utf8_lossy()) }
  print_line(title, rows.join(" / "))
}

fn show_reshaped(view: View, buffer: [u8], shape: [Int]) {
  match view.reshape_or_copy(buffer, shape) {
    :shared(reshaped) => show("reshaped in place", reshaped, buffer)
    :copied(reshaped, records) => show("reshaped as a copy", reshaped, records)
  }
}

fn main() {
  var buffer = copy "a1b2c3d4e5f6g7h8i9j0k1l2".bytes
  tiles = View.packed(buffer.size, record_size: 2, shape: [3, 4])
  letters = tiles.field(letter)
  show("tiles", tiles, buffer)
  show("letters", letters, buffer)
  show("turned clockwise", letters.flip(0).transpose(), buffer)
  show("every other column", letters.slice(1, 0, 4, step: 2), buffer)
  show("first row, twice", letters.pick(0, 0).repeat(0, 2), buffer)
  show_reshaped(letters, buffer, [2, 6])
  show_reshaped(letters.transpose(), buffer, [2, 6])

  // The two views overlap, and the tiles move one column to the right.
  tiles.slice(1, 1, 4).copy_within(edit buffer, tiles.slice(1, 0, 3))
  show("scrolled", tiles, buffer)

  // A transform edits batches of records. This one floods the map, up to a height of 3.
  heights = tiles.field(height)
  heights.transform(edit buffer, (edit batch) => {
    for edit digit in batch { digit = max(digit, '3') }
  })

  show("flooded", tiles, buffer)

  // A fold keeps a running value for each row, which here is its greatest height.
  var peaks = copy "000".bytes
  View.packed(peaks.size, record_size: 1, shape: [3])
    .fold(edit peaks, :from(heights, buffer), axis: 1, operation: (edit highest, next) => {
      for i, digit in next { highest[i] = max(highest[i], digit) }
    })

  print_line("peak of each row", peaks.utf8_lossy())

  // A walk reads the records in order, and can stop as soon as it has its answer.
  search = letters.walk(buffer, batch => if batch.has('k') { :stop } else { :go_on })
  print_line("has a k", if search is :stopped { "yes" } else { "no" })

  // Copying from one repeated record fills a view.
  zeros = View.packed(1, record_size: 1, shape: []).broadcast([3, 4])
  heights.copy_from(edit buffer, zeros, "0")
  show("leveled", tiles, buffer)

  _ = letters.slice(0, 1, 9) catch problem {
    Console.print("refused: {problem}")
    return
  }
}
