import sideways { Layout, Page }

// A letter F, three dots wide, with a bleed of one dot all round.
const letter: List<u8> = [
  0b11111_000, 0b11111_000, 0b11001_000, 0b11101_000, 0b11001_000, 0b11111_000,
]

fn main() {
  page = Page.new(letter, Layout { width: 5, height: 6, depth: :one }).cropped(1, 1, 3, 4)

  sheet = Layout { width: 8, height: 4, depth: :one }
  var out = List.filled(sheet.size(), u8(0))
  page.place(0, 0, edit out, sheet)
  page.turned(:half_turn).place(5, 0, edit out, sheet)

  for row in out { Console.print(row.to_radix(2, 8)) }
}
