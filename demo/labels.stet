import sideways { Gaps, Layout, Page }

// A letter L, two dots wide.
const letter: List<u8> = [0b10_000000, 0b11_000000]

fn main() {
  page = Page.new(letter, Layout { width: 2, height: 2, depth: :one })

  // A third column of copies would be cut, so it's left out.
  sheet = Layout { width: 8, height: 5, depth: :one }
  var out = List.filled(sheet.size(), u8(0))
  page.fill_sheet(1, 0, Gaps { across: 1, down: 1 }, edit out, sheet)

  for row in out { Console.print(row.to_radix(2, 8)) }
}
