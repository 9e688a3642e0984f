// Fills an A0 sheet at 1200 dpi with tints and rules, and checks every byte and the time taken.
import sideways { Gaps, Layout, Page }

const a0 = Layout { width: 39_733, height: 56_173, depth: :one }
const time_limit = 5s

data TooSlow { name: Text, time: Duration }
data WrongRow { name: Text, row: Size }

fn main() {
  (blank, full) = (row_of([0], 4966, [0]), row_of([0xff], 4966, [0xf8]))

  checker: List<u8> = [0x80, 0x40]
  (even, odd) = (row_of([0xaa], 4966, [0xa0]), row_of([0x55], 4966, [0x50]))
  tint = Page.new(checker, Layout { width: 2, height: 2, depth: :one })
  check("a tint", tint, 0, Gaps {}, [even, odd, blank], y => if y == 56_172 { 2 } else { y % 2 })

  ones = List.filled(a0.height, u8(0xff))
  dot = Page.new(ones, Layout { width: 1, height: 1, depth: :one })
  dotted = row_of([0x49, 0x24, 0x92], 1655, [0x49, 0x20])
  check("a dot", dot, 1, Gaps { across: 2, down: 1 }, [dotted, blank], y => y % 2)

  check("a tall rule", Page.new(ones, Layout { ..a0, width: 1 }), 0, Gaps {}, [full], _ => 0)
  check("a wide rule", Page.new(ones, Layout { ..a0, height: 1 }), 0, Gaps {}, [full], _ => 0)
}

fn row_of(pattern: [u8], count: Size, end: [u8]) -> List<u8> { pattern.repeat(count) + end }

// `choice` says which of `rows` each of the sheet's should be.
fn check(name: Str, page: Page, x: Int, gaps: Gaps, rows: [List<u8>], choice: fn(Int) -> Int) {
  for is_on_one_core in [true, false] {
    var out = List.filled(a0.size(), u8(0))
    start = Clock.monotonic()
    if is_on_one_core {
      page.fill_sheet_on_one_core(x, 0, gaps, edit out, a0)
    } else {
      page.fill_sheet(x, 0, gaps, edit out, a0)
    }

    time = Clock.monotonic() - start
    Console.print("{name}: {time}")
    if time >= time_limit { fail TooSlow { name, time } }
    for row in 0..a0.height {
      if out.chunk(row, a0.stride()) != rows[choice(row)] { fail WrongRow { name, row } }
    }
  }
}
