// Times filling a sheet, beside placing the same copies one at a time.
import sideways { Depth, Gaps, Layout, Orientation, Page }

table Stock | width: Size | height: Size | sheet_width: Size | sheet_height: Size | rounds: Size {
  mark      | 5           | 7            | 4961              | 7016               | 5
  label     | 300         | 150          | 4961              | 7016               | 100
  card      | 2008        | 1299         | 7559              | 10_630             | 100
  office    | 4961        | 7016         | 39_733            | 56_173             | 15
}

const margin = 3
const gap = 11

fn main() {
  Console.print("Milliseconds to fill, and times as long as placing: on all cores, and on one")
  for stock in Stock.all {
    for depth in Depth.all {
      layout = Layout { width: stock.width, height: stock.height, depth }
      bytes = List.filled(layout.size(), u8(0x5a))
      sheet = Layout { width: stock.sheet_width, height: stock.sheet_height, depth }
      for turn in [Orientation.upright, :turn_right] {
        name = "{stock.name} {depth.name} {turn.name}"
        if not Env.args().all(word => name.contains(word)) { continue }
        page = Page.new(bytes, layout).turned(turn)
        shared = compare(page, sheet, false, stock.rounds)
        alone = compare(page, sheet, true, stock.rounds)
        Console.print("{name.pad_end(24)}{shared}{alone}")
      }
    }
  }
}

// Describes the fastest rounds.
fn compare(page: Page, sheet: Layout, is_on_one_core: Bool, rounds: Size) -> Text {
  gaps = Gaps { across: gap, down: gap }
  var out = List.filled(sheet.size(), u8(0xff))
  var filling = 24h, placing = 24h
  for _ in 0..rounds {
    start = Clock.monotonic()
    if is_on_one_core {
      page.fill_sheet_on_one_core(margin, margin, gaps, edit out, sheet)
    } else {
      page.fill_sheet(margin, margin, gaps, edit out, sheet)
    }

    middle = Clock.monotonic()
    for y in margin..=sheet.height - page.height() by page.height() + gap {
      for x in margin..=sheet.width - page.width() by page.width() + gap {
        if is_on_one_core {
          page.place_on_one_core(x, y, edit out, sheet)
        } else {
          page.place(x, y, edit out, sheet)
        }
      }
    }

    placing = min(placing, Clock.monotonic() - middle)
    filling = min(filling, middle - start)
  }

  ratio = filling.float_seconds() / placing.float_seconds()
  (filling.float_seconds() * 1e3).to_fixed(2).pad_start(10) + ratio.to_fixed(2).pad_start(6)
}
