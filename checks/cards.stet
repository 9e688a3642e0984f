// Fills a large sheet with business cards, and compares it with placing each of them.
import random
import sideways { Gaps, Layout, Orientation, Page }
import ./banding { Fill, each_band }

const card = Layout { width: 2008, height: 1299, depth: :two }
const sheet = Layout { width: 7559, height: 10_630, depth: :two }
const margin = 236
const gaps = Gaps { across: 71, down: 71 }
const band_height = 64

data Wrong { call: Text, turn: Orientation }

fn main() {
  var rng = random.new(1)
  bytes = List.filled_by(card.size(), _ => u8(rng.below(256)))
  before = List.filled_by(sheet.size(), _ => u8(rng.below(256)))
  page = Page.new(bytes, card)
  check(page, before, [236, 2315, 4394], [236, 1606, 2976, 4346, 5716, 7086, 8456])
  check(
    page.turned(:turn_right),
    before,
    [236, 1606, 2976, 4346, 5716],
    [236, 2315, 4394, 6473, 8552],
  )
}

fn check(page: Page, before: [u8], lefts: [Int], tops: [Int]) {
  var expected = copy before, shared = copy before, alone = copy before, banded = copy before
  for y in tops {
    for x in lefts { page.place(x, y, edit expected, sheet) }
  }

  page.fill_sheet(margin, margin, gaps, edit shared, sheet)
  if shared != expected { fail Wrong { call: "fill_sheet", turn: page.orientation } }

  page.fill_sheet_on_one_core(margin, margin, gaps, edit alone, sheet)
  if alone != expected {
    fail Wrong { call: "fill_sheet_on_one_core", turn: page.orientation }
  }

  fill = Fill { x: margin, y: margin, gaps }
  each_band(sheet, band_height, band => {
    fill.make_band(page, band, edit banded[band.top * sheet.stride()..])
  })

  if banded != expected {
    fail Wrong { call: "fill_sheet in bands", turn: page.orientation }
  }
}
