import ./model
import ./samples { NoisySheet, Sample, Slack, Step, after_steps, f_layout, letter_f, noisy_sheet }

type CardSide = Int where 1 <= it <= 40
type TintSide = Int where 1 <= it <= 5

// A generated page that's small enough to go on a Sample several times, and a grid for it.
data Card { width: CardSide, height: CardSide, x: i8, y: i8, across: Slack, down: Slack }

// The grid starts near the sheet's corner, or some copies before it.
fn Card.first(self) -> (Int, Int) { (Int(@x) / 2 - 32, Int(@y) / 2 - 32) }

// A sheet of zeros, once it's filled with the letter F.
fn filled_with_f(width: Size, height: Size, x: Int, y: Int, gaps: Gaps) -> List<u8> {
  sheet = Layout { width, height, depth: :two }
  var out = List.filled(sheet.size(), u8(0))
  Page.new(letter_f, f_layout).fill_sheet(x, y, gaps, edit out, sheet)
  out
}

fn fill_with(
  is_on_one_core: Bool,
  page: Page,
  x: Int,
  y: Int,
  gaps: Gaps,
  edit out: [u8],
  sheet: Layout,
) {
  if is_on_one_core {
    page.fill_sheet_on_one_core(x, y, gaps, edit out, sheet)
  } else {
    page.fill_sheet(x, y, gaps, edit out, sheet)
  }
}

fn band_of(whole: NoisySheet, sheet: Layout, other_rows: OtherRows) -> List<u8> {
  (start, end) = (other_rows.above, sheet.height - other_rows.below)
  var band = List<u8>()
  for plane in 0..whole.plane_count {
    rows = whole.bytes.chunk(plane, sheet.size())
    band.extend(rows[start * sheet.stride()..end * sheet.stride()])
  }

  band
}

test "a sheet gets each copy that fits whole, worked by hand" {
  gaps = Gaps { across: 1, down: 1 }
  four: List<u8> = [0xe4, 0xe4, 0xc0, 0xc0, 0xe0, 0xe0, 0xc0, 0xc0]
  two: List<u8> = [0xe4, 0x00, 0xc0, 0x00, 0xe0, 0x00, 0xc0, 0x00]
  expect filled_with_f(7, 9, 0, 0, gaps) == four + [0, 0] + four
  expect filled_with_f(6, 9, 0, 0, gaps) == two + [0, 0] + two
  expect filled_with_f(7, 8, 0, 0, gaps) == four + List.filled(8, u8(0))
  expect filled_with_f(8, 4, -1, 0, Gaps {}) == [0x0e, 0x79, 0x0c, 0x30, 0x0e, 0x38, 0x0c, 0x30]
}

test "filling keeps what's around the copies, worked by hand" {
  page = Page.new(letter_f, f_layout)
  sheet = Layout { width: 9, height: 5, depth: :two, padding: :stride(4) }
  expected: List<u8> = [
    0x55, 0x55, 0x55, 0x55, 0x79, 0xe5, 0x55, 0x55, 0x70, 0xc1, 0x55, 0x55, 0x78, 0xe1, 0x55, 0x55,
    0x70, 0xc1, 0x55, 0x55,
  ]
  var out = List.filled(each(20, 19), u8(0x55))
  page.fill_sheet(7, 0, Gaps {}, edit out, sheet)
  expect out.all(byte => byte == 0x55)
  page.fill_sheet(1, 1, Gaps {}, edit out, sheet)
  expect out == expected[..out.size]
}

test "a tint keeps its gaps and the sheet's padding, worked by hand" {
  checker: List<u8> = [0x80, 0x40]
  page = Page.new(checker, Layout { width: 2, height: 2, depth: :one })
  sheet = Layout { width: 21, height: 7, depth: :one, padding: :stride(4) }
  var out = List.filled(28, u8(0xff))
  page.fill_sheet(3, 1, Gaps { across: 1, down: 1 }, edit out, sheet)
  blank = List.filled(4, u8(0xff))
  copies: List<u8> = [0xf6, 0xdb, 0x6f, 0xff, 0xed, 0xb6, 0xdf, 0xff]
  expect out == blank + copies + blank + copies + blank
}

test "a second tint goes in the gaps of the first, worked by hand" {
  (is_on_one_core, gaps) = (each(false, true), Gaps { across: 2 })
  (three, one, dot) = ([u8(0xc0)], [u8(0x40)], Layout { width: 1, height: 1, depth: :two })
  sheet = Layout { width: 41, height: 2, depth: :two }
  var out = List.filled(sheet.size(), u8(0))
  fill_with(is_on_one_core, Page.new(three, dot), -3, 0, gaps, edit out, sheet)
  row = [u8(0xc3), 0x0c, 0x30].repeat(3) + [0xc3, 0x00]
  expect out == row + row

  fill_with(is_on_one_core, Page.new(one, dot), 1, 1, gaps, edit out, sheet)
  expect out == row + [u8(0xd3), 0x4d, 0x34].repeat(3) + [0xd3, 0x40]
}

test "a tint has no seams in a row that's several masks long, worked by hand" {
  bytes: List<u8> = [0xa0]
  page = Page.new(bytes, Layout { width: 3, height: 1, depth: :one })
  sheet = Layout { width: 200_003, height: 2, depth: :one }
  var out = List.filled(sheet.size(), u8(0xff))
  fill_with(each(false, true), page, 4, 0, Gaps { across: 2 }, edit out, sheet)
  middle = [u8(0xde), 0xf7, 0xbd, 0xef, 0x7b].repeat(4999)
  expect out == concat([[0xfb], middle, [0xde, 0xf7, 0xbd, 0xef, 0x7f]]).repeat(2)
}

test "a split sheet is filled with a cropped and turned page, worked by hand" {
  page = Page.new(letter_f, f_layout).cropped(1, 0, 2, 3).turned(:turn_right)
  sheet = Layout { width: 10, height: 2, depth: :one, order: :lsb_first }
  var out = List.filled(8, u8(0xff))
  page.fill_sheet(1, 0, Gaps { across: 2 }, edit out, sheet, is_planar: true)
  expect out == [0x31, 0xfe, 0x39, 0xff, 0x7b, 0xff, 0x31, 0xfe]
}

test "a grid can start at any number, and have any gaps" {
  (least, most) = (Int.min_value(), Int.max_value())
  vast = Gaps { across: most, down: most }
  one_at = filled_with_f(9, 9, 2, 3, Gaps { across: 9, down: 9 })
  expect one_at.any(byte => byte != 0)
  expect filled_with_f(9, 9, 2, 3, vast) == one_at
  expect filled_with_f(9, 9, least, least, vast) == one_at

  // 2^63 is a multiple of four, and one less than a multiple of three.
  expect filled_with_f(9, 9, least, least, Gaps {}) == filled_with_f(9, 9, 1, 0, Gaps {})
  for (x, y) in [(most, 0), (0, most), (-1, 0), (0, -1)] {
    expect filled_with_f(9, 9, x, y, vast).all(byte => byte == 0)
  }
}

test "filling ends at once if the page or the sheet has no dots" {
  page = Page.new(letter_f, f_layout).cropped(0, 0, each(0, 3), each(0, 4))
  var out = List.filled(4, u8(0x55))
  page.fill_sheet(0, 0, Gaps {}, edit out, Layout { width: 0, height: 1 << 56, depth: :two })
  page.fill_sheet(0, 0, Gaps {}, edit out, Layout { width: 1 << 56, height: 0, depth: :two })
  (band, other_rows) =
    (Layout { width: 1 << 56, height: 0, depth: :two }, OtherRows { above: 9, below: 9 })
  page.fill_sheet(0, -1, Gaps {}, edit out, band, other_rows: other_rows)
  if page.width() == 0 or page.height() == 0 {
    page.fill_sheet(-1, -1, Gaps {}, edit out, Layout { width: 4, height: 4, depth: :two })
  }

  expect out == List.filled(4, u8(0x55))
}

test "filling matches the model, and changes no other bit" (
  card: Card,
  order: BitOrder,
  steps: List<Step>,
  under: Sample,
  is_planar: Bool,
  spare_bytes: List<u8>,
) {
  layout = Layout { width: card.width, height: card.height, depth: under.depth, order }
  bytes = model.noise(layout)
  (page, picture) = after_steps(bytes, layout, steps.first_items(2))
  sheet = Sample { ..under, depth: if is_planar { :one } else { under.depth } }.layout()
  before = noisy_sheet(sheet, layout.depth, spare_bytes)
  var expected = copy before.bytes, shared = copy before.bytes, alone = copy before.bytes
  (x, y) = card.first()
  gaps = Gaps { across: card.across, down: card.down }
  picture.fill((x, y), (gaps.across, gaps.down), edit expected, sheet, before.plane_count)
  page.fill_sheet(x, y, gaps, edit shared, sheet, is_planar)
  page.fill_sheet_on_one_core(x, y, gaps, edit alone, sheet, is_planar)
  expect shared == expected and alone == expected
}

test "a band gets its part of each copy that's whole on the sheet, worked by hand" {
  // It's rows 2 to 5 of a sheet that's filled from (0, 0), whose second copy is rows 5 to 8.
  band = Layout { width: 3, height: 4, depth: :two }
  (above, below, expected) = each(
    (2, 3, [u8(0xe0), 0xc0, 0x00, 0xe4]),
    (2, 2, [u8(0xe0), 0xc0, 0x00, 0x00]),
    (1, 3, [u8(0x00), 0x00, 0x00, 0xe4]),
    (0, 0, [u8(0x00), 0x00, 0x00, 0x00]),
    (1 << 56, 1 << 56, [u8(0xe0), 0xc0, 0x00, 0xe4]),
  )

  var out = [u8(0); 4]
  (page, other_rows) = (Page.new(letter_f, f_layout), OtherRows { above, below })
  page.fill_sheet(0, -2, Gaps { down: 1 }, edit out, band, other_rows: other_rows)
  expect out == expected

  // The copies that are far above it take no time.
  out.fill(0)
  page.fill_sheet(0, -2 - (5 << 60), Gaps { down: 1 }, edit out, band, other_rows: other_rows)
  expect out == expected
}

test "a split band is a sheet of its own unless it's told of the other rows, worked by hand" {
  (top, expected) = each(
    (0, [u8(0xaa), 0x88, 0x88, 0xcc, 0x88, 0xcc]),
    (3, [u8(0x88), 0x00, 0xaa, 0x88, 0x00, 0xcc]),
    (6, [u8(0x88), 0x88, 0x88, 0x88, 0xcc, 0x88]),
  )

  (page, gaps) = (Page.new(letter_f, f_layout), Gaps { across: 1, down: 1 })
  band = Layout { width: 7, height: 3, depth: :one }
  var out = [u8(0); 6]
  page.fill_sheet(0, -top, gaps, edit out, band, is_planar: true)
  expect out == [0; 6]
  page.fill_sheet(0, -top, gaps, edit out, band, true, OtherRows { above: top, below: 6 - top })
  expect out == expected
}

test "a tint matches the model on any band of a sheet, split or not" (
  size: (TintSide, TintSide),
  grid: Card,
  turn: Orientation,
  depth: Depth,
  order: BitOrder,
  is_planar: Bool,
  margins: (Slack, Slack, Slack),
) {
  layout = Layout { width: size.0, height: size.1, depth }
  bytes = model.noise(layout)
  (page, picture) = after_steps(bytes, layout, [:turn(turn)])
  (x, y) = grid.first()
  gaps = Gaps { across: grid.across, down: grid.down }

  // It has enough copies that most are made by repeating the first few.
  width = 300 + margins.0
  sheet_depth: Depth = if is_planar { :one } else { depth }
  sheet = Layout { width, height: 100, depth: sheet_depth, order, padding: :align(4) }
  var whole = noisy_sheet(sheet, depth, spare_bytes: [0x5a, 0xc3, 0x96])  // The last row's padding
  other_rows = OtherRows { above: margins.1, below: margins.2 }
  band = Layout { ..sheet, height: sheet.height - other_rows.above - other_rows.below }
  var out = band_of(whole, sheet, other_rows)
  picture.fill((x, y), (gaps.across, gaps.down), edit whole.bytes, sheet, whole.plane_count)
  page.fill_sheet(x, y - other_rows.above, gaps, edit out, band, is_planar, other_rows)
  expect out == band_of(whole, sheet, other_rows)
}

test "a sheet that threads fill in bands is the one that's filled whole" (
  card: Card,
  turn: Orientation,
  depth: Depth,
  extra_rows: Slack,
) {
  layout = Layout { width: card.width, height: card.height, depth }
  bytes = model.noise(layout)
  page = Page.new(bytes, layout).turned(turn)
  sheet = Layout { width: 131, height: 77, depth, padding: :align(4) }
  var whole = List.filled(sheet.size(), u8(0x5a)), banded = List.filled(sheet.size(), u8(0x5a))
  (x, y) = card.first()
  gaps = Gaps { across: card.across, down: card.down }
  page.fill_sheet(x, y, gaps, edit whole, sheet)
  banded.parallel_chunks((1 + extra_rows) * sheet.stride(), (start, edit rows) => {
    (top, band) = (start / sheet.stride(), Layout { ..sheet, height: rows.size / sheet.stride() })
    other_rows = OtherRows { above: top, below: sheet.height - top - band.height }
    page.fill_sheet_on_one_core(x, y - top, gaps, edit rows, band, other_rows: other_rows)
  })

  expect banded == whole
}
