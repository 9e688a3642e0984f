import ./model
import ./samples { Sample, Side, Step, after_steps, f_layout, letter_f, noisy_sheet }

fn expect_model_sheet(
  page: Page,
  picture: model.Picture,
  x: Int,
  y: Int,
  sheet: Layout,
  is_planar: Bool,
  spare_bytes: [u8] = [],
) {
  before = noisy_sheet(sheet, page.source.depth, spare_bytes)
  var expected = copy before.bytes, shared = copy before.bytes, alone = copy before.bytes
  picture.place(x, y, edit expected, sheet, before.plane_count)
  page.place(x, y, edit shared, sheet, is_planar)
  page.place_on_one_core(x, y, edit alone, sheet, is_planar)
  expect shared == expected and alone == expected
}

fn place_with(
  is_on_one_core: Bool,
  page: Page,
  x: Int,
  y: Int,
  edit out: [u8],
  sheet: Layout,
  is_planar: Bool = false,
) {
  if is_on_one_core {
    page.place_on_one_core(x, y, edit out, sheet, is_planar)
  } else {
    page.place(x, y, edit out, sheet, is_planar)
  }
}

fn turned_f_at(x: Int, y: Int) -> List<u8> {
  sheet = Layout { width: 5, height: 2, depth: :two, order: :lsb_first }
  var out = List.filled(4, u8(0x55))
  Page.new(letter_f, f_layout).turned(:turn_right).place(x, y, edit out, sheet)
  out
}

test "a page replaces just the dots under it, worked by hand" {
  sheet = Layout { width: 7, height: 5, depth: :two, padding: :stride(3) }
  expected: List<u8> = [
    0x55, 0x55, 0x55, 0x57, 0x95, 0x55, 0x57, 0x05, 0x55, 0x57, 0x85, 0x55, 0x57, 0x05, 0x55,
  ]
  var out = List.filled(each(15, 14), u8(0x55))
  Page.new(letter_f, f_layout).place(3, 1, edit out, sheet)
  expect out == expected[..out.size]
}

test "a split sheet gets a bit of each dot in each plane, worked by hand" {
  page = Page.new(letter_f, f_layout).cropped(1, 0, 2, 3)
  var out = List.filled(12, u8(0xff))
  page.place(7, 0, edit out, Layout { width: 10, height: 3, depth: :one }, is_planar: true)
  expect out == [0xfe, 0xff, 0xfe, 0x7f, 0xfe, 0x7f, 0xff, 0x7f, 0xfe, 0x7f, 0xff, 0x7f]
}

test "only a split sheet's last plane may lack its last padding, worked by hand" {
  is_on_one_core = each(false, true)
  bytes: List<u8> = [0x12, 0x48, 0xf7]
  page = Page.new(bytes, Layout { width: 5, height: 1, depth: :four })
  sheet = Layout { width: 11, height: 1, depth: :one, order: :lsb_first, padding: :stride(4) }
  var out = List.filled(14, u8(0x55))
  expect place_with(
    is_on_one_core,
    page,
    6,
    0,
    edit out[..13],
    sheet,
    is_planar: true,
  ) fails :output_too_small(Shortfall { needed: 14, given: 13 })
  expect out == List.filled(14, u8(0x55))

  place_with(is_on_one_core, page, 6, 0, edit out, sheet, is_planar: true)
  expect out == [0x55, 0x54, 0x55, 0x55, 0x95, 0x54, 0x55, 0x55, 0x15, 0x55, 0x55, 0x55, 0x15, 0x56]
}

test "a turned page is placed a row at a time as its converted copy is, worked by hand" {
  is_on_one_core = each(false, true)
  turned = Page.new(letter_f, f_layout).turned(:turn_left)
  converted = turned.convert()
  expect converted.bytes == [0x40, 0x88, 0xff]

  page = each(turned, Page.new(converted.bytes, converted.layout))
  row = Layout { width: 6, height: 1, depth: :two }
  var out = List.filled(8, u8(0x55))
  for top in 0..4 {
    place_with(is_on_one_core, page, 1, 1 - top, edit out.chunk(top, 2), row)
  }

  expect out == [0x55, 0x55, 0x50, 0x15, 0x62, 0x15, 0x7f, 0xd5]
}

test "a split buffer's planes are each as high as its layout, worked by hand" {
  page = Page.new(letter_f, f_layout)
  sheet = Layout { width: 3, height: 4, depth: :one }
  band = Layout { ..sheet, height: 2 }
  var whole = List.filled(8, u8(0)), upper = List.filled(4, u8(0)), lower = List.filled(4, u8(0))
  page.place(0, 0, edit whole, sheet, is_planar: true)
  page.place(0, 0, edit upper, band, is_planar: true)
  page.place(0, -2, edit lower, band, is_planar: true)
  expect whole == [0xa0, 0x80, 0x80, 0x80, 0xc0, 0x80, 0xc0, 0x80]
  expect upper == [0xa0, 0x80, 0xc0, 0x80] and lower == [0x80, 0x80, 0xc0, 0x80]

  // These are the two slips that README.md warns of.
  var sliced = List.filled(8, u8(0))
  for top in [0, 2] {
    page.place(0, -top, edit sliced[top..], band, is_planar: true)
  }

  expect sliced[4..] == [0xc0, 0x80, 0x00, 0x00]
  split = page.convert(Format { is_planar: true })
  expect Page.new(split.bytes, split.layout).convert().bytes == split.plane(0)
}

test "what falls off a sheet is left out, however far" {
  expect turned_f_at(-1, -1) == [0x62, 0x55, 0x50, 0x55]
  expect turned_f_at(3, 1) == [0x55, 0x55, 0xd5, 0x57]
  for x in [0, 5, Int.min_value(), Int.max_value()] {
    for y in [0, -3, Int.min_value(), Int.max_value()] {
      if (x, y) != (0, 0) { expect turned_f_at(x, y) == [0x55, 0x55, 0x55, 0x55] }
    }
  }
}

test "a sheet may have no dots, or one row with the largest stride" {
  page = Page.new(letter_f, f_layout)
  var out: List<u8> = [0x55]
  page.place(0, 0, edit out, Layout { width: 0, height: 1 << 56, depth: :one }, is_planar: true)
  page.place(0, 0, edit out, Layout { width: 1 << 56, height: 0, depth: :two })
  expect out == [0x55]
  page.place(0, 0, edit out, Layout { width: 4, height: 1, depth: :two, padding: :stride(1 << 56) })

  expect out == [0xe5]
}

test "placing matches the model, and changes no other bit" (
  sample: Sample,
  steps: List<Step>,
  under: Sample,
  spot: (u16, u16),
  is_planar: Bool,
  spare_bytes: List<u8>,
) {
  bytes = sample.bytes()
  (page, picture) = after_steps(bytes, sample.layout(), steps)
  sheet = Sample { ..under, depth: if is_planar { :one } else { sample.depth } }.layout()

  // It lands anywhere from just off one edge to just off the other.
  x = Int(spot.0) % (page.width() + sheet.width + 1) - page.width()
  y = Int(spot.1) % (page.height() + sheet.height + 1) - page.height()
  expect_model_sheet(page, picture, x, y, sheet, is_planar, spare_bytes)
}

test "a placed page can start and end anywhere in a byte" {
  (depth, is_planar) = (each(Depth.all), each(false, true))
  layout = Layout { width: 20, height: 20, depth, order: each(BitOrder.all) }
  bytes = model.noise(layout)
  (page, picture) = after_steps(bytes, layout, [:turn(each(Orientation.all))])
  sheet_depth: Depth = if is_planar { :one } else { depth }
  sheet = Layout { width: 21, height: 3, depth: sheet_depth, order: each(BitOrder.all) }
  for width in 0..=17 {
    (cropped, dots) = (page.cropped(3, 1, width, 2), picture.cropped(3, 1, width, 2))
    for x in -1..=8 { expect_model_sheet(cropped, dots, x, 1, sheet, is_planar) }
  }
}

test "a page of several patches has no seams" {
  set_time_limit(120s)
  (size, height, turn) = each(
    (301, 60, Orientation.half_turn),
    (16_500, 2, Orientation.upright),
    (131, 530, Orientation.turn_left),
    (40, 150, Orientation.turn_right),
  )

  (depth, is_planar) = each((Depth.one, false), (Depth.two, true), (Depth.four, false))
  layout = Layout { width: size * 8 / depth.bits - 1, height, depth }
  bytes = model.noise(layout)
  (page, picture) = after_steps(bytes, layout, [:turn(turn)])
  sheet = Layout { ..page.output_layout(Format { is_planar }), width: page.width() + 9 }
  expect_model_sheet(page, picture, 3, 0, sheet, is_planar)
}

test "pages that are large enough to share are placed as the model does" {
  set_time_limit(120s)
  (width, height, turn) = each(
    (2101, 64, Orientation.half_turn),
    (701, 190, Orientation.turn_right),
    (6, 9001, Orientation.turn_left),
  )

  (layout, is_planar) = (Layout { width, height, depth: :four }, each(false, true))
  bytes = model.noise(layout)
  (page, picture) = after_steps(bytes, layout, [:turn(turn)])
  sheet = Layout { ..page.output_layout(Format { is_planar }), padding: :align(7) }
  expect_model_sheet(page, picture, 3, 1, sheet, is_planar)
}

test "a sheet that threads build in bands is the one that's built whole" (
  sample: Sample,
  spots: List<(Orientation, i8, i8)>,
  extra_rows: Side,
) {
  bytes = sample.bytes()
  page = Page.new(bytes, sample.layout())
  sheet = Layout { width: 131, height: 77, depth: sample.depth, padding: :align(4) }
  var whole = List.filled(sheet.size(), u8(0x5a)), banded = List.filled(sheet.size(), u8(0x5a))
  for (turn, x, y) in spots { page.turned(turn).place(x, y, edit whole, sheet) }
  banded.parallel_chunks((1 + extra_rows) * sheet.stride(), (start, edit rows) => {
    (top, band) = (start / sheet.stride(), Layout { ..sheet, height: rows.size / sheet.stride() })
    for (turn, x, y) in spots { page.turned(turn).place(x, y - top, edit rows, band) }
  })

  expect banded == whole
}
