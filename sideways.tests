import sim
import ./model
import ./samples {
  Sample, Side, Slack, Step, after_steps, expect_bands_make_page, f_layout, letter_f,
}

// Making a page

test "a page needs all of its dots, but not its last row's padding" {
  layout = Layout { width: 9, height: 2, depth: :one, padding: :align(4) }
  expect Page.new([1, 2, 3, 4, 5, 6], layout) succeeds
  expect Page.new([1, 2, 3, 4, 5], layout) fails :source_too_small(Shortfall {
    needed: 6,
    given: 5,
  })
}

test "rows can't overlap" {
  layout = Layout { width: 9, height: 2, depth: :one, padding: :stride(1) }
  expect Page.new([1, 2, 3, 4], layout) fails :stride_too_small(Shortfall { needed: 2, given: 1 })
}

test "a stride has to hold a row, even if there's no second row to overlap" {
  layout = Layout { width: 9, height: each(0, 1), depth: :one, padding: :stride(1) }
  expect Page.new([1, 2], layout) fails :stride_too_small(Shortfall { needed: 2, given: 1 })
}

test "rows with no dots still need the padding between them" {
  layout = Layout { width: 0, height: 3, depth: :one, padding: :stride(2) }
  expect Page.new([1, 2, 3, 4], layout) succeeds
  expect Page.new([1, 2, 3], layout) fails :source_too_small(Shortfall { needed: 4, given: 3 })
}

test "a page is too large if it would be with its last row's padding" {
  bytes: List<u8> = [0, 0, 0, 0]
  layout = Layout { width: 8, height: 2, depth: :one, padding: :stride(1 << 55) }
  expect Page.new(bytes, Layout { ..layout, padding: :stride((1 << 55) + 1) }) fails :too_large
  needed = (1 << 55) + 1
  expect Page.new(bytes, layout) fails :source_too_small(Shortfall { needed, given: 4 })
}

// Turns and flips

test "a page keeps its turns as one orientation" {
  bytes: List<u8> = [0, 0]
  page = Page.new(bytes, Layout { width: 3, height: 2, depth: :one })
  turned = page.turned(:turn_right).turned(:flip_left_right)
  expect turned.orientation == :transpose
  expect (turned.width(), turned.height()) == (2, 3)
}

test "each orientation of a letter F, worked by hand" {
  // The five low bits of each row are padding.
  letter: List<u8> = [0b111_11111, 0b100_11111, 0b110_11111, 0b100_11111]
  page = Page.new(letter, Layout { width: 3, height: 4, depth: :one })
  orientation = each(Orientation.all)
  expected: List<u8> = match orientation {
    :upright => [0b111_00000, 0b100_00000, 0b110_00000, 0b100_00000]
    :flip_left_right => [0b111_00000, 0b001_00000, 0b011_00000, 0b001_00000]
    :flip_top_bottom => [0b100_00000, 0b110_00000, 0b100_00000, 0b111_00000]
    :half_turn => [0b001_00000, 0b011_00000, 0b001_00000, 0b111_00000]
    :turn_right => [0b1111_0000, 0b0101_0000, 0b0001_0000]
    :turn_left => [0b1000_0000, 0b1010_0000, 0b1111_0000]
    :transpose => [0b1111_0000, 0b1010_0000, 0b1000_0000]
    :transverse => [0b0001_0000, 0b0101_0000, 0b1111_0000]
  }

  expect page.turned(orientation).convert().bytes == expected
}

test "a chain matches moving every dot at every step" (
  sample: Sample,
  steps: List<Orientation>,
  order: BitOrder,
  slack: Slack,
) {
  bytes = sample.bytes()
  var page = Page.new(bytes, sample.layout()), picture = model.unpack(bytes, sample.layout())
  for step in steps {
    page = page.turned(step)
    picture = picture.turned(step)
  }

  padding = Padding.align(1 + slack)
  layout = Layout {
    width: picture.width,
    height: picture.height,
    depth: sample.depth,
    order,
    padding,
  }

  expect page.convert(Format { order, padding }) == Bitmap { layout, bytes: picture.pack(layout) }
}

test "four quarter turns, each moving the data, restore the page" (sample: Sample, is_right: Bool) {
  turn: Orientation = if is_right { :turn_right } else { :turn_left }
  format = Format { padding: :align(1 + sample.slack) }
  var bitmap = Bitmap { layout: sample.layout(), bytes: sample.bytes() }
  for _ in 0..4 {
    bitmap = Page.new(bitmap.bytes, bitmap.layout).turned(turn).convert(format)
  }

  expect model.unpack(bitmap.bytes, bitmap.layout) == model.unpack(sample.bytes(), sample.layout())
}

test "a page with no dots converts at once, however long its other side" {
  (width, height) = each((0, 1 << 56), (1 << 56, 0))
  bytes = List<u8>()
  page = Page.new(bytes, Layout { width, height, depth: :four })
  expect page.turned(each(Orientation.all)).convert().bytes.is_empty()
}

// Crops

test "a crop converts whole and in bands, worked by hand" {
  page = Page.new(letter_f, f_layout).cropped(1, 0, 2, 3)
  expect page.convert().bytes == [0x90, 0x00, 0x80]
  var bands = page.bands(2, Format { is_planar: true })
  expect bands.advance() and bands.plane(0) == [0x40, 0x00] and bands.plane(1) == [0x80, 0x00]
  expect bands.advance() and bands.plane(0) == [0x00] and bands.plane(1) == [0x80]
  expect not bands.advance()
}

test "a crop is measured on the page as it's now turned and cropped" {
  page = Page.new(letter_f, f_layout).turned(:turn_right).cropped(1, 1, 3, 2)
  expect page.convert().bytes == [0x88, 0x04]
  expect page.turned(:flip_left_right).cropped(0, 0, 2, 2).convert().bytes == [0x80, 0x40]
}

test "a crop may be empty, but can't reach past an edge" {
  page = Page.new(letter_f, f_layout)
  expect page.cropped(1, 0, 3, 1) fails :crop_outside_page(PageSize { width: 3, height: 4 })
  trimmed = page.cropped(1, 0, 2, 3)
  expect trimmed.cropped(0, 0, 2, 4) fails :crop_outside_page(PageSize { width: 2, height: 3 })
  empty = page.cropped(3, 4, 0, 0)
  expect (empty.width(), empty.height()) == (0, 0) and empty.convert().bytes.is_empty()
  for far in [-1, 5, Int.min_value(), Int.max_value()] {
    expect page.cropped(far, 0, 0, 0) fails :crop_outside_page(_)
    expect page.cropped(0, far, 0, 0) fails :crop_outside_page(_)
    expect page.cropped(1, 1, far, 1) fails :crop_outside_page(_)
    expect page.cropped(1, 1, 1, far) fails :crop_outside_page(_)
    expect page.cropped(far, far, far, far) fails :crop_outside_page(_)
  }

  expect "{Misfit.crop_outside_page(PageSize { width: 3, height: 4 })}"
    == "the crop reaches past the edge of the page, which is 3 by 4 dots"
}

test "a chain of crops and turns matches the model, whole, by rows and in bands" (
  sample: Sample,
  steps: List<Step>,
  order: BitOrder,
  slack: Slack,
  is_planar: Bool,
) {
  bytes = sample.bytes()
  (page, picture) = after_steps(bytes, sample.layout(), steps)
  format = Format { order, padding: :align(1 + slack), is_planar }
  bitmap = page.convert(format)
  expect (bitmap.layout.width, bitmap.layout.height) == (picture.width, picture.height)

  first_row = picture.height / 3
  lower = Layout { ..bitmap.layout, height: picture.height - first_row }
  var rows = List.filled(page.output_size(lower.height, format), u8(0xff))
  page.convert_rows(first_row, lower.height, edit rows, format)
  for number in 0..bitmap.plane_count {
    plane = if is_planar { picture.plane(number) } else { picture }
    expect bitmap.plane(number) == plane.pack(bitmap.layout)
    expect rows[number * lower.size()..][..lower.size()] == plane.pack(lower, first_row)
  }

  expect_bands_make_page(page, 1 + slack, format)
}

// Formats and padding

test "by default a result is tight and keeps the page's order, worked by hand" {
  // 1 2 3                    0 1
  // 0 0 2   turns right to   0 2
  //                          2 3
  bytes: List<u8> = [0b11_11_10_01, 0xff, 0b11_10_00_00]
  layout = Layout { width: 3, height: 2, depth: :two, order: :lsb_first, padding: :align(2) }
  page = Page.new(bytes, layout).turned(:turn_right)
  expect page.convert().bytes == [0b01_00, 0b10_00, 0b11_10]
  expect page.convert(Format { is_planar: true }).bytes == [0b10, 0b00, 0b10, 0b00, 0b10, 0b11]
}

test "every kind of format is obeyed, whatever the source's order and padding" {
  paddings = [Padding.tight, :align(4), :stride(7)]
  (depth, order) = (each(Depth.all), each(BitOrder.all))
  source = Layout { width: 11, height: 5, depth, order, padding: each(paddings) }
  bytes = model.noise(source)
  format = Format {
    order: if each(false, true) { each(BitOrder.all) } else { none },
    padding: each(paddings),
    is_planar: each(false, true),
  }

  for orientation in Orientation.all {
    picture = model.unpack(bytes, source).turned(orientation)
    layout = Layout {
      width: picture.width,
      height: picture.height,
      depth: if format.is_planar { :one } else { depth },
      order: format.order else order,
      padding: format.padding,
    }

    planes: List<model.Picture> = if format.is_planar {
      List.filled_by(depth.bits, number => picture.plane(number))
    } else {
      [picture]
    }

    expect Page.new(bytes, source).turned(orientation).convert(format) == Bitmap {
      layout,
      plane_count: planes.size,
      bytes: planes.flat_map(plane => plane.pack(layout)),
    }
  }
}

test "a blank page stays blank, though its padding is all ones" (sample: Sample) {
  layout = sample.layout()
  ink = List.filled(layout.width * layout.height, u8((1 << layout.depth.bits) - 1))
  bytes = model.Picture { width: layout.width, height: layout.height, dots: ink }.pack(layout)
    .map(byte => ~byte)
  for orientation in Orientation.all {
    for order in BitOrder.all {
      bitmap = Page.new(bytes, layout).turned(orientation).convert(Format { order })
      expect bitmap.bytes.all(byte => byte == 0)
    }
  }
}

test "rows with no dots still have their padding cleared" {
  bytes = List<u8>()
  (width, height, orientation) = each((0, 3, Orientation.half_turn), (3, 0, Orientation.turn_left))
  page = Page.new(bytes, Layout { width, height, depth: :two }).turned(orientation)
  format = Format { padding: :stride(4), is_planar: each(false, true) }
  size = if format.is_planar { 16 } else { 8 }
  var out = List.filled(size + 1, u8(9))
  page.convert_rows(1, 2, edit out, format)
  expect out == List.filled(size, u8(0)) + [9]
}

test "a page of one row can have the largest stride" {
  (orientation, depth) = (each(Orientation.all), each(Depth.all))
  layout = Layout { width: 1500, height: 1, depth }
  bytes = model.noise(Layout { ..layout, width: 3000 })
  page = Page.new(bytes, Layout { ..layout, padding: :stride(1 << 56) }).turned(orientation)
  expect page.convert().bytes
    == model.unpack(bytes, layout).turned(orientation).pack(page.output_layout())
}

test "padding that's longer than a line is cleared, in every plane" {
  layout = Layout { width: 21, height: 13, depth: :four }
  bytes = model.noise(layout)
  (orientation, format) = (each(Orientation.all), Format { padding: :stride(200), is_planar: true })
  page = Page.new(bytes, layout).turned(orientation)
  var out = List.filled(page.output_size(page.height(), format), u8(0xff))
  page.convert_rows(0, page.height(), edit out, format)
  picture = model.unpack(bytes, layout).turned(orientation)
  for number in 0..4 {
    expect out.chunk(number, out.size / 4) == picture.plane(number).pack(page.output_layout(format))
  }
}

// Planes

fn expect_model_planes(layout: Layout, seed: u64, format: Format) {
  bytes = model.noise(layout, seed)
  for orientation in Orientation.all {
    bitmap = Page.new(bytes, layout).turned(orientation).convert(format)
    picture = model.unpack(bytes, layout).turned(orientation)
    expect bitmap.plane_count == layout.depth.bits and bitmap.layout.depth == :one
    expect bitmap.layout.height == picture.height
    for number in 0..bitmap.plane_count {
      expect bitmap.plane(number) == picture.plane(number).pack(bitmap.layout)
    }
  }
}

test "planes, worked by hand" {
  bytes: List<u8> = [0x12, 0x48, 0xf7]  // The dots are 1, 2, 4, 8 and 15, and the 7 is padding.
  page = Page.new(bytes, Layout { width: 5, height: 1, depth: :four })
  bitmap = page.convert(Format { is_planar: true })
  expect bitmap.bytes == [0b10001_000, 0b01001_000, 0b00101_000, 0b00011_000]
}

test "splitting and then turning gives the planes that turning and then splitting does" {
  (page, format) = (Page.new(letter_f, f_layout), Format { is_planar: true })
  (number, expected) = each((0, [u8(0xf0), 0x00, 0x10]), (1, [u8(0xf0), 0x50, 0x00]))
  split = page.convert(format)
  expect Page.new(split.plane(number), split.layout).turned(:turn_right).convert().bytes == expected
  expect page.turned(:turn_right).convert(format).plane(number) == expected
}

test "each plane has one bit of every dot" (sample: Sample, order: BitOrder, slack: Slack) {
  format = Format { order, padding: :align(1 + slack), is_planar: true }
  expect_model_planes(sample.layout(), sample.seed, format)
}

test "planes are right for pages of several blocks" {
  layout = Layout {
    width: 259,
    height: 515,
    depth: each(Depth.two, :four),
    order: each(BitOrder.all),
  }

  expect_model_planes(layout, 1, Format { is_planar: true })
}

test "a bitmap finds its planes in a buffer that has bytes to spare" {
  bytes: List<u8> = [0b11_10_01_00, 0b01_01_10_10, 0b11_01_00_00]
  page = Page.new(bytes, Layout { width: 4, height: 3, depth: :two })
  format = Format { is_planar: true }

  // The last row is left in a buffer that was made for two.
  var out = List.filled(page.output_size(2, format), u8(0))
  page.convert_rows(0, 2, edit out, format)
  page.convert_rows(2, 1, edit out, format)
  layout = Layout { ..page.output_layout(format), height: 1 }
  bitmap = Bitmap { layout, plane_count: 2, bytes: out }
  expect bitmap.plane(1) == [0b1000_0000]
  expect bitmap.plane(0) == [0b1100_0000]
}

test "a bitmap finds its planes if its last row has no padding" {
  layout = Layout { width: 8, height: 2, depth: :one, padding: :stride(2) }
  bitmap = Bitmap { layout, plane_count: 2, bytes: [1, 0, 2, 0, 3, 0, 4] }
  expect bitmap.plane(0) == [1, 0, 2, 0]
  expect bitmap.plane(1) == [3, 0, 4]
}

// Rows in the caller's buffer

test "rows go at the start of the caller's buffer, and a refusal writes nothing" {
  bytes: List<u8> = [0x12, 0x3f, 0x45, 0x6f]
  page = Page.new(bytes, Layout { width: 3, height: 2, depth: :four }).turned(:transpose)
  var out: List<u8> = [9, 9, 9, 9, 9]
  (padded, cramped) = (Format { padding: :align(2) }, Format { padding: :stride(0) })
  expect page.convert_rows(0, 3, edit out, padded) fails :output_too_small(Shortfall {
    needed: 6,
    given: 5,
  })

  expect page.convert_rows(0, 3, edit out, cramped) fails :stride_too_small(_)
  expect out == [9, 9, 9, 9, 9]

  page.convert_rows(1, 2, edit out, padded)
  expect out == [0x25, 0, 0x36, 0, 9]
}

test "converting no rows writes nothing, but the stride still has to hold one" {
  (page, cramped) = (Page.new(letter_f, f_layout), Format { padding: :stride(0) })
  var out = List.filled(3, u8(0xa5)), misfits = List<Misfit>()
  page.convert_rows(4, 0, edit out)
  page.convert_rows_on_one_core(4, 0, edit out)
  page.convert_rows(4, 0, edit out, cramped) catch misfit { misfits.push(misfit) }
  page.convert_rows_on_one_core(4, 0, edit out, cramped) catch misfit { misfits.push(misfit) }
  expect misfits == List.filled(2, Misfit.stride_too_small(Shortfall { needed: 1, given: 0 }))
  expect out == [0xa5, 0xa5, 0xa5]
}

test "threads can convert bands of one page at the same time" {
  layout = Layout { width: 301, height: 70, depth: :two }
  bytes = model.noise(layout)
  page = Page.new(bytes, layout).turned(:turn_left)
  stride = page.output_layout().stride()
  var out = List.filled(page.output_size(page.height()), u8(0xff))
  out.parallel_chunks(50 * stride, (start, edit band) => {
    page.convert_rows(start / stride, band.size / stride, edit band)
  })

  expect out == model.unpack(bytes, layout).turned(:turn_left).pack(page.output_layout())
}

test "rows, bands and placing take nothing from the heap, even when they're shared among cores" {
  layout = Layout { width: 600, height: 2100, depth: each(Depth.all) }
  bytes = List.filled(layout.size(), u8(0x5a))
  page = Page.new(bytes, layout).turned(each(Orientation.half_turn, :turn_left))
  format = Format { is_planar: each(false, true) }
  var out = List.filled(page.output_size(page.height(), format), u8(0))
  var bands = page.bands(64, format)
  allocated = sim.bytes_allocated(() => {
    for count in [1, 64, page.height()] { page.convert_rows(0, count, edit out, format) }
    while bands.advance() {}
    page.cropped(1, 1, 590, 590).place(3, 0, edit out, page.output_layout(format), format.is_planar)
    page.place(3, page.height() - 64, edit out, page.output_layout(format), format.is_planar)
  })

  expect allocated == 0
}
