import ./model
import ./samples { Sample, Side, expect_bands_make_page }

test "the bands make up the page" (
  sample: Sample,
  orientation: Orientation,
  extra_rows: Side,
  order: BitOrder,
  is_planar: Bool,
) {
  bytes = sample.bytes()
  page = Page.new(bytes, sample.layout()).turned(orientation)
  expect_bands_make_page(page, 1 + extra_rows, Format { order, padding: :align(4), is_planar })
}

test "thin and thick bands make up a page of several strips" {
  layout = Layout { width: each(1101, 4203), height: 11, depth: each(Depth.all) }
  bytes = model.noise(layout)
  page = Page.new(bytes, layout).turned(each(Orientation.turn_right, :turn_left))
  format = Format { padding: :align(4), is_planar: each(false, true) }
  for band_height in [1, 7, 128, 512, 513, 1101, 1 << 56] {
    expect_bands_make_page(page, band_height, format)
  }
}

test "bands make up a page of several batches" {
  set_time_limit(120s)
  (width, height, orientation) =
    each((4203, 3, Orientation.turn_left), (4203, 300, Orientation.half_turn))
  layout = Layout { width, height, depth: :four }
  bytes = model.noise(layout)
  page = Page.new(bytes, layout).turned(orientation)
  format = Format { padding: :align(4), is_planar: each(false, true) }
  expect page.bands(7, format).batch_height < page.height()
  expect_bands_make_page(page, 7, format)
}

test "the calls for one core give the same rows and bands" (
  sample: Sample,
  orientation: Orientation,
  extra_rows: Side,
  is_planar: Bool,
) {
  bytes = sample.bytes()
  page = Page.new(bytes, sample.layout()).turned(orientation)
  format = Format { padding: :align(4), is_planar }
  var bands = page.bands(1 + extra_rows, format), others = page.bands(1 + extra_rows, format)
  while bands.advance() {
    expect others.advance_on_one_core()
    var out = List.filled(page.output_size(bands.row_count, format), u8(0xff))
    page.convert_rows_on_one_core(bands.first_row, bands.row_count, edit out, format)
    for number in 0..bands.plane_count() {
      expect others.plane(number) == bands.plane(number)
      expect out.chunk(number, bands.layout().size()) == bands.plane(number)
    }
  }

  expect not others.advance_on_one_core()
}

// The rows that `bands` keeps of a long page, if each takes `stride` bytes.
fn rows_kept(
  orientation: Orientation,
  depth: Depth,
  stride: Size,
  band_height: PositiveSize,
) -> Int {
  (width, height) = if orientation.swaps_axes { (9000, 1) } else { (1, 9000) }
  layout = Layout { width, height, depth }
  bytes = List.filled(layout.size(), u8(0))
  page = Page.new(bytes, layout).turned(orientation)
  page.bands(band_height, Format { padding: :stride(stride) }).batch.size / stride
}

test rows_kept {
  :turn_left, :one, 100, 64     => 4096
  :turn_left, :two, 100, 64     => 2048
  :turn_left, :four, 100, 100   => 1000
  :turn_left, :four, 1 << 16, 1 => 512  // 32 MB
  :turn_left, :four, 300_000, 1 => 128  // An eighth
  :turn_left, :four, 100, 5000  => 5000
  :half_turn, :four, 1024, 64   => 512  // 512 KB
  :half_turn, :four, 1 << 20, 2 => 2
}
