// The calls whose allocations heap.c counts. It gives them buffers of a megabyte.
import sideways { Depth, Format, Gaps, Layout, Orientation, Page }

// Returns the number of bands. With `is_idle`, it only makes calls that are proved not to
// allocate, once it has set them up.
export fn take_rows_and_bands(bytes: [u8], edit out: [u8], is_idle: Bool) -> Int {
  var count = 0
  for depth in Depth.all {
    layout = Layout { width: 1600 / depth.bits, height: 2100, depth }
    for orientation in Orientation.all {
      for is_planar in [false, true] {
        count += take_page(
          bytes,
          layout,
          orientation,
          Format { is_planar },
          edit out,
          is_idle,
        ) catch _ {
          panic("the buffers are too small")
        }
      }
    }
  }

  count
}

fn take_page(
  bytes: [u8],
  layout: Layout,
  orientation: Orientation,
  format: Format,
  edit out: [u8],
  is_idle: Bool,
) -> Int {
  page = Page.new(bytes, layout).turned(orientation)
  var bands = page.bands(64, format), count = 0
  if is_idle { return Int(bands.advance_on_one_core()) }

  // At four bits, a turn does these on one core, in pieces and in parts.
  for row_count in [1, 64, page.height()] {
    page.convert_rows(0, row_count, edit out, format)
    cropped = page.cropped(1, 0, page.width() - 1, row_count)
    cropped.place(3, 0, edit out, page.output_layout(format), format.is_planar)
    cropped.fill_sheet(
      1,
      0,
      Gaps { down: 1 },
      edit out,
      page.output_layout(format),
      format.is_planar,
    )
  }

  while bands.advance() { count += 1 }
  count
}
