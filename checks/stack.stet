// The calls whose stack stack.c measures. It gives them buffers of four megabytes.
import sideways { Depth, Format, Gaps, Layout, Orientation, Page }

export fn convert_pages(bytes: [u8], edit out: [u8], is_on_one_core: Bool, is_placing: Bool) {
  for depth in Depth.all {
    layout = Layout { width: 9600 / depth.bits, height: 2100, depth }
    for orientation in Orientation.all {
      for is_planar in [false, true] {
        {
          page = Page.new(bytes, layout).turned(orientation)
          convert_page(page, Format { is_planar }, edit out, is_on_one_core, is_placing)
        } catch _ {
          panic("the buffers are too small")
        }
      }
    }
  }
}

fn convert_page(
  page: Page,
  format: Format,
  edit out: [u8],
  is_on_one_core: Bool,
  is_placing: Bool,
) {
  // These take every width of strip, and every way of sharing a job.
  for row_count in [1, 32, 64, 128, 256, 512, page.height()] {
    sheet = Layout { ..page.output_layout(format), height: row_count }
    match (is_placing, is_on_one_core) {
      (false, true) => page.convert_rows_on_one_core(0, row_count, edit out, format)
      (false, false) => page.convert_rows(0, row_count, edit out, format)
      (true, true) => page.place_on_one_core(3, 0, edit out, sheet, format.is_planar)
      (true, false) => page.place(3, 0, edit out, sheet, format.is_planar)
    }

    if not is_placing { continue }
    for card in [page.cropped(0, 0, page.width() - 3, row_count), page.cropped(0, 0, 3, 1)] {
      if is_on_one_core {
        card.fill_sheet_on_one_core(3, 0, Gaps {}, edit out, sheet, format.is_planar)
      } else {
        card.fill_sheet(3, 0, Gaps {}, edit out, sheet, format.is_planar)
      }
    }
  }
}
