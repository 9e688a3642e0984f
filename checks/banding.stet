// Builds a sheet in bands, as a printer's program would, for the checks and the benchmarks.
import sideways { Gaps, Layout, OtherRows, Page }

// Some of a sheet's rows, from `top` on.
pub data Band { top: Size, layout: Layout, other_rows: OtherRows }

// How to fill a whole sheet.
pub data Fill { x: Int, y: Int, gaps: Gaps, is_planar: Bool = false, is_on_one_core: Bool = false }

// The last band may have fewer than `height` rows.
pub fn each_band<E>(sheet: Layout, height: Size, work: fn(Band) fails E) fails E {
  for top in 0..sheet.height by height {
    layout = Layout { ..sheet, height: min(height, sheet.height - top) }
    other_rows = OtherRows { above: top, below: sheet.height - top - layout.height }
    work(Band { top, layout, other_rows })
  }
}

// Makes the band's part of that sheet, at the start of `out`.
pub fn Fill.make_band(self, page: Page, band: Band, edit out: [u8]) {
  Band { top, layout, other_rows } = band
  if @is_on_one_core {
    page.fill_sheet_on_one_core(@x, @y - top, @gaps, edit out, layout, @is_planar, other_rows)
  } else {
    page.fill_sheet(@x, @y - top, @gaps, edit out, layout, @is_planar, other_rows)
  }
}
