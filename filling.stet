// Fills a sheet with copies of a page.

part of sideways

// The dots between neighboring copies.
pub data Gaps { across: Gap = 0, down: Gap = 0 }

// How many of a sheet's rows are above and below a band of it.
pub data OtherRows { above: Size = 0, below: Size = 0 }

// Places copies of the page on a grid that runs right and down from (x, y). One that an edge of the
// sheet would cut is left out, and every bit that no copy covers stays as it was. It takes and
// refuses the same sheets as `place`. If `sheet` is just a band, give `other_rows`, or its top and
// bottom will count as edges.
pub fn Page.fill_sheet(
  self,
  x: Int,
  y: Int,
  gaps: Gaps,
  edit out: [u8],
  sheet: Layout,
  is_planar: Bool = false,
  other_rows: OtherRows = OtherRows {},
) fails Misfit {
  @fill_on<all_cores>(@copies(x, y, gaps, sheet, other_rows), edit out, sheet, is_planar)
}

// Like fill_sheet, for code that has to prove that it never allocates.
pub fn Page.fill_sheet_on_one_core(
  self,
  x: Int,
  y: Int,
  gaps: Gaps,
  edit out: [u8],
  sheet: Layout,
  is_planar: Bool = false,
  other_rows: OtherRows = OtherRows {},
) fails Misfit {
  claim never allocates

  @fill_on<one_core>(@copies(x, y, gaps, sheet, other_rows), edit out, sheet, is_planar)
}

data Copies { across: Series, down: Series }

fn Page.copies(self, x: Int, y: Int, gaps: Gaps, sheet: Layout, other_rows: OtherRows) -> Copies {
  (before, after) = (other_rows.above, other_rows.below)
  Copies {
    across: Series { start: x, length: @width(), gap: gaps.across, side: sheet.width },
    down: Series { start: y, length: @height(), gap: gaps.down, side: sheet.height, before, after },
  }
}

fn Page.fill_on<cores>(self, copies: Copies, edit out: [u8], sheet: Layout, is_planar: Bool)
    fails Misfit {
  needed = @check_sheet(sheet, is_planar, out.size)
  (first_x, end_x) = copies.across.starts() else return
  (first_y, end_y) = copies.down.starts() else return
  var y = first_y
  while y < end_y {
    var x = first_x
    while x < end_x {
      @place_checked<cores>(x, y, edit out, sheet, needed)
      x = copies.across.next(x, end_x)
    }

    y = copies.down.next(y, end_y)
  }
}
