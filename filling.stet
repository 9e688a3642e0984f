// Fills a sheet with copies of a page.
//
// The caller's corner and gaps become `Copies`, with a `Series` in each direction, and those that
// fit make up a `Grid` (series.stet). There are two ways to make a grid's copies, and
// fill_method.stet chooses the quicker:
// - `place_copies` places each in turn, with `place`'s own code.
// - `repeat_copies` places just the first few, and a `Pattern` repeats their bytes over the rest
//   (pattern.stet). It works on dots and not on copies, so it sees each direction of the grid as
//   `Stripes` of covered dots (stripes.stet).

part of sideways

// The dots between neighboring copies.
pub data Gaps { across: Gap = 0, down: Gap = 0 }

// How many of a sheet's rows are above and below a band of it.
pub data OtherRows { above: Size = 0, below: Size = 0 }

// Whether `after` is `before`, with every whole copy placed and no other bit changed.
internal spec fn Page.is_filled(
  self,
  copies: Copies,
  sheet: Layout,
  before: [u8],
  after: [u8],
) -> Bool {
  after.size == before.size
    and every at in 0..after.size { @has_filled_byte(copies, sheet, at, before[at], after[at]) }
}

// The same, of byte `at`.
internal spec fn Page.has_filled_byte(
  self,
  copies: Copies,
  sheet: Layout,
  at: Int,
  before: u8,
  after: u8,
) -> Bool {
  opaque

  (plane, row, i) = locate(sheet, at)
  every k in 0..8 {
    has_bit(after, k) == @filled_bit(copies, sheet, plane, row, i, k, before)
  }
}

// What becomes of bit `k` of a row's byte `i`. If a copy covers it, it's what placing that gives.
internal spec fn Page.filled_bit(
  self,
  copies: Copies,
  sheet: Layout,
  plane: Int,
  row: Int,
  i: Int,
  k: Int,
  before: u8,
) -> Bool {
  column = dots.column_at(i, k, sheet.depth.bits, sheet.order)
  if copies.across.covers(column) and copies.down.covers(row) {
    (x, y) = (copies.across.start_for(column), copies.down.start_for(row))
    @placed_bit(x, y, sheet, plane, row, i, k, before)
  } else {
    has_bit(before, k)
  }
}

// Places copies of the page on a grid that runs right and down from (x, y). One that an edge of the
// sheet would cut is left out, and every bit that no copy covers stays as it was. It takes and
// refuses the same sheets as `place`. If `sheet` is just a band, give `other_rows`, or its top and
// bottom will count as edges.
pub fn Page.fill_sheet(
  self,
  x: Int,
  y: Int,
  gaps: Gaps,
  edit out: [u8],
  sheet: Layout,
  is_planar: Bool = false,
  other_rows: OtherRows = OtherRows {},
) fails Misfit {
  spec copies = @copies(x, y, gaps, sheet, other_rows)

  claim succeeds == @fits_sheet(sheet, is_planar, out.size)
  claim if fails misfit { @has_sheet_misfit(sheet, is_planar, out.size, misfit) }
  claim if fails { out == old out } else { @is_filled(copies, sheet, old out, out) }
  claim never panics
  claim terminates

  @fill_on<all_cores>(@copies(x, y, gaps, sheet, other_rows), edit out, sheet, is_planar)
}

// Like fill_sheet, for code that has to prove that it never allocates.
pub fn Page.fill_sheet_on_one_core(
  self,
  x: Int,
  y: Int,
  gaps: Gaps,
  edit out: [u8],
  sheet: Layout,
  is_planar: Bool = false,
  other_rows: OtherRows = OtherRows {},
) fails Misfit {
  spec copies = @copies(x, y, gaps, sheet, other_rows)

  claim succeeds == @fits_sheet(sheet, is_planar, out.size)
  claim if fails misfit { @has_sheet_misfit(sheet, is_planar, out.size, misfit) }
  claim if fails { out == old out } else { @is_filled(copies, sheet, old out, out) }
  claim never panics
  claim terminates
  claim never allocates

  @fill_on<one_core>(@copies(x, y, gaps, sheet, other_rows), edit out, sheet, is_planar)
}

internal fn Page.copies(
  self,
  x: Int,
  y: Int,
  gaps: Gaps,
  sheet: Layout,
  other_rows: OtherRows,
) -> Copies {
  (before, after) = (other_rows.above, other_rows.below)
  Copies {
    across: Series { start: x, length: @width(), gap: gaps.across, side: sheet.width },
    down: Series { start: y, length: @height(), gap: gaps.down, side: sheet.height, before, after },
  }
}

fn Page.fill_on<cores>(self, copies: Copies, edit out: [u8], sheet: Layout, is_planar: Bool)
    fails Misfit {
  proved require @has_copies(copies, sheet)
  claim succeeds == @fits_sheet(sheet, is_planar, out.size)
  claim if fails misfit { @has_sheet_misfit(sheet, is_planar, out.size, misfit) }
  claim if fails { out == old out } else { @is_filled(copies, sheet, old out, out) }
  claim never panics

  needed = @check_sheet(sheet, is_planar, out.size)
  grid = copies.grid() else return
  plane_count = @plane_count(Format { is_planar })
  match fill_method.choose(grid, sheet, plane_count, @orientation) {
    :place_each => @place_copies<cores>(grid, edit out, sheet, needed)
    :repeat_seeds(pattern) => @repeat_copies<cores>(grid, pattern, plane_count, edit out, needed)
  }
}

// Places each of a grid's copies in turn.
fn Page.place_copies<cores>(self, grid: Grid, edit out: [u8], sheet: Layout, needed: Size) {
  spec copies = grid.copies()
  spec end_x = grid.across.end

  proved require @has_copies(copies, sheet), @needs(sheet, needed), needed <= out.size
  claim @is_filled_up_to(
    copies,
    Cursor { end_x, x: grid.across.first, y: grid.down.end },
    sheet,
    old out,
    out,
  )
  claim never panics

  Grid { across, down } = grid
  var y = down.first
  while y < down.end {
    invariant y <= down.end and (y == down.end or copies.down.has_copy(y))

    // The rows of copies above this one are placed, and no other bit has changed.
    invariant @is_filled_up_to(copies, Cursor { end_x, x: across.first, y }, sheet, old out, out)
    decreases down.end - y

    var x = across.first
    while x < across.end {
      invariant x <= across.end and (x == across.end or copies.across.has_copy(x))
      invariant @is_filled_up_to(copies, Cursor { end_x, x, y }, sheet, old out, out)
      decreases across.end - x

      proof series.copy_has_dots(copies.across, x)
      proof series.copy_has_dots(copies.down, y)
      @place_checked<cores>(x, y, edit out, sheet, needed)
      x = across.next(x)
    }

    y = down.next(y)
  }
}

// Places the copies that the pattern's seeds are in, and makes the others from those in each plane.
fn Page.repeat_copies<cores>(
  self,
  grid: Grid,
  pattern: Pattern,
  plane_count: Size,
  edit out: [u8],
  needed: Size,
) {
  proved require @has_copies(grid.copies(), pattern.sheet), pattern.is_of(grid)
  proved require @needs(pattern.sheet, needed), needed <= out.size
  proved require plane_count == @source.depth.bits / pattern.sheet.depth.bits
  claim @is_filled(grid.copies(), pattern.sheet, old out, out)
  claim never panics

  sheet = pattern.sheet
  @place_copies<cores>(pattern.seed_copies(grid), edit out, sheet, needed)
  for plane in 0..plane_count {
    // The earlier planes are filled, and the rest still have just their seeds.
    invariant @has_planes(plane, grid, pattern, old out, out)

    proof offsets.lies_between(
      sheet.stride(),
      (plane + 1) * sheet.height - 1,
      plane_count * sheet.height - 1,
    )
    spec seeded = out
    pattern.repeat(plane * sheet.height, edit out)
    proof plane_is_filled(self, plane, grid, pattern, old out, seeded, out)
  }

  proof planes_fill_sheet(self, plane_count, grid, pattern, old out, out)
}
