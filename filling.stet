// Fills a sheet with copies of a page.

part of sideways

// The dots between neighboring copies.
pub data Gaps { across: Gap = 0, down: Gap = 0 }

// How many of a sheet's rows are above and below a band of it.
pub data OtherRows { above: Size = 0, below: Size = 0 }

// Whether `after` is `before`, with every whole copy placed and no other bit changed.
internal spec fn Page.is_filled(
  self,
  copies: Copies,
  sheet: Layout,
  before: [u8],
  after: [u8],
) -> Bool {
  after.size == before.size
    and every at in 0..after.size { @has_filled_byte(copies, sheet, at, before[at], after[at]) }
}

// The same, of byte `at`.
internal spec fn Page.has_filled_byte(
  self,
  copies: Copies,
  sheet: Layout,
  at: Int,
  before: u8,
  after: u8,
) -> Bool {
  opaque

  (rows, i) = (offsets.row_of(at, sheet.stride()), offsets.offset_of(at, sheet.stride()))
  (plane, row) = (offsets.row_of(rows, sheet.height), offsets.offset_of(rows, sheet.height))
  every k in 0..8 {
    has_bit(after, k) == @filled_bit(copies, sheet, plane, row, i, k, before)
  }
}

// What becomes of bit `k` of a row's byte `i`. If a copy covers it, it's what placing that gives.
internal spec fn Page.filled_bit(
  self,
  copies: Copies,
  sheet: Layout,
  plane: Int,
  row: Int,
  i: Int,
  k: Int,
  before: u8,
) -> Bool {
  column = dots.column_at(i, k, sheet.depth.bits, sheet.order)
  if copies.across.covers(column) and copies.down.covers(row) {
    (x, y) = (copies.across.start_for(column), copies.down.start_for(row))
    @placed_bit(x, y, sheet, plane, row, i, k, before)
  } else {
    has_bit(before, k)
  }
}

// Places copies of the page on a grid that runs right and down from (x, y). One that an edge of the
// sheet would cut is left out, and every bit that no copy covers stays as it was. It takes and
// refuses the same sheets as `place`. If `sheet` is just a band, give `other_rows`, or its top and
// bottom will count as edges.
pub fn Page.fill_sheet(
  self,
  x: Int,
  y: Int,
  gaps: Gaps,
  edit out: [u8],
  sheet: Layout,
  is_planar: Bool = false,
  other_rows: OtherRows = OtherRows {},
) fails Misfit {
  spec copies = @copies(x, y, gaps, sheet, other_rows)

  claim succeeds == @fits_sheet(sheet, is_planar, out.size)
  claim if fails misfit { @has_sheet_misfit(sheet, is_planar, out.size, misfit) }
  claim if fails { out == old out } else { @is_filled(copies, sheet, old out, out) }
  claim never panics
  claim terminates

  @fill_on<all_cores>(@copies(x, y, gaps, sheet, other_rows), edit out, sheet, is_planar)
}

// Like fill_sheet, for code that has to prove that it never allocates.
pub fn Page.fill_sheet_on_one_core(
  self,
  x: Int,
  y: Int,
  gaps: Gaps,
  edit out: [u8],
  sheet: Layout,
  is_planar: Bool = false,
  other_rows: OtherRows = OtherRows {},
) fails Misfit {
  spec copies = @copies(x, y, gaps, sheet, other_rows)

  claim succeeds == @fits_sheet(sheet, is_planar, out.size)
  claim if fails misfit { @has_sheet_misfit(sheet, is_planar, out.size, misfit) }
  claim if fails { out == old out } else { @is_filled(copies, sheet, old out, out) }
  claim never panics
  claim terminates
  claim never allocates

  @fill_on<one_core>(@copies(x, y, gaps, sheet, other_rows), edit out, sheet, is_planar)
}

internal fn Page.copies(
  self,
  x: Int,
  y: Int,
  gaps: Gaps,
  sheet: Layout,
  other_rows: OtherRows,
) -> Copies {
  (before, after) = (other_rows.above, other_rows.below)
  Copies {
    across: Series { start: x, length: @width(), gap: gaps.across, side: sheet.width },
    down: Series { start: y, length: @height(), gap: gaps.down, side: sheet.height, before, after },
  }
}

fn Page.fill_on<cores>(self, copies: Copies, edit out: [u8], sheet: Layout, is_planar: Bool)
    fails Misfit {
  proved require @has_copies(copies, sheet)
  claim succeeds == @fits_sheet(sheet, is_planar, out.size)
  claim if fails misfit { @has_sheet_misfit(sheet, is_planar, out.size, misfit) }
  claim if fails { out == old out } else { @is_filled(copies, sheet, old out, out) }
  claim never panics

  needed = @check_sheet(sheet, is_planar, out.size)
  columns = copies.across.starts() else return
  rows = copies.down.starts() else return
  plane_count = @plane_count(Format { is_planar })
  pattern = @pattern_for(copies, columns, rows, sheet, plane_count)
    else return @place_copies<cores>(copies, columns, rows, edit out, sheet, needed)

  (right, bottom) = (min(columns.1, pattern.seed_right()), min(rows.1, pattern.seed_bottom()))
  @place_copies<cores>(copies, (columns.0, right), (rows.0, bottom), edit out, sheet, needed)
  for plane in 0..plane_count {
    invariant @has_planes(plane, copies, pattern, old out, out)

    proof offsets.lies_between(
      sheet.stride(),
      (plane + 1) * sheet.height - 1,
      plane_count * sheet.height - 1,
    )
    spec seeded = out
    pattern.repeat(plane * sheet.height, edit out)
    proof plane_is_filled(self, plane, copies, pattern, old out, seeded, out)
  }

  proof planes_fill_sheet(self, plane_count, copies, pattern, old out, out)
}

// The pattern of the copies that start in these ranges, unless it's quicker to place every one.
fn Page.pattern_for(
  self,
  copies: Copies,
  columns: (Int, Int),
  rows: (Int, Int),
  sheet: Layout,
  plane_count: Size,
) -> Pattern? {
  proved require copies.across.leads_with(columns.0, columns.1), columns.1 == copies.across.end()
  proved require copies.down.leads_with(rows.0, rows.1), rows.1 == copies.down.end()
  proved require plane_count <= 4
  claim never panics
  claim if result is some(pattern) {
    pattern.sheet == sheet
      and is_pattern_for(pattern, copies)
      and pattern.across.first == columns.0
      and pattern.down.first == rows.0
  }

  // A thin band of cards is filled so quickly that weighing up the times would slow it.
  if columns.1 - columns.0 <= 8 * @width() and rows.1 - rows.0 <= @height() { return none }

  across = copies.across.stripes(columns.0, columns.1)
  pattern = Pattern { across, down: copies.down.stripes(rows.0, rows.1), sheet }
  if pattern.is_quicker_than_placing(plane_count, @orientation) { pattern } else { none }
}

// Places each copy that starts in these ranges, which begin with the first.
fn Page.place_copies<cores>(
  self,
  copies: Copies,
  columns: (Int, Int),
  rows: (Int, Int),
  edit out: [u8],
  sheet: Layout,
  needed: Size,
) {
  proved require @has_copies(copies, sheet), @needs(sheet, needed), needed <= out.size
  proved require copies.across.leads_with(columns.0, columns.1)
  proved require copies.down.leads_with(rows.0, rows.1)
  claim @is_filled_up_to(
    copies,
    Cursor { end_x: columns.1, x: columns.0, y: rows.1 },
    sheet,
    old out,
    out,
  )
  claim never panics

  ((first_x, end_x), (first_y, end_y)) = (columns, rows)
  var y = first_y
  while y < end_y {
    invariant y <= end_y and (y == end_y or copies.down.has_copy(y))
    invariant @is_filled_up_to(copies, Cursor { end_x, x: first_x, y }, sheet, old out, out)
    decreases end_y - y

    var x = first_x
    while x < end_x {
      invariant x <= end_x and (x == end_x or copies.across.has_copy(x))
      invariant @is_filled_up_to(copies, Cursor { end_x, x, y }, sheet, old out, out)
      decreases end_x - x

      proof series.copy_has_dots(copies.across, x)
      proof series.copy_has_dots(copies.down, y)
      @place_checked<cores>(x, y, edit out, sheet, needed)
      x = copies.across.next(x, end_x)
    }

    y = copies.down.next(y, end_y)
  }
}
