// Why placing the copies in turn fills a sheet.

part of sideways

// Whether the sheet has just the copies that come before the one at (x, y).
spec fn Page.is_filled_up_to(
  self,
  copies: Copies,
  x: Int,
  y: Int,
  sheet: Layout,
  before: [u8],
  after: [u8],
) -> Bool {
  after.size == before.size and every at in 0..after.size {
    @has_byte_up_to(copies, x, y, sheet, at, before[at], after[at])
  }
}

spec fn Page.has_byte_up_to(
  self,
  copies: Copies,
  x: Int,
  y: Int,
  sheet: Layout,
  at: Int,
  before: u8,
  after: u8,
) -> Bool {
  opaque

  (rows, i) = (grid.row_of(at, sheet.stride()), grid.offset_of(at, sheet.stride()))
  (plane, row) = (grid.row_of(rows, sheet.height), grid.offset_of(rows, sheet.height))
  every k in 0..8 {
    column = dots.column_at(i, k, sheet.depth.bits, sheet.order)
    (left, top) = (copies.across.start_for(column), copies.down.start_for(row))
    has_bit(after, k)
      == if top < y or top == y and left < x {
        @filled_bit(copies, sheet, plane, row, i, k, before)
      } else {
        has_bit(before, k)
      }
  }
}
