// Why what `place` and `fill_sheet` claim of each byte gives the rules about dots and bands.

part of proved

proof fn byte_is_in_row(
  page: Page,
  x: Int,
  y: Int,
  sheet: Layout,
  plane: Int,
  row: Int,
  i: Int,
  before: u8,
  after: u8,
) {
  spec at = (plane * sheet.height + row) * sheet.stride() + i

  require plane >= 0, 0 <= row < sheet.height, 0 <= i < sheet.stride()
  require page.has_placed_byte(x, y, sheet, at, before, after)

  claim every k in 0..8 {
    has_bit(after, k) == page.placed_bit(x, y, sheet, plane, row, i, k, before)
  }
}

proof fn dot_reads_right(
  page: Page,
  x: Int,
  y: Int,
  sheet: Layout,
  before: [u8],
  after: [u8],
  plane: Int,
  column: Int,
  row: Int,
  bit: Int,
) {
  spec (bits, stride, count) = (sheet.depth.bits, sheet.stride(), plane_count(page, sheet))

  require page.is_placed(x, y, sheet, before, after),
    sheet.fits_rows(count * sheet.height, after.size)
  require 0 <= plane < count,
    0 <= row < sheet.height,
    0 <= column < 8 * stride / bits,
    0 <= bit < bits

  claim reads_right(page, x, y, sheet, before, after, plane, column, row, bit)

  (i, k) = (column * bits / 8, dots.shift_of(column, bits, sheet.order) + bit)
  prove 0 <= i < stride
    and 0 <= k < 8
    and k % bits == bit
    and dots.column_at(i, k, bits, sheet.order) == column
    and (column >= sheet.width or i < sheet.row_size())

  at = (plane * sheet.height + row) * stride + i
  if at < after.size {
    byte_is_in_row(page, x, y, sheet, plane, row, i, before[at], after[at])
  }
}

proof fn band_is_kept(
  page: Page,
  x: Int,
  y: Int,
  sheet: Layout,
  top: Size,
  height: Size,
  before: [u8],
  after: [u8],
  band_before: [u8],
  band_after: [u8],
) {
  spec (stride, count) = (sheet.stride(), plane_count(page, sheet))
  spec band = Layout { ..sheet, height }

  require top + height <= sheet.height, is_band(before, sheet, count, band_before, top, height)
  require page.is_placed(x, y, sheet, before, after),
    page.is_placed(x, y - top, band, band_before, band_after)

  claim is_band(after, sheet, count, band_after, top, height)

  prove every plane in 0..count {
    every row in 0..height {
      every i in 0..stride {
        has_same_byte(after, sheet, band_after, top, height, plane, row, i)
      }
    }
  } by {
    (at, band_at) =
      ((plane * sheet.height + top + row) * stride + i, (plane * height + row) * stride + i)
    if 0 <= at < after.size and 0 <= band_at < band_after.size {
      prove has_same_byte(before, sheet, band_before, top, height, plane, row, i)
      byte_is_in_row(page, x, y, sheet, plane, top + row, i, before[at], after[at])
      byte_is_in_row(
        page,
        x,
        y - top,
        band,
        plane,
        row,
        i,
        band_before[band_at],
        band_after[band_at],
      )
      prove after[at] == band_after[band_at]
    }
  }
}

proof fn filled_byte_is_in_row(
  page: Page,
  copies: Copies,
  sheet: Layout,
  plane: Int,
  row: Int,
  i: Int,
  before: u8,
  after: u8,
) {
  spec at = (plane * sheet.height + row) * sheet.stride() + i

  require plane >= 0, 0 <= row < sheet.height, 0 <= i < sheet.stride()
  require page.has_filled_byte(copies, sheet, at, before, after)

  claim every k in 0..8 {
    has_bit(after, k) == page.filled_bit(copies, sheet, plane, row, i, k, before)
  }
}

// Whether a sheet has been filled, in a buffer that holds it.
spec fn is_filled_sheet(
  page: Page,
  copies: Copies,
  sheet: Layout,
  before: [u8],
  after: [u8],
) -> Bool {
  page.is_filled(copies, sheet, before, after)
    and sheet.fits_rows(plane_count(page, sheet) * sheet.height, after.size)
}

proof fn filled_dot_reads_right(
  page: Page,
  copies: Copies,
  sheet: Layout,
  before: [u8],
  after: [u8],
  plane: Int,
  column: Int,
  row: Int,
  bit: Int,
) {
  spec (bits, stride) = (sheet.depth.bits, sheet.stride())
  spec (left, top) = (copies.across.start_for(column), copies.down.start_for(row))

  require is_filled_sheet(page, copies, sheet, before, after)
  require 0 <= plane < plane_count(page, sheet),
    0 <= row < sheet.height,
    0 <= column < 8 * stride / bits,
    0 <= bit < bits

  claim if copies.across.covers(column) and copies.down.covers(row) {
    reads_right(page, left, top, sheet, before, after, plane, column, row, bit)
  } else {
    dots.has_dot_bit(after, sheet, column, plane * sheet.height + row, bit)
      == dots.has_dot_bit(before, sheet, column, plane * sheet.height + row, bit)
  }

  (i, k) = (column * bits / 8, dots.shift_of(column, bits, sheet.order) + bit)
  prove 0 <= i < stride
    and 0 <= k < 8
    and k % bits == bit
    and dots.column_at(i, k, bits, sheet.order) == column
    and (column >= sheet.width or i < sheet.row_size())

  at = (plane * sheet.height + row) * stride + i
  if at < after.size {
    filled_byte_is_in_row(page, copies, sheet, plane, row, i, before[at], after[at])
  }
}

proof fn slots_have_copies(
  page: Page,
  x: Int,
  y: Int,
  gaps: Gaps,
  sheet: Layout,
  before: [u8],
  after: [u8],
) {
  spec copies = page.copies(x, y, gaps, sheet, OtherRows {})

  require Int.min_value() <= x <= Int.max_value(), Int.min_value() <= y <= Int.max_value()
  require is_filled_sheet(page, copies, sheet, before, after)

  claim every left in 0..sheet.width {
    every top in 0..sheet.height {
      if is_slot(page, x, y, gaps, sheet, left, top) { has_copy(page, left, top, sheet, after) }
    }
  } by {
    series.copy_has_dots(copies.across, left)
    series.copy_has_dots(copies.down, top)
    prove every plane in 0..plane_count(page, sheet) {
      every down in 0..page.height() {
        every across in 0..page.width() {
          every bit in 0..sheet.depth.bits {
            dots.has_dot_bit(after, sheet, left + across, plane * sheet.height + top + down, bit)
              == page.has_dot_bit(across, down, plane + bit)
          }
        }
      }
    } by {
      filled_dot_reads_right(
        page,
        copies,
        sheet,
        before,
        after,
        plane,
        left + across,
        top + down,
        bit,
      )
    }
  }
}

proof fn other_dots_are_kept(
  page: Page,
  x: Int,
  y: Int,
  gaps: Gaps,
  sheet: Layout,
  before: [u8],
  after: [u8],
) {
  spec copies = page.copies(x, y, gaps, sheet, OtherRows {})

  require Int.min_value() <= x <= Int.max_value(), Int.min_value() <= y <= Int.max_value()
  require is_filled_sheet(page, copies, sheet, before, after)

  claim every plane in 0..plane_count(page, sheet) {
    every row in 0..sheet.height {
      every column in 0..8 * sheet.stride() / sheet.depth.bits {
        is_in_slot(page, x, y, gaps, sheet, column, row)
          or is_kept(sheet, before, after, column, plane * sheet.height + row)
      }
    }
  } by {
    if copies.across.covers(column) and copies.down.covers(row) {
      (left, top) = (copies.across.start_for(column), copies.down.start_for(row))
      prove is_slot(page, x, y, gaps, sheet, left, top)
    } else {
      prove every bit in 0..sheet.depth.bits {
        dots.has_dot_bit(after, sheet, column, plane * sheet.height + row, bit)
          == dots.has_dot_bit(before, sheet, column, plane * sheet.height + row, bit)
      } by {
        filled_dot_reads_right(page, copies, sheet, before, after, plane, column, row, bit)
      }
    }
  }
}

proof fn later_byte_is_kept(
  page: Page,
  copies: Copies,
  sheet: Layout,
  at: Int,
  before: u8,
  after: u8,
) {
  spec (stride, count) = (sheet.stride(), plane_count(page, sheet))

  require sheet.row_size() <= stride, at >= count * sheet.height * stride
  require page.has_filled_byte(copies, sheet, at, before, after)

  claim after == before

  if stride > 0 and sheet.height > 0 { offsets.is_above(stride, count * sheet.height, at) }
}

proof fn filled_band_is_kept(
  page: Page,
  x: Int,
  y: Int,
  gaps: Gaps,
  sheet: Layout,
  top: Size,
  height: Size,
  before: [u8],
  after: [u8],
  band_before: [u8],
  band_after: [u8],
) {
  spec (stride, count) = (sheet.stride(), plane_count(page, sheet))
  spec band = Layout { ..sheet, height }
  spec copies = page.copies(x, y, gaps, sheet, OtherRows {})
  spec band_copies = page.copies(x, y - top, gaps, band, OtherRows {
    above: top,
    below: sheet.height - top - height,
  })

  require Int.min_value() <= x <= Int.max_value(), Int.min_value() + top <= y <= Int.max_value()
  require top + height <= sheet.height, is_band(before, sheet, count, band_before, top, height)
  require page.is_filled(copies, sheet, before, after),
    page.is_filled(band_copies, band, band_before, band_after)

  claim is_band(after, sheet, count, band_after, top, height)

  prove every plane in 0..count {
    every row in 0..height {
      every i in 0..stride {
        has_same_byte(after, sheet, band_after, top, height, plane, row, i)
      }
    }
  } by {
    (at, band_at) =
      ((plane * sheet.height + top + row) * stride + i, (plane * height + row) * stride + i)
    if 0 <= at < after.size and 0 <= band_at < band_after.size {
      prove has_same_byte(before, sheet, band_before, top, height, plane, row, i)
      prove copies.down.start_for(top + row) == top + band_copies.down.start_for(row)
      filled_byte_is_in_row(page, copies, sheet, plane, top + row, i, before[at], after[at])
      filled_byte_is_in_row(
        page,
        band_copies,
        band,
        plane,
        row,
        i,
        band_before[band_at],
        band_after[band_at],
      )
      prove after[at] == band_after[band_at]
    }
  }
}
