// Why what `place` claims of each byte gives the rules about dots and bands.

part of proved

proof fn byte_is_in_row(
  page: Page,
  x: Int,
  y: Int,
  sheet: Layout,
  plane: Int,
  row: Int,
  i: Int,
  before: u8,
  after: u8,
) {
  spec at = (plane * sheet.height + row) * sheet.stride() + i

  require plane >= 0, 0 <= row < sheet.height, 0 <= i < sheet.stride()
  require page.has_placed_byte(x, y, sheet, at, before, after)

  claim every k in 0..8 {
    has_bit(after, k) == page.placed_bit(x, y, sheet, plane, row, i, k, before)
  }
}

proof fn dot_reads_right(
  page: Page,
  x: Int,
  y: Int,
  sheet: Layout,
  before: [u8],
  after: [u8],
  plane: Int,
  column: Int,
  row: Int,
  bit: Int,
) {
  spec (bits, stride, count) = (sheet.depth.bits, sheet.stride(), plane_count(page, sheet))

  require page.is_placed(x, y, sheet, before, after),
    (count * sheet.height - 1) * stride + sheet.row_size() <= after.size
  require 0 <= plane < count,
    0 <= row < sheet.height,
    0 <= column < 8 * stride / bits,
    0 <= bit < bits

  claim reads_right(page, x, y, sheet, before, after, plane, column, row, bit)

  (i, k) = (column * bits / 8, dots.shift_of(column, bits, sheet.order) + bit)
  prove 0 <= i < stride
    and 0 <= k < 8
    and k % bits == bit
    and dots.column_at(i, k, bits, sheet.order) == column
    and (column >= sheet.width or i < sheet.row_size())

  at = (plane * sheet.height + row) * stride + i
  if at < after.size {
    byte_is_in_row(page, x, y, sheet, plane, row, i, before[at], after[at])
  }
}

proof fn band_is_kept(
  page: Page,
  x: Int,
  y: Int,
  sheet: Layout,
  top: Size,
  height: Size,
  before: [u8],
  after: [u8],
  band_before: [u8],
  band_after: [u8],
) {
  spec (stride, count) = (sheet.stride(), plane_count(page, sheet))
  spec band = Layout { ..sheet, height }

  require top + height <= sheet.height, is_band(before, sheet, count, band_before, top, height)
  require page.is_placed(x, y, sheet, before, after),
    page.is_placed(x, y - top, band, band_before, band_after)

  claim is_band(after, sheet, count, band_after, top, height)

  prove every plane in 0..count {
    every row in 0..height {
      every i in 0..stride {
        has_same_byte(after, sheet, band_after, top, height, plane, row, i)
      }
    }
  } by {
    (at, band_at) =
      ((plane * sheet.height + top + row) * stride + i, (plane * height + row) * stride + i)
    if 0 <= at < after.size and 0 <= band_at < band_after.size {
      prove has_same_byte(before, sheet, band_before, top, height, plane, row, i)
      byte_is_in_row(page, x, y, sheet, plane, top + row, i, before[at], after[at])
      byte_is_in_row(
        page,
        x,
        y - top,
        band,
        plane,
        row,
        i,
        band_before[band_at],
        band_after[band_at],
      )
      prove after[at] == band_after[band_at]
    }
  }
}
