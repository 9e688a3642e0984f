// Why what the calls claim of each byte gives the rules about dots and bands.

part of proved

// A result that isn't split is all in plane 0. On its own, this saves a long search.
proof fn result_is_one_plane(page: Page, format: Format, bytes: [u8]) {
  spec layout = page.output_layout(format)

  require not format.is_planar, bytes.size == page.height() * layout.stride()
  require page.has_rows(0, page.height(), format, bytes)

  claim page.has_plane(0, 0, layout, bytes)
}

// What a call has done to a sheet. Either way, each dot is kept or comes from one copy of the page,
// so the lemmas that follow serve both.
spec type Work = placed(Int, Int) | filled(Copies)

// Whether a copy may cover a dot.
spec fn Work.reaches(self, column: Int, row: Int) -> Bool {
  match self {
    :placed(_, _) => true
    :filled(copies) => copies.across.covers(column) and copies.down.covers(row)
  }
}

// Where that copy starts.
spec fn Work.left_for(self, column: Int) -> Int {
  match self {
    :placed(x, _) => x
    :filled(copies) => copies.across.start_for(column)
  }
}

spec fn Work.top_for(self, row: Int) -> Int {
  match self {
    :placed(_, y) => y
    :filled(copies) => copies.down.start_for(row)
  }
}

// What the call claims of byte `at`.
spec fn Work.has_byte(self, page: Page, sheet: Layout, at: Int, before: u8, after: u8) -> Bool {
  match self {
    :placed(x, y) => page.has_placed_byte(x, y, sheet, at, before, after)
    :filled(copies) => page.has_filled_byte(copies, sheet, at, before, after)
  }
}

// Whether that's so of every byte, in a buffer that holds the sheet.
spec fn Work.is_done(self, page: Page, sheet: Layout, before: [u8], after: [u8]) -> Bool {
  sheet.fits_rows(plane_count(page, sheet) * sheet.height, after.size)
    and after.size == before.size
    and every at in 0..after.size { @has_byte(page, sheet, at, before[at], after[at]) }
}

// Whether `band` is the same work, as it's seen from `height` rows that start at row `top`.
spec fn Work.has_band(self, band: Work, top: Int, height: Int) -> Bool {
  every column: Int {
    every row in 0..height {
      band.reaches(column, row) == @reaches(column, top + row)
        and band.left_for(column) == @left_for(column)
        and top + band.top_for(row) == @top_for(top + row)
    }
  }
}

proof fn byte_is_in_row(
  page: Page,
  work: Work,
  sheet: Layout,
  plane: Int,
  row: Int,
  i: Int,
  before: u8,
  after: u8,
) {
  spec at = (plane * sheet.height + row) * sheet.stride() + i

  require plane >= 0, 0 <= row < sheet.height, 0 <= i < sheet.stride()
  require work.has_byte(page, sheet, at, before, after)

  claim every k in 0..8 {
    column = dots.column_at(i, k, sheet.depth.bits, sheet.order)
    has_bit(after, k)
      == if work.reaches(column, row) {
        page.placed_bit(work.left_for(column), work.top_for(row), sheet, plane, row, i, k, before)
      } else {
        has_bit(before, k)
      }
  }

  offsets.locate_byte(sheet.stride(), plane * sheet.height + row, i)
  offsets.locate_byte(sheet.height, plane, row)
}

proof fn dot_reads_right(
  page: Page,
  work: Work,
  sheet: Layout,
  before: [u8],
  after: [u8],
  plane: Int,
  column: Int,
  row: Int,
  bit: Int,
) {
  spec (bits, stride) = (sheet.depth.bits, sheet.stride())
  spec (left, top) = (work.left_for(column), work.top_for(row))

  require work.is_done(page, sheet, before, after)
  require 0 <= plane < plane_count(page, sheet),
    0 <= row < sheet.height,
    0 <= column < 8 * stride / bits,
    0 <= bit < bits

  claim if work.reaches(column, row) {
    reads_right(page, left, top, sheet, before, after, plane, column, row, bit)
  } else {
    dots.has_dot_bit(after, sheet, column, plane * sheet.height + row, bit)
      == dots.has_dot_bit(before, sheet, column, plane * sheet.height + row, bit)
  }

  (i, k) = (column * bits / 8, dots.shift_of(column, bits, sheet.order) + bit)
  prove 0 <= i < stride
    and 0 <= k < 8
    and k % bits == bit
    and dots.column_at(i, k, bits, sheet.order) == column
    and (column >= sheet.width or i < sheet.row_size())

  at = (plane * sheet.height + row) * stride + i
  if at < after.size {
    byte_is_in_row(page, work, sheet, plane, row, i, before[at], after[at])
  }
}

proof fn band_is_kept(
  page: Page,
  work: Work,
  band_work: Work,
  sheet: Layout,
  top: Size,
  height: Size,
  before: [u8],
  after: [u8],
  band_before: [u8],
  band_after: [u8],
) {
  spec (stride, count) = (sheet.stride(), plane_count(page, sheet))
  spec band = Layout { ..sheet, height }

  require top + height <= sheet.height, is_band(before, sheet, count, band_before, top, height)
  require work.has_band(band_work, top, height)
  require work.is_done(page, sheet, before, after)
  require band_work.is_done(page, band, band_before, band_after)

  claim is_band(after, sheet, count, band_after, top, height)

  prove every plane in 0..count {
    every row in 0..height {
      every i in 0..stride {
        has_same_byte(after, sheet, band_after, top, height, plane, row, i)
      }
    }
  } by {
    (at, band_at) =
      ((plane * sheet.height + top + row) * stride + i, (plane * height + row) * stride + i)
    if 0 <= at < after.size and 0 <= band_at < band_after.size {
      (under, over) = (band_before[band_at], band_after[band_at])
      prove has_same_byte(before, sheet, band_before, top, height, plane, row, i)
      byte_is_in_row(page, work, sheet, plane, top + row, i, before[at], after[at])
      byte_is_in_row(page, band_work, band, plane, row, i, under, over)
      prove after[at] == over
    }
  }
}

proof fn slots_have_copies(
  page: Page,
  x: Int,
  y: Int,
  gaps: Gaps,
  sheet: Layout,
  before: [u8],
  after: [u8],
) {
  spec copies = page.copies(x, y, gaps, sheet, OtherRows {})

  require Int.min_value() <= x <= Int.max_value(), Int.min_value() <= y <= Int.max_value()
  require Work.filled(copies).is_done(page, sheet, before, after)

  claim every left in 0..sheet.width {
    every top in 0..sheet.height {
      if is_slot(page, x, y, gaps, sheet, left, top) { has_copy(page, left, top, sheet, after) }
    }
  } by {
    series.copy_has_dots(copies.across, left)
    series.copy_has_dots(copies.down, top)
    prove every plane in 0..plane_count(page, sheet) {
      every down in 0..page.height() {
        every across in 0..page.width() {
          every bit in 0..sheet.depth.bits {
            dots.has_dot_bit(after, sheet, left + across, plane * sheet.height + top + down, bit)
              == page.has_dot_bit(across, down, plane + bit)
          }
        }
      }
    } by {
      dot_reads_right(
        page,
        :filled(copies),
        sheet,
        before,
        after,
        plane,
        left + across,
        top + down,
        bit,
      )
    }
  }
}

proof fn other_dots_are_kept(
  page: Page,
  x: Int,
  y: Int,
  gaps: Gaps,
  sheet: Layout,
  before: [u8],
  after: [u8],
) {
  spec copies = page.copies(x, y, gaps, sheet, OtherRows {})

  require Int.min_value() <= x <= Int.max_value(), Int.min_value() <= y <= Int.max_value()
  require Work.filled(copies).is_done(page, sheet, before, after)

  claim every plane in 0..plane_count(page, sheet) {
    every row in 0..sheet.height {
      every column in 0..8 * sheet.stride() / sheet.depth.bits {
        is_in_slot(page, x, y, gaps, sheet, column, row)
          or is_kept(sheet, before, after, column, plane * sheet.height + row)
      }
    }
  } by {
    if copies.across.covers(column) and copies.down.covers(row) {
      (left, top) = (copies.across.start_for(column), copies.down.start_for(row))
      prove is_slot(page, x, y, gaps, sheet, left, top)
    } else {
      prove every bit in 0..sheet.depth.bits {
        dots.has_dot_bit(after, sheet, column, plane * sheet.height + row, bit)
          == dots.has_dot_bit(before, sheet, column, plane * sheet.height + row, bit)
      } by {
        dot_reads_right(page, :filled(copies), sheet, before, after, plane, column, row, bit)
      }
    }
  }
}

proof fn later_byte_is_kept(
  page: Page,
  copies: Copies,
  sheet: Layout,
  at: Int,
  before: u8,
  after: u8,
) {
  spec (stride, count) = (sheet.stride(), plane_count(page, sheet))

  require sheet.row_size() <= stride, at >= count * sheet.height * stride
  require page.has_filled_byte(copies, sheet, at, before, after)

  claim after == before

  if stride > 0 and sheet.height > 0 { offsets.is_above(stride, count * sheet.height, at) }
}
