// Why a stamp's bytes are the page's dots, in their places on the sheet.

part of sideways

// Whether a stamp is all that's on the sheet of a page that's placed at (x, y).
spec fn is_stamp_for(stamp: Stamp, page: Page, x: Int, y: Int, sheet: Layout) -> Bool {
  (job, top) = (stamp.job, max(y, 0))
  job.source == page.source
    and job.orientation == page.orientation
    and stamp.left == max(x, 0)
    and stamp.stride == sheet.stride()
    and job.first_column == page.area.left + stamp.left - x
    and job.first_row == page.area.top + top - y
    and job.target.width == min(x + page.width(), sheet.width) - stamp.left
    and job.target.height == min(y + page.height(), sheet.height) - top
    and job.target.depth == sheet.depth
    and job.target.order == sheet.order
}

proof fn stamp_is_placed(
  page: Page,
  x: Int,
  y: Int,
  sheet: Layout,
  stamp: Stamp,
  end: Int,
  before: [u8],
  after: [u8],
) {
  spec (stride, top) = (sheet.stride(), max(y, 0))
  spec (start, size) = (top * stride, sheet.height * stride)

  require is_stamp_for(stamp, page, x, y, sheet), stamp.can_read(page.bytes.size)
  require end == sheet.extent(stamp.job.plane_count() * sheet.height)
  require 0 <= start <= end <= after.size == before.size,
    end - start <= stamp.job.plane_count() * size
  require every at in 0..after.size { start <= at < end or after[at] == before[at] }
  require patches.is_done(stamp, page.bytes, size, before[start..end], after[start..end])

  claim every at in 0..after.size {
    page.has_placed_byte(x, y, sheet, at, before[at], after[at])
  } by {
    if start <= at < end {
      (plane, offset) = (offsets.row_of(at - start, size), offsets.offset_of(at - start, size))
      final_byte_is_placed(page, x, y, sheet, stamp, plane, offset, before[at], after[at])
    } else {
      outer_byte_is_kept(page, x, y, sheet, at, before[at])
    }
  }
}

proof fn final_byte_is_placed(
  page: Page,
  x: Int,
  y: Int,
  sheet: Layout,
  stamp: Stamp,
  plane: Int,
  offset: Int,
  before: u8,
  after: u8,
) {
  spec (stride, top) = (sheet.stride(), max(y, 0))
  spec at = top * stride + plane * (sheet.height * stride) + offset

  require is_stamp_for(stamp, page, x, y, sheet), stamp.can_read(page.bytes.size)
  require 0 <= plane < stamp.job.plane_count(), 0 <= offset < sheet.height * stride
  require patches.is_final(stamp, page.bytes, plane, offset, before, after)

  claim page.has_placed_byte(x, y, sheet, at, before, after)

  (row, i) = (top + offsets.row_of(offset, stride), offsets.offset_of(offset, stride))
  offsets.is_above(stride, sheet.height, offset)
  offsets.move_down(stride, plane * sheet.height + top, offset)
  if row < sheet.height {
    offsets.locate_byte(sheet.height, plane, row)
    prove every k in 0..8 {
      has_bit(after, k) == page.placed_bit(x, y, sheet, plane, row, i, k, before)
    } by {
      column = dots.column_at(i, k, sheet.depth.bits, sheet.order)

      if row - top < stamp.job.target.height and stamp.start() <= i < stamp.end() {
        job_has_dot(
          page,
          stamp.job,
          column - stamp.left,
          stamp.job.first_row + row - top,
          plane + k % sheet.depth.bits,
        )
      }
    }
  } else {
    // The stamp's planes start at its first row, so each runs on into the top of the sheet's next.
    offsets.locate_byte(sheet.height, plane + 1, row - sheet.height)
  }
}

proof fn job_has_dot(page: Page, job: Job, x: Int, y: Int, bit: Int) {
  require job.source == page.source, job.orientation == page.orientation

  claim job.goal().has_dot_bit(page.bytes, x, y, bit)
    == (x < job.target.width
      and page.has_dot_bit(job.first_column + x - page.area.left, y - page.area.top, bit))
}

// No dot lands above the page's first row, or after the sheet's last dot.
proof fn outer_byte_is_kept(page: Page, x: Int, y: Int, sheet: Layout, at: Int, byte: u8) {
  spec (stride, count) = (sheet.stride(), page.source.depth.bits / sheet.depth.bits)

  require stride > 0, sheet.height > 0, at >= 0
  require at < max(y, 0) * stride or at >= sheet.extent(count * sheet.height)

  claim page.has_placed_byte(x, y, sheet, at, byte, byte)

  offsets.is_above(stride, max(y, 0), at)
  offsets.is_above(stride, count * sheet.height - 1, at)
}
