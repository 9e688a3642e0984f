// Rules about several calls. Each function makes the real calls, as a user would, and nothing runs
// it.

part proofs/proved

import ./dots
import ./offsets
import ./series { Copies }
import ./sideways { Bitmap, Format, Gaps, Layout, Orientation, OtherRows, Page, PositiveSize }

// Two pages with the same dots give the same bytes, whatever is in their padding or after them.
pub fn padding_is_ignored(
  first: [u8],
  second: [u8],
  layout: Layout,
  step: Orientation,
  format: Format,
) -> (Bitmap, Bitmap) {
  claim if succeeds and have_same_dots(first, layout, second, layout) {
    result.0.layout == result.1.layout and every number in 0..result.0.plane_count {
      result.0.plane(number) == result.1.plane(number)
    }
  }

  (one, other) = (Page.new(first, layout).turned(step), Page.new(second, layout).turned(step))
  (left, right) = (one.convert(format), other.convert(format))
  proof if have_same_dots(first, layout, second, layout) {
    prove look_alike(one, other, layout.depth.bits)
    prove every number in 0..left.plane_count { left.plane(number) == right.plane(number) } by {
      prove one.has_plane(number, 0, left.layout, left.plane(number))
      prove other.has_plane(number, 0, left.layout, right.plane(number))
      rows_agree(
        one,
        other,
        number,
        left.layout,
        left.plane(number),
        0,
        left.layout.height,
        right.plane(number),
      )
    }
  }

  (left, right)
}

// Four quarter turns, each of which moves the data, give back every dot.
pub fn turn_four_times(bytes: [u8], layout: Layout, turn: Orientation, format: Format) -> Bitmap {
  require turn is :turn_right | :turn_left, not format.is_planar

  claim if succeeds { have_same_dots(bytes, layout, result.bytes, result.layout) }

  first = turn_once(bytes, layout, turn, format)
  second = turn_once(first.bytes, first.layout, turn, format)
  third = turn_once(second.bytes, second.layout, turn, format)
  turn_once(third.bytes, third.layout, turn, format)
}

// A quarter turn, in the words of someone who holds the page.
fn turn_once(bytes: [u8], layout: Layout, turn: Orientation, format: Format) -> Bitmap {
  require turn is :turn_right | :turn_left, not format.is_planar

  claim if succeeds {
    (result.layout.width, result.layout.height, result.layout.depth)
      == (layout.height, layout.width, layout.depth)
  }

  claim if succeeds {
    every y in 0..layout.width {
      every x in 0..layout.height {
        every bit in 0..layout.depth.bits {
          (from_x, from_y) = if turn is :turn_right {
            (y, layout.height - 1 - x)
          } else {
            (layout.width - 1 - y, x)
          }

          dots.has_dot_bit(result.bytes, result.layout, x, y, bit)
            == dots.has_dot_bit(bytes, layout, from_x, from_y, bit)
        }
      }
    }
  }

  page = Page.new(bytes, layout).turned(turn)
  bitmap = page.convert(format)
  proof result_is_one_plane(page, format, bitmap.bytes)
  prove layout.height <= 8 * bitmap.layout.stride() / layout.depth.bits by { cases layout.depth }
  bitmap
}

// The bands of a plane, laid end to end, are that plane of the whole result, byte for byte.
pub fn join_bands(
  page: Page,
  band_height: PositiveSize,
  format: Format,
  number: Size,
) -> (List<u8>, Bitmap) {
  claim if succeeds { result.0 == result.1.plane(number) }
  claim terminates

  whole = page.convert(format)
  (plane, stride) = (whole.plane(number), whole.layout.stride())
  var bands = page.bands(band_height, format), joined = List<u8>()
  loop {
    invariant joined.size == (bands.first_row + bands.row_count) * stride <= plane.size
      and joined == plane[..joined.size]
    decreases page.height() - bands.first_row - bands.row_count

    if not bands.advance() { break }
    band = bands.plane(number)
    proof rows_agree(
      page, page, number, whole.layout, plane, bands.first_row, bands.row_count, band,
    )
    joined.extend(band)
  }

  (joined, whole)
}

// Every plane that `convert` counts can be read, and has all of the page's rows.
pub fn has_whole_planes(page: Page, format: Format) -> Bool {
  claim if succeeds { result }
  claim never panics

  bitmap = page.convert(format)
  for number in 0..bitmap.plane_count {
    if bitmap.plane(number).size != page.height() * bitmap.layout.stride() { return false }
  }

  true
}

// Read a dot at a time, a sheet has the page's dots where they land. Its other dots and its padding
// are as they were, and so is whatever follows it.
pub fn place_and_read(page: Page, x: Int, y: Int, edit out: [u8], sheet: Layout, is_planar: Bool) {
  spec bits = sheet.depth.bits
  spec stride = sheet.stride()
  spec count = plane_count(page, sheet)

  claim if succeeds {
    every plane in 0..count {
      every row in 0..sheet.height {
        every column in 0..8 * stride / bits {
          every bit in 0..bits {
            reads_right(page, x, y, sheet, old out, out, plane, column, row, bit)
          }
        }
      }
    }
  }

  claim if succeeds {
    every at in 0..out.size {
      at < count * sheet.height * stride or out[at] == (old out)[at]
    }
  }

  page.place(x, y, edit out, sheet, is_planar)
  prove every plane in 0..count {
    every row in 0..sheet.height {
      every column in 0..8 * stride / bits {
        every bit in 0..bits {
          reads_right(page, x, y, sheet, old out, out, plane, column, row, bit)
        }
      }
    }
  } by {
    dot_reads_right(page, :placed(x, y), sheet, old out, out, plane, column, row, bit)
  }
}

// A band that's some rows of a sheet is still those rows, byte for byte in each plane, once a page
// is placed on both. So it is after any number of pages.
pub fn place_on_band(
  page: Page,
  x: Int,
  y: Int,
  edit whole: [u8],
  sheet: Layout,
  is_planar: Bool,
  edit band: [u8],
  top: Size,
  height: Size,
) {
  spec count = plane_count(page, sheet)

  require top + height <= sheet.height, y >= Int.min_value() + top

  claim if succeeds and is_band(old whole, sheet, count, old band, top, height) {
    is_band(whole, sheet, count, band, top, height)
  }

  page.place(x, y, edit whole, sheet, is_planar)
  page.place(x, y - top, edit band, Layout { ..sheet, height }, is_planar)
  proof if is_band(old whole, sheet, count, old band, top, height) {
    (work, band_work) = (Work.placed(x, y), Work.placed(x, y - top))
    band_is_kept(page, work, band_work, sheet, top, height, old whole, whole, old band, band)
  }
}

// Read a dot at a time, a filled sheet has all of the page's dots at each place on the grid where
// they fit. No dot has changed but theirs, and nor has the padding or whatever follows the sheet.
pub fn fill_and_read(
  page: Page,
  x: Int,
  y: Int,
  gaps: Gaps,
  edit out: [u8],
  sheet: Layout,
  is_planar: Bool,
) {
  spec bits = sheet.depth.bits
  spec stride = sheet.stride()
  spec count = plane_count(page, sheet)

  claim if succeeds {
    every left in 0..sheet.width {
      every top in 0..sheet.height {
        if is_slot(page, x, y, gaps, sheet, left, top) { has_copy(page, left, top, sheet, out) }
      }
    }
  }

  claim if succeeds {
    every plane in 0..count {
      every row in 0..sheet.height {
        every column in 0..8 * stride / bits {
          is_in_slot(page, x, y, gaps, sheet, column, row)
            or is_kept(sheet, old out, out, column, plane * sheet.height + row)
        }
      }
    }
  }

  claim if succeeds {
    every at in 0..out.size {
      at < count * sheet.height * stride or out[at] == (old out)[at]
    }
  }

  page.fill_sheet(x, y, gaps, edit out, sheet, is_planar)
  proof slots_have_copies(page, x, y, gaps, sheet, old out, out)
  proof other_dots_are_kept(page, x, y, gaps, sheet, old out, out)
  prove every at in count * sheet.height * stride..out.size { out[at] == (old out)[at] } by {
    later_byte_is_kept(
      page,
      page.copies(x, y, gaps, sheet, OtherRows {}),
      sheet,
      at,
      (old out)[at],
      out[at],
    )
  }
}

// A band is also still those rows once both are filled, if it's told of the sheet's other rows.
pub fn fill_band(
  page: Page,
  x: Int,
  y: Int,
  gaps: Gaps,
  edit whole: [u8],
  sheet: Layout,
  is_planar: Bool,
  edit band: [u8],
  top: Size,
  height: Size,
) {
  spec count = plane_count(page, sheet)

  require top + height <= sheet.height, y >= Int.min_value() + top

  claim if succeeds and is_band(old whole, sheet, count, old band, top, height) {
    is_band(whole, sheet, count, band, top, height)
  }

  page.fill_sheet(x, y, gaps, edit whole, sheet, is_planar)
  other_rows = OtherRows { above: top, below: sheet.height - top - height }
  page.fill_sheet(x, y - top, gaps, edit band, Layout { ..sheet, height }, is_planar, other_rows)
  proof if is_band(old whole, sheet, count, old band, top, height) {
    work = Work.filled(page.copies(x, y, gaps, sheet, OtherRows {}))
    band_work = Work.filled(page.copies(x, y - top, gaps, Layout { ..sheet, height }, other_rows))
    band_is_kept(page, work, band_work, sheet, top, height, old whole, whole, old band, band)
  }
}

// Whether (left, top) is on the grid that starts at (x, y), and the page fits whole there.
spec fn is_slot(
  page: Page,
  x: Int,
  y: Int,
  gaps: Gaps,
  sheet: Layout,
  left: Int,
  top: Int,
) -> Bool {
  0 <= left < left + page.width() <= sheet.width
    and 0 <= top < top + page.height() <= sheet.height
    and left >= x
    and top >= y
    and (left - x) % (page.width() + gaps.across) == 0
    and (top - y) % (page.height() + gaps.down) == 0
}

spec fn is_in_slot(
  page: Page,
  x: Int,
  y: Int,
  gaps: Gaps,
  sheet: Layout,
  column: Int,
  row: Int,
) -> Bool {
  any left in column - page.width() + 1..=column {
    any top in row - page.height() + 1..=row { is_slot(page, x, y, gaps, sheet, left, top) }
  }
}

// Whether a sheet has every dot of the page, from (left, top) on.
spec fn has_copy(page: Page, left: Int, top: Int, sheet: Layout, out: [u8]) -> Bool {
  every plane in 0..plane_count(page, sheet) {
    every y in 0..page.height() {
      every x in 0..page.width() {
        every bit in 0..sheet.depth.bits {
          dots.has_dot_bit(out, sheet, left + x, plane * sheet.height + top + y, bit)
            == page.has_dot_bit(x, y, plane + bit)
        }
      }
    }
  }
}

spec fn is_kept(sheet: Layout, before: [u8], after: [u8], x: Int, y: Int) -> Bool {
  every bit in 0..sheet.depth.bits {
    dots.has_dot_bit(after, sheet, x, y, bit) == dots.has_dot_bit(before, sheet, x, y, bit)
  }
}

spec fn plane_count(page: Page, sheet: Layout) -> Int {
  page.output_layout().depth.bits / sheet.depth.bits
}

spec fn reads_right(
  page: Page,
  x: Int,
  y: Int,
  sheet: Layout,
  before: [u8],
  after: [u8],
  plane: Int,
  column: Int,
  row: Int,
  bit: Int,
) -> Bool {
  is_covered =
    column < sheet.width and 0 <= column - x < page.width() and 0 <= row - y < page.height()
  dots.has_dot_bit(after, sheet, column, plane * sheet.height + row, bit)
    == if is_covered {
      page.has_dot_bit(column - x, row - y, plane + bit)
    } else {
      dots.has_dot_bit(before, sheet, column, plane * sheet.height + row, bit)
    }
}

// Whether `band` has `height` rows of each of a sheet's planes, from `top` on. Either buffer may
// lack its last row's padding.
spec fn is_band(whole: [u8], sheet: Layout, count: Int, band: [u8], top: Int, height: Int) -> Bool {
  every plane in 0..count {
    every row in 0..height {
      every i in 0..sheet.stride() {
        has_same_byte(whole, sheet, band, top, height, plane, row, i)
      }
    }
  }
}

spec fn has_same_byte(
  whole: [u8],
  sheet: Layout,
  band: [u8],
  top: Int,
  height: Int,
  plane: Int,
  row: Int,
  i: Int,
) -> Bool {
  opaque

  at = (plane * sheet.height + top + row) * sheet.stride() + i
  band_at = (plane * height + row) * sheet.stride() + i
  not (0 <= at < whole.size and 0 <= band_at < band.size) or whole[at] == band[band_at]
}

spec fn have_same_dots(bytes: [u8], layout: Layout, other_bytes: [u8], other: Layout) -> Bool {
  (layout.width, layout.height, layout.depth) == (other.width, other.height, other.depth)
    and every y in 0..layout.height {
      every x in 0..layout.width {
        every bit in 0..layout.depth.bits {
          dots.has_dot_bit(bytes, layout, x, y, bit)
            == dots.has_dot_bit(other_bytes, other, x, y, bit)
        }
      }
    }
}

// Whether two pages have the same size, and the same lowest bits in each dot.
spec fn look_alike(page: Page, other: Page, bits: Int) -> Bool {
  page.width() == other.width()
    and page.height() == other.height()
    and every y in 0..page.height() {
      every x in 0..page.width() {
        every bit in 0..bits { page.has_dot_bit(x, y, bit) == other.has_dot_bit(x, y, bit) }
      }
    }
}

// `has_plane` leaves no bit open, so some rows that meet it are just those of the whole plane.
proof fn rows_agree(
  page: Page,
  other: Page,
  number: Int,
  layout: Layout,
  whole: [u8],
  top: Int,
  count: Size,
  rows: [u8],
) {
  spec (stride, bits) = (layout.stride(), layout.depth.bits)

  require number >= 0,
    look_alike(page, other, number + bits),
    0 <= top,
    top + count <= layout.height == page.height()
  require page.has_plane(number, 0, layout, whole),
    other.has_plane(number, top, Layout { ..layout, height: count }, rows)

  claim 0 <= top * stride
    and top * stride + count * stride <= whole.size
    and rows == whole[top * stride..][..count * stride]

  band = Layout { ..layout, height: count }
  mul_monotonic(top + count, layout.height, stride)
  prove every at in 0..rows.size { rows[at] == whole[top * stride + at] } by {
    (y, i) = (offsets.row_of(at, stride), offsets.offset_of(at, stride))
    offsets.is_above(stride, count, at)
    prove every k in 0..8 { has_bit(rows[at], k) == has_bit(whole[top * stride + at], k) } by {
      (x, bit) = (dots.column_at(i, k, bits, layout.order), k % bits)
      prove x * bits / 8 == i
        and dots.shift_of(x, bits, layout.order) + bit == k
        and 0 <= x < 8 * stride / bits
        and 0 <= bit < bits

      prove dots.has_dot_bit(rows, band, x, y, bit)
        == dots.has_dot_bit(whole, layout, x, top + y, bit)
    }
  }
}
