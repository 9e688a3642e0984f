// Places a page on a sheet in the caller's buffer.

part of sideways

// Whether `after` is `before`, with the page placed at (x, y) of the sheet and no other bit
// changed.
pub spec fn Page.is_placed(self, x: Int, y: Int, sheet: Layout, before: [u8], after: [u8]) -> Bool {
  after.size == before.size
    and every at in 0..after.size { @has_placed_byte(x, y, sheet, at, before[at], after[at]) }
}

// The same, of byte `at`.
pub spec fn Page.has_placed_byte(
  self,
  x: Int,
  y: Int,
  sheet: Layout,
  at: Int,
  before: u8,
  after: u8,
) -> Bool {
  opaque

  (plane, row, i) = locate(sheet, at)
  every k in 0..8 {
    has_bit(after, k) == @placed_bit(x, y, sheet, plane, row, i, k, before)
  }
}

// What becomes of bit `k` of a row's byte `i`. It's the page's if it's in a dot of the sheet, and
// the page covers that dot.
pub spec fn Page.placed_bit(
  self,
  x: Int,
  y: Int,
  sheet: Layout,
  plane: Int,
  row: Int,
  i: Int,
  k: Int,
  before: u8,
) -> Bool {
  bits = sheet.depth.bits
  column = dots.column_at(i, k, bits, sheet.order)
  is_dot = plane < @source.depth.bits / bits and row < sheet.height and column < sheet.width
  if is_dot and x <= column < x + @width() and y <= row < y + @height() {
    @has_dot_bit(column - x, row - y, plane + k % bits)
  } else {
    has_bit(before, k)
  }
}

// Puts the page on the sheet that's at the start of `out`, with its top left dot at (x, y). What
// falls off is left out, and every bit that it doesn't cover stays as it was. If `is_planar`, then
// `sheet` is the layout of each plane, and there's one for each bit of the page's dots. They lie
// one after another, so a split band can't be a slice of a whole sheet's buffer.
pub fn Page.place(self, x: Int, y: Int, edit out: [u8], sheet: Layout, is_planar: Bool = false)
    fails Misfit {
  claim succeeds == @fits_sheet(sheet, is_planar, out.size)
  claim if fails misfit { @has_sheet_misfit(sheet, is_planar, out.size, misfit) }
  claim if fails { out == old out } else { @is_placed(x, y, sheet, old out, out) }
  claim never panics
  claim terminates

  @place_on<all_cores>(x, y, edit out, sheet, is_planar)
}

// Like place, for code that has to prove that it never allocates.
pub fn Page.place_on_one_core(
  self,
  x: Int,
  y: Int,
  edit out: [u8],
  sheet: Layout,
  is_planar: Bool = false,
) fails Misfit {
  claim succeeds == @fits_sheet(sheet, is_planar, out.size)
  claim if fails misfit { @has_sheet_misfit(sheet, is_planar, out.size, misfit) }
  claim if fails { out == old out } else { @is_placed(x, y, sheet, old out, out) }
  claim never panics
  claim terminates
  claim never allocates

  @place_on<one_core>(x, y, edit out, sheet, is_planar)
}

fn Page.place_on<cores>(self, x: Int, y: Int, edit out: [u8], sheet: Layout, is_planar: Bool)
    fails Misfit {
  claim succeeds == @fits_sheet(sheet, is_planar, out.size)
  claim if fails misfit { @has_sheet_misfit(sheet, is_planar, out.size, misfit) }
  claim if fails { out == old out } else { @is_placed(x, y, sheet, old out, out) }
  claim never panics

  needed = @check_sheet(sheet, is_planar, out.size)
  @place_checked<cores>(x, y, edit out, sheet, needed)
}

// Like place, once check_sheet has said that `out` has the bytes that are needed.
fn Page.place_checked<cores>(self, x: Int, y: Int, edit out: [u8], sheet: Layout, needed: Size) {
  proved require @needs(sheet, needed), needed <= out.size
  claim @is_placed(x, y, sheet, old out, out)
  claim never panics

  (left, right) = overlap(x, @width(), sheet.width) else return
  (top, bottom) = overlap(y, @height(), sheet.height) else return
  target = Layout { ..sheet, width: right - left, height: bottom - top, padding: :tight }
  stride = sheet.stride()
  stamp = Stamp { job: @job_at(left - x, top - y, target), left, stride }
  proof offsets.lies_between(stride, bottom - 1, sheet.height - 1)
  proof offsets.lies_between(stride, top, bottom - 1)
  prove stamp.end() <= sheet.row_size()
  edit rows = out[top * stride..needed]
  if cores == one_core {
    patches.place_here(stamp, @bytes, sheet.height * stride, edit rows)
  } else {
    patches.place(stamp, @bytes, sheet.height * stride, edit rows)
  }

  proof stamp_is_placed(self, x, y, sheet, stamp, needed, old out, out)
}

// The part of `0..side` that's covered by `length` dots from `start` on, if any is.
fn overlap(start: Int, length: Size, side: Size) -> (Size, Size)? {
  if start >= side { return none }
  (from, to) = (max(start, 0), min(start + length, side))
  if from < to { (from, to) } else { none }
}
