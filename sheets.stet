// Places a page on a sheet in the caller's buffer.

part of sideways

// Whether `after` is `before`, with the page placed at (x, y) of the sheet and no other bit
// changed.
pub spec fn Page.is_placed(self, x: Int, y: Int, sheet: Layout, before: [u8], after: [u8]) -> Bool {
  after.size == before.size
    and every at in 0..after.size { @has_placed_byte(x, y, sheet, at, before[at], after[at]) }
}

// The same, of byte `at`. The rows of all the planes lie one after another.
pub spec fn Page.has_placed_byte(
  self,
  x: Int,
  y: Int,
  sheet: Layout,
  at: Int,
  before: u8,
  after: u8,
) -> Bool {
  opaque

  (rows, i) = (offsets.row_of(at, sheet.stride()), offsets.offset_of(at, sheet.stride()))
  (plane, row) = (offsets.row_of(rows, sheet.height), offsets.offset_of(rows, sheet.height))
  every k in 0..8 {
    has_bit(after, k) == @placed_bit(x, y, sheet, plane, row, i, k, before)
  }
}

// What becomes of bit `k` of a row's byte `i`. It's the page's if it's in a dot of the sheet, and
// the page covers that dot.
pub spec fn Page.placed_bit(
  self,
  x: Int,
  y: Int,
  sheet: Layout,
  plane: Int,
  row: Int,
  i: Int,
  k: Int,
  before: u8,
) -> Bool {
  bits = sheet.depth.bits
  column = dots.column_at(i, k, bits, sheet.order)
  is_dot = plane < @source.depth.bits / bits and row < sheet.height and column < sheet.width
  if is_dot and x <= column < x + @width() and y <= row < y + @height() {
    @has_dot_bit(column - x, row - y, plane + k % bits)
  } else {
    has_bit(before, k)
  }
}

// Whether a sheet has the right depth, its stride holds a row, and `size` bytes hold everything but
// its very last row's padding.
pub spec fn Page.fits_sheet(self, sheet: Layout, is_planar: Bool, size: Int) -> Bool {
  bits = @source.depth.bits
  rows = if is_planar { bits * sheet.height } else { sheet.height }
  sheet.depth.bits == (if is_planar { 1 } else { bits })
    and sheet.row_size() <= sheet.stride()
    and (rows == 0 or (rows - 1) * sheet.stride() + sheet.row_size() <= size)
}

// Whether a misfit is the truth about a sheet in `given` bytes. The size that it asks for is the
// least that would do.
pub spec fn Page.has_sheet_misfit(
  self,
  sheet: Layout,
  is_planar: Bool,
  given: Int,
  misfit: Misfit,
) -> Bool {
  match misfit {
    :wrong_depth(depth) => depth.given == sheet.depth
      and depth.given != depth.needed
      and depth.needed.bits == if is_planar { 1 } else { @source.depth.bits }
    :stride_too_small(size) => size.given == sheet.stride() < sheet.row_size() == size.needed
    :output_too_small(size) => size.given == given < size.needed
      and @fits_sheet(sheet, is_planar, size.needed)
      and not @fits_sheet(sheet, is_planar, size.needed - 1)
    :too_large => @fits_sheet(sheet, is_planar, 4 * sheet.height * sheet.stride())
      and not @fits_sheet(sheet, is_planar, 1 << 56)
    else => false
  }
}

// Puts the page on the sheet that's at the start of `out`, with its top left dot at (x, y). What
// falls off is left out, and every bit that it doesn't cover stays as it was. If `is_planar`, then
// `sheet` is the layout of each plane, and there's one for each bit of the page's dots. They lie
// one after another, so a split band can't be a slice of a whole sheet's buffer.
pub fn Page.place(self, x: Int, y: Int, edit out: [u8], sheet: Layout, is_planar: Bool = false)
    fails Misfit {
  claim succeeds == @fits_sheet(sheet, is_planar, out.size)
  claim if fails misfit { @has_sheet_misfit(sheet, is_planar, out.size, misfit) }
  claim if fails { out == old out } else { @is_placed(x, y, sheet, old out, out) }
  claim never panics
  claim terminates

  @place_on<all_cores>(x, y, edit out, sheet, is_planar)
}

// Like place, for code that has to prove that it never allocates.
pub fn Page.place_on_one_core(
  self,
  x: Int,
  y: Int,
  edit out: [u8],
  sheet: Layout,
  is_planar: Bool = false,
) fails Misfit {
  claim succeeds == @fits_sheet(sheet, is_planar, out.size)
  claim if fails misfit { @has_sheet_misfit(sheet, is_planar, out.size, misfit) }
  claim if fails { out == old out } else { @is_placed(x, y, sheet, old out, out) }
  claim never panics
  claim terminates
  claim never allocates

  @place_on<one_core>(x, y, edit out, sheet, is_planar)
}

fn Page.place_on<cores>(self, x: Int, y: Int, edit out: [u8], sheet: Layout, is_planar: Bool)
    fails Misfit {
  claim succeeds == @fits_sheet(sheet, is_planar, out.size)
  claim if fails misfit { @has_sheet_misfit(sheet, is_planar, out.size, misfit) }
  claim if fails { out == old out } else { @is_placed(x, y, sheet, old out, out) }
  claim never panics

  needed = @check_sheet(sheet, is_planar, out.size)
  @place_checked<cores>(x, y, edit out, sheet, needed)
}

// Fails unless the sheet suits the page and fits in `given` bytes. Returns how many it needs.
fn Page.check_sheet(self, sheet: Layout, is_planar: Bool, given: Size) -> Size fails Misfit {
  claim succeeds == @fits_sheet(sheet, is_planar, given)
  claim if fails misfit { @has_sheet_misfit(sheet, is_planar, given, misfit) }
  claim if succeeds { @needs(sheet, result) and result <= given }
  claim never panics

  depth: Depth = if is_planar { :one } else { @source.depth }
  if sheet.depth != depth {
    fail :wrong_depth(DepthMismatch { needed: depth, given: sheet.depth })
  }

  needed = sheet.least_size(@plane_count(Format { is_planar }))
  if given < needed { fail :output_too_small(Shortfall { needed, given }) }

  needed
}

// Whether a sheet suits the page, split or not, and its last dot is in the last of `size` bytes.
spec fn Page.needs(self, sheet: Layout, size: Int) -> Bool {
  rows = @source.depth.bits / sheet.depth.bits * sheet.height
  (sheet.depth == @source.depth or sheet.depth is :one)
    and sheet.row_size() <= sheet.stride()
    and size == if rows == 0 { 0 } else { (rows - 1) * sheet.stride() + sheet.row_size() }
}

// Like place, once check_sheet has said that `out` has the bytes that are needed.
fn Page.place_checked<cores>(self, x: Int, y: Int, edit out: [u8], sheet: Layout, needed: Size) {
  proved require @needs(sheet, needed), needed <= out.size
  claim @is_placed(x, y, sheet, old out, out)
  claim never panics

  (left, right) = overlap(x, @width(), sheet.width) else return
  (top, bottom) = overlap(y, @height(), sheet.height) else return
  target = Layout { ..sheet, width: right - left, height: bottom - top, padding: :tight }
  stride = sheet.stride()
  stamp = Stamp { job: @job_at(left - x, top - y, target), left, stride }
  proof offsets.lies_between(stride, bottom - 1, sheet.height - 1)
  proof offsets.lies_between(stride, top, bottom - 1)
  prove stamp.end() <= sheet.row_size()
  edit rows = out[top * stride..needed]
  if cores == one_core {
    patches.place_here(stamp, @bytes, sheet.height * stride, edit rows)
  } else {
    patches.place(stamp, @bytes, sheet.height * stride, edit rows)
  }

  proof stamp_is_placed(self, x, y, sheet, stamp, needed, old out, out)
}

// The part of `0..side` that's covered by `length` dots from `start` on, if any is.
fn overlap(start: Int, length: Size, side: Size) -> (Size, Size)? {
  if start >= side { return none }
  (from, to) = (max(start, 0), min(start + length, side))
  if from < to { (from, to) } else { none }
}
