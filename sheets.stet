// Places a page on a sheet in the caller's buffer.

part of sideways

// Puts the page on the sheet that's at the start of `out`, with its top left dot at (x, y). What
// falls off is left out, and every bit that it doesn't cover stays as it was. If `is_planar`, then
// `sheet` is the layout of each plane, and there's one for each bit of the page's dots.
pub fn Page.place(self, x: Int, y: Int, edit out: [u8], sheet: Layout, is_planar: Bool = false)
    fails Misfit {
  @place_on<all_cores>(x, y, edit out, sheet, is_planar)
}

// Like place, for code that has to prove that it never allocates.
pub fn Page.place_on_one_core(
  self,
  x: Int,
  y: Int,
  edit out: [u8],
  sheet: Layout,
  is_planar: Bool = false,
) fails Misfit {
  @place_on<one_core>(x, y, edit out, sheet, is_planar)
}

fn Page.place_on<cores>(self, x: Int, y: Int, edit out: [u8], sheet: Layout, is_planar: Bool)
    fails Misfit {
  depth: Depth = if is_planar { :one } else { @source.depth }
  if sheet.depth != depth {
    fail :wrong_depth(DepthMismatch { needed: depth, given: sheet.depth })
  }

  needed = sheet.least_size(@plane_count(Format { is_planar }))
  if out.size < needed {
    fail :output_too_small(Shortfall { needed, given: out.size })
  }

  (left, right) = overlap(x, @width(), sheet.width) else return
  (top, bottom) = overlap(y, @height(), sheet.height) else return
  target = Layout { ..sheet, width: right - left, height: bottom - top, padding: :tight }
  stride = sheet.stride()
  stamp = Stamp { job: @job_at(left - x, top - y, target), left, stride }
  edit rows = out[top * stride..needed]
  if cores == one_core {
    placing.place_here(stamp, @bytes, sheet.height * stride, edit rows)
  } else {
    placing.place(stamp, @bytes, sheet.height * stride, edit rows)
  }
}

// The part of `0..side` that's covered by `length` dots from `start` on, if any is.
fn overlap(start: Int, length: Size, side: Size) -> (Size, Size)? {
  if start >= side { return none }
  (from, to) = (max(start, 0), min(start + length, side))
  if from < to { (from, to) } else { none }
}
