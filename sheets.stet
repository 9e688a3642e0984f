// Places a page on a sheet in the caller's buffer.

part of sideways

// Puts the page on the sheet that's at the start of `out`, with its top left dot at (x, y). What
// falls off is left out, and every bit that it doesn't cover stays as it was. If `is_planar`, then
// `sheet` is the layout of each plane, and there's one for each bit of the page's dots.
pub fn Page.place_on_one_core(
  self,
  x: Int,
  y: Int,
  edit out: [u8],
  sheet: Layout,
  is_planar: Bool = false,
) fails Misfit {
  depth: Depth = if is_planar { :one } else { @source.depth }
  if sheet.depth != depth {
    fail :wrong_depth(DepthMismatch { needed: depth, given: sheet.depth })
  }

  needed = sheet.least_size(@plane_count(Format { is_planar }))
  if out.size < needed {
    fail :output_too_small(Shortfall { needed, given: out.size })
  }

  (left, right) = overlap(x, @width(), sheet.width) else return
  (top, bottom) = overlap(y, @height(), sheet.height) else return
  target = Layout { ..sheet, width: right - left, height: bottom - top, padding: :tight }
  stride = sheet.stride()
  stamp = Stamp { job: @job_at(left - x, top - y, target), left, stride }
  placing.place_here(stamp, @bytes, sheet.height * stride, edit out[top * stride..needed])
}

// The part of `0..side` that's covered by `length` dots from `start` on, if any is.
fn overlap(start: Int, length: Size, side: Size) -> (Size, Size)? {
  if start >= side { return none }
  (from, to) = (max(start, 0), min(start + length, side))
  if from < to { (from, to) } else { none }
}
