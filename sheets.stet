// Which sheets a page can go on. Placing and filling take and refuse the same ones.

part of sideways

// The plane and the row that a sheet's byte `at` is in, and how far it is along that row. The rows
// of all the planes lie one after another.
spec fn locate(sheet: Layout, at: Int) -> (Int, Int, Int) {
  (rows, i) = (offsets.row_of(at, sheet.stride()), offsets.offset_of(at, sheet.stride()))
  (offsets.row_of(rows, sheet.height), offsets.offset_of(rows, sheet.height), i)
}

// Whether a sheet has the right depth, its stride holds a row, and `size` bytes hold everything but
// its very last row's padding.
pub spec fn Page.fits_sheet(self, sheet: Layout, is_planar: Bool, size: Int) -> Bool {
  bits = @source.depth.bits
  rows = if is_planar { bits * sheet.height } else { sheet.height }
  sheet.depth.bits == (if is_planar { 1 } else { bits }) and sheet.fits_rows(rows, size)
}

// Whether a misfit is the truth about a sheet in `given` bytes. The size that it asks for is the
// least that would do.
pub spec fn Page.has_sheet_misfit(
  self,
  sheet: Layout,
  is_planar: Bool,
  given: Int,
  misfit: Misfit,
) -> Bool {
  match misfit {
    :wrong_depth(depth) => depth.given == sheet.depth
      and depth.given != depth.needed
      and depth.needed.bits == if is_planar { 1 } else { @source.depth.bits }
    :stride_too_small(size) => size.given == sheet.stride() < sheet.row_size() == size.needed
    :output_too_small(size) => size.given == given < size.needed
      and @fits_sheet(sheet, is_planar, size.needed)
      and not @fits_sheet(sheet, is_planar, size.needed - 1)
    :too_large => @fits_sheet(sheet, is_planar, 4 * sheet.height * sheet.stride())
      and not @fits_sheet(sheet, is_planar, largest_size)
    else => false
  }
}

// Fails unless the sheet suits the page and fits in `given` bytes. Returns how many it needs.
inline fn Page.check_sheet(self, sheet: Layout, is_planar: Bool, given: Size) -> Size fails Misfit {
  claim succeeds == @fits_sheet(sheet, is_planar, given)
  claim if fails misfit { @has_sheet_misfit(sheet, is_planar, given, misfit) }
  claim if succeeds { @needs(sheet, result) and result <= given }
  claim never panics

  depth: Depth = if is_planar { :one } else { @source.depth }
  if sheet.depth != depth {
    fail :wrong_depth(DepthMismatch { needed: depth, given: sheet.depth })
  }

  sheet.check_stride()
  needed = Size.of(sheet.least_size(@plane_count(Format { is_planar }))) else fail :too_large
  if given < needed { fail :output_too_small(Shortfall { needed, given }) }

  needed
}

// Whether a sheet suits the page, split or not, and its last dot is in the last of `size` bytes.
spec fn Page.needs(self, sheet: Layout, size: Int) -> Bool {
  rows = @source.depth.bits / sheet.depth.bits * sheet.height
  (sheet.depth == @source.depth or sheet.depth is :one)
    and sheet.fits_rows(rows, size)
    and size == sheet.extent(rows)
}
