// How a page's dots are packed into bytes.

// The largest Size, 2^56. A Shortfall can't count more bytes, so a need for more is `:too_large`.
pub const largest_size = Size.largest()

// The most bytes that a Stet buffer can have, 2^48. A function that isn't given the buffer states
// this limit instead, which is enough to show that its arithmetic can't overflow.
pub const largest_buffer = Size.max_items()

// The number of bits in each dot.
pub table Depth | bits: Int {
  one           | 1
  two           | 2
  four          | 4
}

// Whether a byte's leftmost dot is in its highest bits or its lowest. A dot's own bits have their
// usual weights in both.
pub type BitOrder = msb_first | lsb_first

// What follows the dots of a row. Every row starts on a new byte.
pub type Padding =
  | tight                // Just the rest of the last byte.
  | align(PositiveSize)  // Enough to make the row a multiple of this many bytes.
  | stride(Size)         // Enough to make the row exactly this many bytes.

pub type PositiveSize = Size where it >= 1

// The width and height are in dots, and the rows run from top to bottom.
pub data Layout {
  width: Size,
  height: Size,
  depth: Depth,
  order: BitOrder = :msb_first,
  padding: Padding = :tight,
}

// Why a call is refused.
pub type Misfit =
  | stride_too_small(Shortfall)
  | source_too_small(Shortfall)
  | output_too_small(Shortfall)
  | too_large
  | crop_outside_page(PageSize)
  | wrong_depth(DepthMismatch)

// The numbers count bytes.
pub data Shortfall { needed: Size, given: Size }

// In dots, as the page is now turned and cropped.
pub data PageSize { width: Size, height: Size }

pub data DepthMismatch { needed: Depth, given: Depth }

Misfit is Shown {
  fn text(self) -> Text {
    match self {
      :stride_too_small(size) => "a row needs {size.needed} bytes, but the stride is {size.given}"
      :source_too_small(size) => "the page needs {size.needed} bytes, but has only {size.given}"
      :output_too_small(size) => "the output needs {size.needed} bytes, but has only {size.given}"
      :too_large => "the page would take more bytes than a list can hold"
      :crop_outside_page(page) =>
        "the crop reaches past the edge of the page, which is {page.width} by {page.height} dots"
      :wrong_depth(depth) =>
        "the sheet needs a depth of {depth.needed.bits}, but has a depth of {depth.given.bits}"
    }
  }
}

// The number of bytes in a row that hold dots.
pub fn Layout.row_size(self) -> Size {
  claim 0 <= 8 * result - @width * @depth.bits < 8

  (@width * @depth.bits + 7) / 8
}

// The number of bytes from the start of one row to the start of the next.
pub fn Layout.stride(self) -> Size {
  claim match @padding {
    :tight => result == @row_size()
    :align(multiple) => result % multiple == 0 and 0 <= result - @row_size() < multiple
    :stride(stride) => result == stride
  }

  match @padding {
    :tight => @row_size()
    :align(multiple) => @row_size().round_up(multiple)
    :stride(stride) => stride
  }
}

// The number of bytes in all the rows, with their padding. A result takes this many in each plane.
pub fn Layout.size(self) -> Size fails Misfit {
  @check_stride()
  total_size(@height, @stride())
}

// The fewest bytes that hold some planes, one after another. It's what a source or a sheet needs,
// since the very last row's padding may be missing from those.
internal inline fn Layout.least_size(self, plane_count: Size) -> i128 {
  proved require 1 <= plane_count <= 4

  if @height == 0 { 0 } else { i128(plane_count * @height - 1) * @stride() + @row_size() }
}

// Fails unless `given` bytes hold every dot. The last row's padding may be missing, as it is when a
// page is a window on the bottom right of a larger one.
internal fn Layout.check_source(self, given: Size) fails Misfit {
  // This checks the stride too. Unlike a sheet's, a page's last padding counts toward `:too_large`.
  _ = @size()

  needed = Size(@least_size(1))
  if given < needed { fail :source_too_small(Shortfall { needed, given }) }
}

internal inline fn Layout.check_stride(self) fails Misfit {
  if @stride() < @row_size() {
    fail :stride_too_small(Shortfall { needed: @row_size(), given: @stride() })
  }
}

internal fn total_size(count: Size, size: Size) -> Size fails Misfit {
  product = count.checked_mul(size) else fail :too_large
  Size.of(product) else fail :too_large
}

// The bytes from the start of some rows to the end of their last dot. The rows may run on through
// several planes. The claims use this, and so they check `least_size`.
internal spec fn Layout.extent(self, row_count: Int) -> Int {
  if row_count == 0 { 0 } else { (row_count - 1) * @stride() + @row_size() }
}

// Whether its stride holds a row, and `size` bytes hold some rows, all but the last one's padding.
internal spec fn Layout.fits_rows(self, row_count: Int, size: Int) -> Bool {
  @row_size() <= @stride() and (row_count == 0 or @extent(row_count) <= size)
}

// The same, of its own rows.
pub spec fn Layout.fits(self, size: Int) -> Bool { @fits_rows(@height, size) }

// Whether a misfit is the truth about a source of `given` bytes. The size that it asks for is the
// least that would do.
pub spec fn Layout.has_source_misfit(self, misfit: Misfit, given: Int) -> Bool {
  match misfit {
    :stride_too_small(size) => size.given == @stride() < @row_size() == size.needed
    :source_too_small(size) =>
      size.given == given < size.needed and @fits(size.needed) and not @fits(size.needed - 1)
    :too_large => @height * @stride() > largest_size
    else => false
  }
}

// The same, for rows of a result that take `needed` bytes. `given` is none for new memory.
pub spec fn Layout.has_output_misfit(self, misfit: Misfit, needed: Int, given: Size?) -> Bool {
  match misfit {
    :stride_too_small(size) => size.given == @stride() < @row_size() == size.needed
    :output_too_small(size) => given == size.given and size.given < needed == size.needed
    :too_large => needed > largest_size
    else => false
  }
}
