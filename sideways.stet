// Turns, flips and splits pages of packed dots, at one, two or four bits per dot.

pub module

must not panic

part bands

import ./grid
import ./job { Job }
import ./layout as layouts
import ./orientation as orientations
import ./sharing

pub type Orientation = orientations.Orientation
pub type Layout = layouts.Layout
pub type Depth = layouts.Depth
pub type BitOrder = layouts.BitOrder
pub type Padding = layouts.Padding
pub type PositiveSize = layouts.PositiveSize
pub type Misfit = layouts.Misfit
pub type Shortfall = layouts.Shortfall

// How a result is to be packed. Its padding is always filled with zeros.
pub data Format {
  order: BitOrder? = none,  // By default, it's the page's own.
  padding: Padding = :tight,

  // Whether to split the dots into planes of one bit each. The planes lie one after another, and
  // plane p has the bit that's worth 2^p. A result that isn't split counts as a single plane.
  is_planar: Bool = false,
}

// A view of the caller's bytes, in some orientation. It borrows them, so it's cheap to make and to
// turn.
pub type Page { bytes: [u8], source: Layout, pub readonly orientation: Orientation }
  claim @source.fits(@bytes.size)

pub fn Page.new(bytes: [u8], layout: Layout) -> Page fails Misfit {
  from bytes

  claim succeeds == layout.fits(bytes.size)
  claim if succeeds {
    result.bytes == bytes and result.source == layout and result.orientation is :upright
  }

  claim never allocates

  layout.check_source(bytes.size)
  Page { bytes, source: layout, orientation: :upright }
}

// Returns the page after one more turn or flip. No data moves.
pub fn Page.turned(self, step: Orientation) -> Page {
  claim result.orientation == @orientation.then(step)
  claim result.bytes == @bytes and result.source == @source
  claim never allocates

  Page { ..self, orientation: @orientation.then(step) }
}

pub fn Page.width(self) -> Size {
  if @orientation.swaps_axes { @source.height } else { @source.width }
}

pub fn Page.height(self) -> Size {
  if @orientation.swaps_axes { @source.width } else { @source.height }
}

// The layout of the whole result, or of each of its planes.
pub fn Page.output_layout(self, format: Format = Format {}) -> Layout {
  Layout {
    width: @width(),
    height: @height(),
    depth: if format.is_planar { :one } else { @source.depth },
    order: format.order else @source.order,
    padding: format.padding,
  }
}

fn Page.plane_count(self, format: Format) -> Size {
  if format.is_planar { @source.depth.bits } else { 1 }
}

// The number of bytes that `row_count` rows of the result take, in all of its planes.
pub fn Page.output_size(self, row_count: Size, format: Format = Format {}) -> Size fails Misfit {
  plane_size = Layout { ..@output_layout(format), height: row_count }.size()
  layouts.total_size(@plane_count(format), plane_size)
}

// Converts the whole page into new memory.
pub fn Page.convert(self, format: Format = Format {}) -> Bitmap fails Misfit {
  var bytes = List.filled(@output_size(@height(), format), u8(0))
  @write_rows(0, @height(), edit bytes, format)
  Bitmap { layout: @output_layout(format), plane_count: @plane_count(format), bytes }
}

// Converts some rows of the result into the start of `out`, and leaves the rest of `out` alone.
pub fn Page.convert_rows(
  self,
  first_row: Size,
  row_count: Size,
  edit out: [u8],
  format: Format = Format {},
) fails Misfit {
  require first_row + row_count <= @height()

  spec layout = @output_layout(format)
  spec size = @plane_count(format) * (row_count * layout.stride())

  claim succeeds == (layout.row_size() <= layout.stride() and size <= out.size)
  claim if fails { out == old out } else { out[size..] == (old out)[size..] }

  needed = @output_size(row_count, format)
  if out.size < needed {
    fail :output_too_small(Shortfall { needed, given: out.size })
  }

  @write_rows(first_row, row_count, edit out[..needed], format)
}

// Like convert_rows, once `out` is known to have exactly the right size.
fn Page.write_rows(self, first_row: Size, row_count: Size, edit out: [u8], format: Format) {
  spec layout = @output_layout(format)

  proved require first_row + row_count <= @height(), layout.row_size() <= layout.stride()
  proved require out.size == @plane_count(format) * (row_count * layout.stride())

  if @width() == 0 or row_count == 0 { return out.fill(0) }
  target = Layout { ..@output_layout(format), height: row_count }
  job = Job { source: @source, orientation: @orientation, first_row, target }
  sharing.convert(job, @bytes, edit out)
}

// A converted page, which owns its bytes. Each plane has the same layout.
pub data Bitmap { layout: Layout, plane_count: Size = 1, bytes: List<u8> }

pub fn Bitmap.plane(self, number: Size) -> [u8] {
  require number < @plane_count

  @bytes.chunk(number, @bytes.size / @plane_count)
}
