// Turns, flips, crops and splits pages of packed dots, at one, two or four bits per dot.

pub module

must not panic

part bands, sheets, placing, filling, proofs/sideways, proofs/placing, proofs/filling

import ./dots
import ./fill_method
import ./job as jobs { Job }
import ./layout as layouts { largest_size }
import ./offsets
import ./orientation as orientations { Place, moved }
import ./patches
import ./pattern as patterns { Pattern }
import ./series { Copies, Grid, Series }
import ./sharing
import ./stamp { Stamp }

pub type Orientation = orientations.Orientation
pub type Layout = layouts.Layout
pub type Depth = layouts.Depth
pub type BitOrder = layouts.BitOrder
pub type Padding = layouts.Padding
pub type PositiveSize = layouts.PositiveSize
pub type Misfit = layouts.Misfit
pub type Shortfall = layouts.Shortfall
pub type PageSize = layouts.PageSize
pub type DepthMismatch = layouts.DepthMismatch
pub type Gap = series.Gap

// How a result is to be packed. Its padding is always filled with zeros.
pub data Format {
  order: BitOrder? = none,  // By default, it's the page's own.
  padding: Padding = :tight,

  // Whether to split the dots into planes of one bit each. The planes lie one after another, and
  // plane p has the bit that's worth 2^p. A result that isn't split counts as a single plane.
  is_planar: Bool = false,
}

// A view of the caller's bytes. It borrows them, so it's cheap to make, to turn and to crop. Any
// chain of those is kept as one turn or flip, followed by one crop.
pub type Page { bytes: [u8], source: Layout, pub readonly orientation: Orientation, area: Area }
  claim @source.fits(@bytes.size)
  claim @area.left + @area.width <= turned_size(@source, @orientation).width
  claim @area.top + @area.height <= turned_size(@source, @orientation).height

// The rectangle of the turned source that a page keeps.
data Area { left: Size, top: Size, width: Size, height: Size }

fn turned_size(source: Layout, orientation: Orientation) -> PageSize {
  if orientation.swaps_axes {
    PageSize { width: source.height, height: source.width }
  } else {
    PageSize { width: source.width, height: source.height }
  }
}

// Whether the dot at (x, y) of the page, as it's now turned and cropped, has the bit that's worth
// 2^bit.
pub spec fn Page.has_dot_bit(self, x: Int, y: Int, bit: Int) -> Bool {
  PageSize { width, height } = turned_size(@source, @orientation)
  from = moved(Place { x: @area.left + x, y: @area.top + y, width, height }, @orientation.inverse())
  dots.has_dot_bit(@bytes, @source, from.x, from.y, bit)
}

// Whether `plane` is exactly some rows of one of the result's planes, from `first_row` on. Each dot
// is the page's, or the page's bit `number` in a split, and all of the padding is zeros.
pub spec fn Page.has_plane(self, number: Int, first_row: Int, layout: Layout, plane: [u8]) -> Bool {
  bits = layout.depth.bits
  plane.size == layout.height * layout.stride() and every y in 0..layout.height {
    every x in 0..8 * layout.stride() / bits {
      every bit in 0..bits {
        dots.has_dot_bit(plane, layout, x, y, bit)
          == (x < @width() and @has_dot_bit(x, first_row + y, number + bit))
      }
    }
  }
}

// Whether `out` starts with each plane of some rows of the result, one after another.
pub spec fn Page.has_rows(
  self,
  first_row: Int,
  row_count: Size,
  format: Format,
  out: [u8],
) -> Bool {
  layout = Layout { ..@output_layout(format), height: row_count }
  size = row_count * layout.stride()
  every number in 0..@plane_count(format) {
    0 <= number * size <= number * size + size <= out.size
      and @has_plane(number, first_row, layout, out[number * size..][..size])
  }
}

pub fn Page.new(bytes: [u8], layout: Layout) -> Page fails Misfit {
  from bytes

  claim succeeds == layout.fits(bytes.size)
  claim if fails misfit { layout.has_source_misfit(misfit, bytes.size) }
  claim if succeeds {
    result.bytes == bytes and result.source == layout and result.orientation is :upright
  }

  claim if succeeds {
    result.width() == layout.width and result.height() == layout.height
  }

  claim if succeeds {
    every x: Int {
      every y: Int {
        every bit: Int {
          result.has_dot_bit(x, y, bit) == dots.has_dot_bit(bytes, layout, x, y, bit)
        }
      }
    }
  }

  claim never allocates

  layout.check_source(bytes.size)
  area = Area { left: 0, top: 0, width: layout.width, height: layout.height }
  Page { bytes, source: layout, orientation: :upright, area }
}

// Returns the page after one more turn or flip. No data moves.
pub fn Page.turned(self, step: Orientation) -> Page {
  spec corner = moved(Place { x: 0, y: 0, width: @width(), height: @height() }, step)

  claim result.orientation == @orientation.then(step)
  claim result.bytes == @bytes and result.source == @source

  // Every dot goes where the step takes it, so a chain has the effect of its steps.
  claim every x in 0..@width() {
    every y in 0..@height() {
      every bit in 0..4 {
        to = moved(Place { x, y, width: @width(), height: @height() }, step)
        result.has_dot_bit(to.x, to.y, bit) == @has_dot_bit(x, y, bit)
      }
    }
  } by {
    cases @orientation, step
  }

  claim result.width() == corner.width and result.height() == corner.height

  claim never allocates

  Area { left, top, width, height } = @area
  whole = turned_size(@source, @orientation)
  x = if step.reverses_x { whole.width - left - width } else { left }
  y = if step.reverses_y { whole.height - top - height } else { top }
  area = if step.swaps_axes {
    Area { left: y, top: x, width: height, height: width }
  } else {
    Area { left: x, top: y, width, height }
  }

  Page { ..self, orientation: @orientation.then(step), area }
}

// Returns a rectangle of the page, as it's now turned and cropped. No data moves.
pub fn Page.cropped(self, left: Int, top: Int, width: Int, height: Int) -> Page fails Misfit {
  claim succeeds
    == (0 <= left <= left + width <= @width() and 0 <= top <= top + height <= @height())
  claim if fails misfit {
    misfit == :crop_outside_page(PageSize { width: @width(), height: @height() })
  }

  claim if succeeds {
    result.bytes == @bytes and result.source == @source and result.orientation == @orientation
  }

  claim if succeeds { result.width() == width and result.height() == height }
  claim if succeeds {
    every x in 0..width {
      every y in 0..height {
        every bit in 0..4 {
          result.has_dot_bit(x, y, bit) == @has_dot_bit(left + x, top + y, bit)
        }
      }
    }
  }

  claim never panics
  claim never allocates

  if not (is_within(left, width, @width()) and is_within(top, height, @height())) {
    fail :crop_outside_page(PageSize { width: @width(), height: @height() })
  }

  Page { ..self, area: Area { left: @area.left + left, top: @area.top + top, width, height } }
}

fn is_within(start: Int, length: Int, side: Size) -> Bool {
  0 <= start and 0 <= length <= side - start
}

pub fn Page.width(self) -> Size { @area.width }

pub fn Page.height(self) -> Size { @area.height }

// The layout of the whole result, or of each of its planes.
pub fn Page.output_layout(self, format: Format = Format {}) -> Layout {
  claim result.width == @width() and result.height == @height()
  claim result.depth.bits == if format.is_planar { 1 } else { @source.depth.bits }

  // It's packed as the caller asks, split or not. Only the order is ever taken from the source.
  claim format.order == result.order or format.order is none and result.order == @source.order
  claim result.padding == format.padding

  Layout {
    width: @width(),
    height: @height(),
    depth: if format.is_planar { :one } else { @source.depth },
    order: format.order else @source.order,
    padding: format.padding,
  }
}

fn Page.plane_count(self, format: Format) -> Size {
  // Between them, the planes have every bit of a dot.
  claim result * @output_layout(format).depth.bits == @source.depth.bits

  if format.is_planar { @source.depth.bits } else { 1 }
}

// The number of bytes that `row_count` rows of the result take, in all of its planes.
pub fn Page.output_size(self, row_count: Size, format: Format = Format {}) -> Size fails Misfit {
  spec layout = @output_layout(format)
  spec size = @plane_count(format) * (row_count * layout.stride())

  claim succeeds == (layout.row_size() <= layout.stride() and size <= largest_size)
  claim if fails misfit { layout.has_output_misfit(misfit, size, none) }
  claim if succeeds { result == size }

  plane_size = Layout { ..@output_layout(format), height: row_count }.size()
  layouts.total_size(@plane_count(format), plane_size)
}

// Converts the whole page into new memory.
pub fn Page.convert(self, format: Format = Format {}) -> Bitmap fails Misfit {
  spec layout = @output_layout(format)
  spec size = @plane_count(format) * (@height() * layout.stride())

  claim succeeds == (layout.row_size() <= layout.stride() and size <= largest_size)
  claim if fails misfit { layout.has_output_misfit(misfit, size, none) }
  claim if succeeds {
    result.layout == layout
      and result.plane_count == @plane_count(format)
      and result.bytes.size == size
  }

  claim if succeeds { @has_rows(0, @height(), format, result.bytes) }
  claim never panics
  claim terminates

  var bytes = List.filled(@output_size(@height(), format), u8(0))
  @write_rows<all_cores>(0, @height(), edit bytes, format)
  Bitmap { layout: @output_layout(format), plane_count: @plane_count(format), bytes }
}

// Converts some rows of the result into the start of `out`, and leaves the rest of `out` alone.
pub fn Page.convert_rows(
  self,
  first_row: Size,
  row_count: Size,
  edit out: [u8],
  format: Format = Format {},
) fails Misfit {
  require first_row + row_count <= @height()

  spec layout = @output_layout(format)
  spec size = @plane_count(format) * (row_count * layout.stride())

  claim succeeds == (layout.row_size() <= layout.stride() and size <= out.size)
  claim if fails misfit { layout.has_output_misfit(misfit, size, out.size) }
  claim if fails { out == old out } else { out[size..] == (old out)[size..] }
  claim if succeeds { @has_rows(first_row, row_count, format, out[..size]) }
  claim never panics
  claim terminates

  @convert_rows_on<all_cores>(first_row, row_count, edit out, format)
}

// Like convert_rows, for code that has to prove that it never allocates. Stet's runtime allocates
// when it first starts its threads, so this does without them.
pub fn Page.convert_rows_on_one_core(
  self,
  first_row: Size,
  row_count: Size,
  edit out: [u8],
  format: Format = Format {},
) fails Misfit {
  require first_row + row_count <= @height()

  spec layout = @output_layout(format)
  spec size = @plane_count(format) * (row_count * layout.stride())

  claim succeeds == (layout.row_size() <= layout.stride() and size <= out.size)
  claim if fails misfit { layout.has_output_misfit(misfit, size, out.size) }
  claim if fails { out == old out } else { out[size..] == (old out)[size..] }
  claim if succeeds { @has_rows(first_row, row_count, format, out[..size]) }
  claim never panics
  claim terminates
  claim never allocates

  @convert_rows_on<one_core>(first_row, row_count, edit out, format)
}

// A call and its one-core form share a function whose name ends in `_on`, and give it one of these.
// Their code only differs where `write_rows` and `place_checked` choose whether to share a job.
// That's settled as they're built, so the other branch can't spoil what's proved of `one_core`.
const one_core = 1
const all_cores = 0

inline fn Page.convert_rows_on<cores>(
  self,
  first_row: Size,
  row_count: Size,
  edit out: [u8],
  format: Format,
) fails Misfit {
  needed = @output_size(row_count, format)
  if out.size < needed {
    fail :output_too_small(Shortfall { needed, given: out.size })
  }

  @write_rows<cores>(first_row, row_count, edit out[..needed], format)
}

// Like convert_rows, once `out` is known to have exactly the right size.
fn Page.write_rows<cores>(self, first_row: Size, row_count: Size, edit out: [u8], format: Format) {
  spec layout = @output_layout(format)

  proved require first_row + row_count <= @height(), layout.row_size() <= layout.stride()
  proved require out.size == @plane_count(format) * (row_count * layout.stride())
  claim @has_rows(first_row, row_count, format, out)
  claim never panics

  if @width() == 0 or row_count == 0 { return out.fill(0) }
  target = Layout { ..@output_layout(format), height: row_count }
  job = @job_at(0, first_row, target)
  if cores == one_core {
    sharing.convert_here(job, @bytes, edit out)
  } else {
    sharing.convert(job, @bytes, edit out)
  }

  proof job_has_rows(self, job, format, out)
}

// The job that fills `target` with the page's dots from (x, y) on.
fn Page.job_at(self, x: Size, y: Size, target: Layout) -> Job {
  proved require x <= @width(), y <= @height()

  (first_column, first_row) = (@area.left + x, @area.top + y)
  Job { source: @source, orientation: @orientation, first_column, first_row, target }
}

// A converted page, which owns its bytes. Each plane has the same layout.
pub data Bitmap { layout: Layout, plane_count: Size = 1, bytes: List<u8> }

// One of the planes, as far as `bytes` goes. As with a source, any bytes after the last are
// ignored, and its last row needn't have its padding.
pub fn Bitmap.plane(self, number: Size) -> [u8] {
  require number < @plane_count

  spec size = @layout.height * @layout.stride()

  claim result == @bytes[min(number * size, @bytes.size)..min(number * size + size, @bytes.size)]
  claim never panics

  // A caller's layout may be far larger than its bytes.
  plane_size = Size(min(i128(@layout.height) * @layout.stride(), @bytes.size))
  start = Size(min(i128(number) * plane_size, @bytes.size))
  @bytes[start..].first_items(plane_size)
}
