// Turns, flips and splits pages of packed dots, at one, two or four bits per dot.

pub module

import ./layout as layouts
import ./orientation as orientations

pub type PositiveSize = layouts.PositiveSize

pub type Orientation = orientations.Orientation
pub type Layout = layouts.Layout
pub type Depth = layouts.Depth
pub type BitOrder = layouts.BitOrder
pub type Padding = layouts.Padding
pub type Misfit = layouts.Misfit
pub type Shortfall = layouts.Shortfall

// A view of the caller's bytes, in some orientation. It borrows them, so it's cheap to make and to
// turn.
pub type Page { bytes: [u8], source: Layout, pub readonly orientation: Orientation }

pub fn Page.new(bytes: [u8], layout: Layout) -> Page fails Misfit {
  from bytes

  layout.check_source(bytes.size)
  Page { bytes, source: layout, orientation: :upright }
}

// Returns the page after one more turn or flip. No data moves.
pub fn Page.turned(self, step: Orientation) -> Page {
  claim result.orientation == @orientation.then(step)
  claim result.bytes == @bytes and result.source == @source
  claim never allocates

  Page { ..self, orientation: @orientation.then(step) }
}

pub fn Page.width(self) -> Size {
  if @orientation.swaps_axes { @source.height } else { @source.width }
}

pub fn Page.height(self) -> Size {
  if @orientation.swaps_axes { @source.width } else { @source.height }
}
