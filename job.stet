// One conversion, as it's handed to the code that moves the bits.
import ./layout { Layout }
import ./orientation { Orientation }

// Asks for `target.height` rows of the turned page, from `first_row` on. Both layouts have been
// checked against their buffers, and neither is empty.
pub data Job { source: Layout, orientation: Orientation, first_row: Size, target: Layout }

// A target with fewer bits per dot than the source gets a plane for each bit, one after another.
pub fn Job.plane_count(self) -> Size { @source.depth.bits / @target.depth.bits }

pub fn Job.plane_size(self) -> Size { @target.height * @target.stride() }
