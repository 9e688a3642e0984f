// One conversion, as it's handed to the code that moves the bits.
import ./layout { Layout }
import ./lines { line_size }
import ./orientation { Orientation }

// Asks for `target.height` rows of the turned page, from `first_row` on. Neither layout is empty.
pub data Job { source: Layout, orientation: Orientation, first_row: Size, target: Layout }

// The distance from one row to the next. It's negative if the rows are taken upward.
pub type RowStep = Int where -(1 << 56) <= it <= 1 << 56

// A target with fewer bits per dot than the source gets a plane for each bit, one after another.
pub fn Job.plane_count(self) -> Size { @source.depth.bits / @target.depth.bits }

pub fn Job.plane_size(self) -> Size { @target.height * @target.stride() }

// Whether buffers of these sizes hold all of the source's dots, and exactly the target.
pub fn Job.fits(self, source_size: Size, target_size: Size) -> Bool {
  (@source.height - 1) * @source.stride() + @source.row_size() <= source_size
    and @plane_count() * @plane_size() == target_size
}

// Where the source's row starts that's read after `skipped` others, and the distance to the next.
pub fn Job.source_rows(self, skipped: Size) -> (Size, RowStep) {
  stride = @source.stride()
  if @orientation.reverses_y {
    ((@source.height - 1 - skipped) * stride, -stride)
  } else {
    (skipped * stride, stride)
  }
}

// Rows are written in whole lines. This clears any padding that lies beyond their last ones.
pub fn Job.clear_long_padding(self, edit out: [u8]) {
  (written, stride) = (@target.row_size().round_up(line_size), @target.stride())
  if written >= stride { return }
  for start in 0..out.size by stride { out[start + written..start + stride].fill(0) }
}

// Calls `write` with the four planes of `out`. Those that it doesn't have are empty.
pub inline fn with_planes(
  edit out: [u8],
  plane_size: Size,
  write: fn(edit [u8], edit [u8], edit [u8], edit [u8]),
) {
  out.edit_split(min(2 * plane_size, out.size), (edit low, edit high) => {
    middle = high.size / 2
    write(edit low[..plane_size], edit low[plane_size..], edit high[..middle], edit high[middle..])
  })
}
