// One conversion, as it's handed to the code that moves the bits.
import ./layout { Layout }
import ./orientation { Orientation }

// Asks for `target.height` rows of the turned page, from `first_row` on. Neither layout is empty.
pub data Job { source: Layout, orientation: Orientation, first_row: Size, target: Layout }

// The distance from one row to the next. It's negative if the rows are taken upward.
pub type RowStep = Int where -(1 << 56) <= it <= 1 << 56

// A target with fewer bits per dot than the source gets a plane for each bit, one after another.
pub fn Job.plane_count(self) -> Size { @source.depth.bits / @target.depth.bits }

pub fn Job.plane_size(self) -> Size { @target.height * @target.stride() }

// How many words of each source row hold the job's dots, if the source's columns become its rows.
pub fn Job.words_across(self) -> Size { (@target.height * @source.depth.bits).ceil_div(64) }

// Whether buffers of these sizes hold all of the source's dots, and exactly the target.
pub fn Job.fits(self, source_size: Size, target_size: Size) -> Bool {
  (@source.height - 1) * @source.stride() + @source.row_size() <= source_size
    and @plane_count() * @plane_size() == target_size
}

// The part of the job that makes up to `count` of its rows, from `first` on.
pub fn Job.rows(self, first: Size, count: Size) -> Job {
  height = min(count, @target.height - first)
  Job { ..self, first_row: @first_row + first, target: Layout { ..@target, height } }
}

// The part of the job that makes up to `size` bytes of each row, from byte `first` on, as rows of
// that size. It's returned with the offset at which its source starts.
pub fn Job.columns(self, first: Size, size: Size) -> (Job, Size) {
  per_byte = 8 / @target.depth.bits
  x = first * per_byte
  width = min(size * per_byte, @target.width - x)
  top = if @orientation.reverses_y { @source.height - x - width } else { x }
  source = Layout { ..@source, height: width }
  target = Layout { ..@target, width, padding: :stride(size) }
  (Job { ..self, source, target }, top * @source.stride())
}

// Where the source's row starts that's read after `skipped` others, and the distance to the next.
pub fn Job.source_rows(self, skipped: Size) -> (Size, RowStep) {
  stride = @source.stride()
  if @orientation.reverses_y {
    ((@source.height - 1 - skipped) * stride, -stride)
  } else {
    (skipped * stride, stride)
  }
}
