// One conversion, as it's handed to the code that moves the bits.
import ./dots
import ./layout { BitOrder, Depth, Layout, largest_buffer, largest_size }
import ./offsets { offset_of, row_of }
import ./orientation { Orientation }
import ./planes

// Asks for a rectangle of the turned source, which is the size of the target and has its top left
// dot at (`first_column`, `first_row`). Neither layout is empty.
pub data Job {
  source: Layout,
  orientation: Orientation,
  first_column: Size = 0,
  first_row: Size,
  target: Layout,
}

// The distance from one row to the next. It's negative if the rows are taken upward.
pub type RowStep = Int where -largest_size <= it <= largest_size

// A target with fewer bits per dot than the source gets a plane for each bit, one after another.
pub fn Job.plane_count(self) -> Size { @source.depth.bits / @target.depth.bits }

pub fn Job.plane_size(self) -> Size {
  proved require @target.height * @target.stride() <= largest_buffer

  @target.height * @target.stride()
}

// How many words of each source row hold the job's dots, if the source's columns become its rows.
pub fn Job.words_across(self) -> Size { (@target.height * @source.depth.bits).ceil_div(64) }

// Whether it asks for dots that the turned source has, and this many bytes hold that source.
pub spec fn Job.can_read(self, source_size: Int) -> Bool {
  (width, height) = if @orientation.swaps_axes {
    (@source.height, @source.width)
  } else {
    (@source.width, @source.height)
  }

  @target.width > 0
    and @target.height > 0
    and @first_column + @target.width <= width
    and @first_row + @target.height <= height
    and (@target.depth == @source.depth or @target.depth is :one)
    and @target.row_size() <= @target.stride()
    and @source.fits(source_size)
    and source_size <= largest_buffer
}

// Whether it can read its source, and `out` holds exactly the target.
pub spec fn Job.fits(self, bytes: [u8], out: [u8]) -> Bool {
  @can_read(bytes.size) and out.size == @plane_count() * (@target.height * @target.stride())
}

// The same, for a target that's given as its planes.
pub spec fn Job.fits_planes(
  self,
  bytes: [u8],
  ones: [u8],
  twos: [u8],
  fours: [u8],
  eights: [u8],
) -> Bool {
  @can_read(bytes.size)
    and planes.have_size(
      @plane_count(),
      @target.height * @target.stride(),
      ones,
      twos,
      fours,
      eights,
    )
}

// The part of `fits` that's about the buffers, in a form that can be checked as the program runs.
pub fn Job.has_room(self, source_size: Size, target_size: Size) -> Bool {
  @source.least_size(1) <= source_size
    and @plane_count() * (i128(@target.height) * @target.stride()) == target_size
}

// What's left of a job when its rows and its padding are left out.
pub spec data Goal {
  source: Layout,
  orientation: Orientation,
  first_column: Int,
  width: Int,
  depth: Depth,
  order: BitOrder,
}

pub spec fn Job.goal(self) -> Goal {
  Goal {
    source: @source,
    orientation: @orientation,
    first_column: @first_column,
    width: @target.width,
    depth: @target.depth,
    order: @target.order,
  }
}

// Whether dot `x` of the result's row `y` has the bit that's worth 2^bit. Padding has none.
pub spec fn Goal.has_dot_bit(self, bytes: [u8], x: Int, y: Int, bit: Int) -> Bool {
  (across, down) = if @orientation.swaps_axes {
    (y, @first_column + x)
  } else {
    (@first_column + x, y)
  }

  source_x = if @orientation.reverses_x { @source.width - 1 - across } else { across }
  source_y = if @orientation.reverses_y { @source.height - 1 - down } else { down }
  x < @width and dots.has_dot_bit(bytes, @source, source_x, source_y, bit)
}

// Bit `k` of byte `i` in row `y` of one of the result's planes.
pub spec fn Goal.bit(self, bytes: [u8], plane: Int, y: Int, i: Int, k: Int) -> Bool {
  opaque

  @has_dot_bit(bytes, dots.column_at(i, k, @depth.bits, @order), y, plane + k % @depth.bits)
}

pub spec fn Goal.is_byte(self, bytes: [u8], plane: Int, y: Int, i: Int, byte: u8) -> Bool {
  opaque

  every k in 0..8 { has_bit(byte, k) == @bit(bytes, plane, y, i, k) }
}

// Whether byte `at` of one of the job's planes is right.
pub spec fn Job.is_right(self, bytes: [u8], plane: Int, at: Int, byte: u8) -> Bool {
  opaque

  stride = @target.stride()
  @goal().is_byte(bytes, plane, @first_row + row_of(at, stride), offset_of(at, stride), byte)
}

// Whether all the bytes of a span are right, if it starts at byte `start` of one of the planes.
pub spec fn Job.has_span(self, bytes: [u8], plane: Int, start: Int, span: [u8]) -> Bool {
  every at in 0..span.size { @is_right(bytes, plane, start + at, span[at]) }
}

// Whether byte `i` of a row is right. The rows are counted through all the planes.
pub spec fn Job.is_right_in_row(self, bytes: [u8], row: Int, i: Int, byte: u8) -> Bool {
  (plane, y) = (row_of(row, @target.height), offset_of(row, @target.height))
  @goal().is_byte(bytes, plane, @first_row + y, i, byte)
}

// Whether each row of `out` is right up to byte `end`.
pub spec fn Job.has_columns(self, bytes: [u8], out: [u8], end: Int) -> Bool {
  stride = @target.stride()
  every at in 0..out.size {
    offset_of(at, stride) >= end
      or @is_right_in_row(bytes, row_of(at, stride), offset_of(at, stride), out[at])
  }
}

// Whether every byte of `out` is right.
pub spec fn Job.is_done(self, bytes: [u8], out: [u8]) -> Bool {
  @has_columns(bytes, out, @target.stride())
}

// Whether a plane's first `height` rows are right, up to the end of the last line that has dots.
pub spec fn Job.has_lines(self, bytes: [u8], plane: Int, out: [u8], height: Int) -> Bool {
  stride = @target.stride()
  every at in 0..out.size {
    if row_of(at, stride) < height and offset_of(at, stride) / 64 <= (@target.row_size() - 1) / 64 {
      @is_right(bytes, plane, at, out[at])
    }
  }
}

pub spec fn Job.has_all_lines(
  self,
  bytes: [u8],
  ones: [u8],
  twos: [u8],
  fours: [u8],
  eights: [u8],
  height: Int,
) -> Bool {
  @has_lines(bytes, 0, ones, height)
    and @has_lines(bytes, 1, twos, height)
    and @has_lines(bytes, 2, fours, height)
    and @has_lines(bytes, 3, eights, height)
}

// The part of the job that makes up to `count` of its rows, from `first` on.
pub fn Job.rows(self, first: Size, count: Size) -> Job {
  proved require first <= @target.height, @first_row + @target.height <= largest_size

  height = min(count, @target.height - first)
  Job { ..self, first_row: @first_row + first, target: Layout { ..@target, height } }
}

// The part of the job that makes up to `size` bytes of each row, from byte `first` on, as rows of
// that size.
pub fn Job.columns(self, first: Size, size: Size) -> Job {
  proved require @can_read(largest_buffer), first < @target.row_size()

  per_byte = 8 / @target.depth.bits
  x = first * per_byte
  width = min(size * per_byte, @target.width - x)
  target = Layout { ..@target, width, padding: :stride(size) }
  Job { ..self, first_column: @first_column + x, target }
}

// Where the source's row starts that's read after `skipped` others, and the distance to the next.
pub fn Job.source_rows(self, skipped: Size) -> (Size, RowStep) {
  proved require @can_read(largest_buffer), skipped < @source.height
  claim never panics
  claim result.0 == @source_start(skipped)
  claim result.1 == if @orientation.reverses_y { -@source.stride() } else { @source.stride() }

  stride = @source.stride()
  if @orientation.reverses_y {
    ((@source.height - 1 - skipped) * stride, -stride)
  } else {
    (skipped * stride, stride)
  }
}

pub spec fn Job.source_start(self, skipped: Int) -> Int {
  (if @orientation.reverses_y { @source.height - 1 - skipped } else { skipped }) * @source.stride()
}

pub proof fn source_row_fits(job: Job, size: Int, skipped: Int) {
  require job.can_read(size), 0 <= skipped < job.source.height

  claim 0 <= job.source_start(skipped) <= size - job.source.row_size()
}

pub proof fn padding_is_zero(job: Job, bytes: [u8], plane: Int, y: Int, i: Int) {
  require job.can_read(bytes.size), i >= job.target.row_size()

  claim job.goal().is_byte(bytes, plane, y, i, 0)
}

// A byte of a plane, as a byte of the whole target.
pub proof fn locate_in_plane(job: Job, plane: Int, at: Int) {
  spec (stride, height) = (job.target.stride(), job.target.height)
  spec whole_at = plane * (height * stride) + at

  require stride > 0, plane >= 0, 0 <= at < height * stride

  claim offset_of(whole_at, stride) == offset_of(at, stride)
  claim row_of(row_of(whole_at, stride), height) == plane
  claim offset_of(row_of(whole_at, stride), height) == row_of(at, stride)
}
