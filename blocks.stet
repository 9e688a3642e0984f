// Converts a page whose columns become rows: a quarter turn, or a flip about a diagonal.
//
// A *tile* is a square of dots that's one word wide. A *stack* is eight tiles, one above another in
// the source, which are transposed side by side and become one line in each of their target rows.
// A *block* is some neighboring stacks, and takes at most 64 KB of scratch space. A *strip* is a
// column of blocks in the source, which becomes a run of whole rows in the target.
//
// Flips and bit orders cost nothing more, since they only change the order in which a block's rows
// are loaded and stored. Nor does splitting into planes. The source is then read as a wider page of
// one bit per dot, and each of its columns is stored in the plane that it belongs to.
//
// Here and in gather.stet and scatter.stet, `bits` is the width of a dot in the target.
import ./gather { Window }
import ./grid
import ./job as jobs { Job }
import ./layout { Depth }
import ./lines { blank_line, in_every_byte, line_size }
import ./scatter { Placement }

const line_bits = 8 * line_size

// A strip is two lines wide, since memory gives up two neighboring lines almost as fast as one.
const strip_words = 16

// The number of target rows that come from one strip.
pub fn strip_height(source_depth: Depth) -> Size { 64 * strip_words / source_depth.bits }

pub fn convert(
  job: Job,
  bytes: [u8],
  edit ones: [u8],
  edit twos: [u8],
  edit fours: [u8],
  edit eights: [u8],
) {
  proved require job.orientation.swaps_axes, job.fits_planes(bytes, ones, twos, fours, eights)
  claim never panics

  match job.target.depth {
    :one => convert_dots<1>(job, bytes, edit ones, edit twos, edit fours, edit eights)
    :two => convert_dots<2>(job, bytes, edit ones, edit twos, edit fours, edit eights)
    :four => convert_dots<4>(job, bytes, edit ones, edit twos, edit fours, edit eights)
  }
}

// If the last strip would be half empty, it's made narrower, so that little is transposed in vain.
fn convert_dots<bits>(
  job: Job,
  bytes: [u8],
  edit ones: [u8],
  edit twos: [u8],
  edit fours: [u8],
  edit eights: [u8],
) {
  proved require job.orientation.swaps_axes, bits == job.target.depth.bits
  proved require job.fits_planes(bytes, ones, twos, fours, eights)
  claim never panics

  count = job.target.height * job.plane_count()
  wide_words = (job.words_across() + strip_words / 2 - 1).round_down(strip_words)
  middle = min(count, wide_words * (64 / bits))
  rest = (middle, count)
  if middle > 0 {
    convert_strips<bits, strip_words>(
      job,
      (0, middle),
      bytes,
      edit ones,
      edit twos,
      edit fours,
      edit eights,
    )
  }

  match job.words_across() - wide_words {
    1 => convert_strips<bits, 1>(job, rest, bytes, edit ones, edit twos, edit fours, edit eights)
    2 => convert_strips<bits, 2>(job, rest, bytes, edit ones, edit twos, edit fours, edit eights)
    3..=4 =>
      convert_strips<bits, 4>(job, rest, bytes, edit ones, edit twos, edit fours, edit eights)
    5..=8 =>
      convert_strips<bits, 8>(job, rest, bytes, edit ones, edit twos, edit fours, edit eights)
    else => {}
  }
}

// Converts a range of the source columns that the job reads, counting from the leftmost.
fn convert_strips<bits, words>(
  job: Job,
  columns: (Int, Int),
  bytes: [u8],
  edit ones: [u8],
  edit twos: [u8],
  edit fours: [u8],
  edit eights: [u8],
) {
  proved require job.orientation.swaps_axes, bits == job.target.depth.bits
  proved require job.fits_planes(bytes, ones, twos, fours, eights)
  proved require 0 <= columns.0 <= columns.1 <= job.target.height * job.plane_count()
  proved require columns.0 % (64 / bits) == 0
  claim never panics

  proof grid.row_is_inside(job.target.stride(), 0, job.target.height)
  (per_byte, strip_width, block_height) = (8 / bits, words * 64 / bits, line_bits / bits)
  (plane_count, stride) = (job.plane_count(), job.target.stride())
  first_column = first_source_column(job) * plane_count
  (source_top, source_step) = job.source_rows(0)
  (target_top, target_step) = if job.orientation.reverses_x {
    (ones.size - stride, -stride)
  } else {
    (0, stride)
  }

  skipped = first_column % per_byte
  kept = match job.source.order {
    :msb_first => u8(0xff) >> (skipped * bits)
    :lsb_first => u8(0xff) <<% (skipped * bits)
  }

  var block = [blank_line; words * 64 / bits]
  for column in columns.0..columns.1 by strip_width {
    for x in 0..job.target.width by block_height {
      proof block_fits(
        job,
        bytes.size,
        column,
        min(strip_width, columns.1 - column),
        x,
        min(block_height, job.target.width - x),
      )
      prove source_top + x * source_step == job.source_start(x)
      window = Window {
        start: source_top + x * source_step + (first_column + column) / per_byte,
        step: source_step,
        rows: min(block_height, job.target.width - x),
        borrowed: in_every_byte(~kept),
      }

      place = Placement {
        start: target_top + column / plane_count * target_step + x / per_byte,
        step: target_step,
        size: min(line_size, stride - x / per_byte),
        columns: min(strip_width, columns.1 - column),
        skipped,
        plane_shift: plane_count.trailing_zeros(),
        source_order: job.source.order,
        target_order: job.target.order,
      }

      gather.load_block<bits, words>(bytes, window, edit block)
      scatter.store_block<bits>(edit block, place, edit ones, edit twos, edit fours, edit eights)
    }
  }
}

// The leftmost of the source's columns that become the job's rows.
fn first_source_column(job: Job) -> Size {
  proved require job.first_row + job.target.height <= job.source.width

  if job.orientation.reverses_x {
    job.source.width - job.first_row - job.target.height
  } else {
    job.first_row
  }
}

// Where the target's row starts that the job's source column `column` goes to, in its plane.
spec fn target_start(job: Job, column: Int) -> Int {
  require job.plane_count() > 0

  row = column / job.plane_count()
  (if job.orientation.reverses_x { job.target.height - 1 - row } else { row }) * job.target.stride()
}

// A block's corners are inside the source and the target.
proof fn block_fits(job: Job, size: Int, column: Int, width: Int, x: Int, height: Int) {
  require job.can_read(size), job.orientation.swaps_axes
  require 0 <= column, 0 < width, column + width <= job.target.height * job.plane_count()
  require 0 <= x, 0 < height, x + height <= job.target.width

  spec last_source = size - job.source.row_size()
  spec last_target = (job.target.height - 1) * job.target.stride()

  claim 0 <= job.source_start(x) <= last_source
  claim 0 <= job.source_start(x + height - 1) <= last_source
  claim 0 <= target_start(job, column) <= last_target
  claim 0 <= target_start(job, column + width - 1) <= last_target

  jobs.source_row_fits(job, size, x)
  jobs.source_row_fits(job, size, x + height - 1)
  target_row_fits(job, column)
  target_row_fits(job, column + width - 1)
}

proof fn target_row_fits(job: Job, column: Int) {
  require job.plane_count() > 0, 0 <= column < job.target.height * job.plane_count()

  claim 0 <= target_start(job, column) <= (job.target.height - 1) * job.target.stride()

  (row, last) = (column / job.plane_count(), job.target.height - 1)
  grid.lies_between(job.target.stride(), row, last)
  grid.lies_between(job.target.stride(), last - row, last)
}
