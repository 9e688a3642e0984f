// Converts a page whose columns become rows: a quarter turn, or a flip about a diagonal.
//
// A *tile* is a square of dots that's one word wide. A *stack* is eight tiles, one above another in
// the source, which are transposed side by side and become one line in each of their target rows.
// A *block* is some neighboring stacks, and takes at most 64 KB of scratch space. A *strip* is a
// column of blocks in the source, which becomes a run of whole rows in the target.
//
// Flips and bit orders cost nothing more, since they only change the order in which a block's rows
// are loaded and stored. Nor does splitting into planes. The source is then read as a wider page of
// one bit per dot, and each of its columns is stored in the plane that it belongs to.
//
// Here and in gather.stet and scatter.stet, `bits` is the width of a dot in the target.

part proofs/blocks

import ./dots
import ./gather { Window }
import ./job as jobs { Job, RowStep }
import ./layout { BitOrder, Depth, largest_buffer }
import ./lines { Line, blank_line, in_every_byte, line_size }
import ./offsets { offset_of, row_of }
import ./planes { Planes }
import ./scatter { Placement, field_of }

const line_bits = 8 * line_size

// A strip is two lines wide, since memory gives up two neighboring lines almost as fast as one.
const strip_words = 16

// The number of target rows that come from one strip.
pub fn strip_height(source_depth: Depth) -> Size { 64 * strip_words / source_depth.bits }

pub fn convert(
  job: Job,
  bytes: [u8],
  edit ones: [u8],
  edit twos: [u8],
  edit fours: [u8],
  edit eights: [u8],
) {
  proved require job.orientation.swaps_axes, job.fits_planes(bytes, ones, twos, fours, eights)
  claim never panics
  claim job.has_all_lines(bytes, ones, twos, fours, eights, job.target.height)

  match job.target.depth {
    :one => convert_dots<1>(job, bytes, edit ones, edit twos, edit fours, edit eights)
    :two => convert_dots<2>(job, bytes, edit ones, edit twos, edit fours, edit eights)
    :four => convert_dots<4>(job, bytes, edit ones, edit twos, edit fours, edit eights)
  }
}

// If the last strip would be half empty, it's made narrower, so that little is transposed in vain.
fn convert_dots<bits>(
  job: Job,
  bytes: [u8],
  edit ones: [u8],
  edit twos: [u8],
  edit fours: [u8],
  edit eights: [u8],
) {
  proved require job.orientation.swaps_axes, bits == job.target.depth.bits
  proved require job.fits_planes(bytes, ones, twos, fours, eights)
  claim never panics
  claim job.has_all_lines(bytes, ones, twos, fours, eights, job.target.height)

  count = job.target.height * job.plane_count()
  wide_words = (job.words_across() + strip_words / 2 - 1).round_down(strip_words)
  middle = min(count, wide_words * (64 / bits))
  rest = (middle, count)
  if middle > 0 {
    convert_strips<bits, strip_words>(
      job,
      (0, middle),
      bytes,
      edit ones,
      edit twos,
      edit fours,
      edit eights,
    )
  }

  match job.words_across() - wide_words {
    1 => convert_strips<bits, 1>(job, rest, bytes, edit ones, edit twos, edit fours, edit eights)
    2 => convert_strips<bits, 2>(job, rest, bytes, edit ones, edit twos, edit fours, edit eights)
    3..=4 =>
      convert_strips<bits, 4>(job, rest, bytes, edit ones, edit twos, edit fours, edit eights)
    5..=8 =>
      convert_strips<bits, 8>(job, rest, bytes, edit ones, edit twos, edit fours, edit eights)
    else => {}
  }

  proof strips_end(job, bytes, (ones, twos, fours, eights))
}

// Converts a range of the source columns that the job reads, counting from the leftmost.
fn convert_strips<bits, words>(
  job: Job,
  columns: (Int, Int),
  bytes: [u8],
  edit ones: [u8],
  edit twos: [u8],
  edit fours: [u8],
  edit eights: [u8],
) {
  proved require job.orientation.swaps_axes, bits == job.target.depth.bits
  proved require job.fits_planes(bytes, ones, twos, fours, eights)
  proved require 0 <= columns.0 <= columns.1 <= job.target.height * job.plane_count()
  proved require columns.0 % (64 / bits) == 0
  proved require has_all_blocks(job, bytes, (ones, twos, fours, eights), (columns.0, columns.0), 0)
  claim never panics
  claim has_all_blocks(job, bytes, (ones, twos, fours, eights), (columns.1, columns.1), 0)

  (strip_width, block_height) = (words * 64 / bits, line_bits / bits)
  corner = Corner.of<bits>(job)
  var block = [blank_line; words * 64 / bits]
  for column in columns.0..columns.1 by strip_width {
    // Every column before this strip has become its row.
    invariant has_all_blocks(job, bytes, (ones, twos, fours, eights), (column, column), 0)

    width = min(strip_width, columns.1 - column)
    proof strip_starts(job, bytes, (ones, twos, fours, eights), (column, column + width))
    for x in 0..job.target.width by block_height {
      // So have the strip's own, up to dot x.
      invariant has_all_blocks(job, bytes, (ones, twos, fours, eights), (column, column + width), x)

      (window, place) = corner.block<bits>(job, column, width, x)
      proof block_is_inside(job, bytes.size, column, x, window, place)
      gather.load_block<bits, words>(bytes, window, edit block)
      spec (loaded, before) = (block[..], (ones, twos, fours, eights))
      scatter.store_block<bits>(edit block, place, edit ones, edit twos, edit fours, edit eights)
      proof block_is_in_planes(
        job,
        bytes,
        column,
        x,
        window,
        place,
        loaded,
        before,
        (ones, twos, fours, eights),
      )
    }

    proof strip_ends(job, bytes, (ones, twos, fours, eights), (column, column + width))
  }
}

// Where a job's first block is, and what all of its blocks share.
data Corner {
  source_top: Size,
  source_step: RowStep,
  target_top: Size,
  target_step: RowStep,
  first_column: Size,
  plane_count: Size,
  borrowed: u64,
}

inline fn Corner.of<bits>(job: Job) -> Corner {
  proved require job.orientation.swaps_axes,
    bits == job.target.depth.bits,
    job.can_read(largest_buffer)
  proved require job.target.height * job.target.stride() <= largest_buffer
  claim never panics
  claim result.is_for(job)

  (plane_count, stride) = (job.plane_count(), job.target.stride())
  proof offsets.row_is_inside(stride, 0, job.target.height)
  first_column = first_source_column(job) * plane_count
  (source_top, source_step) = job.source_rows(job.first_column)
  (target_top, target_step) = if job.orientation.reverses_x {
    (job.plane_size() - stride, -stride)
  } else {
    (0, stride)
  }

  borrowed = first_dots_mask<bits>(first_column % (8 / bits), job.source.order)
  Corner { source_top, source_step, target_top, target_step, first_column, plane_count, borrowed }
}

// The block of `width` source columns from `column` on, which become their rows' dots from `x` on.
inline fn Corner.block<bits>(
  self,
  job: Job,
  column: Int,
  width: Int,
  x: Int,
) -> (Window, Placement) {
  proved require @is_for(job), job.orientation.swaps_axes, bits == job.target.depth.bits
  proved require job.can_read(largest_buffer),
    job.target.height * job.target.stride() <= largest_buffer
  proved require 0 <= column < column + width <= job.target.height * job.plane_count()
  proved require 0 <= x < job.target.width, x % (line_bits / bits) == 0, column % (64 / bits) == 0
  claim never panics
  claim is_block(job, column, x, result.0, result.1) and result.1.columns == width

  proof block_fits(job, largest_buffer, column, width, x, 1)
  prove @source_top + x * @source_step == job.source_start(job.first_column + x)
  prove @target_top + column / @plane_count * @target_step == target_start(job, column)
  per_byte = 8 / bits
  window = Window {
    start: @source_top + x * @source_step + (@first_column + column) / per_byte,
    step: @source_step,
    rows: min(line_bits / bits, job.target.width - x),
    borrowed: @borrowed,
  }

  place = Placement {
    start: @target_top + column / @plane_count * @target_step + x / per_byte,
    step: @target_step,
    size: min(line_size, @target_step.abs() - x / per_byte),
    columns: width,
    skipped: @first_column % per_byte,
    plane_shift: @plane_count.trailing_zeros(),
    source_order: job.source.order,
    target_order: job.target.order,
  }

  (window, place)
}

// The mask of the first `count` dots in every byte.
inline fn first_dots_mask<bits>(count: Int, order: BitOrder) -> u64 {
  proved require 0 <= count < 8 / bits
  claim is_first_dots_mask(result, count, bits, order)

  kept = match order {
    :msb_first => u8(0xff) >> (count * bits)
    :lsb_first => u8(0xff) <<% (count * bits)
  }

  in_every_byte(~kept)
}

// The leftmost of the source's columns that become the job's rows.
fn first_source_column(job: Job) -> Size {
  proved require job.first_row + job.target.height <= job.source.width

  if job.orientation.reverses_x {
    job.source.width - job.first_row - job.target.height
  } else {
    job.first_row
  }
}
