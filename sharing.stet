// Shares a job among the cores.
//
// Usually each core gets a *part*, which is some of the target's rows. But a few rows of a turned
// page all come from the same cache lines, so every core would have to read all of them. There each
// gets a *piece*, which is some of the target's columns, and so some of the source's rows.

part proofs/sharing

import parallel
import ./blocks
import ./dots
import ./job as jobs { Job }
import ./layout { Depth, Layout, PositiveSize, largest_buffer }
import ./lines { line_size }
import ./offsets { offset_of, row_of }
import ./orientation { Orientation }
import ./planes
import ./rows

// Calling on other cores takes microseconds, so each should get at least this many bytes.
const least_part_size = 16 * 1024

// A package can't ask how many cores there are. A job that's shared at all keeps four busy, and a
// large one has parts to spare, so that a slow core doesn't hold up the rest.
pub const few_parts = 4
const many_parts = 64

// Jobs gain little from being larger than these. A turn needs more, to give each core a strip.
const ample_row_job_size = 512 * 1024
const ample_turn_size = 32 * 1024 * 1024

// A turn that reads up to this many words of each source row is cut into pieces.
const thin_words = 8
pub const piece_size = 32 * 1024

pub fn convert(job: Job, bytes: [u8], edit out: [u8]) {
  proved require job.fits(bytes, out)
  require job.has_room(bytes.size, out.size)  // Tests call this too, and theirs aren't proved.
  claim never panics
  claim job.is_done(bytes, out)

  match division(job) {
    :whole => convert_here(job, bytes, edit out)
    :pieces => convert_in_pieces(job, piece_width(job), bytes, edit out)
    :parts => convert_in_parts(job, part_height(job), bytes, edit out)
  }
}

pub type Division = whole | pieces | parts

pub fn division(job: Job) -> Division {
  proved require job.can_read(largest_buffer)

  if work_size(job) < few_parts * least_part_size { return :whole }
  if job.orientation.swaps_axes and job.words_across() <= thin_words { :pieces } else { :parts }
}

// How many rows are worth converting at once, if each takes `row_size` bytes in all of its planes.
pub fn ample_height(source_depth: Depth, orientation: Orientation, row_size: Int) -> Size {
  require row_size > 0

  claim result * row_size <= most_kept(source_depth, orientation, row_size)

  if not orientation.swaps_axes { return ample_row_job_size / row_size }
  strip = blocks.strip_height(source_depth)
  max(strip / 2, min(few_parts * strip, ample_turn_size / row_size))
}

// The bytes that README.md lets `bands` keep. Its numbers are written out, so that they check the
// constants above.
pub spec fn most_kept(source_depth: Depth, orientation: Orientation, row_size: Int) -> Int {
  (full, eighth) = match source_depth {
    :one => (4096 * row_size, 512 * row_size)
    :two => (2048 * row_size, 256 * row_size)
    :four => (1024 * row_size, 128 * row_size)
  }

  if orientation.swaps_axes { min(full, max(32 << 20, eighth)) } else { 512 << 10 }
}

// About how many bytes a job reads. A turn reads whole words, however few rows it's asked for.
pub fn work_size(job: Job) -> Int {
  proved require job.can_read(largest_buffer)
  claim never panics
  claim never allocates

  if job.orientation.swaps_axes {
    prove job.target.width * job.words_across() <= job.source.height * job.source.row_size()
    job.target.width * 8 * job.words_across()
  } else {
    row_size = Layout { ..job.source, width: job.target.width }.row_size()
    prove job.target.height * row_size <= job.source.height * job.source.row_size()
    job.target.height * row_size
  }
}

pub fn part_height(job: Job) -> Size {
  proved require job.can_read(largest_buffer), work_size(job) >= few_parts * least_part_size
  claim never panics
  claim never allocates
  claim result > 0

  height = job.target.height
  if not job.orientation.swaps_axes {
    return height.ceil_div(min(many_parts, work_size(job) / least_part_size).round_down(few_parts))
  }

  // Whole strips are the fastest, unless there are too few of them to share evenly.
  strip = blocks.strip_height(job.source.depth)
  if height >= 2 * few_parts * strip {
    height.ceil_div(many_parts).round_up(strip)
  } else {
    max(strip / 2, height.ceil_div(few_parts).round_up(64 / job.source.depth.bits))
  }
}

fn convert_in_parts(job: Job, height: Size, bytes: [u8], edit out: [u8]) {
  proved require job.fits(bytes, out), height > 0
  claim never panics
  claim job.is_done(bytes, out)

  if job.target.height <= height { return convert_here(job, bytes, edit out) }
  with_planes(edit out, job.plane_size(), (edit ones, edit twos, edit fours, edit eights) => {
    share_parts(job, height, bytes, edit ones, edit twos, edit fours, edit eights)
  })

  proof planes_make_result(job, bytes, out)
}

// A parallel loop has to name each plane that it edits, so there's one for each number of planes.
fn share_parts(
  job: Job,
  height: Size,
  bytes: [u8],
  edit ones: [u8],
  edit twos: [u8],
  edit fours: [u8],
  edit eights: [u8],
) {
  proved require job.fits_planes(bytes, ones, twos, fours, eights), 0 < height < job.target.height
  claim never panics
  claim job.has_span(bytes, 0, 0, ones) and job.has_span(bytes, 1, 0, twos)
  claim job.has_span(bytes, 2, 0, fours) and job.has_span(bytes, 3, 0, eights)

  (count, size) = (job.target.height.ceil_div(height), height * job.target.stride())
  match job.plane_count() {
    2 => parallel.each_index(count, k => {
      // The earlier parts have made each plane right up to this one.
      invariant has_start(job, bytes, 0, ones, k * size)
      invariant has_start(job, bytes, 1, twos, k * size)

      edit a = ones.chunk_up_to(k, size)
      edit b = twos.chunk_up_to(k, size)
      var c = List<u8>(), d = List<u8>()
      convert_part(job, k * height, height, bytes, edit a, edit b, edit c, edit d)
    })
    4 => parallel.each_index(count, k => {
      edit a = ones.chunk_up_to(k, size)
      edit b = twos.chunk_up_to(k, size)
      edit c = fours.chunk_up_to(k, size)
      edit d = eights.chunk_up_to(k, size)
      convert_part(job, k * height, height, bytes, edit a, edit b, edit c, edit d)
    })
    else => parallel.each_index(count, k => {
      edit a = ones.chunk_up_to(k, size)
      var b = List<u8>(), c = List<u8>(), d = List<u8>()
      convert_part(job, k * height, height, bytes, edit a, edit b, edit c, edit d)
    })
  }
}

// Converts up to `count` of a job's rows from `first` on, into just those rows of each plane.
fn convert_part(
  job: Job,
  first: Size,
  count: Size,
  bytes: [u8],
  edit ones: [u8],
  edit twos: [u8],
  edit fours: [u8],
  edit eights: [u8],
) {
  spec start = first * job.target.stride()
  spec size = min(count, job.target.height - first) * job.target.stride()

  proved require job.can_read(bytes.size), first < job.target.height, count > 0
  proved require planes.have_size(job.plane_count(), size, ones, twos, fours, eights)
  claim never panics
  claim never allocates
  claim job.has_span(bytes, 0, start, ones) and job.has_span(bytes, 1, start, twos)
  claim job.has_span(bytes, 2, start, fours) and job.has_span(bytes, 3, start, eights)

  part = job.rows(first, count)
  convert_planes(part, bytes, edit ones, edit twos, edit fours, edit eights)
  proof {
    part_is_span(job, part, bytes, 0, ones)
    part_is_span(job, part, bytes, 1, twos)
    part_is_span(job, part, bytes, 2, fours)
    part_is_span(job, part, bytes, 3, eights)
  }
}

// The bytes in each row of a piece. That's whole lines, and about the same in every round.
pub fn piece_width(job: Job) -> PositiveSize {
  proved require job.can_read(largest_buffer), job.words_across() <= thin_words
  claim never panics
  claim never allocates
  claim job.plane_count() * job.target.height * result <= piece_size and result % line_size == 0

  row_size = job.target.row_size()
  widest = (piece_size / (job.plane_count() * job.target.height)).round_down(line_size)
  count = row_size.ceil_div(widest).round_up(few_parts)
  prove row_size.ceil_div(count) <= widest
  row_size.ceil_div(count).round_up(line_size)
}

// A parallel loop can't edit columns. So in each round, the cores convert a piece each into scratch
// space, and then each copies some rows of all the pieces to the target.
fn convert_in_pieces(job: Job, width: PositiveSize, bytes: [u8], edit out: [u8]) {
  proved require job.fits(bytes, out), job.orientation.swaps_axes
  proved require job.plane_count() * job.target.height * width <= piece_size
  claim never panics
  claim job.is_done(bytes, out)

  var scratch = [u8(0); few_parts * piece_size]
  (row_size, stride) = (job.target.row_size(), job.target.stride())
  row_count = job.plane_count() * job.target.height
  var left: Size = 0
  while left < row_size {
    invariant job.has_columns(bytes, out, left)
    decreases row_size - left

    count = min(few_parts, (row_size - left).ceil_div(width))
    proof mul_monotonic(count, few_parts, row_count * width)
    edit pieces = scratch[..count * (row_count * width)]
    round = Round { left, width, count, row_count }
    make_pieces(job, round, bytes, edit pieces)
    spec before = out
    paste_pieces(pieces, round, stride, edit out)
    proof round_is_added(job, bytes, round, pieces, before, out)
    left += count * width
  }

  if left < stride { clear_from(left, stride, edit out) }
}

// Some neighboring pieces, from byte `left` of the rows of all the planes.
data Round { left: Size, width: PositiveSize, count: Size, row_count: PositiveSize }

// Whether `pieces` holds exactly its pieces, and each of them starts before byte `end` of a row.
spec fn Round.fits(self, pieces: [u8], end: Int) -> Bool {
  @count > 0
    and pieces.size == @count * (@row_count * @width)
    and @left + (@count - 1) * @width < end
}

fn make_pieces(job: Job, round: Round, bytes: [u8], edit pieces: [u8]) {
  proved require job.can_read(bytes.size), job.orientation.swaps_axes
  proved require round.fits(pieces, job.target.row_size())
  proved require round.row_count == job.plane_count() * job.target.height
  claim never panics
  claim round.has_pieces(job, bytes, pieces, pieces.size)

  size = round.row_count * round.width
  parallel.each_index(round.count, k => {
    proof offsets.row_is_inside(size, k, round.count)
    make_piece(job, round, k, bytes, edit pieces.chunk(k, size))
  })
}

fn make_piece(job: Job, round: Round, k: Size, bytes: [u8], edit out: [u8]) {
  proved require job.can_read(bytes.size), job.orientation.swaps_axes
  proved require round.left + k * round.width < job.target.row_size()
  proved require round.row_count == job.plane_count() * job.target.height,
    out.size == round.row_count * round.width
  claim never panics
  claim never allocates
  claim every at in 0..out.size { round.is_right(job, bytes, k * out.size + at, out[at]) }

  piece = job.columns(round.left + k * round.width, round.width)
  convert_here(piece, bytes, edit out)
  proof piece_is_right(job, bytes, round, k, piece, out)
}

fn paste_pieces(pieces: [u8], round: Round, stride: PositiveSize, edit out: [u8]) {
  proved require round.fits(pieces, stride), out.size == round.row_count * stride
  claim never panics
  claim round.is_pasted(pieces, stride, 0, old out, out, out.size)

  height = round.row_count.ceil_div(few_parts)
  out.parallel_chunks(height * stride, (start, edit some_rows) => {
    invariant round.is_pasted(pieces, stride, 0, old out, out, start)

    paste_rows(pieces, round, start, stride, edit some_rows)
  })
}

// Copies each piece's share of some rows, which begin at byte `start` of the target.
fn paste_rows(pieces: [u8], round: Round, start: Size, stride: PositiveSize, edit out: [u8]) {
  proved require round.fits(pieces, stride), start % stride == 0, out.size % stride == 0
  proved require start / stride + out.size / stride <= round.row_count
  claim never panics
  claim never allocates
  claim round.is_pasted(pieces, stride, start, old out, out, out.size)

  Round { left, width, count, row_count } = round
  top = start / stride
  for k in 0..count {
    // The first k pieces are in place, and no other byte has been touched.
    invariant round.is_partly_pasted(pieces, stride, top, old out, out, k)

    proof offsets.row_is_inside(row_count * width, k, count)
    piece = pieces[k * (row_count * width) + top * width..]
    spec before = out
    paste(piece, width, left + k * width, stride, edit out)
    proof piece_is_pasted(round, pieces, stride, top, k, old out, before, out)
  }

  proof rows_are_pasted(round, pieces, stride, top, old out, out)
}

// Copies rows of `width` bytes to byte `left` of each row of `out`, as far as they fit.
fn paste(piece: [u8], width: Size, left: Size, stride: Size, edit out: [u8]) {
  proved require left < stride, out.size % stride == 0, out.size / stride * width <= piece.size
  claim never panics
  claim has_pasted_rows(piece, width, left, stride, old out, out)

  size = min(width, stride - left)
  for y in 0..out.size / stride {
    out[y * stride + left..][..size].copy_from(piece[y * width..][..size])
  }
}

// Does a job on this core.
pub fn convert_here(job: Job, bytes: [u8], edit out: [u8]) {
  proved require job.fits(bytes, out)
  claim never panics
  claim never allocates
  claim job.is_done(bytes, out)

  with_planes(edit out, job.plane_size(), (edit ones, edit twos, edit fours, edit eights) => {
    convert_planes(job, bytes, edit ones, edit twos, edit fours, edit eights)
  })

  proof planes_make_result(job, bytes, out)
}

fn convert_planes(
  job: Job,
  bytes: [u8],
  edit ones: [u8],
  edit twos: [u8],
  edit fours: [u8],
  edit eights: [u8],
) {
  proved require job.fits_planes(bytes, ones, twos, fours, eights)
  claim never panics
  claim never allocates
  claim job.has_span(bytes, 0, 0, ones) and job.has_span(bytes, 1, 0, twos)
  claim job.has_span(bytes, 2, 0, fours) and job.has_span(bytes, 3, 0, eights)

  if job.orientation.swaps_axes {
    blocks.convert(job, bytes, edit ones, edit twos, edit fours, edit eights)
  } else {
    rows.convert(job, bytes, edit ones, edit twos, edit fours, edit eights)
  }

  // Those write each row in whole lines, which leaves any padding that's beyond its last one.
  (written, stride) = (job.target.row_size().round_up(line_size), job.target.stride())
  spec before = (ones, twos, fours, eights)
  if written < stride {
    clear_from(written, stride, edit ones)
    clear_from(written, stride, edit twos)
    clear_from(written, stride, edit fours)
    clear_from(written, stride, edit eights)
  }

  proof {
    lines_are_padded(job, bytes, 0, before.0, ones)
    lines_are_padded(job, bytes, 1, before.1, twos)
    lines_are_padded(job, bytes, 2, before.2, fours)
    lines_are_padded(job, bytes, 3, before.3, eights)
  }
}

fn clear_from(offset: Size, stride: PositiveSize, edit plane: [u8]) {
  proved require offset <= stride, plane.size % stride == 0
  claim never panics
  claim never allocates
  claim is_cleared(old plane, plane, offset, stride)

  for y in 0..plane.size / stride { plane[y * stride..][offset..stride].fill(0) }
}

// Calls `write` with the four planes of `out`. Its last may be short, and those that it doesn't
// have are empty.
pub inline fn with_planes(
  edit out: [u8],
  plane_size: Size,
  write: fn(edit [u8], edit [u8], edit [u8], edit [u8]),
) {
  out.edit_split(min(2 * plane_size, out.size), (edit low, edit high) => {
    (a, b) = (min(plane_size, low.size), min(plane_size, high.size))
    write(edit low[..a], edit low[a..], edit high[..b], edit high[b..])
  })
}
