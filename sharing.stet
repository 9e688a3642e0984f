// Shares a job among the cores, by giving each some of the target's rows.
import parallel
import ./blocks
import ./job { Job }
import ./lines { line_size }
import ./rows

// Handing work to another core takes about as long as converting this many bytes.
const least_part_size = 8192
const most_parts = 64

pub fn convert(job: Job, bytes: [u8], edit out: [u8]) {
  require job.fits(bytes.size, out.size)

  convert_in_parts(job, part_height(job), bytes, edit out)
}

fn part_height(job: Job) -> Size {
  least = least_part_size.ceil_div(job.plane_count() * job.target.row_size())
  height = max(least, job.target.height.ceil_div(most_parts))
  if job.orientation.swaps_axes {
    height.round_up(blocks.strip_height(job.source.depth))
  } else {
    height
  }
}

// A parallel loop has to name each plane that it edits, so there's one for each number of planes.
fn convert_in_parts(job: Job, height: Size, bytes: [u8], edit out: [u8]) {
  if job.target.height <= height { return convert_here(job, bytes, edit out) }
  (count, size) = (job.target.height.ceil_div(height), height * job.target.stride())
  with_planes(edit out, job.plane_size(), (edit ones, edit twos, edit fours, edit eights) => {
    match job.plane_count() {
      2 => parallel.each_index(count, k => {
        edit a = ones.chunk_up_to(k, size)
        edit b = twos.chunk_up_to(k, size)
        var c = List<u8>(), d = List<u8>()
        convert_planes(job.rows(k * height, height), bytes, edit a, edit b, edit c, edit d)
      })
      4 => parallel.each_index(count, k => {
        edit a = ones.chunk_up_to(k, size)
        edit b = twos.chunk_up_to(k, size)
        edit c = fours.chunk_up_to(k, size)
        edit d = eights.chunk_up_to(k, size)
        convert_planes(job.rows(k * height, height), bytes, edit a, edit b, edit c, edit d)
      })
      else => parallel.each_index(count, k => {
        convert_here(job.rows(k * height, height), bytes, edit ones.chunk_up_to(k, size))
      })
    }
  })
}

// Does a job on this core.
fn convert_here(job: Job, bytes: [u8], edit out: [u8]) {
  with_planes(edit out, job.plane_size(), (edit ones, edit twos, edit fours, edit eights) => {
    convert_planes(job, bytes, edit ones, edit twos, edit fours, edit eights)
  })
}

fn convert_planes(
  job: Job,
  bytes: [u8],
  edit ones: [u8],
  edit twos: [u8],
  edit fours: [u8],
  edit eights: [u8],
) {
  claim never allocates

  if job.orientation.swaps_axes {
    blocks.convert(job, bytes, edit ones, edit twos, edit fours, edit eights)
  } else {
    rows.convert(job, bytes, edit ones, edit twos, edit fours, edit eights)
  }

  // Those write each row in whole lines, which leaves any padding that's beyond its last one.
  (written, stride) = (job.target.row_size().round_up(line_size), job.target.stride())
  if written < stride {
    clear_from(written, stride, edit ones)
    clear_from(written, stride, edit twos)
    clear_from(written, stride, edit fours)
    clear_from(written, stride, edit eights)
  }
}

fn clear_from(offset: Size, stride: Size, edit plane: [u8]) {
  for start in 0..plane.size by stride { plane[start + offset..start + stride].fill(0) }
}

// Calls `write` with the four planes of `out`. Those that it doesn't have are empty.
inline fn with_planes(
  edit out: [u8],
  plane_size: Size,
  write: fn(edit [u8], edit [u8], edit [u8], edit [u8]),
) {
  out.edit_split(min(2 * plane_size, out.size), (edit low, edit high) => {
    middle = high.size / 2
    write(edit low[..plane_size], edit low[plane_size..], edit high[..middle], edit high[middle..])
  })
}
