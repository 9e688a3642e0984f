// Cuts a stamp into patches that stay in the cache. stamp.stet defines the terms.
import ./blocks
import ./job { Job }
import ./layout { PositiveSize }
import ./lines { line_size }
import ./sharing
import ./stamp { Patch, Stamp }

// A patch of rows stays in the first cache. A turn's has to hold a whole block.
const small_patch_size = 16 * 1024
const large_patch_size = 64 * 1024

// Places a stamp on this core. The sheet's planes start `plane_size` bytes apart.
pub fn place_here(stamp: Stamp, bytes: [u8], plane_size: Size, edit out: [u8]) {
  sharing.with_planes(edit out, plane_size, (edit ones, edit twos, edit fours, edit eights) => {
    place_planes(stamp, bytes, edit ones, edit twos, edit fours, edit eights)
  })
}

fn place_planes(
  stamp: Stamp,
  bytes: [u8],
  edit ones: [u8],
  edit twos: [u8],
  edit fours: [u8],
  edit eights: [u8],
) {
  if stamp.job.orientation.swaps_axes and sharing.work_size(stamp.job) > small_patch_size {
    place_patches<large_patch_size>(stamp, bytes, edit ones, edit twos, edit fours, edit eights)
  } else {
    place_patches<small_patch_size>(stamp, bytes, edit ones, edit twos, edit fours, edit eights)
  }
}

// The stride and the height of patches that take up to `size` bytes. Rows are kept as long as they
// can be, and a turn's strips as wide.
fn patch_shape(job: Job, size: Size) -> (PositiveSize, PositiveSize) {
  room = size / job.plane_count()
  longest = job.target.row_size().round_up(line_size)
  if job.orientation.swaps_axes {
    height = min(min(job.target.height, blocks.strip_height(job.source.depth)), room / line_size)
    (min(longest, (room / height).round_down(line_size)), height)
  } else {
    stride = min(longest, room)
    (stride, room / stride)
  }
}

fn place_patches<size>(
  stamp: Stamp,
  bytes: [u8],
  edit ones: [u8],
  edit twos: [u8],
  edit fours: [u8],
  edit eights: [u8],
) {
  var scratch = [u8(0); size]
  (stride, most_rows) = patch_shape(stamp.job, size)
  for top in 0..stamp.job.target.height by most_rows {
    height = min(most_rows, stamp.job.target.height - top)
    var start = stamp.start()
    while start < stamp.end() {
      patch = Patch { top, height, start, end: stamp.patch_end(start, stride) }
      edit dots = scratch[..stamp.job.plane_count() * (height * patch.stride())]
      sharing.convert_here(stamp.job_for(patch), bytes, edit dots)
      paste_planes(stamp, patch, dots, edit ones, edit twos, edit fours, edit eights)
      start = patch.end
    }
  }
}

fn paste_planes(
  stamp: Stamp,
  patch: Patch,
  dots: [u8],
  edit ones: [u8],
  edit twos: [u8],
  edit fours: [u8],
  edit eights: [u8],
) {
  (count, size) = (stamp.job.plane_count(), patch.height * patch.stride())
  stamp.paste(patch, dots.chunk(0, size), edit ones)
  if count >= 2 { stamp.paste(patch, dots.chunk(1, size), edit twos) }
  if count == 4 {
    stamp.paste(patch, dots.chunk(2, size), edit fours)
    stamp.paste(patch, dots.chunk(3, size), edit eights)
  }
}
