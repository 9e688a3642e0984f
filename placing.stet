// Cuts a stamp into patches that stay in the cache, and shares them among the cores. stamp.stet and
// sharing.stet define the terms.
import parallel
import ./blocks
import ./job { Job }
import ./layout { PositiveSize }
import ./lines { line_size }
import ./sharing { few_parts, piece_size, with_planes }
import ./stamp { Patch, Stamp }

// A patch of rows stays in the first cache. A turn's has to hold a whole block.
const small_patch_size = 16 * 1024
const large_patch_size = 64 * 1024

// The sheet's planes start `plane_size` bytes apart.
pub fn place(stamp: Stamp, bytes: [u8], plane_size: Size, edit out: [u8]) {
  with_planes(edit out, plane_size, (edit ones, edit twos, edit fours, edit eights) => {
    match sharing.division(stamp.job) {
      :whole => place_planes(stamp, bytes, edit ones, edit twos, edit fours, edit eights)
      :pieces => {
        width = sharing.piece_width(stamp.job)
        place_in_pieces(stamp, width, bytes, edit ones, edit twos, edit fours, edit eights)
      }
      :parts => {
        height = sharing.part_height(stamp.job)
        place_in_parts(stamp, height, bytes, edit ones, edit twos, edit fours, edit eights)
      }
    }
  })
}

// Places a stamp on this core.
pub fn place_here(stamp: Stamp, bytes: [u8], plane_size: Size, edit out: [u8]) {
  with_planes(edit out, plane_size, (edit ones, edit twos, edit fours, edit eights) => {
    place_planes(stamp, bytes, edit ones, edit twos, edit fours, edit eights)
  })
}

fn place_planes(
  stamp: Stamp,
  bytes: [u8],
  edit ones: [u8],
  edit twos: [u8],
  edit fours: [u8],
  edit eights: [u8],
) {
  if stamp.job.orientation.swaps_axes and sharing.work_size(stamp.job) > small_patch_size {
    place_patches<large_patch_size>(stamp, bytes, edit ones, edit twos, edit fours, edit eights)
  } else {
    place_patches<small_patch_size>(stamp, bytes, edit ones, edit twos, edit fours, edit eights)
  }
}

// The stride and the height of patches that take up to `size` bytes. Rows are kept as long as they
// can be, and a turn's strips as wide.
fn patch_shape(job: Job, size: Size) -> (PositiveSize, PositiveSize) {
  room = size / job.plane_count()
  longest = job.target.row_size().round_up(line_size)
  if job.orientation.swaps_axes {
    height = min(min(job.target.height, blocks.strip_height(job.source.depth)), room / line_size)
    (min(longest, (room / height).round_down(line_size)), height)
  } else {
    stride = min(longest, room)
    (stride, room / stride)
  }
}

fn place_patches<size>(
  stamp: Stamp,
  bytes: [u8],
  edit ones: [u8],
  edit twos: [u8],
  edit fours: [u8],
  edit eights: [u8],
) {
  var scratch = [u8(0); size]
  (stride, most_rows) = patch_shape(stamp.job, size)
  for top in 0..stamp.job.target.height by most_rows {
    height = min(most_rows, stamp.job.target.height - top)
    var start = stamp.start()
    while start < stamp.end() {
      patch = Patch { top, height, start, end: stamp.patch_end(start, stride) }
      convert_patch(stamp, patch, bytes, edit scratch)
      paste_planes(stamp, patch, scratch, edit ones, edit twos, edit fours, edit eights)
      start = patch.end
    }
  }
}

// Puts a patch's planes at the start of `scratch`, one after another.
fn convert_patch(stamp: Stamp, patch: Patch, bytes: [u8], edit scratch: [u8]) {
  job = stamp.job_for(patch)
  sharing.convert_here(job, bytes, edit scratch[..job.plane_count() * job.plane_size()])
}

fn paste_planes(
  stamp: Stamp,
  patch: Patch,
  scratch: [u8],
  edit ones: [u8],
  edit twos: [u8],
  edit fours: [u8],
  edit eights: [u8],
) {
  (count, size) = (stamp.job.plane_count(), patch.height * patch.stride())
  stamp.paste(patch, scratch.chunk(0, size), edit ones)
  if count >= 2 { stamp.paste(patch, scratch.chunk(1, size), edit twos) }
  if count == 4 {
    stamp.paste(patch, scratch.chunk(2, size), edit fours)
    stamp.paste(patch, scratch.chunk(3, size), edit eights)
  }
}

// A parallel loop has to name each plane that it edits, so there's one for each number of planes.
fn place_in_parts(
  stamp: Stamp,
  height: PositiveSize,
  bytes: [u8],
  edit ones: [u8],
  edit twos: [u8],
  edit fours: [u8],
  edit eights: [u8],
) {
  if stamp.job.target.height <= height {
    return place_planes(stamp, bytes, edit ones, edit twos, edit fours, edit eights)
  }

  (count, size) = (stamp.job.target.height.ceil_div(height), height * stamp.stride)
  match stamp.job.plane_count() {
    2 => parallel.each_index(count, k => {
      edit a = ones.chunk_up_to(k, size)
      edit b = twos.chunk_up_to(k, size)
      var c = List<u8>(), d = List<u8>()
      place_part(stamp, k * height, height, bytes, edit a, edit b, edit c, edit d)
    })
    4 => parallel.each_index(count, k => {
      edit a = ones.chunk_up_to(k, size)
      edit b = twos.chunk_up_to(k, size)
      edit c = fours.chunk_up_to(k, size)
      edit d = eights.chunk_up_to(k, size)
      place_part(stamp, k * height, height, bytes, edit a, edit b, edit c, edit d)
    })
    else => parallel.each_index(count, k => {
      edit a = ones.chunk_up_to(k, size)
      var b = List<u8>(), c = List<u8>(), d = List<u8>()
      place_part(stamp, k * height, height, bytes, edit a, edit b, edit c, edit d)
    })
  }
}

// Places up to `count` of a stamp's rows from `first` on. Each plane starts at that row.
fn place_part(
  stamp: Stamp,
  first: Size,
  count: Size,
  bytes: [u8],
  edit ones: [u8],
  edit twos: [u8],
  edit fours: [u8],
  edit eights: [u8],
) {
  part = Stamp { ..stamp, job: stamp.job.rows(first, count) }
  place_planes(part, bytes, edit ones, edit twos, edit fours, edit eights)
}

// Here each piece is a patch with all of the rows. In each round, the cores convert one each, and
// this one pastes them.
fn place_in_pieces(
  stamp: Stamp,
  width: PositiveSize,
  bytes: [u8],
  edit ones: [u8],
  edit twos: [u8],
  edit fours: [u8],
  edit eights: [u8],
) {
  var scratch = [u8(0); few_parts * piece_size]

  // The first byte may need a patch of its own, which isn't worth a core.
  first = piece_at(stamp, stamp.start(), 1)
  convert_patch(stamp, first, bytes, edit scratch)
  paste_planes(stamp, first, scratch, edit ones, edit twos, edit fours, edit eights)

  for start in first.end..stamp.end() by few_parts * width {
    count = min(few_parts, (stamp.end() - start).ceil_div(width))
    parallel.each_index(count, k => {
      piece = piece_at(stamp, start + k * width, width)
      convert_patch(stamp, piece, bytes, edit scratch.chunk(k, piece_size))
    })

    for k in 0..count {
      piece = piece_at(stamp, start + k * width, width)
      paste_planes(
        stamp,
        piece,
        scratch.chunk(k, piece_size),
        edit ones,
        edit twos,
        edit fours,
        edit eights,
      )
    }
  }
}

fn piece_at(stamp: Stamp, start: Size, width: PositiveSize) -> Patch {
  Patch { top: 0, height: stamp.job.target.height, start, end: stamp.patch_end(start, width) }
}
