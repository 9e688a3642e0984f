// Cuts a stamp into patches that stay in the cache, and shares them among the cores. stamp.stet and
// sharing.stet define the terms.

part proofs/patches

import parallel
import ./blocks
import ./job as jobs { Job }
import ./layout { PositiveSize, largest_buffer }
import ./lines { line_size }
import ./offsets { offset_of, row_of }
import ./planes { Planes }
import ./sharing { few_parts, piece_size, with_planes }
import ./stamp as stamps { Patch, Stamp }

// A patch of rows stays in the first cache. A turn's has to hold a whole block.
const small_patch_size = 16 * 1024
const large_patch_size = 64 * 1024

// Whether `out` ends in the sheet's last plane, and has every byte that the stamp covers.
pub spec fn fits(stamp: Stamp, bytes: [u8], plane_size: Int, out: [u8]) -> Bool {
  last_size = out.size - (stamp.job.plane_count() - 1) * plane_size
  stamp.can_read(bytes.size) and stamp.fits(last_size) and last_size <= plane_size
}

// Whether byte `at` of a plane is as the whole stamp should leave it.
pub spec fn is_final(
  stamp: Stamp,
  bytes: [u8],
  plane: Int,
  at: Int,
  before: u8,
  after: u8,
) -> Bool {
  opaque

  (y, i) = (row_of(at, stamp.stride), offset_of(at, stamp.stride))
  if y < stamp.job.target.height and stamp.start() <= i < stamp.end() {
    stamp.is_placed(bytes, plane, y, i, before, after)
  } else {
    after == before
  }
}

// Whether every byte of every plane is.
pub spec fn is_done(stamp: Stamp, bytes: [u8], plane_size: Int, before: [u8], after: [u8]) -> Bool {
  after.size == before.size and every plane in 0..4 {
    every at in 0..after.size {
      offset = at - plane * plane_size
      if 0 <= offset < plane_size { is_final(stamp, bytes, plane, offset, before[at], after[at]) }
    }
  }
}

// The sheet's planes start `plane_size` bytes apart.
pub fn place(stamp: Stamp, bytes: [u8], plane_size: Size, edit out: [u8]) {
  proved require fits(stamp, bytes, plane_size, out)
  claim never panics
  claim is_done(stamp, bytes, plane_size, old out, out)

  with_planes(edit out, plane_size, (edit ones, edit twos, edit fours, edit eights) => {
    match sharing.division(stamp.job) {
      :whole => place_planes(stamp, bytes, edit ones, edit twos, edit fours, edit eights)
      :pieces => {
        width = sharing.piece_width(stamp.job)
        place_in_pieces(stamp, width, bytes, edit ones, edit twos, edit fours, edit eights)
      }
      :parts => {
        height = sharing.part_height(stamp.job)
        place_in_parts(stamp, height, bytes, edit ones, edit twos, edit fours, edit eights)
      }
    }
  })
}

// Places a stamp on this core.
pub fn place_here(stamp: Stamp, bytes: [u8], plane_size: Size, edit out: [u8]) {
  proved require fits(stamp, bytes, plane_size, out)
  claim never panics
  claim never allocates
  claim is_done(stamp, bytes, plane_size, old out, out)

  with_planes(edit out, plane_size, (edit ones, edit twos, edit fours, edit eights) => {
    place_planes(stamp, bytes, edit ones, edit twos, edit fours, edit eights)
  })
}

fn place_planes(
  stamp: Stamp,
  bytes: [u8],
  edit ones: [u8],
  edit twos: [u8],
  edit fours: [u8],
  edit eights: [u8],
) {
  proved require fits_planes(stamp, bytes, (ones, twos, fours, eights))
  claim never panics
  claim has_spans(stamp, bytes, 0, old (ones, twos, fours, eights), (ones, twos, fours, eights))

  if stamp.job.orientation.swaps_axes and sharing.work_size(stamp.job) > small_patch_size {
    place_patches<large_patch_size>(stamp, bytes, edit ones, edit twos, edit fours, edit eights)
  } else {
    place_patches<small_patch_size>(stamp, bytes, edit ones, edit twos, edit fours, edit eights)
  }
}

// The stride and the height of patches that take up to `size` bytes. Rows are kept as long as they
// can be, and a turn's strips as wide.
fn patch_shape(job: Job, size: Size) -> (PositiveSize, PositiveSize) {
  proved require job.can_read(largest_buffer), size > 0, size % (4 * line_size) == 0
  claim never panics
  claim result.0 % line_size == 0 and job.plane_count() * (result.1 * result.0) <= size

  room = size / job.plane_count()
  longest = job.target.row_size().round_up(line_size)
  if job.orientation.swaps_axes {
    height = min(min(job.target.height, blocks.strip_height(job.source.depth)), room / line_size)
    (min(longest, (room / height).round_down(line_size)), height)
  } else {
    stride = min(longest, room)
    (stride, room / stride)
  }
}

fn place_patches<size>(
  stamp: Stamp,
  bytes: [u8],
  edit ones: [u8],
  edit twos: [u8],
  edit fours: [u8],
  edit eights: [u8],
) {
  proved require fits_planes(stamp, bytes, (ones, twos, fours, eights))
  claim never panics
  claim has_spans(stamp, bytes, 0, old (ones, twos, fours, eights), (ones, twos, fours, eights))

  var scratch = [u8(0); size]
  (stride, most_rows) = patch_shape(stamp.job, size)
  for top in 0..stamp.job.target.height by most_rows {
    invariant Progress { top, bottom: top, end: 0 }.holds(
      stamp,
      bytes,
      old (ones, twos, fours, eights),
      (ones, twos, fours, eights),
    )

    height = min(most_rows, stamp.job.target.height - top)
    var start = stamp.start()
    while start < stamp.end() {
      invariant Progress { top, bottom: top + height, end: start }.holds(
        stamp,
        bytes,
        old (ones, twos, fours, eights),
        (ones, twos, fours, eights),
      )
      decreases stamp.end() - start

      patch = Patch { top, height, start, end: stamp.patch_end(start, stride) }
      prove patch.stride() <= stride
      convert_patch(stamp, patch, bytes, edit scratch)
      paste_planes(
        stamp,
        patch,
        proof_only(bytes),
        scratch,
        edit ones,
        edit twos,
        edit fours,
        edit eights,
      )
      start = patch.end
    }
  }
}

// Puts a patch's planes at the start of `scratch`, one after another.
fn convert_patch(stamp: Stamp, patch: Patch, bytes: [u8], edit scratch: [u8]) {
  proved require stamp.can_read(bytes.size), stamp.has(patch)
  proved require stamp.job.plane_count() * (patch.height * patch.stride()) <= scratch.size
  claim never panics
  claim never allocates
  claim has_planes(stamp, bytes, patch, scratch)

  job = stamp.job_for(patch)
  sharing.convert_here(job, bytes, edit scratch[..job.plane_count() * job.plane_size()])
  proof {
    plane_is_converted(stamp, bytes, 0, patch, job, scratch)
    plane_is_converted(stamp, bytes, 1, patch, job, scratch)
    plane_is_converted(stamp, bytes, 2, patch, job, scratch)
    plane_is_converted(stamp, bytes, 3, patch, job, scratch)
  }
}

fn paste_planes(
  stamp: Stamp,
  patch: Patch,
  bytes: ProofOnly<[u8]>,
  scratch: [u8],
  edit ones: [u8],
  edit twos: [u8],
  edit fours: [u8],
  edit eights: [u8],
) {
  proved require fits_planes(stamp, bytes, (ones, twos, fours, eights))
  proved require stamp.has(patch), has_planes(stamp, bytes, patch, scratch)
  claim never panics
  claim never allocates
  claim has_patch(stamp, bytes, patch, old (ones, twos, fours, eights), (ones, twos, fours, eights))

  (count, size) = (stamp.job.plane_count(), patch.height * patch.stride())
  stamp.paste(patch, scratch.chunk(0, size), edit ones)
  if count >= 2 { stamp.paste(patch, scratch.chunk(1, size), edit twos) }
  if count == 4 {
    stamp.paste(patch, scratch.chunk(2, size), edit fours)
    stamp.paste(patch, scratch.chunk(3, size), edit eights)
  }

  proof {
    if count > 0 {
      stamps.patch_is_placed(stamp, bytes, 0, patch, scratch[0 * size..][..size], old ones, ones)
    }

    if count > 1 {
      stamps.patch_is_placed(stamp, bytes, 1, patch, scratch[1 * size..][..size], old twos, twos)
    }

    if count > 2 {
      stamps.patch_is_placed(stamp, bytes, 2, patch, scratch[2 * size..][..size], old fours, fours)
    }

    if count > 3 {
      stamps.patch_is_placed(
        stamp,
        bytes,
        3,
        patch,
        scratch[3 * size..][..size],
        old eights,
        eights,
      )
    }
  }
}

// A parallel loop has to name each plane that it edits, so there's one for each number of planes.
fn place_in_parts(
  stamp: Stamp,
  height: PositiveSize,
  bytes: [u8],
  edit ones: [u8],
  edit twos: [u8],
  edit fours: [u8],
  edit eights: [u8],
) {
  proved require fits_planes(stamp, bytes, (ones, twos, fours, eights))
  claim never panics
  claim has_spans(stamp, bytes, 0, old (ones, twos, fours, eights), (ones, twos, fours, eights))

  if stamp.job.target.height <= height {
    return place_planes(stamp, bytes, edit ones, edit twos, edit fours, edit eights)
  }

  (count, size) = (stamp.job.target.height.ceil_div(height), height * stamp.stride)
  match stamp.job.plane_count() {
    2 => parallel.each_index(count, k => {
      invariant has_span(stamp, bytes, 0, 0, k * size, old ones, ones)
      invariant has_span(stamp, bytes, 1, 0, k * size, old twos, twos)

      edit a = ones.chunk_up_to(k, size)
      edit b = twos.chunk_up_to(k, size)
      var c = List<u8>(), d = List<u8>()
      place_part(stamp, k * height, height, bytes, edit a, edit b, edit c, edit d)
    })
    4 => parallel.each_index(count, k => {
      invariant has_span(stamp, bytes, 0, 0, k * size, old ones, ones)
      invariant has_span(stamp, bytes, 1, 0, k * size, old twos, twos)
      invariant has_span(stamp, bytes, 2, 0, k * size, old fours, fours)
      invariant has_span(stamp, bytes, 3, 0, k * size, old eights, eights)

      edit a = ones.chunk_up_to(k, size)
      edit b = twos.chunk_up_to(k, size)
      edit c = fours.chunk_up_to(k, size)
      edit d = eights.chunk_up_to(k, size)
      place_part(stamp, k * height, height, bytes, edit a, edit b, edit c, edit d)
    })
    else => parallel.each_index(count, k => {
      // The earlier parts have made the plane final up to this one.
      invariant has_span(stamp, bytes, 0, 0, k * size, old ones, ones)

      edit a = ones.chunk_up_to(k, size)
      var b = List<u8>(), c = List<u8>(), d = List<u8>()
      place_part(stamp, k * height, height, bytes, edit a, edit b, edit c, edit d)
    })
  }

  proof {
    rest_is_final(stamp, bytes, 0, count * size, old ones, ones)
    rest_is_final(stamp, bytes, 1, count * size, old twos, twos)
    rest_is_final(stamp, bytes, 2, count * size, old fours, fours)
    rest_is_final(stamp, bytes, 3, count * size, old eights, eights)
  }
}

// Places up to `count` of a stamp's rows from `first` on. Each plane starts at that row.
fn place_part(
  stamp: Stamp,
  first: Size,
  count: Size,
  bytes: [u8],
  edit ones: [u8],
  edit twos: [u8],
  edit fours: [u8],
  edit eights: [u8],
) {
  proved require stamp.can_read(bytes.size), first < stamp.job.target.height
  proved require fits_planes(
    Stamp { ..stamp, job: stamp.job.rows(first, count) },
    bytes,
    (ones, twos, fours, eights),
  )
  proved require max(max(ones.size, twos.size), max(fours.size, eights.size))
    <= count * stamp.stride
  claim never panics
  claim never allocates
  claim has_spans(
    stamp,
    bytes,
    first * stamp.stride,
    old (ones, twos, fours, eights),
    (ones, twos, fours, eights),
  )

  part = Stamp { ..stamp, job: stamp.job.rows(first, count) }
  place_planes(part, bytes, edit ones, edit twos, edit fours, edit eights)
  proof {
    part_is_span(stamp, part, count, bytes, 0, old ones, ones)
    part_is_span(stamp, part, count, bytes, 1, old twos, twos)
    part_is_span(stamp, part, count, bytes, 2, old fours, fours)
    part_is_span(stamp, part, count, bytes, 3, old eights, eights)
  }
}

// Here each piece is a patch with all of the rows. In each round, the cores convert one each, and
// this one pastes them.
fn place_in_pieces(
  stamp: Stamp,
  width: PositiveSize,
  bytes: [u8],
  edit ones: [u8],
  edit twos: [u8],
  edit fours: [u8],
  edit eights: [u8],
) {
  proved require fits_planes(stamp, bytes, (ones, twos, fours, eights))
  proved require stamp.job.plane_count() * stamp.job.target.height * width.round_up(line_size)
    <= piece_size
  claim never panics
  claim has_spans(stamp, bytes, 0, old (ones, twos, fours, eights), (ones, twos, fours, eights))

  var scratch = [u8(0); few_parts * piece_size]

  // The first byte may need a patch of its own, which isn't worth a core.
  first = piece_at(stamp, stamp.start(), 1)
  convert_patch(stamp, first, bytes, edit scratch)
  paste_planes(
    stamp,
    first,
    proof_only(bytes),
    scratch,
    edit ones,
    edit twos,
    edit fours,
    edit eights,
  )

  for start in first.end..stamp.end() by few_parts * width {
    invariant Progress { top: 0, bottom: first.height, end: start }.holds(
      stamp,
      bytes,
      old (ones, twos, fours, eights),
      (ones, twos, fours, eights),
    )

    count = min(few_parts, (stamp.end() - start).ceil_div(width))
    parallel.each_index(count, k => {
      invariant every j in 0..k {
        has_planes(
          stamp,
          bytes,
          piece_at(stamp, start + j * width, width),
          scratch[j * piece_size..][..piece_size],
        )
      }

      piece = piece_at(stamp, start + k * width, width)
      convert_patch(stamp, piece, bytes, edit scratch.chunk(k, piece_size))
    })

    for k in 0..count {
      invariant Progress { top: 0, bottom: first.height, end: start + k * width }.holds(
        stamp,
        bytes,
        old (ones, twos, fours, eights),
        (ones, twos, fours, eights),
      )

      piece = piece_at(stamp, start + k * width, width)
      paste_planes(
        stamp,
        piece,
        proof_only(bytes),
        scratch.chunk(k, piece_size),
        edit ones,
        edit twos,
        edit fours,
        edit eights,
      )
    }
  }
}

fn piece_at(stamp: Stamp, start: Size, width: PositiveSize) -> Patch {
  proved require stamp.can_read(largest_buffer), stamp.start() <= start < stamp.end()
  claim stamp.has(result) and result.stride() <= width.round_up(line_size)

  Patch { top: 0, height: stamp.job.target.height, start, end: stamp.patch_end(start, width) }
}
