// Why a stamp's patches and parts make up the whole of it, and touch nothing else.

part of patches

spec fn fits_planes(stamp: Stamp, bytes: [u8], out: Planes) -> Bool {
  count = stamp.job.plane_count()
  stamp.can_read(bytes.size)
    and stamp.fits(out.0.size)
    and (if count >= 2 { stamp.fits(out.1.size) } else { out.1.size == 0 })
    and (if count == 4 { stamp.fits(out.2.size) } else { out.2.size == 0 })
    and (if count == 4 { stamp.fits(out.3.size) } else { out.3.size == 0 })
}

// Whether `scratch` has one of a patch's planes, if there is such a plane.
spec fn has_plane(stamp: Stamp, bytes: [u8], plane: Int, patch: Patch, scratch: [u8]) -> Bool {
  size = patch.height * patch.stride()
  plane >= stamp.job.plane_count()
    or 0 <= plane * size <= plane * size + size <= scratch.size
      and stamp.is_converted(bytes, plane, patch, scratch[plane * size..][..size])
}

spec fn has_planes(stamp: Stamp, bytes: [u8], patch: Patch, scratch: [u8]) -> Bool {
  opaque

  has_plane(stamp, bytes, 0, patch, scratch)
    and has_plane(stamp, bytes, 1, patch, scratch)
    and has_plane(stamp, bytes, 2, patch, scratch)
    and has_plane(stamp, bytes, 3, patch, scratch)
}

proof fn plane_is_converted(
  stamp: Stamp,
  bytes: [u8],
  plane: Int,
  patch: Patch,
  job: Job,
  scratch: [u8],
) {
  spec size = patch.height * patch.stride()

  require job.goal() == stamp.goal_for(patch), job.first_row == stamp.job.first_row + patch.top
  require job.target.height == patch.height, job.target.stride() == patch.stride(), 0 <= plane
  require 0 <= job.plane_count() * size <= scratch.size,
    job.is_done(bytes, scratch[..job.plane_count() * size])

  claim has_plane(stamp, bytes, plane, patch, scratch)

  if plane < job.plane_count() {
    prove every at in 0..size {
      y = job.first_row + row_of(at, patch.stride())
      job.goal().is_byte(bytes, plane, y, offset_of(at, patch.stride()), scratch[plane * size + at])
    } by {
      jobs.locate_in_plane(job, plane, at)
    }
  }
}

// The rows above `top` are done, and so are those above `bottom`, up to byte `end`.
spec data Progress { top: Int, bottom: Int, end: Int }

spec fn Progress.holds_in(
  self,
  stamp: Stamp,
  bytes: [u8],
  plane: Int,
  before: [u8],
  after: [u8],
) -> Bool {
  after.size == before.size and every at in 0..after.size {
    (y, i) = (row_of(at, stamp.stride), offset_of(at, stamp.stride))
    if stamp.start() <= i < stamp.end() and (y < @top or y < @bottom and i < @end) {
      stamp.is_placed(bytes, plane, y, i, before[at], after[at])
    } else {
      after[at] == before[at]
    }
  }
}

spec fn Progress.holds(self, stamp: Stamp, bytes: [u8], before: Planes, after: Planes) -> Bool {
  @holds_in(stamp, bytes, 0, before.0, after.0)
    and @holds_in(stamp, bytes, 1, before.1, after.1)
    and @holds_in(stamp, bytes, 2, before.2, after.2)
    and @holds_in(stamp, bytes, 3, before.3, after.3)
}

spec fn has_patch(stamp: Stamp, bytes: [u8], patch: Patch, before: Planes, after: Planes) -> Bool {
  stamp.has_placed(bytes, 0, patch, before.0, after.0)
    and stamp.has_placed(bytes, 1, patch, before.1, after.1)
    and stamp.has_placed(bytes, 2, patch, before.2, after.2)
    and stamp.has_placed(bytes, 3, patch, before.3, after.3)
}

// Whether a span of a plane, from byte `start` on, is final in its first `size` bytes, and is
// otherwise as it was.
spec fn has_span(
  stamp: Stamp,
  bytes: [u8],
  plane: Int,
  start: Int,
  size: Int,
  before: [u8],
  after: [u8],
) -> Bool {
  after.size == before.size and every at in 0..after.size {
    if at < size {
      is_final(stamp, bytes, plane, start + at, before[at], after[at])
    } else {
      after[at] == before[at]
    }
  }
}

// Whether such a span of each plane is final all through.
spec fn has_spans(stamp: Stamp, bytes: [u8], start: Int, before: Planes, after: Planes) -> Bool {
  has_span(stamp, bytes, 0, start, after.0.size, before.0, after.0)
    and has_span(stamp, bytes, 1, start, after.1.size, before.1, after.1)
    and has_span(stamp, bytes, 2, start, after.2.size, before.2, after.2)
    and has_span(stamp, bytes, 3, start, after.3.size, before.3, after.3)
}

proof fn part_is_span(
  stamp: Stamp,
  part: Stamp,
  count: Int,
  bytes: [u8],
  plane: Int,
  before: [u8],
  after: [u8],
) {
  spec (first, stride) = (part.job.first_row - stamp.job.first_row, stamp.stride)

  require part.job.goal() == stamp.job.goal(), part.left == stamp.left, part.stride == stride
  require first >= 0, part.job.target.height == min(count, stamp.job.target.height - first)
  require after.size <= count * stride, has_span(part, bytes, plane, 0, after.size, before, after)

  claim every at in 0..after.size {
    is_final(stamp, bytes, plane, first * stride + at, before[at], after[at])
  } by {
    offsets.move_down(stride, first, at)
  }
}

// What's below a stamp is final as it is.
proof fn rest_is_final(
  stamp: Stamp,
  bytes: [u8],
  plane: Int,
  size: Int,
  before: [u8],
  after: [u8],
) {
  require size >= stamp.job.target.height * stamp.stride,
    has_span(stamp, bytes, plane, 0, size, before, after)

  claim every at in 0..after.size { is_final(stamp, bytes, plane, at, before[at], after[at]) }
}
