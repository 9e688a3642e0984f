// Why the parts or the pieces of a job make up the whole of its result.

part of sharing

// Part k of a job is a chunk of each plane.
proof fn part_fits(job: Job, height: Int, k: Int) {
  require job.target.stride() > 0, height > 0, 0 <= k < job.target.height.ceil_div(height)

  spec (stride, size) = (job.target.stride(), job.target.height * job.target.stride())

  claim k <= k * height < job.target.height <= size and 0 <= k * (height * stride) < size
  claim min(height * stride, size - k * (height * stride))
    == min(height, job.target.height - k * height) * stride

  grid.row_is_inside(height, k, job.target.height.ceil_div(height))
  grid.row_is_inside(stride, k * height, job.target.height)
}

// Whether a plane is right up to byte `end`.
spec fn has_start(job: Job, bytes: [u8], plane: Int, out: [u8], end: Int) -> Bool {
  every at in 0..min(end, out.size) { job.is_right(bytes, plane, at, out[at]) }
}

proof fn part_is_span(job: Job, part: Job, bytes: [u8], plane: Int, span: [u8]) {
  spec (first, stride) = (part.first_row - job.first_row, job.target.stride())

  require part.goal() == job.goal(), part.target.stride() == stride > 0, first >= 0
  require part.has_span(bytes, plane, 0, span)

  claim every at in 0..span.size { job.is_right(bytes, plane, first * stride + at, span[at]) } by {
    grid.move_down(stride, first, at)
  }
}

// Whether a plane is as it was, but that its rows before byte `end` have zeros from `offset` on.
spec fn is_cleared(before: [u8], after: [u8], offset: Int, stride: Int, end: Int) -> Bool {
  after.size == before.size and every at in 0..after.size {
    after[at] == if at < end and offset_of(at, stride) >= offset { 0 } else { before[at] }
  }
}

proof fn lines_are_padded(job: Job, bytes: [u8], plane: Int, before: [u8], after: [u8]) {
  spec (stride, written) = (job.target.stride(), job.target.row_size().round_up(line_size))

  require job.can_read(bytes.size), job.has_lines(bytes, plane, before, job.target.height)
  require after.size <= job.target.height * stride,
    is_cleared(before, after, written, stride, after.size)

  claim every at in 0..after.size { job.is_right(bytes, plane, at, after[at]) } by {
    grid.is_above(stride, job.target.height, at)
    if offset_of(at, stride) >= written {
      jobs.padding_is_zero(
        job,
        bytes,
        plane,
        job.first_row + row_of(at, stride),
        offset_of(at, stride),
      )
    }
  }
}

// Whether one of the planes that lie end to end in `out` is right, if there is such a plane.
spec fn has_plane(job: Job, bytes: [u8], plane: Int, out: [u8]) -> Bool {
  size = job.target.height * job.target.stride()
  every at in 0..out.size {
    not (plane * size <= at < plane * size + size)
      or job.is_right(bytes, plane, at - plane * size, out[at])
  }
}

proof fn planes_make_result(job: Job, bytes: [u8], out: [u8]) {
  require job.fits(bytes, out)
  require has_plane(job, bytes, 0, out), has_plane(job, bytes, 1, out)
  require has_plane(job, bytes, 2, out), has_plane(job, bytes, 3, out)

  claim job.is_done(bytes, out)

  (stride, size) = (job.target.stride(), job.target.height * job.target.stride())
  prove out.size <= 4 * size
  prove every at in 0..out.size {
    job.is_right_in_row(bytes, row_of(at, stride), offset_of(at, stride), out[at])
  } by {
    plane = if at < size { 0 } else if at < 2 * size { 1 } else if at < 3 * size { 2 } else { 3 }
    jobs.locate_in_plane(job, plane, at - plane * size)
  }
}
