// Why the parts or the pieces of a job make up the whole of its result.

part of sharing

// Whether a plane is right up to byte `end`.
spec fn has_start(job: Job, bytes: [u8], plane: Int, out: [u8], end: Int) -> Bool {
  every at in 0..min(end, out.size) { job.is_right(bytes, plane, at, out[at]) }
}

proof fn part_is_span(job: Job, part: Job, bytes: [u8], plane: Int, span: [u8]) {
  spec (first, stride) = (part.first_row - job.first_row, job.target.stride())

  require part.goal() == job.goal(), part.target.stride() == stride > 0, first >= 0
  require part.has_span(bytes, plane, 0, span)

  claim every at in 0..span.size { job.is_right(bytes, plane, first * stride + at, span[at]) } by {
    offsets.move_down(stride, first, at)
  }
}

// Whether a plane is as it was, but that its rows have zeros from `offset` on.
spec fn is_cleared(before: [u8], after: [u8], offset: Int, stride: Int) -> Bool {
  after.size == before.size and every at in 0..after.size {
    after[at] == if offset_of(at, stride) >= offset { 0 } else { before[at] }
  }
}

proof fn lines_are_padded(job: Job, bytes: [u8], plane: Int, before: [u8], after: [u8]) {
  spec (stride, written) = (job.target.stride(), job.target.row_size().round_up(line_size))

  require job.can_read(bytes.size), job.has_lines(bytes, plane, before, job.target.height)
  require after.size <= job.target.height * stride, is_cleared(before, after, written, stride)

  claim every at in 0..after.size { job.is_right(bytes, plane, at, after[at]) }
}

// Whether one of the planes that lie end to end in `out` is right, if there is such a plane.
spec fn has_plane(job: Job, bytes: [u8], plane: Int, out: [u8]) -> Bool {
  size = job.target.height * job.target.stride()
  every at in 0..out.size {
    not (plane * size <= at < plane * size + size)
      or job.is_right(bytes, plane, at - plane * size, out[at])
  }
}

proof fn planes_make_result(job: Job, bytes: [u8], out: [u8]) {
  require job.fits(bytes, out)
  require has_plane(job, bytes, 0, out), has_plane(job, bytes, 1, out)
  require has_plane(job, bytes, 2, out), has_plane(job, bytes, 3, out)

  claim job.is_done(bytes, out)

  (stride, size) = (job.target.stride(), job.target.height * job.target.stride())
  prove out.size <= 4 * size
  prove every at in 0..out.size {
    job.is_right_in_row(bytes, row_of(at, stride), offset_of(at, stride), out[at])
  } by {
    plane = if at < size { 0 } else if at < 2 * size { 1 } else if at < 3 * size { 2 } else { 3 }
    jobs.locate_in_plane(job, plane, at - plane * size)
  }
}

// Whether byte `at` of a round's pieces is right.
spec fn Round.is_right(self, job: Job, bytes: [u8], at: Int, byte: u8) -> Bool {
  opaque

  row = row_of(at, @width)
  i = @left + row_of(row, @row_count) * @width + offset_of(at, @width)
  job.is_right_in_row(bytes, offset_of(row, @row_count), i, byte)
}

spec fn Round.has_pieces(self, job: Job, bytes: [u8], pieces: [u8], end: Int) -> Bool {
  every at in 0..min(end, pieces.size) { @is_right(job, bytes, at, pieces[at]) }
}

// Whether `piece` makes `size` bytes of each of the job's rows, from byte `left` on.
spec fn is_piece(job: Job, left: Int, size: Size, piece: Job) -> Bool {
  per_byte = 8 / job.target.depth.bits
  piece.source == job.source
    and piece.orientation == job.orientation
    and piece.first_row == job.first_row
    and piece.first_column == job.first_column + left * per_byte
    and piece.target == Layout { ..job.target, width: piece.target.width, padding: :stride(size) }
    and piece.target.width == min(size * per_byte, job.target.width - left * per_byte)
}

proof fn piece_is_right(job: Job, bytes: [u8], round: Round, k: Int, piece: Job, out: [u8]) {
  spec left = round.left + k * round.width

  require k >= 0, is_piece(job, left, round.width, piece)
  require out.size == round.row_count * round.width, piece.is_done(bytes, out)

  claim every at in 0..out.size { round.is_right(job, bytes, k * out.size + at, out[at]) } by {
    (row, i) = (row_of(at, round.width), offset_of(at, round.width))
    offsets.move_down(round.width, k * round.row_count, at)
    offsets.locate_byte(round.row_count, k, row)
    (plane, y) = (row_of(row, job.target.height), job.first_row + offset_of(row, job.target.height))
    piece_has_byte(job, bytes, left, round.width, piece, plane, y, i, out[at])
  }
}

// A piece has the same dots as its place in the job.
proof fn piece_has_byte(
  job: Job,
  bytes: [u8],
  left: Int,
  width: Size,
  piece: Job,
  plane: Int,
  y: Int,
  i: Int,
  byte: u8,
) {
  require is_piece(job, left, width, piece), left >= 0, 0 <= i < width
  require piece.goal().is_byte(bytes, plane, y, i, byte)

  claim job.goal().is_byte(bytes, plane, y, left + i, byte)

  (bits, order) = (job.target.depth.bits, job.target.order)
  prove every k in 0..8 {
    piece.goal().bit(bytes, plane, y, i, k) == job.goal().bit(bytes, plane, y, left + i, k)
  } by {
    x = dots.column_at(i, k, bits, order)
    prove dots.column_at(left + i, k, bits, order) == left * (8 / bits) + x
      and 0 <= x < width * (8 / bits)
  }
}

// Where the pieces have byte `i` of a row, counting from the round's left edge.
spec fn Round.index(self, row: Int, i: Int) -> Int {
  opaque

  (row_of(i, @width) * @row_count + row) * @width + offset_of(i, @width)
}

// What byte `i` of a row is once the first `count` pieces are pasted, if it was `before`.
spec fn Round.pasted(self, pieces: [u8], count: Int, row: Int, i: Int, before: u8) -> u8 {
  if 0 <= i - @left < count * @width { pieces.get(@index(row, i - @left)) else 0 } else { before }
}

// Whether some rows of the target, from row `top` on, have the first `count` pieces.
spec fn Round.is_partly_pasted(
  self,
  pieces: [u8],
  stride: Int,
  top: Int,
  before: [u8],
  after: [u8],
  count: Int,
) -> Bool {
  after.size == before.size and every at in 0..after.size {
    after[at] == @pasted(pieces, count, top + row_of(at, stride), offset_of(at, stride), before[at])
  }
}

// What byte `at` of the target is once they all are.
spec fn Round.final_byte(self, pieces: [u8], stride: Int, at: Int, before: u8) -> u8 {
  opaque

  @pasted(pieces, @count, row_of(at, stride), offset_of(at, stride), before)
}

// Whether a span of the target, from byte `start` on, has every piece in its first `size` bytes.
spec fn Round.is_pasted(
  self,
  pieces: [u8],
  stride: Int,
  start: Int,
  before: [u8],
  after: [u8],
  size: Int,
) -> Bool {
  after.size == before.size and every at in 0..after.size {
    after[at]
      == if at < size { @final_byte(pieces, stride, start + at, before[at]) } else { before[at] }
  }
}

// Whether `paste` has copied each row of a piece, and changed nothing else.
spec fn has_pasted_rows(
  piece: [u8],
  width: Int,
  left: Int,
  stride: Int,
  before: [u8],
  after: [u8],
) -> Bool {
  after.size == before.size and every at in 0..after.size {
    i = offset_of(at, stride) - left
    after[at]
      == if 0 <= i < width { piece.get(row_of(at, stride) * width + i) else 0 } else { before[at] }
  }
}

proof fn piece_is_pasted(
  round: Round,
  pieces: [u8],
  stride: Int,
  top: Int,
  k: Int,
  original: [u8],
  before: [u8],
  after: [u8],
) {
  spec start = k * (round.row_count * round.width) + top * round.width

  require stride > 0, k >= 0, 0 <= start <= pieces.size
  require round.is_partly_pasted(pieces, stride, top, original, before, k)
  require has_pasted_rows(
    pieces[start..],
    round.width,
    round.left + k * round.width,
    stride,
    before,
    after,
  )

  claim round.is_partly_pasted(pieces, stride, top, original, after, k + 1)
}

proof fn rows_are_pasted(
  round: Round,
  pieces: [u8],
  stride: Int,
  top: Int,
  before: [u8],
  after: [u8],
) {
  require stride > 0,
    top >= 0,
    round.is_partly_pasted(pieces, stride, top, before, after, round.count)

  claim every at in 0..after.size {
    after[at] == round.final_byte(pieces, stride, top * stride + at, before[at])
  }
}

proof fn round_is_added(
  job: Job,
  bytes: [u8],
  round: Round,
  pieces: [u8],
  before: [u8],
  after: [u8],
) {
  spec stride = job.target.stride()

  require round.fits(pieces, stride), stride > 0, after.size == round.row_count * stride
  require round.has_pieces(job, bytes, pieces, pieces.size),
    job.has_columns(bytes, before, round.left)
  require round.is_pasted(pieces, stride, 0, before, after, after.size)

  claim job.has_columns(bytes, after, round.left + round.count * round.width)

  prove every at in 0..after.size {
    (row, i) = (row_of(at, stride), offset_of(at, stride))
    i >= round.left + round.count * round.width or job.is_right_in_row(bytes, row, i, after[at])
  } by {
    (row, i) = (row_of(at, stride), offset_of(at, stride) - round.left)
    if i >= 0 { pieces_have_byte(job, bytes, round, pieces, row, i) }
  }
}

proof fn pieces_have_byte(job: Job, bytes: [u8], round: Round, pieces: [u8], row: Int, i: Int) {
  require pieces.size == round.count * (round.row_count * round.width),
    round.has_pieces(job, bytes, pieces, pieces.size)
  require 0 <= row < round.row_count, 0 <= i < round.count * round.width

  claim job.is_right_in_row(bytes, row, round.left + i, pieces.get(round.index(row, i)) else 0)

  k = row_of(i, round.width)
  offsets.is_above(round.width, round.count, i)
  offsets.row_is_inside(round.row_count, k, round.count)
  offsets.row_is_inside(round.width, k * round.row_count + row, round.count * round.row_count)
  offsets.locate_byte(round.width, k * round.row_count + row, offset_of(i, round.width))
}
