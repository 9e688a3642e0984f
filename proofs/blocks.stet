// Why each block of blocks.stet is inside its buffers, and becomes the right lines.

part of blocks

// Where the target's row starts that the job's source column `column` goes to, in its plane.
spec fn target_start(job: Job, column: Int) -> Int {
  require job.plane_count() > 0

  row = column / job.plane_count()
  (if job.orientation.reverses_x { job.target.height - 1 - row } else { row }) * job.target.stride()
}

// A block's corners are inside the source and the target.
proof fn block_fits(job: Job, size: Int, column: Int, width: Int, x: Int, height: Int) {
  require job.can_read(size), job.orientation.swaps_axes
  require 0 <= column, 0 < width, column + width <= job.target.height * job.plane_count()
  require 0 <= x, 0 < height, x + height <= job.target.width

  spec last_source = size - job.source.row_size()
  spec last_target = (job.target.height - 1) * job.target.stride()

  claim 0 <= job.source_start(job.first_column + x) <= last_source
  claim 0 <= job.source_start(job.first_column + x + height - 1) <= last_source
  claim 0 <= target_start(job, column) <= last_target
  claim 0 <= target_start(job, column + width - 1) <= last_target
}

spec fn is_first_dots_mask(mask: u64, count: Int, bits: Int, order: BitOrder) -> Bool {
  opaque

  bits > 0 and every j in 0..64 {
    has_bit(mask, j) == (field_of(j % 8 / bits, bits, order) < count)
  }
}

// The leftmost source column that the job reads. In a split, each bit counts as a column.
spec fn left_edge(job: Job) -> Int {
  job.plane_count()
    * if job.orientation.reverses_x {
      job.source.width - job.first_row - job.target.height
    } else {
      job.first_row
    }
}

// The one of those columns that a row of a plane comes from, counting from that edge.
spec fn column_for(job: Job, plane: Int, y: Int) -> Int {
  dot = if job.orientation.reverses_x { job.target.height - 1 - y } else { y }
  dot * job.plane_count()
    + if job.source.order is :lsb_first { plane } else { job.plane_count() - 1 - plane }
}

// Whether a plane has the lines of all the columns before a strip, and the strip's up to byte
// `end`.
spec fn has_blocks(
  job: Job,
  bytes: [u8],
  plane: Int,
  out: [u8],
  strip: (Int, Int),
  end: Int,
) -> Bool {
  every at in 0..out.size {
    (column, i) =
      (column_for(job, plane, row_of(at, job.target.stride())), offset_of(at, job.target.stride()))
    if i / 64 <= (job.target.row_size() - 1) / 64
        and 0 <= column
        and (column < strip.0 or column < strip.1 and i < end) {
      job.is_right(bytes, plane, at, out[at])
    }
  }
}

// The same of every plane, with the strip done up to dot `x`.
spec fn has_all_blocks(job: Job, bytes: [u8], out: Planes, strip: (Int, Int), x: Int) -> Bool {
  opaque

  end = x / (8 / job.target.depth.bits)
  has_blocks(job, bytes, 0, out.0, strip, end)
    and has_blocks(job, bytes, 1, out.1, strip, end)
    and has_blocks(job, bytes, 2, out.2, strip, end)
    and has_blocks(job, bytes, 3, out.3, strip, end)
}

proof fn strip_starts(job: Job, bytes: [u8], out: Planes, strip: (Int, Int)) {
  require job.target.stride() > 0, has_all_blocks(job, bytes, out, (strip.0, strip.0), 0)

  claim has_all_blocks(job, bytes, out, strip, 0)
}

proof fn strip_ends(job: Job, bytes: [u8], out: Planes, strip: (Int, Int)) {
  spec bits = job.target.depth.bits
  spec x = (job.target.width - 1) / (line_bits / bits) * (line_bits / bits) + line_bits / bits

  require job.target.width > 0, job.target.stride() > 0, has_all_blocks(job, bytes, out, strip, x)

  claim has_all_blocks(job, bytes, out, (strip.1, strip.1), 0)
}

proof fn strips_end(job: Job, bytes: [u8], out: Planes) {
  spec count = job.target.height * job.plane_count()

  require job.fits_planes(bytes, out.0, out.1, out.2, out.3),
    has_all_blocks(job, bytes, out, (count, count), 0)

  claim job.has_all_lines(bytes, out.0, out.1, out.2, out.3, job.target.height)

  unfold has_all_blocks(job, bytes, out, (count, count), 0)
}

spec fn Corner.is_for(self, job: Job) -> Bool {
  opaque

  (bits, stride) = (job.target.depth.bits, job.target.stride())
  @source_top == job.source_start(job.first_column)
    and @source_step
      == (if job.orientation.reverses_y { -job.source.stride() } else { job.source.stride() })
    and @target_top
      == (if job.orientation.reverses_x { (job.target.height - 1) * stride } else { 0 })
    and @target_step == (if job.orientation.reverses_x { -stride } else { stride })
    and @first_column == left_edge(job)
    and @plane_count == job.plane_count()
    and is_first_dots_mask(@borrowed, left_edge(job) % (8 / bits), bits, job.source.order)
}

// Whether these describe the block from source column `column` on, which becomes dot `x` onward.
spec fn is_block(job: Job, column: Int, x: Int, window: Window, place: Placement) -> Bool {
  opaque

  (bits, stride) = (job.target.depth.bits, job.target.stride())
  per_byte = 8 / bits
  job.orientation.swaps_axes
    and job.plane_count() == 1 << place.plane_shift
    and 0 <= column < column + place.columns <= job.target.height * job.plane_count()
    and column % (64 / bits) == 0
    and 0 <= x < job.target.width
    and x % (line_bits / bits) == 0
    and window.start
      == job.source_start(job.first_column + x) + (left_edge(job) + column) / per_byte
    and window.step
      == (if job.orientation.reverses_y { -job.source.stride() } else { job.source.stride() })
    and window.rows == min(line_bits / bits, job.target.width - x)
    and is_first_dots_mask(window.borrowed, place.skipped, bits, job.source.order)
    and place.start == target_start(job, column) + x / per_byte
    and place.step == (if job.orientation.reverses_x { -stride } else { stride })
    and place.size == min(line_size, stride - x / per_byte)
    and place.skipped == left_edge(job) % per_byte
    and place.source_order == job.source.order
    and place.target_order == job.target.order
}

proof fn block_is_inside(
  job: Job,
  size: Int,
  column: Int,
  x: Int,
  window: Window,
  place: Placement,
) {
  require job.can_read(size), is_block(job, column, x, window, place)

  claim job.plane_count() == 1 << place.plane_shift and place.columns > 0
  claim window.rows <= line_bits / job.target.depth.bits
  claim window.fits(size) by { cases job.source.depth, job.target.depth }
  claim place.fits(job.target.height * job.target.stride()) by {
    cases job.source.depth, job.target.depth
  }

  claim place.skipped % (1 << place.plane_shift) == 0 by {
    cases job.source.depth, job.target.depth
  }

  unfold is_block(job, column, x, window, place)
  block_fits(job, size, column, place.columns, x, window.rows)
  start_is_located(job, size, column, x, window, place)

  // These two keep the search short.
  last = column + place.columns - 1
  prove last / job.plane_count()
      == column / job.plane_count() + ((place.columns - 1) >> place.plane_shift) by {
    cases job.source.depth, job.target.depth
  }

  prove place.start + ((place.columns - 1) >> place.plane_shift) * place.step
    == target_start(job, last) + x / (8 / job.target.depth.bits)
}

proof fn start_is_located(
  job: Job,
  size: Int,
  column: Int,
  x: Int,
  window: Window,
  place: Placement,
) {
  require job.can_read(size), is_block(job, column, x, window, place)

  spec (stride, dot) = (job.target.stride(), column / job.plane_count())
  spec y = if job.orientation.reverses_x { job.target.height - 1 - dot } else { dot }

  claim row_of(place.start, stride) == y
    and offset_of(place.start, stride) == x / (8 / job.target.depth.bits)

  prove 0 <= y and 0 <= x / (8 / job.target.depth.bits) < stride

  offsets.locate_row(stride, y)
}

proof fn block_is_in_planes(
  job: Job,
  bytes: [u8],
  column: Int,
  x: Int,
  window: Window,
  place: Placement,
  block: [Line],
  before: Planes,
  after: Planes,
) {
  spec (bits, strip) = (job.target.depth.bits, (column, column + place.columns))

  require job.fits_planes(bytes, after.0, after.1, after.2, after.3), after.0.size <= largest_buffer
  require is_block(job, column, x, window, place), window.is_in(block, bytes, 64 / bits)
  require place.columns <= block.size, block.size % (64 / bits) == 0
  require place.is_stored(block, bits, 0, before.0, after.0, place.columns, 0)
  require place.is_stored(block, bits, 1, before.1, after.1, place.columns, 0)
  require place.is_stored(block, bits, 2, before.2, after.2, place.columns, 0)
  require place.is_stored(block, bits, 3, before.3, after.3, place.columns, 0)
  require has_all_blocks(job, bytes, before, strip, x), x >= 0

  claim has_all_blocks(job, bytes, after, strip, x + line_bits / bits)

  block_is_added(job, bytes, column, x, window, place, block, 0, before.0, after.0)
  block_is_added(job, bytes, column, x, window, place, block, 1, before.1, after.1)
  block_is_added(job, bytes, column, x, window, place, block, 2, before.2, after.2)
  block_is_added(job, bytes, column, x, window, place, block, 3, before.3, after.3)
}

proof fn block_is_added(
  job: Job,
  bytes: [u8],
  column: Int,
  x: Int,
  window: Window,
  place: Placement,
  block: [Line],
  plane: Int,
  before: [u8],
  after: [u8],
) {
  spec bits = job.target.depth.bits
  spec (strip, left) = ((column, column + place.columns), x / (8 / bits))

  require job.can_read(bytes.size), is_block(job, column, x, window, place)
  require window.is_in(block, bytes, 64 / bits),
    place.columns <= block.size,
    block.size % (64 / bits) == 0
  require after.size == 0
    or 0 <= plane < job.plane_count() and after.size == job.target.height * job.target.stride()
  require after.size <= largest_buffer
  require place.is_stored(block, bits, plane, before, after, place.columns, 0)
  require has_blocks(job, bytes, plane, before, strip, left)

  claim has_blocks(job, bytes, plane, after, strip, left + line_size)

  prove every at in 0..after.size {
    (from, i) =
      (column_for(job, plane, row_of(at, job.target.stride())), offset_of(at, job.target.stride()))
    if strip.0 <= from < strip.1 and left <= i < left + line_size {
      job.is_right(bytes, plane, at, after[at])
    } else {
      after[at] == before[at]
    }
  } by {
    byte_is_located(job, bytes.size, column, x, window, place, plane, at)
    if place.column_at(plane, at) >= 0 {
      byte_is_right(
        job,
        bytes,
        column,
        x,
        window,
        place,
        block,
        plane,
        row_of(at, job.target.stride()),
        place.byte_at(at),
        after[at],
      )
    }
  }
}

// A block writes just the bytes that come from its columns and rows.
proof fn byte_is_located(
  job: Job,
  size: Int,
  column: Int,
  x: Int,
  window: Window,
  place: Placement,
  plane: Int,
  at: Size,
) {
  require job.can_read(size),
    is_block(job, column, x, window, place),
    0 <= plane < job.plane_count()

  spec from = column_for(job, plane, row_of(at, job.target.stride())) - column
  spec i = offset_of(at, job.target.stride()) - x / (8 / job.target.depth.bits)

  claim place.byte_at(at) == i
  claim place.column_at(plane, at)
    == if 0 <= from < place.columns and 0 <= i < line_size { from } else { -1 }

  start_is_located(job, size, column, x, window, place)
}

proof fn byte_is_right(
  job: Job,
  bytes: [u8],
  column: Int,
  x: Int,
  window: Window,
  place: Placement,
  block: [Line],
  plane: Int,
  y: Int,
  i: Int,
  byte: u8,
) {
  spec (bits, from) = (job.target.depth.bits, column_for(job, plane, y) - column)

  require job.can_read(bytes.size), is_block(job, column, x, window, place)
  require window.is_in(block, bytes, 64 / bits),
    place.columns <= block.size,
    block.size % (64 / bits) == 0
  require 0 <= plane < job.plane_count(), 0 <= from < place.columns, 0 <= i < line_size
  require place.is_byte(block, bits, from, i, byte)

  claim job.goal().is_byte(bytes, plane, job.first_row + y, x / (8 / bits) + i, byte)

  unfold is_block(job, column, x, window, place)
  prove every k in 0..8 {
    place.bit(block, bits, from, i, k)
      == job.goal().bit(bytes, plane, job.first_row + y, x / (8 / bits) + i, k)
  } by {
    row = dots.column_at(i, k, bits, place.target_order)
    bit_is_loaded(bytes, window, place, block, bits, from, i, k)
    prove dots.column_at(x / (8 / bits) + i, k, bits, place.target_order) == x + row
      and 0 <= row < line_bits / bits

    if row < window.rows {
      jobs.source_row_fits(job, bytes.size, job.first_column + x + row)
      column_is_dot(job, column, plane, y)
      prove window.start + row * window.step
        == job.source_start(job.first_column + x + row) + (left_edge(job) + column) / (8 / bits)
    }
  }
}

// Where each bit of a block's column was in the source.
proof fn bit_is_loaded(
  bytes: [u8],
  window: Window,
  place: Placement,
  block: [Line],
  bits: Int,
  column: Int,
  i: Int,
  k: Int,
) {
  require bits is 1 | 2 | 4, 0 <= column < block.size, block.size % (64 / bits) == 0
  require 0 <= i < line_size, 0 <= k < 8, place.skipped < 8 / bits
  require window.is_in(block, bytes, 64 / bits),
    is_first_dots_mask(window.borrowed, place.skipped, bits, place.source_order)

  spec (row, dot) = (dots.column_at(i, k, bits, place.target_order), column + place.skipped)
  spec at = window.start + row * window.step + dot / (8 / bits)

  claim if row >= window.rows { not place.bit(block, bits, column, i, k) }
  claim if row < window.rows and 0 <= at < bytes.size {
    place.bit(block, bits, column, i, k)
      == has_bit(bytes[at], dots.shift_of(dot, bits, place.source_order) + k % bits)
  }

  (per_byte, per_word) = (8 / bits, 64 / bits)
  y = column - column % per_word + i % 8 * per_byte + field_of(k / bits, bits, place.target_order)
  j = column % per_word / per_byte * 8
    + field_of(dot % per_byte, bits, place.source_order) * bits
    + k % bits
  prove 0 <= y < block.size and 0 <= j < 64
  prove place.bit(block, bits, column, i, k) == has_bit(block[y][i / 8], j)

  prove i / 8 * per_word + y % per_word == row and y / per_word == column / per_word

  prove has_bit(window.borrowed, j) == (dot % per_byte < place.skipped) by {
    prove field_of(j % 8 / bits, bits, place.source_order) == dot % per_byte
  }

  prove 8 * (column / per_word) + j / 8 + (if has_bit(window.borrowed, j) { 1 } else { 0 })
    == dot / per_byte

  prove j % 8 == dots.shift_of(dot, bits, place.source_order) + k % bits
}

// A column of a block is the right bits of the right dot in each source row.
proof fn column_is_dot(job: Job, column: Int, plane: Int, y: Int) {
  spec (bits, source_bits) = (job.target.depth.bits, job.source.depth.bits)

  require job.target.depth == job.source.depth or job.target.depth is :one
  require job.first_row + job.target.height <= job.source.width, 0 <= plane < job.plane_count()
  require 0 <= column <= column_for(job, plane, y) < job.target.height * job.plane_count(),
    column % (64 / bits) == 0

  spec dot = column_for(job, plane, y) - column + left_edge(job) % (8 / bits)
  spec x = if job.orientation.reverses_x {
    job.source.width - 1 - (job.first_row + y)
  } else {
    job.first_row + y
  }

  claim (left_edge(job) + column) / (8 / bits) + dot / (8 / bits) == x * source_bits / 8
    and 0 <= x * source_bits / 8 < job.source.row_size()
    and dots.shift_of(dot, bits, job.source.order)
      == dots.shift_of(x, source_bits, job.source.order) + plane
}
