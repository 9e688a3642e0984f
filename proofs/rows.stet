// Why each line that rows.stet stores is right.

part of rows

// Where bit `k` of a byte goes if the order of its fields is reversed.
spec fn reversed(k: Int, size: Int) -> Int {
  match size {
    1 => 7 - k
    2 => 6 - k + 2 * (k % 2)
    4 => (k + 4) % 8
    else => k
  }
}

spec fn bit_at(bytes: [u8], place: (Int, Int)) -> Bool {
  0 <= place.0 < bytes.size and has_bit(bytes[place.0], place.1)
}

// Where a bit of a step is read from, before its bytes are reordered and split.
spec fn Recipe.loaded_from(self, n: Int, i: Int, k: Int) -> (Int, Int) {
  if @is_mirrored {
    @slide.origin(n * line_size - i, k)
  } else if @is_slid {
    @slide.origin(i + 1, k)
  } else {
    (i, k)
  }
}

spec fn Recipe.reordered(self, n: Int, k: Int) -> Int {
  reversed(k, if n > 1 and @field_size < 8 { n } else { @field_size })
}

// The byte and the bit of a step's source that become bit `k` of byte `i` in a plane's line.
spec fn Recipe.origin(self, n: Int, plane: Int, i: Int, k: Int) -> (Int, Int) {
  opaque

  (byte, bit) = planes.origin(n, @order, plane, i, k)
  @loaded_from(n, byte, @reordered(n, bit))
}

proof fn rotation_moves_bits(word: u64, count: Int) {
  require 0 <= count <= 64

  claim every j in 0..64 {
    has_bit(word.rotate_left(count), j) == has_bit(word, (j + 64 - count) % 64)
  }
}

proof fn swap_moves_bytes(word: u64) {
  claim every i in 0..8 { byte_of(word.swap_bytes(), i) == byte_of(word, 7 - i) }
}

// Whether a row is as it was, but for the first `size` bytes of a line, which are now at `at`.
spec fn is_stored(line: Line, at: Int, size: Int, before: [u8], after: [u8]) -> Bool {
  size <= line_size and after.size == before.size and every i in 0..after.size {
    after[i] == if at <= i < at + size { line_byte(line, i - at) } else { before[i] }
  }
}

// Whether row `y` of a plane is right up to byte `end`.
spec fn has_row_start(job: Job, bytes: [u8], plane: Int, y: Int, end: Int, row: [u8]) -> Bool {
  every i in 0..min(end, row.size) {
    job.goal().is_byte(bytes, plane, job.first_row + y, i, row[i])
  }
}

spec fn has_row_starts(
  job: Job,
  bytes: [u8],
  y: Int,
  end: Int,
  a: [u8],
  b: [u8],
  c: [u8],
  d: [u8],
) -> Bool {
  has_row_start(job, bytes, 0, y, end, a)
    and has_row_start(job, bytes, 1, y, end, b)
    and has_row_start(job, bytes, 2, y, end, c)
    and has_row_start(job, bytes, 3, y, end, d)
}

proof fn row_is_added(job: Job, bytes: [u8], plane: Int, y: Int, before: [u8], after: [u8]) {
  spec (stride, span) =
    (job.target.stride(), (job.target.row_size() - 1) / line_size * line_size + line_size)

  require stride > 0, y >= 0, after.size == before.size, job.has_lines(bytes, plane, before, y)
  require every at in 0..min(y * stride, after.size) { after[at] == before[at] }
  require after.size == 0
    or 0 <= y * stride <= after.size - stride
      and has_row_start(job, bytes, plane, y, span, after[y * stride..][..stride])

  claim job.has_lines(bytes, plane, after, y + 1)
}

spec fn Recipe.is_for(self, job: Job) -> Bool {
  count = slide_count(job)
  @is_mirrored == job.orientation.reverses_x
    and @is_slid == needs_slide(job)
    and @slide.is_valid()
    and @slide.distance() == (if job.source.order is :msb_first { count } else { -count })
    and @field_size == reversed_field_size(job)
    and @order == job.target.order
}

// Where a step starts to read in its row.
spec fn first_byte(job: Job, step: Int) -> Int {
  size = job.plane_count() * line_size
  (start, end) = source_bits(job)
  if job.orientation.reverses_x {
    (end + 7) / 8 - (step + 1) * size - 1
  } else {
    start / 8 + step * size
  }
}

// Whether `source` has what a step needs of the page, and `lines` are what convert_step makes of
// it.
spec fn is_step(
  job: Job,
  bytes: [u8],
  recipe: Recipe,
  y: Int,
  step: Int,
  source: [u8],
  lines: [Line; 4],
) -> Bool {
  (n, at) = (job.plane_count(), job.source_start(job.first_row + y) + first_byte(job, step))
  job.can_read(bytes.size)
    and not job.orientation.swaps_axes
    and recipe.is_for(job)
    and 0 <= y < job.target.height
    and 0 <= step
    and n <= 4
    and source.size > n * line_size
    and (every i in 0..n * line_size + 1 {
      not (0 <= at + i < bytes.size) or source[i] == bytes[at + i]
    })
    and every plane in 0..n {
      every i in 0..line_size {
        every k in 0..8 {
          line_bit(lines[plane], i, k) == bit_at(source, recipe.origin(n, plane, i, k))
        }
      }
    }
}

spec fn is_in_picture(target: Layout, i: Int, k: Int) -> Bool {
  dots.column_at(i, k, target.depth.bits, target.order) < target.width
}

// Whether these are the lines that a step should store.
spec fn are_right(job: Job, bytes: [u8], y: Int, step: Int, lines: [Line; 4]) -> Bool {
  every plane in 0..job.plane_count() {
    every i in 0..line_size {
      job.goal()
        .is_byte(bytes, plane, job.first_row + y, step * line_size + i, line_byte(lines[plane], i))
    }
  }
}

proof fn inner_step_is_right(
  job: Job,
  bytes: [u8],
  recipe: Recipe,
  y: Int,
  step: Int,
  source: [u8],
  lines: [Line; 4],
) {
  require is_step(job, bytes, recipe, y, step, source, lines),
    (step + 1) * line_size < job.target.row_size()

  claim are_right(job, bytes, y, step, lines)

  prove every plane in 0..job.plane_count() {
    every i in 0..line_size {
      every k in 0..8 {
        line_bit(lines[plane], i, k)
          == job.goal().bit(bytes, plane, job.first_row + y, step * line_size + i, k)
      }
    }
  } by {
    bit_is_right(job, bytes, recipe, y, step, source, lines, plane, i, k)
  }

  bits_make_lines(job, bytes, y, step, lines)
}

// The mask leaves just the dots, so nothing that was read beyond them is kept.
proof fn last_step_is_right(
  job: Job,
  bytes: [u8],
  recipe: Recipe,
  y: Int,
  step: Int,
  source: [u8],
  unmasked: [Line; 4],
  lines: [Line; 4],
) {
  require is_step(job, bytes, recipe, y, step, source, unmasked)
  require every plane in 0..job.plane_count() {
    every i in 0..line_size {
      every k in 0..8 {
        line_bit(lines[plane], i, k)
          == (line_bit(unmasked[plane], i, k)
            and is_in_picture(job.target, step * line_size + i, k))
      }
    }
  }

  claim are_right(job, bytes, y, step, lines)

  prove every plane in 0..job.plane_count() {
    every i in 0..line_size {
      every k in 0..8 {
        line_bit(lines[plane], i, k)
          == job.goal().bit(bytes, plane, job.first_row + y, step * line_size + i, k)
      }
    }
  } by {
    bit_is_right(job, bytes, recipe, y, step, source, unmasked, plane, i, k)
  }

  bits_make_lines(job, bytes, y, step, lines)
}

proof fn bits_make_lines(job: Job, bytes: [u8], y: Int, step: Int, lines: [Line; 4]) {
  require job.plane_count() <= 4
  require every plane in 0..job.plane_count() {
    every i in 0..line_size {
      every k in 0..8 {
        line_bit(lines[plane], i, k)
          == job.goal().bit(bytes, plane, job.first_row + y, step * line_size + i, k)
      }
    }
  }

  claim every plane in 0..job.plane_count() {
    every i in 0..line_size {
      job.goal()
        .is_byte(bytes, plane, job.first_row + y, step * line_size + i, line_byte(lines[plane], i))
    }
  }
}

proof fn bit_is_right(
  job: Job,
  bytes: [u8],
  recipe: Recipe,
  y: Int,
  step: Int,
  source: [u8],
  lines: [Line; 4],
  plane: Int,
  i: Int,
  k: Int,
) {
  require is_step(job, bytes, recipe, y, step, source, lines)
  require 0 <= plane < job.plane_count(), 0 <= i < line_size, 0 <= k < 8

  claim job.goal().bit(bytes, plane, job.first_row + y, step * line_size + i, k)
    == (line_bit(lines[plane], i, k) and is_in_picture(job.target, step * line_size + i, k))

  if is_in_picture(job.target, step * line_size + i, k) {
    jobs.source_row_fits(job, bytes.size, job.first_row + y)
    origin_is_dot(job, recipe, step, plane, i, k)
  }
}

// Each bit of a step comes from the right dot of the source's row.
proof fn origin_is_dot(job: Job, recipe: Recipe, step: Int, plane: Int, i: Int, k: Int) {
  require recipe.is_for(job), job.first_column + job.target.width <= job.source.width
  require job.target.depth == job.source.depth or job.target.depth is :one
  require 0 <= step, 0 <= plane < job.plane_count(), 0 <= i < line_size, 0 <= k < 8
  require is_in_picture(job.target, step * line_size + i, k)

  spec (bits, x) = (
    job.source.depth.bits,
    dots.column_at(step * line_size + i, k, job.target.depth.bits, job.target.order),
  )
  spec column = job.first_column + x
  spec source_x = if job.orientation.reverses_x { job.source.width - 1 - column } else { column }
  spec origin = recipe.origin(job.plane_count(), plane, i, k)

  claim 0 <= origin.0 <= job.plane_count() * line_size
    and first_byte(job, step) + origin.0 == source_x * bits / 8
    and 0 <= source_x * bits / 8 < job.source.row_size()
    and origin.1
      == dots.shift_of(source_x, bits, job.source.order) + plane + k % job.target.depth.bits
}
