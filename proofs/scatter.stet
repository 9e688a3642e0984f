// Why each pass of scatter.stet writes the right lines, and nothing else.

part of scatter

// A pass that starts at `column` has its first line and line `last` inside the plane.
proof fn pass_fits(place: Placement, size: Int, per_byte: Int, column: Int, step: Int, last: Int) {
  require place.fits(size), per_byte is 2 | 4 | 8, per_byte == 8 or place.plane_shift == 0
  require step == (per_byte >> place.plane_shift) * place.step
  require 0 <= column, 0 <= last, column + last * per_byte < place.columns

  spec at = place.start + (column >> place.plane_shift) * place.step

  claim 0 <= at <= size - place.size and 0 <= at + last * step <= size - place.size

  (row, last_row) = (column >> place.plane_shift, (place.columns - 1) >> place.plane_shift)
  end_row = row + last * (per_byte >> place.plane_shift)
  prove row <= end_row <= last_row
}

// Whether this is line `y` of a stack once the dots within its bytes have been transposed.
spec fn has_fields(stack: [Line], bits: Int, order: BitOrder, y: Int, line: Line) -> Bool {
  opaque

  bits is 1 | 2 | 4 and 0 <= y < stack.size == 64 / bits and every k in 0..8 {
    every j in 0..64 {
      (field, row) = (j / bits % (8 / bits), y % (8 / bits))
      has_bit(line[k], j)
        == has_bit(stack[y - row + field_of(field, bits, order)][k], j + (row - field) * bits)
    }
  }
}

// Whether these are the lines that a pass makes of that stack.
spec fn has_bytes(stack: [Line], bits: Int, field: Int, lines: [Line; 8]) -> Bool {
  bits is 1 | 2 | 4 and stack.size == 64 / bits and 0 <= field < 8 / bits and every y in 0..8 {
    every k in 0..8 {
      every j in 0..64 {
        has_bit(lines[y][k], j) == has_bit(stack[j / 8 * (8 / bits) + field][k], 8 * y + j % 8)
      }
    }
  }
}

// Whether line `y` is written over byte `at`.
spec fn covers(start: Int, step: Int, size: Int, y: Int, at: Int) -> Bool {
  0 <= at - (start + y * step) < size
}

// Whether a plane is as it was, but that it has the first `size` bytes of the first `count` lines.
spec fn has_lines(
  before: [u8],
  after: [u8],
  lines: [Line; 8],
  count: Int,
  start: Int,
  step: Int,
  size: Int,
) -> Bool {
  count <= 8 and size <= line_size and after.size == before.size and every at in 0..after.size {
    (every y in 0..count {
      not covers(start, step, size, y, at)
        or after[at] == line_byte(lines[y], at - (start + y * step))
    }) and (after[at] == before[at] or any y in 0..count { covers(start, step, size, y, at) })
  }
}

// Whether each line is that of a column, from `column` on and a byte apart.
spec fn are_columns(
  place: Placement,
  block: [Line],
  bits: Int,
  column: Int,
  lines: [Line; 8],
) -> Bool {
  bits is 1 | 2 | 4 and every y in 0..8 {
    every i in 0..line_size {
      place.is_byte(block, bits, column + y * (8 / bits), i, line_byte(lines[y], i))
    }
  }
}

proof fn lines_are_columns(
  place: Placement,
  block: [Line],
  bits: Int,
  stack: [Line],
  first: Int,
  column: Int,
  lines: [Line; 8],
) {
  require bits is 1 | 2 | 4,
    0 <= first <= column < first + 8 / bits,
    first % (64 / bits) == 0,
    first + 64 / bits <= block.size
  require every y in 0..stack.size {
    has_fields(block[first..first + 64 / bits], bits, place.target_order, y, stack[y])
  }

  require has_bytes(
    stack,
    bits,
    field_of((column + place.skipped) % (8 / bits), bits, place.source_order),
    lines,
  )

  claim are_columns(place, block, bits, column, lines)

  field = field_of((column + place.skipped) % (8 / bits), bits, place.source_order)
  prove every y in 0..8 {
    every i in 0..line_size {
      every k in 0..8 {
        has_bit(line_byte(lines[y], i), k) == place.bit(block, bits, column + y * (8 / bits), i, k)
      }
    }
  } by {
    row = i % 8 * (8 / bits) + field
    prove has_bit(line_byte(lines[y], i), k) == line_bit(lines[y], i, k)
    prove line_bit(lines[y], i, k) == has_bit(stack[row][i / 8], 8 * y + k)
    bit_is_in_column(place, block, bits, first, column, stack[row], y, i, k)
  }
}

proof fn bit_is_in_column(
  place: Placement,
  block: [Line],
  bits: Int,
  first: Int,
  column: Int,
  line: Line,
  y: Int,
  i: Int,
  k: Int,
) {
  spec row =
    i % 8 * (8 / bits) + field_of((column + place.skipped) % (8 / bits), bits, place.source_order)

  require bits is 1 | 2 | 4,
    0 <= first <= column < first + 8 / bits,
    first % (64 / bits) == 0,
    first + 64 / bits <= block.size
  require 0 <= y < 8, 0 <= i < line_size, 0 <= k < 8
  require has_fields(block[first..first + 64 / bits], bits, place.target_order, row, line)

  claim has_bit(line[i / 8], 8 * y + k)
      == place.bit(block, bits, column + y * (8 / bits), i, k) by {
    cases bits, place.source_order, place.target_order
  }

  unfold has_fields(block[first..first + 64 / bits], bits, place.target_order, row, line)
  unfold place.bit(block, bits, column + y * (8 / bits), i, k)
}

// One pass of store_block, over the stack that starts at column `first`.
spec data Pass {
  bits: Int,
  first: Int,
  column: Int,
  lines: [Line; 8],
  start: Int,
  step: Int,
  count: Int,
}

spec fn Pass.is_for(self, place: Placement) -> Bool {
  @bits is 1 | 2 | 4
    and (@bits == 1 or place.plane_shift == 0)
    and place.skipped % (1 << place.plane_shift) == 0
    and 0 <= @first <= @column < min(@first + 8 / @bits, place.columns)
    and @first % (64 / @bits) == 0
    and @start == place.start + (@column >> place.plane_shift) * place.step
    and @step == ((8 / @bits) >> place.plane_shift) * place.step
    and @count == (place.columns - @column).ceil_div(8 / @bits)
}

spec fn Pass.has(self, column: Int) -> Bool {
  @bits is 1 | 2 | 4
    and @first <= column < @first + 64 / @bits
    and column % (8 / @bits) == @column - @first
}

spec fn Pass.plane(self, place: Placement) -> Int {
  require @bits is 1 | 2 | 4

  field_of((@column + place.skipped) % (8 / @bits), @bits, place.source_order)
    % (1 << place.plane_shift)
}

proof fn pass_is_stored(
  place: Placement,
  block: [Line],
  pass: Pass,
  plane: Int,
  original: [u8],
  before: [u8],
  after: [u8],
) {
  require pass.is_for(place), are_columns(place, block, pass.bits, pass.column, pass.lines)
  require place.is_stored(
    block,
    pass.bits,
    plane,
    original,
    before,
    pass.first,
    pass.column - pass.first,
  )
  require after.size == 0 or 0 <= plane < 1 << place.plane_shift and place.fits(after.size),
    after.size <= largest_buffer
  require if plane == pass.plane(place) {
    has_lines(before, after, pass.lines, min(pass.count, 8), pass.start, pass.step, place.size)
  } else {
    after == before
  }

  claim place.is_stored(
    block,
    pass.bits,
    plane,
    original,
    after,
    pass.first,
    pass.column - pass.first + 1,
  )

  prove every at in 0..after.size {
    column = place.column_at(plane, at)
    if pass.has(column) {
      place.is_byte(block, pass.bits, column, place.byte_at(at), after[at])
    } else {
      after[at] == before[at]
    }
  } by {
    if pass.has(place.column_at(plane, at)) {
      column_is_line(place, pass, after.size, plane, at)
    } else {
      other_byte_is_kept(place, pass, after.size, plane, at)
    }
  }
}

proof fn column_is_line(place: Placement, pass: Pass, size: Int, plane: Int, at: Int) {
  require pass.is_for(place),
    place.fits(size),
    0 <= plane < 1 << place.plane_shift,
    0 <= at < size <= largest_buffer
  require pass.has(place.column_at(plane, at))

  spec y = (place.column_at(plane, at) - pass.first) / (8 / pass.bits)

  claim 0 <= y < min(pass.count, 8)
    and place.column_at(plane, at) == pass.column + y * (8 / pass.bits)
  claim plane == pass.plane(place) and covers(pass.start, pass.step, place.size, y, at)
  claim place.byte_at(at) == at - (pass.start + y * pass.step)

  prove place.column_at(plane, at) < place.columns
  prove 0 <= y < min(pass.count, 8)
    and place.column_at(plane, at) == pass.column + y * (8 / pass.bits)

  line_is_column(place, pass, size, plane, y, at)
}

proof fn other_byte_is_kept(place: Placement, pass: Pass, size: Int, plane: Int, at: Int) {
  require pass.is_for(place),
    place.fits(size),
    0 <= plane < 1 << place.plane_shift,
    0 <= at < size <= largest_buffer
  require not pass.has(place.column_at(plane, at))

  claim every y in 0..min(pass.count, 8) {
    plane != pass.plane(place) or not covers(pass.start, pass.step, place.size, y, at)
  } by {
    line_is_column(place, pass, size, plane, y, at)
  }
}

// Line `y` of a pass is written over just the bytes that belong to its column.
proof fn line_is_column(place: Placement, pass: Pass, size: Int, plane: Int, y: Int, at: Int) {
  require pass.is_for(place), place.fits(size), 0 <= plane < 1 << place.plane_shift
  require 0 <= y < min(pass.count, 8), 0 <= at < size <= largest_buffer

  spec is_covered = plane == pass.plane(place) and covers(pass.start, pass.step, place.size, y, at)

  claim is_covered == (place.column_at(plane, at) == pass.column + y * (8 / pass.bits))

  claim if is_covered { place.byte_at(at) == at - (pass.start + y * pass.step) }

  row = (pass.column >> place.plane_shift) + y * ((8 / pass.bits) >> place.plane_shift)
  prove pass.column + y * (8 / pass.bits) < place.columns
  prove pass.start + y * pass.step == place.start + row * place.step
  prove 0 <= row <= (place.columns - 1) >> place.plane_shift by {
    cases pass.bits, place.plane_shift
  }

  offsets.lies_between(place.step, row, (place.columns - 1) >> place.plane_shift)
  locate(place, row, at)
}

proof fn locate(place: Placement, row: Int, at: Size) {
  spec (stride, start) = (place.step.abs(), place.start + row * place.step)

  require stride > 0, offset_of(place.start, stride) + place.size <= stride, start >= 0

  claim (start <= at < start + place.size)
    == (place.row_at(at) == row and 0 <= place.byte_at(at) < place.size)
  claim if place.row_at(at) == row { place.byte_at(at) == at - start }
}
