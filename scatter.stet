// Transposes the tiles of a block, and writes them to the target. blocks.stet defines the terms.
import ./grid
import ./job { RowStep }
import ./layout { BitOrder }
import ./lines { Line, blank_line, line_size, store_line }
import ./planes
import ./swaps { transpose_squares }

// Where a block goes in each of the target's planes.
pub data Placement {
  start: Size,  // The offset of the line that its leftmost column becomes.
  step: RowStep,
  size: Int where 0 <= it <= line_size,  // The bytes to write in each row.
  columns: Size,  // How many of its columns are wanted.
  skipped: Int where 0 <= it < 8,  // The dots in the leftmost column's byte that come before it.
  plane_shift: Int where 0 <= it <= 2,  // There are 2^plane_shift planes.
  source_order: BitOrder,
  target_order: BitOrder,
}

// Whether all that it writes is inside a plane of this size.
pub spec fn Placement.fits(self, size: Int) -> Bool {
  last_start = @start + ((@columns - 1) >> @plane_shift) * @step
  -size <= @step <= size and @start + @size <= size and 0 <= last_start <= size - @size
}

// A stack is transposed in two passes: the dots within bytes, and then the bytes as it's stored.
pub simd fn store_block<bits>(
  edit block: [Line],
  place: Placement,
  edit ones: [u8],
  edit twos: [u8],
  edit fours: [u8],
  edit eights: [u8],
) {
  proved require bits is 1 | 2 | 4, bits == 1 or place.plane_shift == 0
  proved require block.size % (64 / bits) == 0, 1 <= place.columns <= block.size
  proved require place.fits(ones.size)
  proved require planes.have_size(1 << place.plane_shift, ones.size, ones, twos, fours, eights)
  claim never panics

  (per_byte, per_word) = (8 / bits, 64 / bits)
  step = (per_byte >> place.plane_shift) * place.step
  for first in 0..place.columns by per_word {
    edit stack = block[first..first + per_word]
    transpose_within_bytes<bits>(edit stack, place.target_order)

    spec last_row = (place.columns - 1) >> place.plane_shift
    proof grid.lies_between(place.step, first >> place.plane_shift, last_row)

    // The next stack's lines are fetched meanwhile. After the last, that's in the next block.
    lead = if first + per_word < place.columns {
      8 * step
    } else {
      line_size - (first >> place.plane_shift) * place.step
    }

    // Each pass takes eight columns that are a byte apart, and so belong to the same plane.
    for column in first..min(first + per_byte, place.columns) {
      field = field_in_byte<bits>((column + place.skipped) % per_byte, place.source_order)
      var lines = [blank_line; 8]
      for i in 0..8 { lines[i] = stack[i * per_byte + field] }
      transpose_squares<8, 8>(edit lines)

      edit out = match field & ((1 << place.plane_shift) - 1) {
        0 => ones
        1 => twos
        2 => fours
        else => eights
      }

      count = (place.columns - column).ceil_div(per_byte)
      proof pass_fits(place, out.size, per_byte, column, step, min(count, 8) - 1)
      at = place.start + (column >> place.plane_shift) * place.step
      store_lines(lines, count, at, step, place.size, lead, edit out)
    }
  }
}

inline fn transpose_within_bytes<bits>(edit stack: [Line], order: BitOrder) {
  for first in 0..64 / bits by 8 / bits {
    var lines = [blank_line; 8 / bits]
    for i in 0..8 / bits { lines[i] = stack[first + field_in_byte<bits>(i, order)] }
    transpose_squares<8 / bits, bits>(edit lines)
    for i in 0..8 / bits { stack[first + i] = lines[i] }
  }
}

// Writes `size` bytes each of the first `count` lines, or of all eight if it's more.
inline fn store_lines(
  lines: [Line; 8],
  count: Int,
  start: Int,
  step: Int,
  size: Int,
  lead: Int,
  edit out: [u8],
) {
  proved require count >= 1, 0 <= size <= line_size, step.abs() <= 1 << 52, lead.abs() <= 1 << 56
  proved require 0 <= start <= out.size - size,
    0 <= start + (min(count, 8) - 1) * step <= out.size - size
  claim never panics

  if count >= 8 and size == line_size {
    store_whole_lines(lines, start, step, lead, edit out)
  } else {
    for i in 0..8 {
      if i < count {
        proof grid.lies_between(step, i, min(count, 8) - 1)
        store_line(lines[i], edit out[start + i * step..][..size])
      }
    }
  }
}

inline fn store_whole_lines(lines: [Line; 8], start: Int, step: Int, lead: Int, edit out: [u8]) {
  require 0 <= start <= out.size - line_size, 0 <= start + 7 * step <= out.size - line_size

  ahead = start + lead
  for i in 0..8 {
    out.prefetch(ahead + i * step)  // A line usually straddles two cache lines.
    out.prefetch(ahead + i * step + line_size - 1)
    store_line(lines[i], edit out[start + i * step..][..line_size])
  }
}

// Which field of a byte, counting from the lowest, has the dot that's `dot` places from the left.
inline fn field_in_byte<bits>(dot: Int, order: BitOrder) -> Int {
  match order {
    :lsb_first => dot
    :msb_first => 8 / bits - 1 - dot
  }
}

// A pass that starts at `column` has its first line and line `last` inside the plane.
proof fn pass_fits(place: Placement, size: Int, per_byte: Int, column: Int, step: Int, last: Int) {
  require place.fits(size), per_byte is 2 | 4 | 8, per_byte == 8 or place.plane_shift == 0
  require step == (per_byte >> place.plane_shift) * place.step
  require 0 <= column, 0 <= last, column + last * per_byte < place.columns

  spec at = place.start + (column >> place.plane_shift) * place.step

  claim 0 <= at <= size - place.size and 0 <= at + last * step <= size - place.size

  (row, last_row) = (column >> place.plane_shift, (place.columns - 1) >> place.plane_shift)
  end_row = row + last * (per_byte >> place.plane_shift)
  prove row <= end_row <= last_row by { cases per_byte, place.plane_shift }
  grid.lies_between(place.step, row, last_row)
  grid.lies_between(place.step, end_row, last_row)
}
