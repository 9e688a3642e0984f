// Transposes the tiles of a block, and writes them to the target. blocks.stet defines the terms.

part proofs/scatter

import ./job { RowStep }
import ./layout { BitOrder, largest_buffer, largest_size }
import ./lines { Line, bits_are_in_words, blank_line, line_bit, line_byte, line_size, store_line }
import ./offsets { offset_of, row_of }
import ./planes
import ./swaps { transpose_squares }

// Where a block goes in each of the target's planes.
pub data Placement {
  start: Size,  // The offset of the line that its leftmost column becomes.
  step: RowStep,
  size: Int where 0 <= it <= line_size,  // The bytes to write in each row.
  columns: Size,  // How many of its columns are wanted.
  skipped: Int where 0 <= it < 8,  // The dots in the leftmost column's byte that come before it.
  plane_shift: Int where 0 <= it <= 2,  // There are 2^plane_shift planes.
  source_order: BitOrder,
  target_order: BitOrder,
}

// Whether all that it writes is inside a plane of this size.
pub spec fn Placement.fits(self, size: Int) -> Bool {
  last_start = @start + ((@columns - 1) >> @plane_shift) * @step
  0 < @step.abs() <= size
    and @start + @size <= size
    and 0 <= last_start <= size - @size
    and offset_of(@start, @step.abs()) + @size <= @step.abs()
}

// How many steps byte `at` of a plane is from the block's first row.
pub spec fn Placement.row_at(self, at: Int) -> Int {
  rows = row_of(at, @step.abs()) - row_of(@start, @step.abs())
  if @step > 0 { rows } else { -rows }
}

// How far it is to the right of the block's first byte.
pub spec fn Placement.byte_at(self, at: Int) -> Int {
  offset_of(at, @step.abs()) - offset_of(@start, @step.abs())
}

// The block's column that it comes from, or -1 if the block doesn't write it.
pub spec fn Placement.column_at(self, plane: Int, at: Int) -> Int {
  opaque

  count = match @plane_shift {
    0 => 1
    1 => 2
    else => 4
  }

  column = @row_at(at) * count + if @source_order is :lsb_first { plane } else { count - 1 - plane }
  if @row_at(at) >= 0 and column < @columns and 0 <= @byte_at(at) < @size { column } else { -1 }
}

// Bit `k` of byte `i` in the line that one of a block's columns becomes.
pub spec fn Placement.bit(self, block: [Line], bits: Int, column: Int, i: Int, k: Int) -> Bool {
  opaque

  if bits is not 1 | 2 | 4 { return false }
  (per_byte, per_word) = (8 / bits, 64 / bits)
  y = column - column % per_word + i % 8 * per_byte + field_of(k / bits, bits, @target_order)
  field = field_of((column + @skipped) % per_byte, bits, @source_order)
  0 <= y < block.size
    and 0 <= i < line_size
    and has_bit(block[y][i / 8], column % per_word / per_byte * 8 + field * bits + k % bits)
}

pub spec fn Placement.is_byte(
  self,
  block: [Line],
  bits: Int,
  column: Int,
  i: Int,
  byte: u8,
) -> Bool {
  opaque

  every k in 0..8 { has_bit(byte, k) == @bit(block, bits, column, i, k) }
}

// Whether a plane is as it was, but that it has the block's columns up to `end`, and those that
// the first passes over the next stack write.
pub spec fn Placement.is_stored(
  self,
  block: [Line],
  bits: Int,
  plane: Int,
  before: [u8],
  after: [u8],
  end: Int,
  passes: Int,
) -> Bool {
  bits is 1 | 2 | 4 and after.size == before.size and every at in 0..after.size {
    column = @column_at(plane, at)
    if 0 <= column < end or end <= column < end + 64 / bits and column % (8 / bits) < passes {
      @is_byte(block, bits, column, @byte_at(at), after[at])
    } else {
      after[at] == before[at]
    }
  }
}

pub spec fn field_of(dot: Int, bits: Int, order: BitOrder) -> Int {
  require bits > 0

  if order is :lsb_first { dot } else { 8 / bits - 1 - dot }
}

// A stack is transposed in two passes: the dots within bytes, and then the bytes as it's stored.
pub simd fn store_block<bits>(
  edit block: [Line],
  place: Placement,
  edit ones: [u8],
  edit twos: [u8],
  edit fours: [u8],
  edit eights: [u8],
) {
  proved require bits is 1 | 2 | 4, bits == 1 or place.plane_shift == 0
  proved require block.size % (64 / bits) == 0, 1 <= place.columns <= block.size
  proved require place.fits(ones.size)
  proved require planes.have_size(1 << place.plane_shift, ones.size, ones, twos, fours, eights)
  proved require place.skipped % (1 << place.plane_shift) == 0
  claim never panics
  claim place.is_stored(old block, bits, 0, old ones, ones, place.columns, 0)
  claim place.is_stored(old block, bits, 1, old twos, twos, place.columns, 0)
  claim place.is_stored(old block, bits, 2, old fours, fours, place.columns, 0)
  claim place.is_stored(old block, bits, 3, old eights, eights, place.columns, 0)

  (per_byte, per_word) = (8 / bits, 64 / bits)
  step = (per_byte >> place.plane_shift) * place.step
  for number in 0..place.columns.ceil_div(per_word) {
    invariant every y in number * per_word..block.size { block[y] == (old block)[y] }

    // Each plane has the earlier stacks, and is otherwise as it was.
    invariant place.is_stored(old block, bits, 0, old ones, ones, number * per_word, 0)
    invariant place.is_stored(old block, bits, 1, old twos, twos, number * per_word, 0)
    invariant place.is_stored(old block, bits, 2, old fours, fours, number * per_word, 0)
    invariant place.is_stored(old block, bits, 3, old eights, eights, number * per_word, 0)

    first = number * per_word
    edit stack = block[first..first + per_word]
    transpose_within_bytes<bits>(edit stack, place.target_order)

    spec last_row = (place.columns - 1) >> place.plane_shift
    proof offsets.lies_between(place.step, first >> place.plane_shift, last_row)

    // The next stack's lines are fetched meanwhile. After the last, that's in the next block.
    lead = if first + per_word < place.columns {
      8 * step
    } else {
      line_size - (first >> place.plane_shift) * place.step
    }

    // Each pass takes eight columns that are a byte apart, and so belong to the same plane.
    for column in first..min(first + per_byte, place.columns) {
      invariant place.is_stored(old block, bits, 0, old ones, ones, first, column - first)
      invariant place.is_stored(old block, bits, 1, old twos, twos, first, column - first)
      invariant place.is_stored(old block, bits, 2, old fours, fours, first, column - first)
      invariant place.is_stored(old block, bits, 3, old eights, eights, first, column - first)

      field = field_in_byte<bits>((column + place.skipped) % per_byte, place.source_order)
      lines = transpose_bytes<bits>(stack, field)
      proof lines_are_columns(place, old block, bits, stack, first, column, lines)
      spec before = (ones, twos, fours, eights)

      edit out = match field & ((1 << place.plane_shift) - 1) {
        0 => ones
        1 => twos
        2 => fours
        else => eights
      }

      count = (place.columns - column).ceil_div(per_byte)
      proof pass_fits(place, out.size, per_byte, column, step, min(count, 8) - 1)
      at = place.start + (column >> place.plane_shift) * place.step
      store_lines(lines, count, at, step, place.size, lead, edit out)
      spec pass = Pass { bits, first, column, lines, start: at, step, count }
      proof {
        pass_is_stored(place, old block, pass, 0, old ones, before.0, ones)
        pass_is_stored(place, old block, pass, 1, old twos, before.1, twos)
        pass_is_stored(place, old block, pass, 2, old fours, before.2, fours)
        pass_is_stored(place, old block, pass, 3, old eights, before.3, eights)
      }
    }
  }
}

inline fn transpose_within_bytes<bits>(edit stack: [Line], order: BitOrder) {
  proved require stack.size == 64 / bits
  claim every y in 0..stack.size { has_fields(old stack, bits, order, y, stack[y]) }

  for group in 0..8 {
    invariant every y in 0..stack.size {
      if y < group * (8 / bits) {
        has_fields(old stack, bits, order, y, stack[y])
      } else {
        stack[y] == (old stack)[y]
      }
    }

    first = group * (8 / bits)
    var lines = [blank_line; 8 / bits]
    for i in 0..8 / bits { lines[i] = stack[first + field_in_byte<bits>(i, order)] }
    prove every i in 0..8 / bits { lines[i] == (old stack)[first + field_of(i, bits, order)] }
    transpose_squares<8 / bits, bits>(edit lines)

    for i in 0..8 / bits { stack[first + i] = lines[i] }
  }
}

// Returns the lines of the eight columns that are in this field of their bytes.
inline fn transpose_bytes<bits>(stack: [Line], field: Int) -> [Line; 8] {
  proved require stack.size == 64 / bits, 0 <= field < 8 / bits
  claim has_bytes(stack, bits, field, result)

  var lines = [blank_line; 8]
  for i in 0..8 { lines[i] = stack[i * (8 / bits) + field] }
  transpose_squares<8, 8>(edit lines)
  lines
}

// Writes `size` bytes each of the first `count` lines, or of all eight if it's more.
inline fn store_lines(
  lines: [Line; 8],
  count: Int,
  start: Int,
  step: Int,
  size: Int,
  lead: Int,
  edit out: [u8],
) {
  proved require count >= 1, 0 <= size <= line_size, step.abs() <= 16 * largest_buffer
  proved require lead.abs() <= largest_size
  proved require 0 <= start <= out.size - size,
    0 <= start + (min(count, 8) - 1) * step <= out.size - size
  proved require step.abs() >= size
  claim never panics
  claim has_lines(old out, out, lines, min(count, 8), start, step, size)

  if count >= 8 and size == line_size {
    store_whole_lines(lines, start, step, lead, edit out)
  } else {
    for i in 0..8 {
      invariant has_lines(old out, out, lines, min(count, i), start, step, size)

      if i < count { store_line(lines[i], edit out[start + i * step..][..size]) }
    }
  }
}

inline fn store_whole_lines(lines: [Line; 8], start: Int, step: Int, lead: Int, edit out: [u8]) {
  require 0 <= start <= out.size - line_size, 0 <= start + 7 * step <= out.size - line_size
  proved require step.abs() >= line_size
  claim has_lines(old out, out, lines, 8, start, step, line_size)

  ahead = start + lead
  for i in 0..8 {
    out.prefetch(ahead + i * step)  // A line usually straddles two cache lines.
    out.prefetch(ahead + i * step + line_size - 1)
    store_line(lines[i], edit out[start + i * step..][..line_size])
  }
}

// Which field of a byte, counting from the lowest, has the dot that's `dot` places from the left.
inline fn field_in_byte<bits>(dot: Int, order: BitOrder) -> Int {
  match order {
    :lsb_first => dot
    :msb_first => 8 / bits - 1 - dot
  }
}
