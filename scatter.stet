// Transposes the tiles of a block, and writes them to the target. blocks.stet defines the terms.
import ./job { RowStep }
import ./layout { BitOrder }
import ./lines { Line, blank_line, line_size, store_line }
import ./swaps { transpose_squares }

// Where a block goes in each of the target's planes.
pub data Placement {
  start: Size,  // The offset of the line that its leftmost column becomes.
  step: RowStep,
  size: Int where 0 <= it <= line_size,  // The bytes to write in each row.
  columns: Size,  // How many of its columns are wanted.
  skipped: Int where 0 <= it < 8,  // The dots in the leftmost column's byte that come before it.
  plane_shift: Int where 0 <= it <= 2,  // There are 2^plane_shift planes.
  source_order: BitOrder,
  target_order: BitOrder,
}

// A stack is transposed in two passes: the dots within bytes, and then the bytes as it's stored.
pub simd fn store_block<bits>(
  edit block: [Line],
  place: Placement,
  edit ones: [u8],
  edit twos: [u8],
  edit fours: [u8],
  edit eights: [u8],
) {
  (per_byte, per_word) = (8 / bits, 64 / bits)
  step = (per_byte >> place.plane_shift) * place.step
  for first in 0..place.columns by per_word {
    edit stack = block[first..first + per_word]
    transpose_within_bytes<bits>(edit stack, place.target_order)

    // The next stack's lines are fetched meanwhile. After the last, that's in the next block.
    lead = if first + per_word < place.columns {
      8 * step
    } else {
      line_size - (first >> place.plane_shift) * place.step
    }

    // Each pass takes eight columns that are a byte apart, and so belong to the same plane.
    for column in first..min(first + per_byte, place.columns) {
      field = field_in_byte<bits>((column + place.skipped) % per_byte, place.source_order)
      var lines = [blank_line; 8]
      for i in 0..8 { lines[i] = stack[i * per_byte + field] }
      transpose_squares<8, 8>(edit lines)

      edit out = match field & ((1 << place.plane_shift) - 1) {
        0 => ones
        1 => twos
        2 => fours
        else => eights
      }

      at = place.start + (column >> place.plane_shift) * place.step
      count = (place.columns - column).ceil_div(per_byte)
      if count >= 8 and place.size == line_size {
        store_whole_lines(lines, at, step, lead, edit out)
      } else {
        for i in 0..8 {
          if i < count {
            store_line(lines[i], edit out[at + i * step..][..place.size])
          }
        }
      }
    }
  }
}

inline fn transpose_within_bytes<bits>(edit stack: [Line], order: BitOrder) {
  for first in 0..64 / bits by 8 / bits {
    var lines = [blank_line; 8 / bits]
    for i in 0..8 / bits { lines[i] = stack[first + field_in_byte<bits>(i, order)] }
    transpose_squares<8 / bits, bits>(edit lines)
    for i in 0..8 / bits { stack[first + i] = lines[i] }
  }
}

inline fn store_whole_lines(lines: [Line; 8], start: Int, step: Int, lead: Int, edit out: [u8]) {
  require 0 <= start <= out.size - line_size, 0 <= start + 7 * step <= out.size - line_size

  ahead = start + lead
  for i in 0..8 {
    out.prefetch(ahead + i * step)  // A line usually straddles two cache lines.
    out.prefetch(ahead + i * step + line_size - 1)
    store_line(lines[i], edit out[start + i * step..][..line_size])
  }
}

// Which field of a byte, counting from the lowest, has the dot that's `dot` places from the left.
inline fn field_in_byte<bits>(dot: Int, order: BitOrder) -> Int {
  match order {
    :lsb_first => dot
    :msb_first => 8 / bits - 1 - dot
  }
}
