// The masked swaps that transpose small matrices in registers.
//
// To transpose a square, exchange its top right and bottom left quarters, and then do the same
// inside all four quarters at once, and so on down to single cells. Each round swaps one bit of a
// cell's row number with the same bit of its column number, so the rounds can run in any order.
import ./lines { Line, blank_line, blend, line_bit, line_size }

// Takes each word as fields of `size` bits, and exchanges the odd fields of `top` with the even
// fields of `bottom`. Field 0 is the lowest.
pub inline fn swap_fields<size>(top: Line, bottom: Line) -> (Line, Line) {
  proved require size is 1 | 2 | 4 | 8 | 16 | 32
  claim every k in 0..8 {
    every j in 0..64 {
      has_bit(result.0[k], j)
        == if j / size % 2 == 0 { has_bit(top[k], j) } else { has_bit(bottom[k], j - size) }
    }
  }

  claim every k in 0..8 {
    every j in 0..64 {
      has_bit(result.1[k], j)
        == if j / size % 2 == 0 { has_bit(top[k], j + size) } else { has_bit(bottom[k], j) }
    }
  }

  var new_top = blank_line, new_bottom = blank_line
  for k in 0..8 {
    new_top[k] = blend(even_fields<size>(), top[k], bottom[k] <<% size)
    new_bottom[k] = blend(even_fields<size>(), top[k] >> size, bottom[k])
  }

  (new_top, new_bottom)
}

// Exchanges each even field of `size` bits with the odd one above it.
pub inline fn swap_neighbors<size>(edit line: Line) {
  proved require size is 1 | 2 | 4
  claim every i in 0..line_size {
    every k in 0..8 {
      line_bit(line, i, k)
        == line_bit(old line, i, if k / size % 2 == 0 { k + size } else { k - size })
    }
  }

  for k in 0..8 {
    line[k] = blend(even_fields<size>(), line[k] >> size, line[k] <<% size)
  }
}

inline fn even_fields<size>() -> u64 { u64.max_value() / ((u64(1) << size) + 1) }

// Transposes each of the n by n squares that lie side by side in n lines. A cell has `bits` bits.
pub inline fn transpose_squares<n, bits>(edit lines: [Line; n]) {
  proved require n is 2 | 4 | 8, n * bits == 8 or n * bits == 64 and n == 8
  claim every y in 0..n {
    every k in 0..8 {
      every j in 0..64 {
        has_bit(lines[y][k], j)
          == has_bit((old lines)[j / bits % n][k], j + (y - j / bits % n) * bits)
      }
    }
  }

  if n >= 8 { swap_quarters<n, bits, 4>(edit lines) }
  if n >= 4 { swap_quarters<n, bits, 2>(edit lines) }
  swap_quarters<n, bits, 1>(edit lines)
}

// One round, for quarters that are `gap` cells on a side.
inline fn swap_quarters<n, bits, gap>(edit lines: [Line; n]) {
  proved require n % (2 * gap) == 0, gap * bits is 1 | 2 | 4 | 8 | 16 | 32
  claim every y in 0..n {
    every k in 0..8 {
      every j in 0..64 {
        move = j / (gap * bits) % 2 - y / gap % 2
        has_bit(lines[y][k], j) == has_bit((old lines)[y + move * gap][k], j - move * gap * bits)
      }
    }
  } by {
    cases y
  }

  for i in 0..n {
    if (i & gap) == 0 {
      (lines[i], lines[i + gap]) = swap_fields<gap * bits>(lines[i], lines[i + gap])
    }
  }
}

// Transposes each of the n by n squares of whole words that lie side by side in n lines. Written as
// rounds, it compiles to vector shuffles.
pub inline fn transpose_words<n>(edit lines: [Line; n]) {
  proved require n is 1 | 2 | 4 | 8
  claim every y in 0..n {
    every k in 0..8 { lines[y][k] == (old lines)[k % n][k - k % n + y] }
  }

  swap_word_quarters<n, 4>(edit lines)
  swap_word_quarters<n, 2>(edit lines)
  swap_word_quarters<n, 1>(edit lines)
}

inline fn swap_word_quarters<n, gap>(edit lines: [Line; n]) {
  for i in 0..n - gap {
    if (i & gap) == 0 {
      var top = blank_line, bottom = blank_line
      for k in 0..8 {
        top[k] = if (k & gap) == 0 { lines[i][k] } else { lines[i + gap][k ^ gap] }
        bottom[k] = if (k & gap) == 0 { lines[i][k ^ gap] } else { lines[i + gap][k] }
      }

      lines[i] = top
      lines[i + gap] = bottom
    }
  }
}
