// Splits a run of dots into bit planes. Like a transposition, that takes a few masked swaps, here
// between the two or four neighboring bytes that hold eight dots.
import ./dots
import ./layout { BitOrder }
import ./lines { Line, bits_are_in_words, bytes_of, line_bit, line_of, line_size }
import ./swaps { swap_fields }

// A result's four planes, as proofs pass them around.
pub type Planes = ([u8], [u8], [u8], [u8])

// Whether the first `count` planes have this size, and the others are empty.
pub spec fn have_size(
  count: Int,
  size: Int,
  ones: [u8],
  twos: [u8],
  fours: [u8],
  eights: [u8],
) -> Bool {
  ones.size == size
    and twos.size == (if count >= 2 { size } else { 0 })
    and fours.size == (if count == 4 { size } else { 0 })
    and eights.size == fours.size
}

// The byte and the bit, in a run of dots with n bits each, that become bit `k` of a plane's byte
// `i`.
pub spec fn origin(n: Int, order: BitOrder, plane: Int, i: Int, k: Int) -> (Int, Int) {
  dot = if order is :lsb_first { k } else { 7 - k }
  (n * i + dot * n / 8, dots.shift_of(dot, n, order) + plane)
}

// A bit of some lines that lie end to end.
pub spec fn run_bit(lines: [Line; 4], place: (Int, Int)) -> Bool {
  0 <= place.0 < 4 * line_size
    and line_bit(lines[place.0 / line_size], place.0 % line_size, place.1)
}

// Turns n lines of dots with n bits each into a line for each plane, in the same bit order.
pub inline fn split<n>(edit lines: [Line; 4], order: BitOrder) {
  proved require n is 1 | 2 | 4
  claim every plane in 0..n {
    every i in 0..line_size {
      every k in 0..8 {
        line_bit(lines[plane], i, k) == run_bit(old lines, origin(n, order, plane, i, k))
      }
    }
  }

  // Eight dots are taken as one number, with its lowest byte in `a`, the next in `b`, and so on.
  if n == 2 {
    var (a, b) = deal_bytes(lines[0], lines[1])
    prove is_dealt(a, lines, 2, 0) and is_dealt(b, lines, 2, 1)  // The even and the odd bytes
    if order is :msb_first { (a, b) = (b, a) }
    (lines[0], lines[1]) = split_two(a, b)
  } else if n == 4 {
    var (a, b) = deal_bytes(lines[0], lines[1]), (c, d) = deal_bytes(lines[2], lines[3])
    (a, c) = deal_bytes(a, c)
    (b, d) = deal_bytes(b, d)
    prove is_dealt(a, lines, 4, 0) and is_dealt(b, lines, 4, 1)  // Each has every fourth byte.
    prove is_dealt(c, lines, 4, 2) and is_dealt(d, lines, 4, 3)
    if order is :msb_first { (a, b, c, d) = (d, c, b, a) }
    lines = split_four([a, b, c, d])
  }
}

// Whether a line has every nth byte of the run, from `first` on.
spec fn is_dealt(line: Line, run: [Line; 4], n: Int, first: Int) -> Bool {
  every i in 0..line_size {
    every k in 0..8 { line_bit(line, i, k) == run_bit(run, (n * i + first, k)) }
  }
}

inline fn split_two(low: Line, high: Line) -> (Line, Line) {
  claim every i in 0..line_size {
    every k in 0..8 {
      line_bit(result.0, i, k) == line_bit(if k < 4 { low } else { high }, i, k % 4 * 2)
        and line_bit(result.1, i, k) == line_bit(if k < 4 { low } else { high }, i, k % 4 * 2 + 1)
    }
  }

  var (a, b) = swap_in_bytes<4>(low, high)
  (a, b) = swap_in_bytes<2>(a, b)
  swap_in_bytes<1>(a, b)
}

inline fn split_four(lines: [Line; 4]) -> [Line; 4] {
  claim every plane in 0..4 {
    every i in 0..line_size {
      every k in 0..8 {
        line_bit(result[plane], i, k) == line_bit(lines[k / 2], i, k % 2 * 4 + plane)
      }
    }
  }

  var (a, c) = swap_in_bytes<4>(lines[0], lines[2]), (b, d) = swap_in_bytes<4>(lines[1], lines[3])
  (a, b) = swap_in_bytes<2>(a, b)
  (c, d) = swap_in_bytes<2>(c, d)
  (ones, twos) = swap_in_bytes<1>(a, c)
  (fours, eights) = swap_in_bytes<1>(b, d)
  [ones, twos, fours, eights]
}

// This is swap_fields, with its claims stated by bytes.
inline fn swap_in_bytes<size>(top: Line, bottom: Line) -> (Line, Line) {
  claim every i in 0..line_size {
    every k in 0..8 {
      line_bit(result.0, i, k)
        == if k / size % 2 == 0 { line_bit(top, i, k) } else { line_bit(bottom, i, k - size) }
    }
  }

  claim every i in 0..line_size {
    every k in 0..8 {
      line_bit(result.1, i, k)
        == if k / size % 2 == 0 { line_bit(top, i, k + size) } else { line_bit(bottom, i, k) }
    }
  }

  swapped = swap_fields<size>(top, bottom)
  proof {
    bits_are_in_words(top)
    bits_are_in_words(bottom)
    bits_are_in_words(swapped.0)
    bits_are_in_words(swapped.1)
  }

  swapped
}

// Returns the even bytes of two lines, and their odd bytes.
inline fn deal_bytes(first: Line, second: Line) -> (Line, Line) {
  claim every i in 0..line_size {
    every k in 0..8 {
      line_bit(result.0, i, k)
        == line_bit(if i < 32 { first } else { second }, 2 * i % line_size, k)
    }
  }

  claim every i in 0..line_size {
    every k in 0..8 {
      line_bit(result.1, i, k)
        == line_bit(if i < 32 { first } else { second }, 2 * i % line_size + 1, k)
    }
  }

  (left, right) = (bytes_of(first), bytes_of(second))
  var even = [u8(0); line_size], odd = [u8(0); line_size]
  for k in 0..line_size {
    at = 2 * k % line_size
    even[k] = if k < line_size / 2 { left[at] } else { right[at] }
    odd[k] = if k < line_size / 2 { left[at + 1] } else { right[at + 1] }
  }

  (line_of(even), line_of(odd))
}
