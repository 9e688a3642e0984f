// Splits a run of dots into bit planes. Like a transposition, that takes a few masked swaps, here
// between the two or four neighboring bytes that hold eight dots.
import ./layout { BitOrder }
import ./lines { Line, bytes_of, line_of, line_size }
import ./swaps { swap_fields }

// Whether the first `count` planes have this size, and the others are empty.
pub spec fn have_size(
  count: Int,
  size: Int,
  ones: [u8],
  twos: [u8],
  fours: [u8],
  eights: [u8],
) -> Bool {
  ones.size == size
    and twos.size == (if count >= 2 { size } else { 0 })
    and fours.size == (if count == 4 { size } else { 0 })
    and eights.size == fours.size
}

// Turns n lines of dots with n bits each into a line for each plane, in the same bit order.
pub inline fn split<n>(edit lines: [Line; 4], order: BitOrder) {
  var a = lines[0], b = lines[1], c = lines[2], d = lines[3]

  // Eight dots are taken as one number, with its lowest byte in `a`, the next in `b`, and so on.
  if n == 2 {
    (a, b) = deal_bytes(a, b)
    if order is :msb_first { (a, b) = (b, a) }
    (a, b) = swap_fields<4>(a, b)
    (a, b) = swap_fields<2>(a, b)
    (lines[0], lines[1]) = swap_fields<1>(a, b)
  } else if n == 4 {
    (a, b) = deal_bytes(a, b)
    (c, d) = deal_bytes(c, d)
    (a, c) = deal_bytes(a, c)
    (b, d) = deal_bytes(b, d)
    if order is :msb_first { (a, b, c, d) = (d, c, b, a) }
    (a, c) = swap_fields<4>(a, c)
    (b, d) = swap_fields<4>(b, d)
    (a, b) = swap_fields<2>(a, b)
    (c, d) = swap_fields<2>(c, d)
    (lines[0], lines[1]) = swap_fields<1>(a, c)
    (lines[2], lines[3]) = swap_fields<1>(b, d)
  }
}

// Returns the even bytes of two lines, and their odd bytes.
inline fn deal_bytes(first: Line, second: Line) -> (Line, Line) {
  (left, right) = (bytes_of(first), bytes_of(second))
  var even = [u8(0); line_size], odd = [u8(0); line_size]
  for k in 0..line_size {
    at = 2 * k % line_size
    even[k] = if k < line_size / 2 { left[at] } else { right[at] }
    odd[k] = if k < line_size / 2 { left[at + 1] } else { right[at + 1] }
  }

  (line_of(even), line_of(odd))
}
