// What the bytes of a page mean, a dot at a time. The claims about results are stated in these
// terms, and none of this is compiled.
import ./layout { BitOrder, Layout }

// Whether the dot at (x, y) has the bit that's worth 2^bit. An x past the width is in the padding.
pub spec fn has_dot_bit(bytes: [u8], layout: Layout, x: Int, y: Int, bit: Int) -> Bool {
  bits = layout.depth.bits
  at = y * layout.stride() + x * bits / 8
  0 <= at < bytes.size and has_bit(bytes[at], shift_of(x, bits, layout.order) + bit)
}

// How far the dot in column `x` is from the lowest bit of its byte.
pub spec fn shift_of(x: Int, bits: Int, order: BitOrder) -> Int {
  match order {
    :lsb_first => x * bits % 8
    :msb_first => 8 - bits - x * bits % 8
  }
}

// The column of the dot that has bit `k` of a row's byte `i`.
pub spec fn column_at(i: Int, k: Int, bits: Int, order: BitOrder) -> Int {
  require bits > 0

  match order {
    :lsb_first => (8 * i + k) / bits
    :msb_first => (8 * i + 7 - k) / bits
  }
}
