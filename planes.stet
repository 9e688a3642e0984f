// Splits a run of dots into bit planes. Like a transposition, that takes a few masked swaps, here
// between the two or four neighboring bytes that hold eight dots.
import ./layout { BitOrder }

// Splits `dots`, which have `bits` bits each. Plane p goes to `out[p * plane_size..]`, in the same
// bit order.
pub simd fn split<bits>(dots: [u8], order: BitOrder, plane_size: Size, edit out: [u8]) {
  require bits == 2 or bits == 4, dots.size % bits == 0

  // Eight dots are read as one number, whose lowest byte is the first or the last.
  match order {
    :lsb_first => split_groups<bits, 0>(dots, plane_size, edit out)
    :msb_first => split_groups<bits, bits - 1>(dots, plane_size, edit out)
  }
}

inline fn split_groups<bits, lowest>(dots: [u8], plane_size: Size, edit out: [u8]) {
  if bits == 2 {
    split_in_two<lowest>(dots, edit out[..plane_size], edit out[plane_size..])
  } else {
    out.edit_split(2 * plane_size, (edit low, edit high) => {
      split_in_four<lowest>(
        dots,
        edit low[..plane_size],
        edit low[plane_size..],
        edit high[..plane_size],
        edit high[plane_size..],
      )
    })
  }
}

inline fn split_in_two<lowest>(dots: [u8], edit ones: [u8], edit twos: [u8]) {
  require dots.size / 2 <= min(ones.size, twos.size)

  for i in 0..dots.size / 2 {
    var a = dots[2 * i + lowest], b = dots[2 * i + (lowest ^ 1)]
    (a, b) = swap_fields<4>(a, b)
    (a, b) = swap_fields<2>(a, b)
    (ones[i], twos[i]) = swap_fields<1>(a, b)
  }
}

inline fn split_in_four<lowest>(
  dots: [u8],
  edit ones: [u8],
  edit twos: [u8],
  edit fours: [u8],
  edit eights: [u8],
) {
  require dots.size / 4 <= min(min(ones.size, twos.size), min(fours.size, eights.size))

  for i in 0..dots.size / 4 {
    var a = dots[4 * i + lowest], b = dots[4 * i + (lowest ^ 1)]
    var c = dots[4 * i + (lowest ^ 2)], d = dots[4 * i + (lowest ^ 3)]
    (a, c) = swap_fields<4>(a, c)
    (b, d) = swap_fields<4>(b, d)
    (a, b) = swap_fields<2>(a, b)
    (c, d) = swap_fields<2>(c, d)
    (ones[i], twos[i]) = swap_fields<1>(a, c)
    (fours[i], eights[i]) = swap_fields<1>(b, d)
  }
}

// Exchanges the odd fields of `top` with the even fields of `bottom`, as swaps.stet does for words.
inline fn swap_fields<size>(top: u8, bottom: u8) -> (u8, u8) {
  even_fields = u8(0xff / ((1 << size) + 1))
  difference = ((top >> size) ^ bottom) & even_fields
  (top ^ (difference <<% size), bottom ^ difference)
}
