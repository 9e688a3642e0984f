// The plain version that the package is tested against. It moves one dot at a time, and shares the
// package's types but none of its functions or table columns.
import random
import ./layout { BitOrder, Layout }
import ./orientation { Orientation }

// A byte for each dot, row by row.
pub data Picture { width: Size, height: Size, dots: List<u8> }

pub fn unpack(bytes: [u8], layout: Layout) -> Picture {
  (bits, stride) = (bits_of(layout), stride_of(layout))
  var dots = List<u8>()
  for y in 0..layout.height {
    for x in 0..layout.width {
      byte = bytes[y * stride + x * bits / 8]
      dots.push((byte >> shift_of(x, bits, layout.order)) & u8((1 << bits) - 1))
    }
  }

  Picture { width: layout.width, height: layout.height, dots }
}

// Packs `layout.height` rows from `first_row` on, with zeros for padding.
pub fn Picture.pack(self, layout: Layout, first_row: Size = 0) -> List<u8> {
  require layout.width == @width

  (bits, stride) = (bits_of(layout), stride_of(layout))
  var bytes = List.filled(layout.height * stride, u8(0))
  for y in 0..layout.height {
    for x in 0..@width {
      dot = @dots[(first_row + y) * @width + x]
      bytes[y * stride + x * bits / 8] |= dot << shift_of(x, bits, layout.order)
    }
  }

  bytes
}

pub fn Picture.turned(self, orientation: Orientation) -> Picture {
  is_on_its_side = orientation is :turn_right | :turn_left | :transpose | :transverse
  (width, height) = if is_on_its_side { (@height, @width) } else { (@width, @height) }
  var dots = List.filled(@dots.size, u8(0))
  for y in 0..@height {
    for x in 0..@width {
      (to_x, to_y) = match orientation {
        :upright => (x, y)
        :turn_right => (@height - 1 - y, x)
        :half_turn => (@width - 1 - x, @height - 1 - y)
        :turn_left => (y, @width - 1 - x)
        :flip_left_right => (@width - 1 - x, y)
        :flip_top_bottom => (x, @height - 1 - y)
        :transpose => (y, x)
        :transverse => (@height - 1 - y, @width - 1 - x)
      }

      dots[to_y * width + to_x] = @dots[y * @width + x]
    }
  }

  Picture { width, height, dots }
}

pub fn Picture.cropped(self, left: Size, top: Size, width: Size, height: Size) -> Picture {
  require left + width <= @width, top + height <= @height

  var dots = List<u8>()
  for y in top..top + height {
    for x in left..left + width { dots.push(@dots[y * @width + x]) }
  }

  Picture { width, height, dots }
}

// The picture of each dot's bit that's worth 2^number.
pub fn Picture.plane(self, number: Int) -> Picture {
  Picture { width: @width, height: @height, dots: @dots.map(dot => (dot >> number) & 1) }
}

// Puts each dot in turn on a sheet, if it lands there.
pub fn Picture.place(self, left: Int, top: Int, edit out: [u8], sheet: Layout, plane_count: Size) {
  (bits, stride) = (bits_of(sheet), stride_of(sheet))
  mask = u8((1 << bits) - 1)
  for i, dot in @dots {
    (x, y) = (left + i % @width, top + i / @width)
    if not (0 <= x < sheet.width and 0 <= y < sheet.height) { continue }
    shift = shift_of(x, bits, sheet.order)
    for number in 0..plane_count {
      edit byte = out[(number * sheet.height + y) * stride + x * bits / 8]
      byte = (byte & ~(mask << shift)) | (((dot >> number) & mask) << shift)
    }
  }
}

// Walks over a grid from its first copy, and places each one that's inside the sheet.
pub fn Picture.fill(
  self,
  first: (Int, Int),
  gaps: (Int, Int),
  edit out: [u8],
  sheet: Layout,
  plane_count: Size,
) {
  if @dots.is_empty() { return }
  for top in first.1..sheet.height by @height + gaps.1 {
    for left in first.0..sheet.width by @width + gaps.0 {
      if left >= 0 and top >= 0 and left + @width <= sheet.width and top + @height <= sheet.height {
        @place(left, top, edit out, sheet, plane_count)
      }
    }
  }
}

// A page of random dots and random padding. It stops at its last dot's byte, so that reading any
// further panics.
pub fn noise(layout: Layout, seed: u64 = 1) -> List<u8> {
  if layout.height == 0 { return [] }
  size = (layout.height - 1) * stride_of(layout) + stride_of(Layout { ..layout, padding: :tight })
  var rng = random.new(seed)
  List.filled_by(size, _ => u8(rng.below(256)))
}

fn bits_of(layout: Layout) -> Int {
  match layout.depth {
    :one => 1
    :two => 2
    :four => 4
  }
}

fn stride_of(layout: Layout) -> Int {
  tight = (layout.width * bits_of(layout)).ceil_div(8)
  match layout.padding {
    :tight => tight
    :align(multiple) => tight.ceil_div(multiple) * multiple
    :stride(stride) => stride
  }
}

fn shift_of(x: Int, bits: Int, order: BitOrder) -> Int {
  match order {
    :lsb_first => x * bits % 8
    :msb_first => 8 - bits - x * bits % 8
  }
}

test "the model, worked by hand" {
  // 1 2 3                    0 1
  // 0 0 2   turns right to   0 2
  //                          2 3
  layout = Layout { width: 3, height: 2, depth: :two }
  picture = unpack([0b01_10_11_11, 0b00_00_10_11], layout)
  expect picture.dots == [1, 2, 3, 0, 0, 2]
  expect picture.turned(:turn_right) == Picture { width: 2, height: 3, dots: [0, 1, 0, 2, 2, 3] }
  expect picture.cropped(1, 1, 2, 1) == Picture { width: 2, height: 1, dots: [0, 2] }
  expect picture.pack(Layout { ..layout, order: :lsb_first }) == [0b00_11_10_01, 0b00_10_00_00]
}
