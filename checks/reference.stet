// Finds dots one at a time, for the programs here to check the package against. It shares the
// package's types but none of its functions or table columns, or one slip could change both. It
// repeats some of model.tests, which a program can't import.
import sideways { BitOrder, Layout, Orientation }

// Where a layout's dots are in its bytes.
pub data Packing { bits: Int, stride: Int, order: BitOrder }

pub fn Packing.new(layout: Layout) -> Packing {
  bits = match layout.depth {
    :one => 1
    :two => 2
    :four => 4
  }

  tight = (layout.width * bits).ceil_div(8)
  stride = match layout.padding {
    :tight => tight
    :align(multiple) => tight.ceil_div(multiple) * multiple
    :stride(stride) => stride
  }

  Packing { bits, stride, order: layout.order }
}

// An x past the width is in the padding, and a y past the height is in a later plane.
pub fn Packing.dot_at(self, bytes: [u8], x: Int, y: Int) -> u8 {
  require @byte_of(x, y) < bytes.size

  (bytes[@byte_of(x, y)] >> @shift_of(x)) & @mask()
}

pub fn Packing.set_dot(self, edit bytes: [u8], x: Int, y: Int, dot: u8) {
  require @byte_of(x, y) < bytes.size

  edit byte = bytes[@byte_of(x, y)]
  byte = (byte & ~(@mask() << @shift_of(x))) | (dot << @shift_of(x))
}

// What a plane has of a page's dot. That's the whole dot, unless the page is split.
pub fn Packing.part_of(self, dot: u8, plane: Int) -> u8 { (dot >> plane) & @mask() }

fn Packing.mask(self) -> u8 { u8((1 << @bits) - 1) }

fn Packing.byte_of(self, x: Int, y: Int) -> Int { y * @stride + x * @bits / 8 }

fn Packing.shift_of(self, x: Int) -> Int {
  match @order {
    :lsb_first => x * @bits % 8
    :msb_first => 8 - @bits - x * @bits % 8
  }
}

// Where a turn or a flip takes the source's dot at (x, y).
pub fn moved(x: Int, y: Int, source: Layout, orientation: Orientation) -> (Int, Int) {
  (from_right, from_bottom) = (source.width - 1 - x, source.height - 1 - y)
  match orientation {
    :upright => (x, y)
    :turn_right => (from_bottom, x)
    :half_turn => (from_right, from_bottom)
    :turn_left => (y, from_right)
    :flip_left_right => (from_right, y)
    :flip_top_bottom => (x, from_bottom)
    :transpose => (y, x)
    :transverse => (from_bottom, from_right)
  }
}
