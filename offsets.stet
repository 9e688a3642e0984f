// Terms and lemmas for proofs about rows that lie at even steps in a buffer.

// The row that byte `at` of a buffer is in.
pub spec fn row_of(at: Int, stride: Int) -> Int {
  opaque

  claim if at >= 0 { result >= 0 }

  if stride > 0 { at / stride } else { 0 }
}

// How far it is from the start of that row.
pub spec fn offset_of(at: Int, stride: Int) -> Int {
  opaque

  claim if at >= 0 and stride > 0 { 0 <= result < stride }

  if stride > 0 { at % stride } else { 0 }
}

// Which bytes are above row `y`, and which are in it.
pub proof fn locate_row(stride: Int, y: Int) {
  require stride > 0, y >= 0

  claim y * stride >= 0
  claim every at: Size {
    (row_of(at, stride) < y) == (at < y * stride)
      and (row_of(at, stride) == y) == (y * stride <= at < y * stride + stride)
      and if row_of(at, stride) == y { offset_of(at, stride) == at - y * stride }
  }
}

// Row `y` starts somewhere between rows 0 and `last`, whichever way they run.
pub proof fn lies_between(step: Int, y: Int, last: Int) {
  require 0 <= y <= last

  claim min(0, last * step) <= y * step <= max(0, last * step)
}

pub proof fn row_is_inside(stride: Int, y: Int, height: Int) {
  require 0 <= stride, 0 <= y < height

  claim 0 <= y * stride and y * stride + stride <= height * stride
}

// A byte keeps its place in its row if `top` more rows are put above it.
pub proof fn move_down(stride: Int, top: Int, at: Int) {
  require stride > 0, top >= 0, at >= 0

  claim row_of(top * stride + at, stride) == top + row_of(at, stride)
  claim offset_of(top * stride + at, stride) == offset_of(at, stride)
  claim at == row_of(at, stride) * stride + offset_of(at, stride)
}

// Where byte `i` of row `y` is.
pub proof fn locate_byte(stride: Int, y: Int, i: Int) {
  require y >= 0, 0 <= i < stride

  claim y * stride >= 0
    and row_of(y * stride + i, stride) == y
    and offset_of(y * stride + i, stride) == i
}

pub proof fn is_above(stride: Int, y: Int, at: Int) {
  require stride > 0, at >= 0

  claim (row_of(at, stride) < y) == (at < y * stride)
  claim at == row_of(at, stride) * stride + offset_of(at, stride)
}
