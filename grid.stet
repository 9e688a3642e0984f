// Lemmas about rows that lie at even steps in a buffer.

// Row `y` starts somewhere between rows 0 and `last`, whichever way they run.
pub proof fn lies_between(step: Int, y: Int, last: Int) {
  require 0 <= y <= last

  claim min(0, last * step) <= y * step <= max(0, last * step)

  if step >= 0 { mul_monotonic(y, last, step) } else { mul_monotonic(y, last, -step) }
}

pub proof fn row_is_inside(stride: Int, y: Int, height: Int) {
  require 0 <= stride, 0 <= y < height

  claim 0 <= y * stride and y * stride + stride <= height * stride

  mul_monotonic(y + 1, height, stride)
}
