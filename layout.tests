fn stride_of(width: Size, depth: Depth, padding: Padding) -> Size {
  Layout { width, height: 1, depth, padding }.stride()
}

test stride_of {
  0, :one, :align(4)     => 0
  8, :one, :tight        => 1
  9, :one, :tight        => 2
  9, :two, :tight        => 3
  9, :four, :tight       => 5
  8, :four, :align(4)    => 4
  9, :four, :align(4)    => 8
  9, :four, :stride(100) => 100
}

test "no layout makes the size checks panic" (layout: Layout, given: Size) {
  layout.check_source(given) catch _ { return }
  expect layout.height * layout.row_size() <= given
}

test "a size that overflows is refused" {
  side = each(1 << 30, 1 << 56)
  expect Layout { width: side, height: side, depth: :four }.size() fails :too_large
}

test "a refusal says what's wrong" {
  sizes = Shortfall { needed: 6, given: 5 }
  expect "{Misfit.stride_too_small(sizes)}" == "a row needs 6 bytes, but the stride is 5"
  expect "{Misfit.source_too_small(sizes)}" == "the page needs 6 bytes, but has only 5"
  expect "{Misfit.output_too_small(sizes)}" == "the output needs 6 bytes, but has only 5"
  expect "{Misfit.too_large}" == "the page would take more bytes than a list can hold"
}

expect "{Misfit.wrong_depth(DepthMismatch { needed: :two, given: :one })}"
  == "the sheet needs a depth of 2, but has a depth of 1"
