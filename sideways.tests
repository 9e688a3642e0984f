test "a page needs all of its dots, but not its last row's padding" {
  layout = Layout { width: 9, height: 2, depth: :one, padding: :align(4) }
  expect Page.new([1, 2, 3, 4, 5, 6], layout) succeeds
  expect Page.new([1, 2, 3, 4, 5], layout) fails :source_too_small(Shortfall {
    needed: 6,
    given: 5,
  })
}

test "rows can't overlap" {
  layout = Layout { width: 9, height: 2, depth: :one, padding: :stride(1) }
  expect Page.new([1, 2, 3, 4], layout) fails :stride_too_small(Shortfall { needed: 2, given: 1 })
}

test "a page keeps its turns as one orientation" {
  bytes: List<u8> = [0, 0]
  page = Page.new(bytes, Layout { width: 3, height: 2, depth: :one })
  turned = page.turned(:turn_right).turned(:flip_left_right)
  expect turned.orientation == :transpose
  expect (turned.width(), turned.height()) == (2, 3)
}
