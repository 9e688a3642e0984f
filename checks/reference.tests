test "dots are found in either bit order, worked by hand" {
  bytes: List<u8> = [0b01_10_11_00, 0xff, 0b00_00_10_11]
  layout = Layout { width: 3, height: 2, depth: :two, padding: :align(2) }
  (high_first, low_first) = (Packing(layout), Packing(Layout { ..layout, order: :lsb_first }))
  expect List.filled_by(3, x => high_first.dot_at(bytes, x, 0)) == [1, 2, 3]
  expect List.filled_by(3, x => low_first.dot_at(bytes, x, 1)) == [3, 2, 0]

  var changed = copy bytes
  high_first.set_dot(edit changed, 2, 1, 1)
  expect changed == [0b01_10_11_00, 0xff, 0b00_00_01_11]
}
