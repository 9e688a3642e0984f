test "familiar chains reduce to the operations that they're known as" {
  expect Orientation.of_chain([]) == :upright
  expect Orientation.of_chain([:turn_right, :turn_right]) == :half_turn
  expect Orientation.of_chain([:turn_right, :turn_right, :turn_right]) == :turn_left
  expect Orientation.of_chain([:flip_left_right, :flip_top_bottom]) == :half_turn
}

test "the order of a turn and a flip matters" {
  expect Orientation.turn_right.then(:flip_left_right) == :transpose
  expect Orientation.flip_left_right.then(:turn_right) == :transverse
}

test "an operation and its inverse cancel" {
  orientation = each(Orientation.all)
  expect orientation.then(orientation.inverse()) == :upright
}
