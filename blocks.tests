import ./job { expect_model_result }
import ./layout { BitOrder, Depth, Layout }
import ./orientation { Orientation }

test "a strip can start and end anywhere in a byte" {
  orientation = each(Orientation.turn_right, :turn_left, :transpose, :transverse)
  (depth, order, target_order) = (each(Depth.all), each(BitOrder.all), each(BitOrder.all))
  side = line_bits / depth.bits
  for first_row in 0..8 {
    source = Layout { width: side + 19, height: 1 + first_row, depth, order, padding: :align(3) }
    for height in [1, side, side + 3] {
      target = Layout {
        width: source.height,
        height,
        depth,
        order: target_order,
        padding: :align(4),
      }

      expect_model_result(Job { source, orientation, first_row, target })
    }
  }
}

test "pages that end at and around the edge of a tile or a block match the model" {
  (orientation, depth) = (each(Orientation.turn_right, :turn_left), each(Depth.all))
  for side in [64 / depth.bits, line_bits / depth.bits] {
    for (width, height) in [(side, side), (side - 1, side + 1), (side + 1, 2 * side - 1)] {
      source = Layout { width, height, depth }
      target = Layout { width: height, height: width, depth }
      expect_model_result(Job { source, orientation, first_row: 0, target })
    }
  }
}

test "jobs that just fill a strip of each width, or spill out of it, match the model" {
  (orientation, depth) = (each(Orientation.turn_right, :turn_left), each(Depth.all))
  for words in [1, 2, 4, 8, strip_words] {
    full = words * 64 / depth.bits
    source = Layout { width: full + 3, height: line_bits / depth.bits + 9, depth }
    for height in [full, full + 1] {
      target = Layout { width: source.height, height, depth }
      expect_model_result(Job { source, orientation, first_row: 0, target })
    }
  }
}
