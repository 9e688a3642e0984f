import ./job { expect_model_result }
import ./layout { Depth }
import ./orientation { Orientation }

test "every ragged edge matches the model, in short rows and long ones" {
  orientation = each(Orientation.upright, :half_turn, :flip_left_right, :flip_top_bottom)
  (depth, order, target_order) = (each(Depth.all), each(BitOrder.all), each(BitOrder.all))
  for extra in 1..=8 {
    for width in [extra, 8 + extra, 1200 + extra] {
      source = Layout { width, height: 4, depth, order, padding: :align(3) }
      target = Layout { width, height: 2, depth, order: target_order, padding: :align(4) }
      expect_model_result(Job { source, orientation, first_row: 2, target })
    }
  }
}

test "a long row that's split into planes has no seams" {
  orientation = each(Orientation.upright, :flip_left_right)
  (depth, order) = (each(Depth.two, :four), each(BitOrder.all))
  seam = each(8 * line_size, 4096 * 8 / depth.bits)
  for width in [seam - 1, seam, seam + 1, 2 * seam + 5] {
    source = Layout { width, height: 2, depth, order }
    target = Layout { width, height: 2, depth: :one }
    expect_model_result(Job { source, orientation, first_row: 0, target })
  }
}

test "a row can start and end anywhere in a byte, on either side of a line's end" {
  orientation = each(Orientation.upright, :half_turn)
  (depth, order, target_order) = (each(Depth.all), each(BitOrder.all), each(BitOrder.all))
  target_depth = each(depth, Depth.one)
  line_width = 8 * line_size / target_depth.bits
  source = Layout { width: line_width + 8, height: 2, depth, order }
  for first_column in 0..8 {
    for width in [1, line_width - 1, line_width, line_width + 1] {
      target = Layout { width, height: 2, depth: target_depth, order: target_order }
      expect_model_result(Job { source, orientation, first_column, first_row: 0, target })
    }
  }
}
