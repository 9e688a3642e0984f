import ./layout { Depth }
import ./model
import ./orientation { Orientation }

test "every ragged edge matches the model, in short rows and long ones" {
  orientation = each(Orientation.upright, :half_turn, :flip_left_right, :flip_top_bottom)
  (depth, order, target_order) = (each(Depth.all), each(BitOrder.all), each(BitOrder.all))
  for extra in 1..=8 {
    for width in [extra, 8 + extra, 1200 + extra] {
      source = Layout { width, height: 4, depth, order, padding: :align(3) }
      target = Layout { width, height: 2, depth, order: target_order, padding: :align(4) }
      bytes = model.noise(source)
      var out = List.filled(target.size(), u8(0xff))
      convert(Job { source, orientation, first_row: 2, target }, bytes, edit out)
      expect out == model.unpack(bytes, source).turned(orientation).pack(target, first_row: 2)
    }
  }
}
