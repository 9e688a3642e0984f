import ./layout { Depth }
import ./model
import ./orientation { Orientation }
import ./sharing

test "every ragged edge matches the model, in short rows and long ones" {
  orientation = each(Orientation.upright, :half_turn, :flip_left_right, :flip_top_bottom)
  (depth, order, target_order) = (each(Depth.all), each(BitOrder.all), each(BitOrder.all))
  for extra in 1..=8 {
    for width in [extra, 8 + extra, 1200 + extra] {
      source = Layout { width, height: 4, depth, order, padding: :align(3) }
      target = Layout { width, height: 2, depth, order: target_order, padding: :align(4) }
      bytes = model.noise(source)
      var out = List.filled(target.size(), u8(0xff))
      sharing.convert(Job { source, orientation, first_row: 2, target }, bytes, edit out)
      expect out == model.unpack(bytes, source).turned(orientation).pack(target, first_row: 2)
    }
  }
}

test "a long row that's split into planes has no seams" {
  orientation = each(Orientation.upright, :flip_left_right)
  (depth, order) = (each(Depth.two, :four), each(BitOrder.all))
  seam = each(8 * line_size, 4096 * 8 / depth.bits)
  for width in [seam - 1, seam, seam + 1, 2 * seam + 5] {
    source = Layout { width, height: 2, depth, order }
    target = Layout { width, height: 2, depth: :one }
    bytes = model.noise(source)
    var out = List.filled(depth.bits * target.size(), u8(0xff))
    sharing.convert(Job { source, orientation, first_row: 0, target }, bytes, edit out)
    turned = model.unpack(bytes, source).turned(orientation)
    for plane in 0..depth.bits {
      expect out.chunk(plane, target.size()) == turned.plane(plane).pack(target)
    }
  }
}

test "a row can start and end anywhere in a byte, on either side of a line's end" {
  orientation = each(Orientation.upright, :half_turn)
  (depth, order, target_order) = (each(Depth.all), each(BitOrder.all), each(BitOrder.all))
  target_depth = each(depth, Depth.one)
  line_width = 8 * line_size / target_depth.bits
  source = Layout { width: line_width + 8, height: 2, depth, order }
  bytes = model.noise(source)
  turned = model.unpack(bytes, source).turned(orientation)
  for first_column in 0..8 {
    for width in [1, line_width - 1, line_width, line_width + 1] {
      target = Layout { width, height: 2, depth: target_depth, order: target_order }
      job = Job { source, orientation, first_column, first_row: 0, target }
      var out = List.filled(job.plane_count() * target.size(), u8(0xff))
      sharing.convert(job, bytes, edit out)
      cropped = turned.cropped(first_column, 0, width, 2)
      for plane in 0..job.plane_count() {
        picture = if target_depth == depth { cropped } else { cropped.plane(plane) }
        expect out.chunk(plane, target.size()) == picture.pack(target)
      }
    }
  }
}
