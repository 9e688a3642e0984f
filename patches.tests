import ./layout { BitOrder, Depth, Layout }
import ./model
import ./orientation { Orientation }
import ./samples { noisy_sheet }

type Side = Int where 1 <= it <= 90
type Margin = Int where 0 <= it <= 20

// A generated stamp, and how far its sheet goes beyond it.
data Sample {
  width: Side,
  height: Side,
  depth: Depth,
  orders: (BitOrder, BitOrder),
  orientation: Orientation,
  is_planar: Bool,
  left: Margin,
  right: Margin,
  bottom: Margin,
}

fn Sample.expect_model_sheet(
  self,
  work: fn(Stamp, [u8], edit [u8], edit [u8], edit [u8], edit [u8]),
) {
  source = Layout { width: @width, height: @height, depth: @depth, order: @orders.0 }
  bytes = model.noise(source)
  picture = model.unpack(bytes, source).turned(@orientation)
  depth: Depth = if @is_planar { :one } else { @depth }
  target = Layout { width: picture.width, height: picture.height, depth, order: @orders.1 }
  job = Job { source, orientation: @orientation, first_row: 0, target }
  sheet = Layout { ..target, width: @left + target.width + @right, height: target.height + @bottom }
  before = noisy_sheet(sheet, @depth)
  var expected = copy before.bytes, out = copy before.bytes
  picture.place(@left, 0, edit expected, sheet, before.plane_count)
  stamp = Stamp { job, left: @left, stride: sheet.stride() }
  with_planes(edit out, sheet.size(), (edit a, edit b, edit c, edit d) => {
    work(stamp, bytes, edit a, edit b, edit c, edit d)
  })

  expect out == expected
}

test "a stamp can be cut into parts of any height" (sample: Sample, extra_rows: Margin) {
  sample.expect_model_sheet((stamp, bytes, edit a, edit b, edit c, edit d) => {
    place_in_parts(stamp, 1 + extra_rows, bytes, edit a, edit b, edit c, edit d)
  })
}

test "a stamp can be cut into pieces of any width" (sample: Sample, extra_bytes: Margin) {
  sample.expect_model_sheet((stamp, bytes, edit a, edit b, edit c, edit d) => {
    place_in_pieces(stamp, 1 + extra_bytes, bytes, edit a, edit b, edit c, edit d)
  })
}
