import ./layout { BitOrder, Depth }
import ./model
import ./series { Series }

type Small = Int where 0 <= it <= 12
type Width = Int where 1 <= it <= 400
type Height = Int where 1 <= it <= 40

test "the seeds make the other copies, with a mask of any size" (
  size: (Small, Small),
  gaps: (Small, Small),
  first: (Small, Small),
  sheet_size: (Width, Height),
  depth: Depth,
  order: BitOrder,
  extra_bytes: Small,
) {
  layout = Layout { width: 1 + size.0, height: 1 + size.1, depth }
  picture = model.unpack(model.noise(layout), layout)
  sheet = Layout { width: sheet_size.0, height: sheet_size.1, depth, order, padding: :align(3) }
  across = Series { start: first.0, length: layout.width, gap: gaps.0, side: sheet.width }
  down = Series { start: first.1, length: layout.height, gap: gaps.1, side: sheet.height }
  (first_x, end_x) = across.starts() else return
  (first_y, end_y) = down.starts() else return
  pattern = Pattern {
    across: across.stripes(first_x, end_x),
    down: down.stripes(first_y, end_y),
    sheet,
  }

  // Two rows of another plane come first.
  var out = model.noise(Layout { ..sheet, height: 2 + sheet.height }, 2)
  var expected = copy out
  picture.fill(first, gaps, edit expected[2 * sheet.stride()..], sheet, 1)
  for x in first_x..min(end_x, pattern.seed_right()) by layout.width + gaps.0 {
    picture.place(x, first_y, edit out[2 * sheet.stride()..], sheet, 1)
  }

  var mask = List.filled(1 + extra_bytes * extra_bytes, u8(0x5a))
  pattern.repeat_with(edit mask, 2, edit out)
  expect out == expected
}
