import ./layout { BitOrder, Depth }
import ./model
import ./series { Copies, Series }

type Small = Int where 0 <= it <= 12
type Width = Int where 1 <= it <= 400
type Height = Int where 1 <= it <= 40

test "the seeds make the other copies, with a mask of any size" (
  size: (Small, Small),
  gaps: (Small, Small),
  first: (Small, Small),
  sheet_size: (Width, Height),
  depth: Depth,
  order: BitOrder,
  extra_bytes: Small,
) {
  layout = Layout { width: 1 + size.0, height: 1 + size.1, depth }
  picture = model.unpack(model.noise(layout), layout)
  sheet = Layout { width: sheet_size.0, height: sheet_size.1, depth, order, padding: :align(3) }
  across = Series { start: first.0, length: layout.width, gap: gaps.0, side: sheet.width }
  down = Series { start: first.1, length: layout.height, gap: gaps.1, side: sheet.height }
  grid = Copies { across, down }.grid() else return
  pattern = Pattern.new(grid, sheet)

  // Two rows of another plane come first.
  var out = model.noise(Layout { ..sheet, height: 2 + sheet.height }, 2)
  var expected = copy out
  picture.fill(first, gaps, edit expected[2 * sheet.stride()..], sheet, 1)
  seeds = pattern.seed_copies(grid)
  for x in seeds.across.first..seeds.across.end by layout.width + gaps.0 {
    picture.place(x, seeds.down.first, edit out[2 * sheet.stride()..], sheet, 1)
  }

  var mask = List.filled(1 + extra_bytes * extra_bytes, u8(0x5a))
  pattern.repeat_with(edit mask, 2, edit out)
  expect out == expected
}
