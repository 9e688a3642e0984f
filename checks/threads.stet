// Checks every bit of results that the optimized code makes on real threads, which `stet test`
// doesn't use. The pages are just large enough for each way of sharing a job.
import random
import sideways { BitOrder, Depth, Format, Layout, Orientation, Padding, Page }
import ./reference { Packing }

data Wrong { call: Text, source: Layout, orientation: Orientation, format: Format, first_row: Int }

// A row has `size` bytes of dots, at any depth. Each call of convert_rows asks for `rows_per_call`.
table Shape | size: Size | height: Size | rows_per_call: Size {
  page      | 301        | 1103         | 333
  tall      | 7          | 20_011       | 5
  wide      | 1201       | 67           | 8500
}

const paddings: List<Padding> = [:tight, :align(4), :align(200)]

fn main() {
  var rng = random.new(1)
  for shape in Shape.all {
    for depth in Depth.all {
      for orientation in Orientation.all {
        for is_planar in [false, true] {
          for order in BitOrder.all {
            width = shape.size * 8 / depth.bits - rng.below(8)
            padding = paddings[rng.below(3)]
            source = Layout { width, height: shape.height, depth, order, padding }
            format = Format {
              order: BitOrder.all[rng.below(2)],
              padding: paddings[rng.below(3)],
              is_planar,
            }

            check(source, orientation, format, shape.rows_per_call, edit rng)
          }
        }
      }
    }
  }
}

fn check(
  source: Layout,
  orientation: Orientation,
  format: Format,
  count: Size,
  edit rng: random.Rng,
) {
  // The page stops at its last dot's byte, and its padding is noise too.
  size = source.size() - source.stride() + source.row_size()
  bytes = List.filled_by(size, _ => u8(rng.below(256)))
  page = Page.new(bytes, source).turned(orientation)
  target = page.output_layout(format)
  (planes, stride) = (moved_dot_by_dot(bytes, source, orientation, target), target.stride())
  wrong = Wrong { call: "convert", source, orientation, format, first_row: 0 }
  if page.convert(format).bytes != planes.flatten() { fail wrong }

  for first_row in 0..target.height by count {
    row_count = min(count, target.height - first_row)
    var out = List.filled(page.output_size(row_count, format), u8(0xff))
    page.convert_rows(first_row, row_count, edit out, format)
    if out != planes.flat_map(plane => copy plane[first_row * stride..][..row_count * stride]) {
      fail Wrong { ..wrong, call: "convert_rows", first_row }
    }
  }

  var bands = page.bands(1 + rng.below(100), format)
  var joined = List.filled(planes.size, List<u8>())
  while bands.advance() {
    for number, edit plane in joined { plane.extend(bands.plane(number)) }
  }

  if joined != planes { fail Wrong { ..wrong, call: "bands" } }
  if not places_a_crop(page, format, planes, edit rng) { fail Wrong { ..wrong, call: "place" } }
}

// Whether a random crop, placed near a sheet's corner, leaves every bit of the buffer right.
fn places_a_crop(page: Page, format: Format, planes: [List<u8>], edit rng: random.Rng) -> Bool {
  (left, top) = (rng.below(min(8, page.width() / 2)), rng.below(min(8, page.height() / 2)))
  (width, height) = (page.width() - left - rng.below(3), page.height() - top - rng.below(3))
  (x, y) = (rng.below(11) - 2, rng.below(5) - 2)
  sheet = page.output_layout(format)
  packing = Packing(sheet)
  size = planes.size * sheet.size() - sheet.stride() + sheet.row_size()
  var out = List.filled_by(size, _ => u8(rng.below(256)))
  var expected = copy out
  for number, plane in planes {
    for to_y in max(0, y)..min(y + height, sheet.height) {
      for to_x in max(0, x)..min(x + width, sheet.width) {
        dot = packing.dot_at(plane, left + to_x - x, top + to_y - y)
        packing.set_dot(edit expected, to_x, number * sheet.height + to_y, dot)
      }
    }
  }

  page.cropped(left, top, width, height).place(x, y, edit out, sheet, format.is_planar)
  out == expected
}

// Returns each plane of the result.
fn moved_dot_by_dot(
  bytes: [u8],
  source: Layout,
  orientation: Orientation,
  target: Layout,
) -> List<List<u8>> {
  (from, to) = (Packing(source), Packing(target))
  var planes = List.filled(from.bits / to.bits, List.filled(target.height * to.stride, u8(0)))
  for y in 0..source.height {
    for x in 0..source.width {
      (to_x, to_y) = reference.moved(x, y, source, orientation)
      dot = from.dot_at(bytes, x, y)
      for number, edit plane in planes {
        to.set_dot(edit plane, to_x, to_y, to.part_of(dot, number))
      }
    }
  }

  planes
}
