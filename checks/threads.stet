// Checks every bit of results that the optimized code makes on real threads, which `stet test`
// doesn't use. The pages are just large enough for each way of sharing a job.
import random
import sideways { BitOrder, Depth, Format, Layout, Orientation, Padding, Page }

data Wrong { call: Text, source: Layout, orientation: Orientation, format: Format, first_row: Int }

// A row has `size` bytes of dots, at any depth. Each call of convert_rows asks for `rows_per_call`.
table Shape | size: Size | height: Size | rows_per_call: Size {
  page      | 301        | 1103         | 333
  tall      | 7          | 20_011       | 5
  wide      | 1201       | 67           | 8500
}

const paddings: List<Padding> = [:tight, :align(4), :align(200)]

fn main() {
  var rng = random.new(1)
  for shape in Shape.all {
    for depth in Depth.all {
      for orientation in Orientation.all {
        for is_planar in [false, true] {
          for order in BitOrder.all {
            width = shape.size * 8 / bits_of(depth) - rng.below(8)
            padding = paddings[rng.below(3)]
            source = Layout { width, height: shape.height, depth, order, padding }
            format = Format {
              order: BitOrder.all[rng.below(2)],
              padding: paddings[rng.below(3)],
              is_planar,
            }

            check(source, orientation, format, shape.rows_per_call, edit rng)
          }
        }
      }
    }
  }
}

fn check(
  source: Layout,
  orientation: Orientation,
  format: Format,
  count: Size,
  edit rng: random.Rng,
) {
  // The page stops at its last dot's byte, and its padding is noise too.
  size = source.size() - source.stride() + source.row_size()
  bytes = List.filled_by(size, _ => u8(rng.below(256)))
  page = Page.new(bytes, source).turned(orientation)
  target = page.output_layout(format)
  (planes, stride) = (moved_dot_by_dot(bytes, source, orientation, target), target.stride())
  wrong = Wrong { call: "convert", source, orientation, format, first_row: 0 }
  if page.convert(format).bytes != planes.flatten() { fail wrong }

  for first_row in 0..target.height by count {
    row_count = min(count, target.height - first_row)
    var out = List.filled(page.output_size(row_count, format), u8(0xff))
    page.convert_rows(first_row, row_count, edit out, format)
    if out != planes.flat_map(plane => copy plane[first_row * stride..][..row_count * stride]) {
      fail Wrong { ..wrong, call: "convert_rows", first_row }
    }
  }

  var bands = page.bands(1 + rng.below(100), format)
  var joined = List.filled(planes.size, List<u8>())
  while bands.advance() {
    for number, edit plane in joined { plane.extend(bands.plane(number)) }
  }

  if joined != planes { fail Wrong { ..wrong, call: "bands" } }
  if not places_a_crop(page, format, planes, edit rng) { fail Wrong { ..wrong, call: "place" } }
}

// Whether a random crop, placed near a sheet's corner, leaves every bit of the buffer right.
fn places_a_crop(page: Page, format: Format, planes: [List<u8>], edit rng: random.Rng) -> Bool {
  (left, top) = (rng.below(min(8, page.width() / 2)), rng.below(min(8, page.height() / 2)))
  (width, height) = (page.width() - left - rng.below(3), page.height() - top - rng.below(3))
  (x, y) = (rng.below(11) - 2, rng.below(5) - 2)
  sheet = page.output_layout(format)
  (bits, stride) = (bits_of(sheet.depth), sheet.stride())
  size = planes.size * sheet.size() - stride + sheet.row_size()
  var out = List.filled_by(size, _ => u8(rng.below(256)))
  var expected = copy out
  for number, plane in planes {
    for to_y in max(0, y)..min(y + height, sheet.height) {
      for to_x in max(0, x)..min(x + width, sheet.width) {
        (from_x, from_y) = (left + to_x - x, top + to_y - y)
        dot = plane[from_y * stride + from_x * bits / 8] >> shift_of(from_x, bits, sheet.order)
        (mask, shift) = (u8((1 << bits) - 1), shift_of(to_x, bits, sheet.order))
        edit byte = expected[(number * sheet.height + to_y) * stride + to_x * bits / 8]
        byte = (byte & ~(mask << shift)) | ((dot & mask) << shift)
      }
    }
  }

  page.cropped(left, top, width, height).place(x, y, edit out, sheet, format.is_planar)
  out == expected
}

// Returns each plane of the result. This repeats model.tests, which a program can't import.
fn moved_dot_by_dot(
  bytes: [u8],
  source: Layout,
  orientation: Orientation,
  target: Layout,
) -> List<List<u8>> {
  (source_bits, target_bits) = (bits_of(source.depth), bits_of(target.depth))
  (source_stride, target_stride) = (source.stride(), target.stride())
  var planes = List.filled(source_bits / target_bits, List.filled(target.size(), u8(0)))
  for y in 0..source.height {
    for x in 0..source.width {
      (from_right, from_bottom) = (source.width - 1 - x, source.height - 1 - y)
      (to_x, to_y) = match orientation {
        :upright => (x, y)
        :turn_right => (from_bottom, x)
        :half_turn => (from_right, from_bottom)
        :turn_left => (y, from_right)
        :flip_left_right => (from_right, y)
        :flip_top_bottom => (x, from_bottom)
        :transpose => (y, x)
        :transverse => (from_bottom, from_right)
      }

      dot = bytes[y * source_stride + x * source_bits / 8] >> shift_of(x, source_bits, source.order)
      for number, edit plane in planes {
        value = (dot >> number) & u8((1 << target_bits) - 1)
        plane[to_y * target_stride + to_x * target_bits / 8] |= value
          << shift_of(to_x, target_bits, target.order)
      }
    }
  }

  planes
}

fn bits_of(depth: Depth) -> Int {
  match depth {
    :one => 1
    :two => 2
    :four => 4
  }
}

fn shift_of(x: Int, bits: Int, order: BitOrder) -> Int {
  match order {
    :lsb_first => x * bits % 8
    :msb_first => 8 - bits - x * bits % 8
  }
}
