// Checks samples of the results for pages as large as real ones, which the tests can't afford, and
// for very thin ones.
import random
import sideways { Depth, Format, Layout, Orientation, Page, PositiveSize }
import ./reference { Packing }

const samples = 20_000

// The first is A0 at 1200 dpi.
const sizes: List<(Size, Size)> = [(39_733, 56_173), (3, 1_000_003), (1_000_003, 3)]

pub data Case { name: Text, orientation: Orientation, format: Format = Format {} }

data WrongDot { name: Text, source: Layout, x: Int, y: Int }
data WrongBand { name: Text, band: Layout, first_row: Int }

const planar = Format { is_planar: true }

pub const cases: List<Case> = [
  Case { name: "copy", orientation: :upright },
  Case { name: "other bit order", orientation: :upright, format: Format { order: :lsb_first } },
  Case { name: "half turn", orientation: :half_turn },
  Case { name: "turn right", orientation: :turn_right },
  Case { name: "turn left", orientation: :turn_left },
  Case { name: "split", orientation: :upright, format: planar },
  Case { name: "turn and split", orientation: :turn_right, format: planar },
]

fn main() {
  for (width, height) in sizes {
    for depth in Depth.all { check_cases(Layout { width, height, depth }) }
  }
}

// It's quicker than a random number generator, which matters for a gigabyte.
pub fn noise(size: Size) -> List<u8> {
  List.filled_by(size, i => u8.wrap((u64(i) *% u64(i) *% 0x9e37_79b9_7f4a_7c15) >> 56))
}

fn check_cases(layout: Layout) {
  bytes = noise(layout.size())
  for case in cases {
    page = Page.new(bytes, layout).turned(case.orientation)
    var out = List.filled(page.output_size(page.height(), case.format), u8(0xff))
    page.convert_rows(0, page.height(), edit out, case.format)
    check_samples(case, bytes, layout, out, page.output_layout(case.format))
    check_bands(case, page, 16, out)
    check_bands(case, page, 64, out)
  }
}

fn check_samples(case: Case, bytes: [u8], source: Layout, out: [u8], target: Layout) {
  var rng = random.new(1)
  (from, to) = (Packing(source), Packing(target))
  for _ in 0..samples {
    (x, y) = (rng.below(source.width), rng.below(source.height))
    (to_x, to_y) = reference.moved(x, y, source, case.orientation)
    for plane in 0..from.bits / to.bits {
      expected = to.part_of(from.dot_at(bytes, x, y), plane)
      if to.dot_at(out, to_x, plane * target.height + to_y) != expected {
        fail WrongDot { name: case.name, source, x, y }
      }
    }
  }
}

// Tests run parallel loops in order, so this is where the ways of sharing a job meet real threads.
fn check_bands(case: Case, page: Page, height: PositiveSize, whole: [u8]) {
  var bands = page.bands(height, case.format)
  var rows = List.filled(page.output_size(height, case.format), u8(0xff))
  while bands.advance() {
    page.convert_rows(bands.first_row, bands.row_count, edit rows, case.format)
    (start, size) = (bands.first_row * bands.layout().stride(), bands.layout().size())
    for number in 0..bands.plane_count() {
      expected = whole.chunk(number, whole.size / bands.plane_count())[start..][..size]
      if bands.plane(number) != expected or rows.chunk(number, size) != expected {
        fail WrongBand { name: case.name, band: bands.layout(), first_row: bands.first_row }
      }
    }
  }
}
