// Times the package on a page of a given size, and checks samples of every result, since the tests
// can't afford pages as large as real ones.
import random
import sideways { Depth, Format, Layout, Orientation, Page }
import ../checks/reference { Packing }

const rounds = 3
const samples = 20_000

type Side = Size where it >= 1

data Case { name: Text, orientation: Orientation, format: Format = Format {} }

data WrongDot { name: Text, x: Int, y: Int }
data WrongBand { name: Text, first_row: Int }

const planar = Format { is_planar: true }

const cases: List<Case> = [
  Case { name: "copy", orientation: :upright },
  Case { name: "other bit order", orientation: :upright, format: Format { order: :lsb_first } },
  Case { name: "half turn", orientation: :half_turn },
  Case { name: "turn right", orientation: :turn_right },
  Case { name: "turn left", orientation: :turn_left },
  Case { name: "split", orientation: :upright, format: planar },
  Case { name: "turn and split", orientation: :turn_right, format: planar },
]

fn main() -> u8 {
  [some(width), some(height)] = Env.args().map(arg => Side.of(try arg.to_int())) else {
    Log.line("usage: bench WIDTH HEIGHT")
    return 2
  }

  for depth in Depth.all { time_cases(Layout { width, height, depth }) }
  0
}

fn time_cases(layout: Layout) {
  bytes =
    List.filled_by(layout.size(), i => u8.wrap((u64(i) *% u64(i) *% 0x9e37_79b9_7f4a_7c15) >> 56))
  Console.print("{layout.depth.bits}-bit dots, {bytes.size / 1_000_000} MB")
  for case in cases {
    page = Page.new(bytes, layout).turned(case.orientation)
    var out = List.filled(page.output_size(page.height(), case.format), u8(0xff))
    whole = speed(bytes.size, () => page.convert_rows(0, page.height(), edit out, case.format))
    check_samples(case, bytes, layout, out, page.output_layout(case.format))
    check_bands(case, page, out)
    banded = speed(bytes.size, () => {
      var bands = page.bands(16, case.format)
      while bands.advance() {}
    })

    Console.print("  {case.name.pad_end(16)} whole {whole}, in bands {banded}")
  }
}

// Runs `work` a few times, and describes the fastest run.
fn speed<E>(size: Size, work: fn() fails E) -> Text fails E {
  var best = 24h
  for _ in 0..rounds {
    start = Clock.monotonic()
    work()
    best = min(best, Clock.monotonic() - start)
  }

  "{(F64(size) / best.float_seconds() / 1e9).to_fixed(2).pad_start(5)} GB/s"
}

fn check_samples(case: Case, bytes: [u8], source: Layout, out: [u8], target: Layout) {
  var rng = random.new(1)
  (from, to) = (Packing(source), Packing(target))
  for _ in 0..samples {
    (x, y) = (rng.below(source.width), rng.below(source.height))
    (to_x, to_y) = reference.moved(x, y, source, case.orientation)
    for plane in 0..from.bits / to.bits {
      expected = to.part_of(from.dot_at(bytes, x, y), plane)
      if to.dot_at(out, to_x, plane * target.height + to_y) != expected {
        fail WrongDot { name: case.name, x, y }
      }
    }
  }
}

// Tests run parallel loops in order, so this is where the ways of sharing a job meet real threads.
fn check_bands(case: Case, page: Page, whole: [u8]) {
  var bands = page.bands(64, case.format)
  var rows = List.filled(page.output_size(64, case.format), u8(0xff))
  while bands.advance() {
    page.convert_rows(bands.first_row, bands.row_count, edit rows, case.format)
    (start, size) = (bands.first_row * bands.layout().stride(), bands.layout().size())
    for number in 0..bands.plane_count() {
      expected = whole.chunk(number, whole.size / bands.plane_count())[start..][..size]
      if bands.plane(number) != expected or rows.chunk(number, size) != expected {
        fail WrongBand { name: case.name, first_row: bands.first_row }
      }
    }
  }
}
