// Times converting a page of any size, whole and in thin bands, as in `one_page 39733 56173`.
import sideways { Depth, Layout, Page, PositiveSize }
import ../checks/large_pages { cases, noise }

const rounds = 3

fn main() -> u8 {
  [some(width), some(height)] = Env.args().map(arg => PositiveSize.of(try arg.to_int())) else {
    Log.line("usage: one_page WIDTH HEIGHT")
    return 2
  }

  for depth in Depth.all { time_cases(Layout { width, height, depth }) }
  0
}

fn time_cases(layout: Layout) {
  bytes = noise(layout.size())
  Console.print("{layout.depth.bits}-bit dots, {bytes.size / 1_000_000} MB")
  for case in cases {
    page = Page.new(bytes, layout).turned(case.orientation)
    var out = List.filled(page.output_size(page.height(), case.format), u8(0xff))
    whole = speed(bytes.size, () => page.convert_rows(0, page.height(), edit out, case.format))
    banded = speed(bytes.size, () => {
      var bands = page.bands(16, case.format)
      while bands.advance() {}
    })

    Console.print("  {case.name.pad_end(16)} whole {whole}, in bands {banded}")
  }
}

// Runs `work` a few times, and describes the fastest run.
fn speed<E>(size: Size, work: fn() fails E) -> Text fails E {
  var best = 24h
  for _ in 0..rounds {
    start = Clock.monotonic()
    work()
    best = min(best, Clock.monotonic() - start)
  }

  "{(F64(size) / best.float_seconds() / 1e9).to_fixed(2).pad_start(5)} GB/s"
}
