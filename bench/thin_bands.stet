// Times building an A0 sheet in bands of several heights, from pages that have a quarter turn.
import sideways { Gaps, Layout, OtherRows, Page }

const a0 = Layout { width: 39_733, height: 56_173, depth: :one }
const band_heights = [1, 8, 64, 512]

fn main() {
  bytes = List.filled(a0.size() + a0.height, u8(0x5a))
  poster = Page.new(bytes, Layout { ..a0, width: a0.height, height: a0.width }).turned(:turn_right)
  upright = poster.convert()
  Console.print("Seconds in bands of {band_heights} rows: on all cores, and on one")
  report("place a poster", poster, false)
  report("place it converted", Page.new(upright.bytes, upright.layout), false)
  report("fill with a rule", poster.cropped(0, 0, a0.width, 1), true)
  report("fill with office pages", poster.cropped(0, 0, 7016, 4961), true)
  report("fill with labels", poster.cropped(0, 0, 300, 150), true)
  report("fill with a tint", poster.cropped(0, 0, 2, 2), true)
}

fn report(name: Str, page: Page, is_filling: Bool) {
  var line = name.pad_end(24)
  for is_on_one_core in [false, true] {
    for height in band_heights {
      time = build(page, height, is_filling, is_on_one_core)
      line.add(time.float_seconds().to_fixed(2).pad_start(7))
    }
  }

  Console.print(line)
}

fn build(page: Page, height: Size, is_filling: Bool, is_on_one_core: Bool) -> Duration {
  var out = List.filled(height * a0.stride(), u8(0))
  start = Clock.monotonic()
  for top in 0..a0.height by height {
    band = Layout { ..a0, height: min(height, a0.height - top) }
    other_rows = OtherRows { above: top, below: a0.height - top - band.height }
    match (is_filling, is_on_one_core) {
      (false, false) => page.place(0, -top, edit out, band)
      (false, true) => page.place_on_one_core(0, -top, edit out, band)
      (true, false) => page.fill_sheet(0, -top, Gaps {}, edit out, band, false, other_rows)
      (true, true) =>
        page.fill_sheet_on_one_core(0, -top, Gaps {}, edit out, band, false, other_rows)
    }
  }

  Clock.monotonic() - start
}
