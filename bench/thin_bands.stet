// Times building an A0 sheet in bands of several heights, from pages that have a quarter turn.
import sideways { Gaps, Layout, Page }
import ../checks/banding { Fill, each_band }

const a0 = Layout { width: 39_733, height: 56_173, depth: :one }
const band_heights = [1, 8, 64, 512]

fn main() {
  bytes = List.filled(a0.size() + a0.height, u8(0x5a))
  poster = Page.new(bytes, Layout { ..a0, width: a0.height, height: a0.width }).turned(:turn_right)
  upright = poster.convert()
  Console.print("Seconds in bands of {band_heights} rows: on all cores, and on one")
  report("place a poster", poster, false)
  report("place it converted", Page.new(upright.bytes, upright.layout), false)
  report("fill with a rule", poster.cropped(0, 0, a0.width, 1), true)
  report("fill with office pages", poster.cropped(0, 0, 7016, 4961), true)
  report("fill with labels", poster.cropped(0, 0, 300, 150), true)
  report("fill with a tint", poster.cropped(0, 0, 2, 2), true)
}

fn report(name: Str, page: Page, is_filling: Bool) {
  var line = name.pad_end(24)
  for is_on_one_core in [false, true] {
    for height in band_heights {
      time = build(page, height, is_filling, is_on_one_core)
      line.add(time.float_seconds().to_fixed(2).pad_start(7))
    }
  }

  Console.print(line)
}

fn build(page: Page, height: Size, is_filling: Bool, is_on_one_core: Bool) -> Duration {
  var out = List.filled(height * a0.stride(), u8(0))
  fill = Fill { x: 0, y: 0, gaps: Gaps {}, is_on_one_core }
  start = Clock.monotonic()
  each_band(a0, height, band => {
    match (is_filling, is_on_one_core) {
      (false, false) => page.place(0, -band.top, edit out, band.layout)
      (false, true) => page.place_on_one_core(0, -band.top, edit out, band.layout)
      (true, _) => fill.make_band(page, band, edit out)
    }
  })

  Clock.monotonic() - start
}
