// Times cropping a page and placing it at an odd dot, beside converting as many dots into a buffer.
import sideways { Depth, Format, Layout, Orientation, Page }

table Stock | width: Size | height: Size | rounds: Size {
  office    | 4961        | 7016         | 40
  poster    | 39_733      | 56_173       | 3
}

const bleed = 71
const margin = 3
const band_height = 64

fn main() {
  Console.print("GB/s placed, and times as long as converting: whole, and in bands")
  for stock in Stock.all {
    for depth in Depth.all {
      layout = Layout { width: stock.width + 2 * bleed, height: stock.height + 2 * bleed, depth }
      bytes = List.filled(layout.size(), u8(0x5a))
      for turn in [Orientation.upright, :half_turn, :turn_right] {
        for is_planar in [false, true] {
          name =
            "{stock.name} {depth.name} {turn.name} {if is_planar { "split" } else { "packed" }}"
          if is_planar and depth is :one { continue }
          if not Env.args().all(word => name.contains(word)) { continue }
          trimmed = Page.new(bytes, layout).cropped(bleed, bleed, stock.width, stock.height)
          plain = Page.new(bytes, Layout { width: stock.width, height: stock.height, depth })
          (page, other) = (trimmed.turned(turn), plain.turned(turn))
          whole = compare(page, other, page.height(), is_planar, stock.rounds)
          banded = compare(page, other, band_height, is_planar, stock.rounds)
          Console.print("{name.pad_end(32)}{whole}{banded}")
        }
      }
    }
  }
}

// Places `page` and converts `other`, `height` rows at a time, and describes the fastest rounds.
fn compare(page: Page, other: Page, height: Size, is_planar: Bool, rounds: Size) -> Text {
  format = Format { is_planar }
  sheet = Layout { ..page.output_layout(format), width: page.width() + 2 * margin, height }
  padded = Format { padding: :stride(sheet.stride()), is_planar }
  var out = List.filled(page.output_size(height, padded), u8(0xff))
  var placing = 24h, converting = 24h
  for _ in 0..rounds {
    start = Clock.monotonic()
    for top in 0..page.height() by height { page.place(margin, -top, edit out, sheet, is_planar) }
    middle = Clock.monotonic()
    for top in 0..page.height() by height {
      other.convert_rows(top, min(height, page.height() - top), edit out, format)
    }

    converting = min(converting, Clock.monotonic() - middle)
    placing = min(placing, middle - start)
  }

  speed = F64(page.output_size(page.height(), format)) / placing.float_seconds() / 1e9
  ratio = placing.float_seconds() / converting.float_seconds()
  speed.to_fixed(1).pad_start(10) + ratio.to_fixed(2).pad_start(6)
}
