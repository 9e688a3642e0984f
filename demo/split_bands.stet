import sideways { Gaps, Layout, OtherRows, Page }

// A letter F, three dots wide, at two bits per dot.
const letter: List<u8> = [0xe7, 0xc3, 0xe3, 0xc3]

fn main() {
  layout = Layout { width: 3, height: 4, depth: :two }
  page = Page.new(letter, layout)
  gaps = Gaps { across: 1, down: 1 }

  // This is the layout of each plane, and there's one for each bit of the page's dots.
  sheet = Layout { width: 7, height: 9, depth: :one }
  plane_count = layout.depth.bits
  var whole = List.filled(plane_count * sheet.size(), u8(0))

  for top in 0..sheet.height by 3 {
    band = Layout { ..sheet, height: min(3, sheet.height - top) }
    other_rows = OtherRows { above: top, below: sheet.height - top - band.height }

    // A band needs a buffer of its own, and can't be a slice of `whole`.
    var out = List.filled(plane_count * band.size(), u8(0))
    page.fill_sheet(0, -top, gaps, edit out, band, is_planar: true, other_rows: other_rows)
    Console.print("from row {top}: {hex(out)}")

    // To put the sheet together, copy each of the band's planes to its place.
    for plane in 0..plane_count {
      at = plane * sheet.size() + top * sheet.stride()
      whole[at..][..band.size()].copy_from(out.chunk(plane, band.size()))
    }
  }

  Console.print("low: {hex(whole.chunk(0, sheet.size()))}")
  Console.print("high: {hex(whole.chunk(1, sheet.size()))}")
}

fn hex(bytes: [u8]) -> Text { bytes.map(byte => byte.to_radix(16, 2)).join(" ") }
