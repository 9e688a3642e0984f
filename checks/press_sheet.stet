// Trims eight A4 pages at 600 dpi, lays them on one sheet, and takes each back out.
import random
import sideways { Layout, Orientation, Page }

const untrimmed = Layout { width: 5103, height: 7158, depth: :two }
const sheet = Layout { width: 19_844, height: 14_032, depth: :two }
const band_height = 64

data Slot { x: Int, y: Int, turn: Orientation }
type Wrong = page(Int) | bands

fn main() {
  var rng = random.new(1)
  buffers = List.filled_by(8, _ => List.filled_by(untrimmed.size(), _ => u8(rng.below(256))))
  whole = sheet_rows(buffers, 0, sheet.height)
  for number, bytes in buffers {
    Slot { x, y, turn } = slot_of(number)
    page = Page.new(whole, sheet).cropped(x, y, 4961, 7016).turned(turn.inverse())
    if page.convert() != trimmed(bytes).convert() { fail Wrong.page(number) }
  }

  var joined = List<u8>()
  for top in 0..sheet.height by band_height {
    joined.extend(sheet_rows(buffers, top, min(band_height, sheet.height - top)))
  }

  if joined != whole { fail Wrong.bands }
}

fn sheet_rows(buffers: [List<u8>], top: Size, height: Size) -> List<u8> {
  band = Layout { ..sheet, height }
  var out = List.filled(band.size(), u8(0x55))
  for number, bytes in buffers {
    Slot { x, y, turn } = slot_of(number)
    trimmed(bytes).turned(turn).place(x, y - top, edit out, band)
  }

  out
}

fn trimmed(bytes: [u8]) -> Page { Page.new(bytes, untrimmed).cropped(71, 71, 4961, 7016) }

fn slot_of(number: Size) -> Slot {
  Slot {
    x: number % 4 * 4961,
    y: number / 4 * 7016,
    turn: if number < 4 { :half_turn } else { :upright },
  }
}
