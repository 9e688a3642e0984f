// Turns a tiny page of two-bit dots, and then pulls its bit planes in bands, as a print head would.
import sideways { Format, Layout, Page }

// A letter F, three dots wide. The last two bits of each row are padding.
const letter: List<u8> = [0b11_10_01_11, 0b11_00_00_11, 0b11_10_00_11, 0b11_00_00_11]

fn main() {
  page = Page.new(letter, Layout { width: 3, height: 4, depth: :two })

  // No data moves yet.
  turned = page.turned(:turn_left).turned(:flip_left_right).turned(:flip_top_bottom)
  Console.print("{turned.orientation}: {turned.width()} by {turned.height()}")

  bitmap = turned.convert()
  Console.print("whole: {binary(bitmap.bytes)}")

  var bands = turned.bands(2, Format { is_planar: true })
  while bands.advance() {
    (low, high) = (binary(bands.plane(0)), binary(bands.plane(1)))
    Console.print("from row {bands.first_row}: low {low}, high {high}")
  }
}

fn binary(bytes: [u8]) -> Text { bytes.map(byte => byte.to_radix(2, 8)).join(" ") }
