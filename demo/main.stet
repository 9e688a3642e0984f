// Turns a small page and splits it into planes. It's the first example in README.md.
import sideways { Format, Layout, Page }

// A letter F, three dots wide, at two bits per dot. The last two bits of each row are padding.
const letter: List<u8> = [
  0b11_10_01_11,  // 3 2 1
  0b11_00_00_11,  // 3 0 0
  0b11_10_00_11,  // 3 2 0
  0b11_00_00_11,  // 3 0 0
]

fn main() {
  page = Page.new(letter, Layout { width: 3, height: 4, depth: :two })
  bitmap = page.turned(:turn_right).convert(Format { is_planar: true })

  Console.print("{bitmap.layout.width} by {bitmap.layout.height} dots")
  for number in 0..bitmap.plane_count {
    rows = bitmap.plane(number).map(byte => byte.to_radix(2, 8))
    Console.print("plane {number}: {rows.join(" ")}")
  }
}
