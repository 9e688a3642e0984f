# More examples
The package's README.md shows main.stet and split_bands.stet, and these are the others. To run one, write `stet run demo/labels.stet`.

## A chain of turns, whole and in bands
This is demo/in_bands.stet.
```stet
import print/sideways { Format, Layout, Page }

// A letter F, three dots wide. The last two bits of each row are padding.
const letter: List<u8> = [0b11_10_01_11, 0b11_00_00_11, 0b11_10_00_11, 0b11_00_00_11]

fn main() {
  page = Page.new(letter, Layout { width: 3, height: 4, depth: :two })

  // No data moves yet.
  turned = page.turned(:turn_left).turned(:flip_left_right).turned(:flip_top_bottom)
  Console.print("{turned.orientation}: {turned.width()} by {turned.height()}")

  bitmap = turned.convert()
  Console.print("whole: {binary(bitmap.bytes)}")

  var bands = turned.bands(2, Format { is_planar: true })
  while bands.advance() {
    (low, high) = (binary(bands.plane(0)), binary(bands.plane(1)))
    Console.print("from row {bands.first_row}: low {low}, high {high}")
  }
}

fn binary(bytes: [u8]) -> Text { bytes.map(byte => byte.to_radix(2, 8)).join(" ") }
```
```text
turn_right: 4 by 3
whole: 11111111 00100010 00000001
from row 0: low 11110000 00000000, high 11110000 01010000
from row 2: low 00010000, high 00000000
```

## Two pages on a sheet
This is demo/two_pages.stet.
```stet
import print/sideways { Layout, Page }

// A letter F, three dots wide, with a bleed of one dot all round.
const letter: List<u8> = [
  0b11111_000, 0b11111_000, 0b11001_000, 0b11101_000, 0b11001_000, 0b11111_000,
]

fn main() {
  page = Page.new(letter, Layout { width: 5, height: 6, depth: :one }).cropped(1, 1, 3, 4)

  sheet = Layout { width: 8, height: 4, depth: :one }
  var out = List.filled(sheet.size(), u8(0))
  page.place(0, 0, edit out, sheet)
  page.turned(:half_turn).place(5, 0, edit out, sheet)

  for row in out { Console.print(row.to_radix(2, 8)) }
}
```
```text
11100001
10000011
11000001
10000111
```

## A sheet of labels
This is demo/labels.stet.
```stet
import print/sideways { Gaps, Layout, Page }

// A letter L, two dots wide.
const letter: List<u8> = [0b10_000000, 0b11_000000]

fn main() {
  page = Page.new(letter, Layout { width: 2, height: 2, depth: :one })

  // A third column of copies would be cut, so it's left out.
  sheet = Layout { width: 8, height: 5, depth: :one }
  var out = List.filled(sheet.size(), u8(0))
  page.fill_sheet(1, 0, Gaps { across: 1, down: 1 }, edit out, sheet)

  for row in out { Console.print(row.to_radix(2, 8)) }
}
```
```text
01001000
01101100
00000000
01001000
01101100
```
