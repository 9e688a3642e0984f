# sideways
Turns, flips, crops and splits pages of packed dots, at one, two or four bits per dot and any width and height. It handles padded rows and either bit order, and converts a whole page or one band at a time. It also places pages on a sheet, at any dot, and fills a sheet with copies of one.

Add it to a program with `stet add PATH/TO/sideways print/sideways`.

## An example
This is demo/main.stet.
```stet
import print/sideways { Format, Layout, Page }

// A letter F, three dots wide. The last two bits of each row are padding.
const letter: List<u8> = [0b11_10_01_11, 0b11_00_00_11, 0b11_10_00_11, 0b11_00_00_11]

fn main() {
  page = Page.new(letter, Layout { width: 3, height: 4, depth: :two })

  // No data moves yet.
  turned = page.turned(:turn_left).turned(:flip_left_right).turned(:flip_top_bottom)
  Console.print("{turned.orientation}: {turned.width()} by {turned.height()}")

  bitmap = turned.convert()
  Console.print("whole: {binary(bitmap.bytes)}")

  var bands = turned.bands(2, Format { is_planar: true })
  while bands.advance() {
    (low, high) = (binary(bands.plane(0)), binary(bands.plane(1)))
    Console.print("from row {bands.first_row}: low {low}, high {high}")
  }
}

fn binary(bytes: [u8]) -> Text { bytes.map(byte => byte.to_radix(2, 8)).join(" ") }
```
```text
turn_right: 4 by 3
whole: 11111111 00100010 00000001
from row 0: low 11110000 00000000, high 11110000 01010000
from row 2: low 00010000, high 00000000
```

## Two pages on a sheet
This is demo/two_pages.stet.
```stet
import print/sideways { Layout, Page }

// A letter F, three dots wide, with a bleed of one dot all round.
const letter: List<u8> = [
  0b11111_000, 0b11111_000, 0b11001_000, 0b11101_000, 0b11001_000, 0b11111_000,
]

fn main() {
  page = Page.new(letter, Layout { width: 5, height: 6, depth: :one }).cropped(1, 1, 3, 4)

  sheet = Layout { width: 8, height: 4, depth: :one }
  var out = List.filled(sheet.size(), u8(0))
  page.place(0, 0, edit out, sheet)
  page.turned(:half_turn).place(5, 0, edit out, sheet)

  for row in out { Console.print(row.to_radix(2, 8)) }
}
```
```text
11100001
10000011
11000001
10000111
```

## A sheet of labels
This is demo/labels.stet.
```stet
import print/sideways { Gaps, Layout, Page }

// A letter L, two dots wide.
const letter: List<u8> = [0b10_000000, 0b11_000000]

fn main() {
  page = Page.new(letter, Layout { width: 2, height: 2, depth: :one })

  // A third column of copies would be cut, so it's left out.
  sheet = Layout { width: 8, height: 5, depth: :one }
  var out = List.filled(sheet.size(), u8(0))
  page.fill_sheet(1, 0, Gaps { across: 1, down: 1 }, edit out, sheet)

  for row in out { Console.print(row.to_radix(2, 8)) }
}
```
```text
01001000
01101100
00000000
01001000
01101100
```

## A split sheet in bands
**A buffer's planes lie one after another, each as high as the layout that's given with it.** So a split sheet needs `sheet.size()` bytes for each bit of the page's dots, and a split band needs `band.size()` for each. A call can't tell what you meant, so both of these slips succeed, with a wrong answer:
- **Giving a band your whole sheet's buffer, from its first row on.** That only works if the sheet isn't split. If it is, the band's higher planes land in the wrong rows. Give each band a buffer of its own.
- **Passing a split result's `bytes` and `layout` to `Page.new`.** That layout is of one plane, so you get just the lowest. Make a page of each `plane(n)`, or keep a result that isn't split.

This is demo/split_bands.stet.
```stet
import print/sideways { Gaps, Layout, OtherRows, Page }

// A letter F, three dots wide, at two bits per dot.
const letter: List<u8> = [0xe7, 0xc3, 0xe3, 0xc3]

fn main() {
  layout = Layout { width: 3, height: 4, depth: :two }
  page = Page.new(letter, layout)
  gaps = Gaps { across: 1, down: 1 }

  // This is the layout of each plane, and there's one for each bit of the page's dots.
  sheet = Layout { width: 7, height: 9, depth: :one }
  plane_count = layout.depth.bits
  var whole = List.filled(plane_count * sheet.size(), u8(0))

  for top in 0..sheet.height by 3 {
    band = Layout { ..sheet, height: min(3, sheet.height - top) }
    other_rows = OtherRows { above: top, below: sheet.height - top - band.height }

    // A band needs a buffer of its own, and can't be a slice of `whole`.
    var out = List.filled(plane_count * band.size(), u8(0))
    page.fill_sheet(0, -top, gaps, edit out, band, is_planar: true, other_rows: other_rows)
    Console.print("from row {top}: {hex(out)}")

    // To put the sheet together, copy each of the band's planes to its place.
    for plane in 0..plane_count {
      at = plane * sheet.size() + top * sheet.stride()
      whole[at..][..band.size()].copy_from(out.chunk(plane, band.size()))
    }
  }

  Console.print("low: {hex(whole.chunk(0, sheet.size()))}")
  Console.print("high: {hex(whole.chunk(1, sheet.size()))}")
}

fn hex(bytes: [u8]) -> Text { bytes.map(byte => byte.to_radix(16, 2)).join(" ") }
```
```text
from row 0: aa 88 88 cc 88 cc
from row 3: 88 00 aa 88 00 cc
from row 6: 88 88 88 88 cc 88
low: aa 88 88 88 00 aa 88 88 88
high: cc 88 cc 88 00 cc 88 cc 88
```

## The calls
| Call | What it does |
|-|-|
| `Page.new(bytes, layout)` | Borrows your bytes as a page. |
| `page.turned(step)` | Adds a turn or a flip, without moving any data. |
| `page.cropped(left, top, width, height)` | Keeps a rectangle of the page as it's now turned and cropped, without moving any data. |
| `page.convert(format)` | Returns the whole result as a `Bitmap`, with its `layout`, `bytes` and `plane(n)`. |
| `page.bands(height, format)` | Returns a cursor. After each `advance()`, read its `first_row`, `row_count` and `plane(n)`. |
| `page.convert_rows(first, count, edit out, format)` | Writes any rows into your own buffer, which needs `page.output_size(count, format)` bytes. |
| `page.place(x, y, edit out, sheet)` | Puts the page on a sheet in your own buffer, with its top left dot at (x, y). Every bit that it doesn't cover stays as it was. |
| `page.fill_sheet(x, y, gaps, edit out, sheet)` | Places copies on a grid that runs right and down from (x, y), with `Gaps { across, down }` between them. One that an edge would cut is left out. |

- A `Layout` has a `width` and `height` in dots, a `depth` (`:one`, `:two` or `:four`), an `order` (`:msb_first` by default, or `:lsb_first`) and a `padding` (`:tight` by default, `:align(bytes)` or `:stride(bytes)`).
- A step is an `Orientation`: `:upright`, `:turn_right` (clockwise), `:half_turn`, `:turn_left`, `:flip_left_right`, `:flip_top_bottom`, `:transpose` or `:transverse`. `a.then(b)`, `a.inverse()` and `Orientation.of_chain(steps)` work without a page.
- A `Format` gives the result's `order` and `padding`. By default it keeps the page's order, and is tight. With `is_planar: true`, the result is split into planes of one bit per dot, which lie one after another, lowest bit first.
- A `sheet` is a `Layout` of the page's depth. With `is_planar: true` after it, it's one bit deep instead, and `out` has a plane for each bit of the page's dots. Its very last row needn't have its padding.
- `x` and `y` can be any Ints, and `place` leaves out what falls off the sheet. To build a sheet in bands, give a layout of the band's height, and take the band's first row from each `y`. A split band needs a buffer of its own, as in "A split sheet in bands".
- **To fill a band, also pass `other_rows: OtherRows { above, below }`,** the number of the sheet's rows on each side of it. Otherwise it's a sheet of its own, so the copies that cross its top or bottom are left out.
- A layout that doesn't fit its buffer fails with a `Misfit`, and so do a crop that reaches past an edge and a sheet of the wrong depth. Asking for a row or a plane that doesn't exist panics. So does a negative size (except in a crop), a negative gap, or a band height or an alignment of zero, which their types rule out.

`convert` allocates its result and `bands` its buffer, and either stops the program if memory runs out. So if a size or a padding comes from outside, check `page.output_size(page.height(), format)` first. To reuse a buffer, call `convert_rows`. If your code has to prove `claim never allocates`, call `convert_rows_on_one_core`, `advance_on_one_core`, `place_on_one_core` and `fill_sheet_on_one_core`, which give the same results without the other cores.

## Speed and memory
A call that reads 64 KB or more shares its work among the cores. In a server's request, Stet keeps it on one. To limit it elsewhere, set `STET_CORES` or call `cores.at_most`. The result is the same on any number.

- **Give `convert_rows` many rows of a quarter turn, or use `bands`.** Each call visits every row of the source, and reaches full speed at 4,096 rows at one bit per dot, 2,048 at two and 1,024 at four.
- **Give `place` and `fill_sheet` bands of 64 rows or more, if the page has a quarter turn.** They too visit every row of the source, for each band. Placing an A0 page at 1200 dpi and one bit takes about 0.1 s in bands of 64 rows, 0.4 s in bands of 8, and 2.7 s a row at a time, or up to 10 s on one core. Filling that sheet with a wide page can take as long.
- **If your printer takes thin bands,** build 64 rows or more at a time, and hand it a few of those at a time, from each plane if they're split. Or `convert` the turned page once, without splitting it, and place or fill with a new `Page` of the result. That takes memory for the page, and then has no turn to slow it. If the page is all that's on the sheet, use `bands`. bench/thin_bands.stet times placing and filling in bands.
- **`bands` is fast at any height,** since it converts several bands at once. For a quarter turn it keeps up to that many rows, which is 29 MB for an A0 page at 1200 dpi. If they'd take over 32 MB, it keeps as few as an eighth of them. For other pages it keeps up to 512 KB. It always keeps at least one band.
- **Scratch space** is on the stack. Leave 208 KB for a call, or 80 KB for `convert_rows_on_one_core` and `advance_on_one_core`, or 160 KB for `place_on_one_core` and `fill_sheet_on_one_core`. Add what your own code takes.
- **A library that's built for another language can ask for more stack,** so go by its build. For Python or Rust, `stet build --lib` prints a line such as "220 KiB of stack is enough for any call to begin". A call that has less left is refused, and a thread needs more than that for the host's own frames. For C, the header's `NAME_stet_own_stack` is the compiler's bound, and `NAME_stet_stack`, which can be 400 KB, is what it asks you to leave.

Filling a one-bit A0 sheet at 1200 dpi takes under five seconds on one core, whatever the page's size and the gaps. A tint takes under 0.1 s, and the slowest page that was tried took 0.4 s, or 1 s a row at a time. Deeper, split and banded sheets do as well for each byte. The exceptions are thin bands of a wide page with a quarter turn, as above, and rows or bands of only a few bytes.

bench/README.md has the measured speeds, and INTERNALS.md says how the package works.

## What's proved
These hold for every width, height, depth, bit order, padding, orientation and crop, and they're proved of the tuned code itself.
- **Every bit of a result is right.** From `convert`, `convert_rows` and each band, every dot is the one that the crops, turns and flips take there, each plane has just its own bit of that dot, and all of the padding is zeros. That's so whatever the buffer held before, and however the job is cut up for the cores.
- **Padding never leaks.** Two sources with the same layout and the same dots give the same bytes.
- **A chain has the effect of its steps.** It reduces to one orientation, which takes every dot to the same place as the steps would. A step and its inverse reduce to none.
- **A crop keeps just its rectangle,** with each dot in its place, after any other crops and turns. It's refused exactly when it isn't inside the page.
- **Four quarter turns give back every dot,** whether they're chained or each one moves the data.
- **The bands, laid end to end, are the whole result,** byte for byte in each plane. They stop only at the bottom of the page.
- **Placing changes just the dots that the page covers,** and each becomes the page's dot, or its own bit of it in a split sheet. Every other bit of the buffer stays as it was, at any x and y.
- **Filling places every copy on the grid that fits whole, and nothing else.** Each has all of the dots that placing would give it. Every other bit of the buffer stays as it was, at any x and y and with any gaps.
- **A sheet that's built in bands is the one that's built whole,** byte for byte in each plane, if they began the same. For filling, that's only so if each band is given its `other_rows`. A split band's buffer has to hold just its own rows of each plane.
- **Only a misfit is refused,** and a refused call writes nothing.
  - `Page.new` fails exactly when the stride can't hold a row, or the bytes can't hold the page. Its last row's padding may be missing.
  - `convert_rows` fails exactly when the stride or the buffer is too small. When it succeeds, it leaves the rest of the buffer alone.
  - `convert` and `bands` fail only if the stride is too small, or they might need over 2^56 bytes.
  - `place` and `fill_sheet` fail exactly when the sheet's depth is wrong, or its stride or its buffer is too small.
- **A `Misfit` names a real fault, with the right numbers.** The size that it says is needed is the least that would do. If there are several faults, it isn't proved which one is named.
- **No call panics,** unless it asks for a row or a plane that doesn't exist, or is given a number that its type rules out, such as a negative gap.
- **No conversion hangs.** Each call that converts, places or fills comes to an end, and so does a loop over the bands.
- **`bands` keeps no more memory** than the section "Speed and memory" says. For a quarter turn, that's over 32 MB only if an eighth of its usual rows, or one band, takes more.
- **These never allocate,** in a native build: `Page.new`, `turned`, `cropped`, a band's `plane` and the four calls that end in `_on_one_core`. For `convert_rows`, `advance`, `place` and `fill_sheet`, it's proved of each core's work, and only tested of the loops that share it out.

### Where the proofs stop
- They take some things as definitions: how many bits a dot has (`Depth`), where it is in the bytes (dots.stet), and where each step takes it (`moved` in orientation.stet). Tests check those against a model and against pages that were worked by hand.
- They don't cover most defaults, which you get by leaving out a field or an argument such as `format` or `other_rows`. Those are only tested.
- They assume that a parallel loop gives a plain loop's result. It's the compiler that keeps two cores from writing the same byte.
- They're about the source code, and not the machine code that it's built into.
- They don't cover running out of memory or stack, or how long a call takes.
- Many bounds checks are still made at run time, though none can fail.
- If your file says `must not panic`, Stet rejects the calls that convert, place or fill, since that line can't use this package's proofs of them. Write `claim never panics` on your function instead, which can be proved. slow/importer.sh checks that.

## What's only tested
- `convert_rows`, `advance`, `place` and `fill_sheet` take nothing from the heap while they share a job. test/heap.sh counts that on real threads. It leaves out Stet's runtime, which allocates when it first starts them.
- The optimized build is right on real threads. test/threads.sh checks every bit of whole pages, rows, bands and placed crops, in every orientation, depth and bit order, with and without padding and AVX-512. test/large.sh checks random dots of A0 pages and of very thin ones, a press sheet of eight A4 pages, and a sheet that's filled with cards.
- No call takes more stack than Speed and memory says. test/stack.sh compares those figures with the compiler's bound for each call, and measures `convert_rows`, `place`, `fill_sheet` and their one-core forms.
- Filling with a small page takes seconds at most. test/patterns.sh holds tints and rules on an A0 sheet to five seconds, and 1,500 random pages, gaps and sheets to as much for each byte.
- The words of a `Misfit`'s message.

The other tests compare the package with a model that moves one dot at a time (model.tests), on generated pages and at the edges of bytes, tiles and blocks. The other speeds are neither proved nor tested.
