# sideways
This is a Stet package for programmers who write printer drivers and other print pipelines. It turns a page of packed dots, and splits it into bit planes, in one pass over the data. A page can have one, two or four bits per dot, any width and height, padded rows and either bit order. The package can also flip and crop a page, place it on a larger sheet, and fill a sheet with copies of it.

Add it to a program with `stet add PATH/TO/sideways print/sideways`.

## Turning a page and splitting it into planes
1. Give `Page.new` your bytes, and a `Layout` that says how they're packed. The page borrows the bytes.
2. Call `turned` as often as you like. No data moves yet, and the steps reduce to one.
3. Call `convert` with `is_planar: true`. You get a `Bitmap` with a plane for each bit of a dot, and each plane has one bit per dot. They lie one after another in its `bytes`, lowest bit first.

This is demo/main.stet.
```stet
import print/sideways { Format, Layout, Page }

// A letter F, three dots wide, at two bits per dot. The last two bits of each row are padding.
const letter: List<u8> = [
  0b11_10_01_11,  // 3 2 1
  0b11_00_00_11,  // 3 0 0
  0b11_10_00_11,  // 3 2 0
  0b11_00_00_11,  // 3 0 0
]

fn main() {
  page = Page.new(letter, Layout { width: 3, height: 4, depth: :two })
  bitmap = page.turned(:turn_right).convert(Format { is_planar: true })

  Console.print("{bitmap.layout.width} by {bitmap.layout.height} dots")
  for number in 0..bitmap.plane_count {
    rows = bitmap.plane(number).map(byte => byte.to_radix(2, 8))
    Console.print("plane {number}: {rows.join(" ")}")
  }
}
```
```text
4 by 3 dots
plane 0: 11110000 00000000 00010000
plane 1: 11110000 01010000 00000000
```

A `Layout` has a `width` and a `height` in dots, and a `depth` of `:one`, `:two` or `:four`. Its `order` is `:msb_first` unless you say `:lsb_first`, and its `padding` is `:tight` unless you say `:align(bytes)` or `:stride(bytes)`. The last row's padding may be missing from your bytes.

A step is `:turn_right` (clockwise), `:turn_left`, `:half_turn`, `:flip_left_right`, `:flip_top_bottom`, `:transpose`, `:transverse` or `:upright`. `page.cropped(left, top, width, height)` can go anywhere in the chain. `a.then(b)`, `a.inverse()` and `Orientation.of_chain(steps)` combine steps without a page.

A `Format` gives the result's `order` and `padding`. By default, the result keeps the page's order, is tight, and isn't split. Its padding is always written as zeros, both the spare bits and the spare bytes.

`convert` allocates the whole result, and there are two ways to avoid that:
- `page.bands(height, format)` returns a cursor. After each `advance()`, read its `first_row`, `row_count` and `plane(n)`.
- `page.convert_rows(first, count, edit out, format)` writes any rows into your own buffer, which needs `page.output_size(count, format)` bytes. It leaves the rest of the buffer alone.

A call fails with a `Misfit` if a layout doesn't fit its buffer, a crop reaches past an edge, or a sheet has the wrong depth. It panics if you ask for a row or a plane that doesn't exist, or give it a negative size (except in a crop), a negative gap, or a band height or an alignment of zero. `convert` and `bands` stop the program if memory runs out, so if a size or a padding comes from outside, check `page.output_size(page.height(), format)` first.

## Putting pages on a sheet
A sheet is a buffer of yours, with a `Layout` of the page's depth. If you pass `is_planar: true` after that layout, the sheet is split, and the layout is that of each plane, so its depth is `:one`. Only the buffer's very last row may lack its padding. These calls change only the dots that they cover, and `x` and `y` can be any Ints.
- `page.place(x, y, edit out, sheet)` puts the page's top left dot at (x, y), and leaves out what falls off.
- `page.fill_sheet(x, y, gaps, edit out, sheet)` places copies on a grid that runs right and down from (x, y), with `Gaps { across, down }` between them. It leaves out any copy that an edge would cut.

To build a sheet in bands, give a layout of the band's height, and subtract the band's first row from `y`. **To fill a band, also pass `other_rows: OtherRows { above, below }`,** which counts the sheet's rows on each side of it. Otherwise the band is a sheet of its own, and the copies that cross its top or bottom are left out.

demo/README.md has examples of bands, placing and filling.

### A split sheet in bands
**A buffer's planes lie one after another, each as high as the layout that's given with it.** So a split sheet needs `sheet.size()` bytes for each bit of the page's dots, and a split band needs `band.size()` for each. A call can't tell what you meant, so both of these slips succeed, with a wrong answer:
- **Giving a band your whole sheet's buffer, from its first row on.** That only works if the sheet isn't split. If it is, the band's higher planes land in the wrong rows. Give each band a buffer of its own.
- **Passing a split result's `bytes` and `layout` to `Page.new`.** That layout is of one plane, so you get just the lowest. Make a page of each `plane(n)`, or keep a result that isn't split.

This is demo/split_bands.stet.
```stet
import print/sideways { Gaps, Layout, OtherRows, Page }

// A letter F, three dots wide, at two bits per dot.
const letter: List<u8> = [0xe7, 0xc3, 0xe3, 0xc3]

fn main() {
  layout = Layout { width: 3, height: 4, depth: :two }
  page = Page.new(letter, layout)
  gaps = Gaps { across: 1, down: 1 }

  // This is the layout of each plane, and there's one for each bit of the page's dots.
  sheet = Layout { width: 7, height: 9, depth: :one }
  plane_count = layout.depth.bits
  var whole = List.filled(plane_count * sheet.size(), u8(0))

  for top in 0..sheet.height by 3 {
    band = Layout { ..sheet, height: min(3, sheet.height - top) }
    other_rows = OtherRows { above: top, below: sheet.height - top - band.height }

    // A band needs a buffer of its own, and can't be a slice of `whole`.
    var out = List.filled(plane_count * band.size(), u8(0))
    page.fill_sheet(0, -top, gaps, edit out, band, is_planar: true, other_rows: other_rows)
    Console.print("from row {top}: {hex(out)}")

    // To put the sheet together, copy each of the band's planes to its place.
    for plane in 0..plane_count {
      at = plane * sheet.size() + top * sheet.stride()
      whole[at..][..band.size()].copy_from(out.chunk(plane, band.size()))
    }
  }

  Console.print("low: {hex(whole.chunk(0, sheet.size()))}")
  Console.print("high: {hex(whole.chunk(1, sheet.size()))}")
}

fn hex(bytes: [u8]) -> Text { bytes.map(byte => byte.to_radix(16, 2)).join(" ") }
```
```text
from row 0: aa 88 88 cc 88 cc
from row 3: 88 00 aa 88 00 cc
from row 6: 88 88 88 88 cc 88
low: aa 88 88 88 00 aa 88 88 88
high: cc 88 cc 88 00 cc 88 cc 88
```

## Speed and memory
A call that reads 64 KB or more shares its work among the cores, except in a server's request. To limit that, set `STET_CORES` or call `cores.at_most`. If your code has to prove `claim never allocates`, call `convert_rows_on_one_core`, `advance_on_one_core`, `place_on_one_core` and `fill_sheet_on_one_core`, which give the same results.

- **Thin bands of a quarter turn are slow, except from `bands`.** `convert_rows`, `place` and `fill_sheet` visit every row of the source on each call. `convert_rows` reaches full speed at 4,096 rows at one bit per dot, 2,048 at two and 1,024 at four. Give the other two 64 rows or more. Placing an A0 page at 1200 dpi and one bit takes about 0.1 s in bands of 64 rows, but 2.7 s a row at a time, or up to 10 s on one core. Filling with a wide page can take as long.
- **If your printer takes thin bands,** use `bands` when the page is all that's on the sheet. Otherwise, build 64 rows or more at a time, and hand it a few of those at a time, from each plane if they're split. Or `convert` the turned page once, without splitting it, and place or fill with a new `Page` of the result.
- **`bands` converts several bands at once.** For a quarter turn it keeps up to as many rows as `convert_rows` needs for full speed. It stops at 32 MB, unless an eighth of those rows takes more. For other pages it keeps up to 512 KB. It always keeps at least one band.
- **Filling a one-bit A0 sheet at 1200 dpi takes under five seconds** on one core, whatever the page's size and the gaps. Deeper, split and banded sheets do as well for each byte. The exceptions are thin bands of a wide page with a quarter turn, as above, and rows or bands of only a few bytes.
- **Scratch space** is on the stack. Leave 208 KB for a call, or 80 KB for `convert_rows_on_one_core` and `advance_on_one_core`, or 160 KB for `place_on_one_core` and `fill_sheet_on_one_core`. Add what your own code takes.
- **A library that's built for another language can ask for more stack,** so go by its build. For Python or Rust, `stet build --lib` prints a line such as "220 KiB of stack is enough for any call to begin". A call that has less left is refused, and a thread needs more than that for the host's own frames. For C, the header's `NAME_stet_own_stack` is the compiler's bound, and `NAME_stet_stack`, which can be 400 KB, is what it asks you to leave.

## What's proved
These hold for every width, height, depth, bit order, padding, orientation and crop, and they're proved of the tuned code itself.
- **Every bit of a result is right.** Each dot is the one that the crops, turns and flips take there, each plane has just its own bit of that dot, and the padding is zeros. The source's padding never leaks in.
- **A chain has the effect of its steps,** and four quarter turns give back every dot.
- **The bands, laid end to end, are the whole result.**
- **Placing and filling change just the dots that they cover,** and each of those gets the page's dot, or its own bit of it in a split sheet. Filling places every copy on the grid that fits whole, and no other.
- **A sheet that's built in bands is the one that's built whole,** if they began the same and you heed the warnings about `other_rows` and split buffers.
- **Only a misfit is refused, and a refused call writes nothing.** A `Misfit` names a real fault, and the size that it asks for is the least that would do. If there are several faults, it isn't proved which one is named.
- **No call panics,** except as described above. Each call that converts, places or fills comes to an end, and so does a loop over the bands.
- **`bands` keeps no more memory** than "Speed and memory" says.
- **Some calls never allocate** in a native build. They are `Page.new`, `turned`, `cropped`, a band's `plane` and the four that end in `_on_one_core`.

The proofs are about the source code and not the machine code, and they don't cover running out of memory or stack. They assume that a parallel loop gives a plain loop's result, since the compiler keeps two cores from writing the same byte.

If your file says `must not panic`, Stet rejects the calls that convert, place or fill, since that line can't use this package's proofs. Write `claim never panics` on your function instead, which can be proved.

## What's only tested
- The proofs take as definitions how many bits a dot has, where it is in the bytes, and where each step takes it. Tests check those against pages that were worked by hand, and against a model that moves one dot at a time.
- Most defaults, such as those of `format` and `other_rows`, are only tested, and so are the words of a `Misfit`'s message.
- The optimized build gives the right results on real threads, with and without AVX-512 (test/threads.sh), and on A0 pages and press sheets (test/large.sh).
- `convert_rows`, `advance`, `place` and `fill_sheet` take nothing from the heap while they share a job, once Stet's runtime has started its threads (test/heap.sh).
- No call takes more stack than this page says (test/stack.sh).
- Filling keeps to its five seconds for tints and rules, and to as much for each byte on 1,500 random sheets (test/patterns.sh).

The other speeds are neither proved nor tested. bench/README.md has measurements, and INTERNALS.md says how the package works and where its code and claims are.
