# Notes

## Open questions
- **What does "either bit order" mean at two and four bits per dot?** Here it's the order of the dots in a byte, and a dot's own bits keep their weights. So a first dot of value 1 at two bits is `01......` or `......01`. TIFF's FillOrder 2, which reverses the whole byte, is the same only at one bit per dot.
- **Should `convert_rows` and `advance` use other cores by default?** They do, since it makes most large calls two or three times as fast. But the runtime allocates when it starts its threads, so a caller who has to prove `claim never allocates` needs `convert_rows_on_one_core` and `advance_on_one_core`. Those two were added just for that.
- **Does a caller's `must not panic` have to accept the calls that convert?** It doesn't now, though a caller's `claim never panics` does. Under that line, Stet won't rely on a package's `proved require` that calls ordinary code, and ours call `stride`, `row_size` and the like. The likely cure is a second copy of each as a `spec fn`, with most of the proofs restated in those.
- **Should `convert` and `bands` refuse a result that's too large for memory?** They have no limit below 2^56 bytes, so a stride of 2^47 on a tiny page stops the program. The alternative is a limit that the caller passes. A fixed one could refuse a real page.

## Rules that must always hold
1. My result is what I'd get by moving the dots one at a time, whatever the width, height, depth and bit order.
2. Whatever is in my page's padding never shows up in the result.
3. Any chain of turns and flips becomes one operation with the same effect, before any data moves.
4. Four quarter turns give me my page back.
5. Each plane holds exactly one bit of every dot.
6. The bands, laid end to end, are the whole page, with no row lost or repeated.
7. A call that doesn't fit its buffers is refused before it writes anything.
8. Once my page is accepted, converting it never panics or hangs, as long as there's memory for the result.

## Other rules
- A result's padding is all zeros, both the spare bits and the spare bytes. So `convert_rows` overwrites each row's whole stride, and can't paint into a window of a wider picture.
- A source's last row needn't have its padding bytes, and any bytes after it are ignored. So a source can be a window on a larger page, if it starts on a byte.
- A `Bitmap` that a caller builds finds its planes by its layout, and ignores any bytes after them. If its bytes end early, so does the plane.
- A page may have a width or a height of zero. Its stride still has to hold a row, and its bytes the padding between its rows.
- Splitting a page of one bit per dot gives one plane.
- A result always goes to other memory. Nothing is converted in place.
