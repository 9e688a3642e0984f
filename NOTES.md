# Notes

## Rules that must always hold
1. After any crops, turns and flips, what I convert or place is what I'd get by moving the dots one at a time, whatever the width, height, depth and bit order.
2. Whatever is in my page's padding, or was cropped off, never shows up in the result.
3. Any chain of crops, turns and flips becomes one operation with the same effect, before any data moves.
4. Four quarter turns give me my page back.
5. Each plane holds exactly one bit of every dot.
6. A page that I take in bands, or a sheet that I build in bands, is the same as the whole one, with no row lost or repeated. To fill a band, I say how many of the sheet's rows are above and below it. A band that I give without them is a sheet of its own.
7. A call that doesn't fit its buffers is refused before it writes anything.
8. Once my page is accepted, cropping, converting, placing or filling a sheet with it never panics or hangs, as long as there's memory for the result. Nor does filling take minutes just because my page is small.
9. Placing a page, or filling a sheet with copies of it, changes no bit of my buffer but those of the dots that they cover.
10. Each copy on my sheet is whole, and has the dots that placing the page there would give.

## Other rules
- Bit order is the order of the dots in a byte, and a dot's own bits keep their weights. So a first dot of value 1 at two bits is `01......` or `......01`.
- Any bytes after a source's last row are ignored. So a source can be a window on a larger page, if it starts on a byte.
- A `Bitmap` that a caller builds finds its planes by its layout, and ignores any bytes after them. If its bytes end early, so does the plane.
- A page or a sheet may have a width or a height of zero. Its stride still has to hold a row, and its bytes the padding between its rows.
- A crop with a negative number in it is refused like one that reaches past the right or the bottom. So is an empty one that lies beyond an edge.
- A sheet that's wrong in several ways is refused for its depth first, then its stride, and then its buffer.
- A page is `:too_large` if its rows take over 2^56 bytes with all of their padding. A sheet is only if they do without the very last row's.
- Filling a sheet with a page that has no dots changes nothing, though a sheet that doesn't fit is still refused.
- Splitting a page of one bit per dot gives one plane.
- A result always goes to other memory. Nothing is converted in place.
