# Reviews

## 2027-01-08, of 3d8344c
**No bug found.**

### What I tried
- **140,000 random jobs, against a dot-by-dot model of my own,** through the optimized build. Each was a chain of crops and turns, which was then converted (whole, by rows or in bands), placed or filled, split or not. They ran with and without AVX-512, on one to four cores, and from up to four threads at once. The source was read-only, and the buffers lay against unmapped memory. They included empty pages, buffers that were a byte short, bands with `other_rows`, and positions and gaps at the ends of Int. Every byte matched, and so did every refusal's numbers.
- **Size and shape.** On a page of 5 GB, converted or filled in each of the four turns, two million sampled dots were right each time. Strips from 1 by 33 million dots to 33 million by 1 took at most 2.4 s.
- **Speed.** In bench/copies.stet, filling took 0.82 to 1.21 times as long as placing, and mostly about 1.0.
- **From another project:** README.md's three examples, the ticket's cases 1 and 5 and parts of 3 and 6, and a band cursor before its start and after its end.
- **Stack.** Every call kept within README.md's limits, in optimized and development builds.

### For the owner to decide
None of these breaks the spec or the ticket, but each could hurt a user.
1. **A band that's filled without `other_rows` loses copies, with no warning.** Take the ticket's case 1 in three bands of three rows, subtracting each band's first row from y, as for `place`. Every call succeeds, and the sheet stays blank. With `other_rows` it gets its four copies. This is the open question in NOTES.md. Should bands have a call of their own, so that the argument can't be forgotten?
2. **Filling with a tiny page is slow.** On a one-bit A0 sheet at 1200 dpi, with no gaps, a page of 64 by 64 dots takes 0.5 s, 8 by 8 takes 16 s, and 2 by 2 takes 155 s. The ticket only asks for the speed of placing each copy, and cards and labels are fast. Is filling also meant for tints and patterns?
3. **A number from outside can stop the caller's program.** A gap of -1 panics, whereas a crop with a negative number is refused. And `convert` with `:stride(1 << 47)` stops for lack of memory. README.md warns of both. Should they be misfits?
4. **A caller's `must not panic` rejects a call to `fill_sheet`,** as README.md says. `claim never panics` proves.
5. **The compiler's bound on the stack is above README.md's.** For the calls that share their work, a C build's header gives about 201 KB, and README.md says to leave 192. The most that I measured was 167. Should README.md give the larger number?

## 2027-01-08, a second review, of 33cca1e
**No bug found.** I looked where the first review didn't: at other kinds of build, other kinds of caller, and how the time changes with one argument.

### What I tried
- **Other builds.** About 25,000 random jobs matched a new dot-by-dot model. Each was converted, read in bands, placed and filled. They ran from another project, as a plain build, a release, `--min`, JavaScript, Wasm, WASI and a Python library, and under valgrind. They included a band cursor that was copied partway, a grid that starts near -2^62, and bands that were filled inside the caller's own parallel loop. `stet release` of the package passes too.
- **Other callers.** Python got right answers after a fork. So did a server with 16 requests at once, and it lived through a huge stride and a fill that ran out of time, each of which failed just its own request.
- **Sharing memory.** The compiler rejects placing a page on its own bytes, changing a source under a cursor, and keeping a band past `advance`. Placing one half of a buffer on the other is right.
- **One argument at a time.** A stride that's a power of two usually takes up to 1.3 times as long as its neighbors, and at worst twice. `bands` is fast at heights from 1 to 2^40, and its peak memory is what README.md says. Ten million turns and crops take 0.1 s, and a band that's 2^55 rows down a sheet is filled at once.
- **The ticket's cases 2, 3, 4 and 6,** through `fill_sheet_on_one_core`, and pages of 0 by 2^56 dots.
- **Not tried:** arm64, macOS and Windows, whose runtimes this toolchain lacks.

### For the owner to decide
The five points above still stand. Like them, these break nothing in the spec or the ticket.
1. **Treating split bytes as one picture gives a wrong answer, with no warning.** README.md says that planes lie one after another, but doesn't warn of either slip. Should it?
   - A band can't be a slice of a whole split sheet, though it can of one that isn't split. Place the ticket's F on a split 3 by 4 sheet in two bands of two rows, passing `out[top..]` for each. Both calls succeed, and the high plane is C0 80 00 00. Placed whole, it's C0 80 C0 80.
   - `Page.new(bitmap.bytes, bitmap.layout)` takes a whole `Bitmap` back, unless it's split. Then it succeeds with just the lowest plane.
2. **Building a sheet in very thin bands is slow for a page that has a quarter turn.** Placing a one-bit A0 page at 1200 dpi takes 0.12 s in bands of 64 rows, 0.43 s in bands of 8, and 2.7 s a row at a time, or 9 s on one core. `bands` takes under 0.1 s at any of those heights. README.md gives this warning for `convert_rows`, but not for `place` or `fill_sheet`, which have nothing like `bands`. The ticket accepts the measured speeds, but those are for 64 rows. Do thinner bands matter?
3. **More on the stack, for point 5 above.** In a Python library that uses the package, a call on a thread of 192 KB is refused with `TooDeepStop`, and one of 256 KB works. That build asks for 224 KB.
