# Reviews

## 2027-01-08, of 3d8344c
**No bug found.**

### What I tried
- **140,000 random jobs, against a dot-by-dot model of my own,** through the optimized build. Each was a chain of crops and turns, which was then converted (whole, by rows or in bands), placed or filled, split or not. They ran with and without AVX-512, on one to four cores, and from up to four threads at once. The source was read-only, and the buffers lay against unmapped memory. They included empty pages, buffers that were a byte short, bands with `other_rows`, and positions and gaps at the ends of Int. Every byte matched, and so did every refusal's numbers.
- **Size and shape.** On a page of 5 GB, converted or filled in each of the four turns, two million sampled dots were right each time. Strips from 1 by 33 million dots to 33 million by 1 took at most 2.4 s.
- **Speed.** In bench/copies.stet, filling took 0.82 to 1.21 times as long as placing, and mostly about 1.0.
- **From another project:** README.md's three examples, the ticket's cases 1 and 5 and parts of 3 and 6, and a band cursor before its start and after its end.
- **Stack.** Every call kept within README.md's limits, in optimized and development builds.

### For the owner to decide
None of these breaks the spec or the ticket, but each could hurt a user.
1. **A band that's filled without `other_rows` loses copies, with no warning.** Take the ticket's case 1 in three bands of three rows, subtracting each band's first row from y, as for `place`. Every call succeeds, and the sheet stays blank. With `other_rows` it gets its four copies. This is the open question in NOTES.md. Should bands have a call of their own, so that the argument can't be forgotten?
2. **Filling with a tiny page is slow.** On a one-bit A0 sheet at 1200 dpi, with no gaps, a page of 64 by 64 dots takes 0.5 s, 8 by 8 takes 16 s, and 2 by 2 takes 155 s. The ticket only asks for the speed of placing each copy, and cards and labels are fast. Is filling also meant for tints and patterns?
3. **A number from outside can stop the caller's program.** A gap of -1 panics, whereas a crop with a negative number is refused. And `convert` with `:stride(1 << 47)` stops for lack of memory. README.md warns of both. Should they be misfits?
4. **A caller's `must not panic` rejects a call to `fill_sheet`,** as README.md says. `claim never panics` proves.
5. **The compiler's bound on the stack is above README.md's.** For the calls that share their work, a C build's header gives about 201 KB, and README.md says to leave 192. The most that I measured was 167. Should README.md give the larger number?
