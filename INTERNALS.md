# How sideways works
This page is for someone who is about to change the package. README.md says what it does, and NOTES.md has the rules that it must keep.

## The three jobs
**Converting.** A `Page` keeps any chain of turns and crops as one orientation and one rectangle. A call turns those into a `Job`, which is shared among the cores if it's large. If the page's rows stay rows, each is slid, mirrored and split in registers, a cache line at a time. If its columns become rows, masked swaps transpose tiles that are one word wide, eight at a time, and the tiles are arranged in blocks that are up to two cache lines wide. Either way, a turn, a flip, a change of bit order and a split all happen in a single pass over the page.

**Placing.** The part of a page that lands on the sheet is a `Stamp`. It's converted a patch at a time, into scratch space that fits in the cache, and each patch is then pasted on the sheet.

**Filling.** The sheet is checked once. If the copies are large or far apart, `place`'s code runs for each, and shares a large one among the cores. For a tint, a pattern or a rule, just the first few are placed, and their bytes are repeated over the sheet on one core. The top of filling.stet says how its helpers fit together.

## The source files
Each group uses those below it.

| Group | File | What it has |
|-|-|-|
| The calls | sideways.stet | `Page`, with its turns, crops and conversions. The next four files are parts of this module. |
| | bands.stet | The cursor that hands out bands |
| | placing.stet | `place` |
| | filling.stet | `fill_sheet` |
| | sheets.stet | The check of a sheet, which those two share |
| Filling | fill_method.stet | The choice between placing every copy and repeating a few |
| | pattern.stet | Repeating the first copies' bytes |
| | series.stet | Where the copies go |
| | stripes.stet | Which columns and rows they cover |
| Placing | patches.stet | Cutting a stamp into patches, and sharing them among the cores |
| | stamp.stet | Pasting a patch without disturbing its neighbors |
| Converting | sharing.stet | Sharing a job among the cores |
| | rows.stet | Jobs whose rows stay rows |
| | blocks.stet | Jobs whose columns become rows. gather.stet reads a block, and scatter.stet writes it. |
| | job.stet | `Job`, and what it means for one to be done |
| | planes.stet, swaps.stet, lines.stet | Splitting, transposing and moving words in registers |
| Basics | layout.stet | `Layout`, `Misfit`, and how many bytes some rows need |
| | orientation.stet | The eight orientations, and how a chain reduces to one |
| | dots.stet, offsets.stet | Where a dot is in the bytes, and which row a byte is in. Only claims use these. |

## The proofs and the tests
- The claims that users rely on are on the calls in sideways.stet, bands.stet, placing.stet and filling.stet. Those about several calls are in proved.stet. The files in proofs/ only help the prover.
- A file's tests are beside it, in a .tests file of the same name. They compare the package with model.tests, which moves one dot at a time. samples.tests has the pages and sheets that they share, and job.tests runs a `Job` against the model.
- The scripts in test/ build and run the programs in checks/, which try the optimized code on real threads. Those read dots with checks/reference.stet.
- The model, that reference and the spec functions may look like copies of the code that they check. Keep them apart, or one slip would change both.
- `stet prove --thorough` and `stet test --thorough --scripts` run all of those. After changing a proof, run slow/importer.sh too, since a proof that passes here can give up in a project that imports the package.
