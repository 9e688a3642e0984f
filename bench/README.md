# Benchmarks
These programs only time the package, and no test depends on them. Build one to time it, as in `stet build bench/sheet.stet -o tmp/sheet`, since `stet run` doesn't optimize.

| Program | What it times |
|-|-|
| print_run.stet | Converting a print run of office pages, posters and press sheets |
| one_page.stet | Converting a page of a size that you give it |
| odd_jobs.stet | Converting tiny and unusual pages |
| sheet.stet | Placing a cropped page, beside converting it |
| copies.stet | Filling a sheet, beside placing each copy |
| thin_bands.stet | Placing and filling in bands of several heights |

## Converting
print_run.stet converts 139 GB of office pages, posters and press sheets. On a shared Xeon with AVX-512, that takes about 17 s on four cores, 20 s with only AVX2, and 48 s on one core. These are its typical speeds on four.

| GB/s | As a new page | In bands of 64 rows | 64 rows at a time, by `convert_rows` |
|-|-|-|-|
| Office page, upright or mirrored | 17 to 21 | 20 to 25 | 9 to 23 |
| Poster or sheet, upright or mirrored | 11 to 14 | 22 to 30 | 22 to 29 |
| Office page, quarter turn | 9 to 11 | 9 to 13 | 2.5 to 5 |
| Poster or sheet, quarter turn | 4 to 7 | 10 to 12 | 1.5 to 4.5 |

A split makes little difference. About half of the time for a large new page goes to the system, which has to clear its memory.

## Placing
The time for `place` goes by the dots that land on the sheet. sheet.stet crops 71 dots off each side of a page and places it at dot 3. These are its speeds on four cores, and in brackets, how many times as long it takes as `convert_rows` does for as many uncropped dots.

| GB/s | Placed whole | In bands of 64 rows |
|-|-|-|
| Office page, upright or half turn | 16 to 31 (1.1 to 2.0) | 4.5 to 21 (1.4 to 2.8) |
| Poster, upright or half turn | 11 to 15 (0.8 to 1.4) | 10 to 19 (1.0 to 1.8) |
| Office page, quarter turn | 6.5 to 14 (1.1 to 1.8) | 2 to 4 (1.0 to 1.4) |
| Poster, quarter turn | 5.5 to 8 (1.1 to 1.6) | 2 to 3 (1.0 to 1.4) |

The 2.8 is an upright page at one bit per dot, whose bands stay in one core's cache. Each row also pays for its two ragged ends, so short rows do worse. With 600 dots or fewer in a row, placing can take up to about four times as long as converting.

## Filling
In copies.stet, 24 cards of 2,008 by 1,299 dots, at two bits each, take about 1 ms on four cores. A tint on a one-bit A0 sheet at 1200 dpi takes under 0.1 s on one core. The slowest page that was tried took 0.4 s there, or 1 s a row at a time.
