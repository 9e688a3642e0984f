// Makes most of a sheet's copies by repeating the bytes of a few, which are called the *seeds*.
//
// If copies start every n dots across, then they lie the same way in every nth byte. So a row can
// be made from its first bytes without any shifting, and a later row from the one that's a period
// above it. Only the bits of a *mask* are copied, which leaves the gaps as they were.

part proofs/pattern

import ./dots
import ./layout { Layout }
import ./offsets { offset_of, row_of }
import ./series { Grid }
import ./stripes { Stripes, longest_period }

// The sheet is worked on in columns that are this many bytes wide, so the mask stays in the cache.
const mask_size = 8 * 1024

// The copies on one plane of a sheet.
pub data Pattern { across: Stripes, down: Stripes, sheet: Layout }

pub fn Pattern.new(grid: Grid, sheet: Layout) -> Pattern {
  proved require grid.is_complete()
  claim never panics
  claim result.sheet == sheet and result.is_of(grid)

  Pattern { across: grid.across.stripes(), down: grid.down.stripes(), sheet }
}

// Whether its stripes are just the dots that the grid's copies cover.
pub spec fn Pattern.is_of(self, grid: Grid) -> Bool {
  grid.is_complete()
    and grid.across.series.has_stripes(@across)
    and grid.down.series.has_stripes(@down)
    and (@across.first, @down.first) == (grid.across.first, grid.down.first)
}

// Whether the copies are on the sheet, and `size` bytes hold it from row `first_row` on.
pub spec fn Pattern.fits(self, first_row: Int, size: Int) -> Bool {
  0 <= @across.first
    and @across.end <= @sheet.width
    and @down.end <= @sheet.height
    and @sheet.fits_rows(first_row + @sheet.height, size)
}

// Whether byte `i` of row `y` is made from a seed.
pub spec fn Pattern.makes(self, y: Int, i: Int) -> Bool {
  @down.covers(y) and @start() <= i < @end() and (y >= @seed_bottom() or i >= @seed_end())
}

// The row and the byte of that seed.
pub spec fn Pattern.seed_of(self, y: Int, i: Int) -> (Int, Int) {
  opaque

  (top, left) = (@down.start(), @start() + 1)
  (top + (y - top) % @down.period, if i < left { i } else { left + (i - left) % @across.period })
}

pub spec fn Pattern.column_at(self, i: Int, k: Int) -> Int {
  dots.column_at(i, k, @sheet.depth.bits, @sheet.order)
}

// Whether `after` has the bits of `over` that a copy covers in byte `i`, and `under`'s other bits.
pub spec fn Pattern.is_overlaid(self, i: Int, over: u8, under: u8, after: u8) -> Bool {
  opaque

  every k in 0..8 {
    has_bit(after, k) == has_bit(if @across.covers(@column_at(i, k)) { over } else { under }, k)
  }
}

pub spec fn Pattern.seed_in(self, bytes: [u8], first_row: Int, y: Int, i: Int) -> u8 {
  opaque

  (row, byte) = @seed_of(y, i)
  bytes.get((first_row + row) * @sheet.stride() + byte) else 0
}

// Whether `after` is `before`, with the seeds repeated in one plane and no other bit changed.
pub spec fn Pattern.is_repeated(self, first_row: Int, before: [u8], after: [u8]) -> Bool {
  after.size == before.size and every at in 0..after.size {
    (y, i) = (row_of(at, @sheet.stride()) - first_row, offset_of(at, @sheet.stride()))
    if @makes(y, i) {
      @is_overlaid(i, @seed_in(before, first_row, y, i), before[at], after[at])
    } else {
      after[at] == before[at]
    }
  }
}

fn Pattern.dots_per_byte(self) -> Int { 8 / @sheet.depth.bits }

// The copies have dots in bytes `start()..end()` of their rows.
pub fn Pattern.start(self) -> Size { @across.start() / @dots_per_byte() }

pub fn Pattern.end(self) -> Size { @across.end.ceil_div(@dots_per_byte()) }

// The seeds are the bytes before this one, in the rows above `seed_bottom()`. They include a whole
// period after the first byte, since the copies may start partway through that.
pub fn Pattern.seed_end(self) -> Int { @start() + 1 + @across.period }

pub fn Pattern.seed_right(self) -> Int { @seed_end() * @dots_per_byte() }

pub fn Pattern.seed_bottom(self) -> Int { @down.start() + @down.period }

// The copies that have dots in the seeds, and so have to be placed.
pub fn Pattern.seed_copies(self, grid: Grid) -> Grid {
  proved require @is_of(grid)

  Grid { across: grid.across.before(@seed_right()), down: grid.down.before(@seed_bottom()) }
}

// Gives the other copies the dots of the seeds, in the plane that starts at row `first_row`.
// `simd` keeps this from being inlined, so that its mask isn't on the stack as the seeds are
// placed.
pub simd fn Pattern.repeat(self, first_row: Size, edit out: [u8]) {
  proved require @fits(first_row, out.size)
  claim never panics
  claim never allocates
  claim @is_repeated(first_row, old out, out)

  var mask = [u8(0); mask_size]
  @repeat_with(edit mask, first_row, edit out)
}

fn Pattern.repeat_with(self, edit scratch: [u8], first_row: Size, edit out: [u8]) {
  proved require @fits(first_row, out.size), scratch.size > 0
  claim never panics
  claim @is_repeated(first_row, old out, out)

  spec original = out
  var start = @start()
  while start < @end() {
    // The earlier columns are done in every row, so later ones can be copied from them.
    invariant @start() <= start <= @end() and @has_columns(start, first_row, old out, out)
    decreases @end() - start

    edit mask = scratch[..min(scratch.size, @end() - start)]
    @write_mask(start, edit mask)
    @repeat_columns(start, mask, first_row, proof_only(original), edit out)
    start += mask.size
  }
}

// The bits that the copies cover, in a row's bytes from `start` on.
fn Pattern.write_mask(self, start: Size, edit mask: [u8]) {
  proved require @start() <= start, start + mask.size <= @end()
  claim never panics
  claim @has_masks(start, mask, mask.size)

  var i = 0
  while i < mask.size {
    invariant 0 <= i <= mask.size and @has_masks(start, mask, i)
    decreases mask.size - i

    // The first and last bytes may be at the ends of the row, where the pattern stops.
    if @across.period < i < mask.size - 1 {
      distance = (i - 1).round_down(@across.period)
      count = min(distance, mask.size - 1 - i)
      prove every j in i..i + count { @is_mask(start + j, mask[j - distance]) } by {
        byte_is_alike(self, start + j, distance)
      }

      mask.copy_items(i - distance, i, count)
      i += count
    } else {
      run = @across.run_from((start + i) * @dots_per_byte())
      count = (run / @dots_per_byte()).clamp(1, mask.size - i)
      mask[i..][..count].fill(@mask_at(start + i))
      i += count
    }
  }
}

fn Pattern.mask_at(self, i: Size) -> u8 {
  claim @is_mask(i, result)

  var mask = u8(0)
  for k in 0..8 {
    invariant every j in 0..8 {
      has_bit(mask, j) == (j < k and @across.covers(@column_at(i, j)))
    }

    place = if @sheet.order is :lsb_first { k } else { 7 - k }
    if @across.has((8 * i + place) / @sheet.depth.bits) { mask |= u8(1) << k }
  }

  mask
}

// Makes the bytes that `mask` is for, in each row that has copies.
fn Pattern.repeat_columns(
  self,
  start: Size,
  mask: [u8],
  first_row: Size,
  original: ProofOnly<[u8]>,
  edit out: [u8],
) {
  spec end = start + mask.size

  proved require @fits(first_row, out.size), @start() <= start < end <= @end()
  proved require @has_masks(start, mask, mask.size), @has_columns(start, first_row, original, out)
  claim never panics
  claim @has_columns(end, first_row, original, out)

  stride = @sheet.stride()
  var y: Int = @down.start()
  while y < @down.end {
    // The rows above are done in these columns too.
    invariant y >= 0 and @has_made(Progress { start, end, y, i: start }, first_row, original, out)
    decreases @down.end + longest_period - y

    if not @down.has(y) {
      y += @down.run_from(y)
      continue
    }

    proof row_is_inside(self, first_row, y, out.size)
    if y < @seed_bottom() {
      @repeat_across(start, mask, first_row, y, original, edit out)
    } else {
      (from, to) = ((first_row + y - @down.period) * stride, (first_row + y) * stride)
      spec before = out
      copy_masked(from + start, to + start, mask, edit out)
      proof span_is_made(
        self,
        Progress { start, end, y, i: start },
        @down.period,
        0,
        mask,
        first_row,
        original,
        before,
        out,
      )
    }

    y += 1
  }
}

// Makes them in row `y`, from its earlier bytes. Each step about doubles those.
fn Pattern.repeat_across(
  self,
  start: Size,
  mask: [u8],
  first_row: Size,
  y: Size,
  original: ProofOnly<[u8]>,
  edit out: [u8],
) {
  proved require @fits(first_row, out.size), @start() <= start < start + mask.size <= @end()
  proved require @down.covers(y), y < @seed_bottom(), @has_masks(start, mask, mask.size)
  proved require @has_made(
    Progress { start, end: start + mask.size, y, i: start },
    first_row,
    original,
    out,
  )
  claim never panics
  claim @has_made(
    Progress { start, end: start + mask.size, y: y + 1, i: start },
    first_row,
    original,
    out,
  )

  proof row_is_inside(self, first_row, y, out.size)
  (row, end) = ((first_row + y) * @sheet.stride(), start + mask.size)
  var i = max(start, @seed_end())
  while i < end {
    invariant i >= max(start, @seed_end())

    // The row is done up to here.
    invariant @has_made(Progress { start, end, y, i }, first_row, original, out)
    decreases end - i

    distance = (i - @start() - 1).round_down(@across.period)
    span = mask[i - start..][..min(distance, end - i)]
    spec before = out
    copy_masked(row + i - distance, row + i, span, edit out)
    proof span_is_made(
      self,
      Progress { start, end, y, i },
      0,
      distance,
      span,
      first_row,
      original,
      before,
      out,
    )
    i += span.size
  }
}

// Copies some bytes to a later place, but only the bits of each that its mask has.
simd fn copy_masked(from: Size, to: Size, mask: [u8], edit out: [u8]) {
  proved require from + mask.size <= to, to + mask.size <= out.size
  claim never panics
  claim is_copied(from, to, mask, old out, out)

  overlay(mask, out[..to][from..][..mask.size], edit out[to..][..mask.size])
}

inline fn overlay(mask: [u8], over: [u8], edit under: [u8]) {
  proved require over.size == mask.size == under.size
  claim every i in 0..mask.size { under[i] == overlaid(mask[i], over[i], (old under)[i]) }

  for i in 0..mask.size { under[i] = overlaid(mask[i], over[i], under[i]) }
}

inline fn overlaid(mask: u8, over: u8, under: u8) -> u8 { (under & ~mask) | (over & mask) }
