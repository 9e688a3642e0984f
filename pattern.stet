// Makes most of a sheet's copies by repeating the bytes of a few, which are called the *seeds*.
//
// If copies start every n dots across, then they lie the same way in every nth byte. So a row can
// be made from its first bytes without any shifting, and a later row from the one that's a period
// above it. Only the bits of a *mask* are copied, which leaves the gaps as they were.

import ./layout { Layout }
import ./orientation { Orientation }
import ./stripes { Stripes }

// The sheet is worked on in columns that are this many bytes wide, so the mask stays in the cache.
const mask_size = 8 * 1024

// The copies on one plane of a sheet.
pub data Pattern { across: Stripes, down: Stripes, sheet: Layout }

// Whether the copies are on the sheet, and `size` bytes hold it from row `first_row` on.
pub spec fn Pattern.fits(self, first_row: Int, size: Int) -> Bool {
  0 <= @across.first
    and @across.end <= @sheet.width
    and @down.end <= @sheet.height
    and @sheet.row_size() <= @sheet.stride()
    and (first_row + @sheet.height - 1) * @sheet.stride() + @sheet.row_size() <= size
}

fn Pattern.dots_per_byte(self) -> Int { 8 / @sheet.depth.bits }

// The copies have dots in bytes `start()..end()` of their rows.
pub fn Pattern.start(self) -> Size { @across.start() / @dots_per_byte() }

pub fn Pattern.end(self) -> Size { @across.end.ceil_div(@dots_per_byte()) }

// The seeds are the bytes before this one, in the rows above `seed_bottom()`. They include a whole
// period after the first byte, since the copies may start partway through that.
fn Pattern.seed_end(self) -> Int { @start() + 1 + @across.period }

pub fn Pattern.seed_right(self) -> Int { @seed_end() * @dots_per_byte() }

pub fn Pattern.seed_bottom(self) -> Int { @down.start() + @down.period }

// Whether to repeat the seeds, or to place every copy. Placing is quicker for large copies, which
// it shares among the cores, and for those that are far apart. The times are rough, in nanoseconds,
// and a wrong choice only costs speed.
pub fn Pattern.is_quicker_than_placing(self, plane_count: Size, orientation: Orientation) -> Bool {
  (columns, rows) = (@across.count_before(@across.end), @down.count_before(@down.end))
  seeds = F64(@across.count_before(@seed_right())) * F64(@down.count_before(@seed_bottom()))
  height = F64(plane_count * min(@down.length, @down.end - @down.start()))

  // A quarter turn visits a row of the source for each column, however few rows it makes.
  each_copy = 200.0 + 5.0 * height + if orientation.swaps_axes { F64(@across.length) } else { 0.0 }
  each_row = 10.0 + 0.2 * F64(@end() - @start())
  placing = (F64(columns) * F64(rows) - seeds) * each_copy
  placing > 2000.0 * F64(plane_count) + F64(rows) * height * each_row
}

// Gives the other copies the dots of the seeds, in the plane that starts at row `first_row`.
pub fn Pattern.repeat(self, first_row: Size, edit out: [u8]) {
  proved require @fits(first_row, out.size)
  claim never panics
  claim never allocates

  var mask = [u8(0); mask_size]
  @repeat_with(edit mask, first_row, edit out)
}

fn Pattern.repeat_with(self, edit scratch: [u8], first_row: Size, edit out: [u8]) {
  proved require @fits(first_row, out.size), scratch.size > 0
  claim never panics

  for start in @start()..@end() by scratch.size {
    edit mask = scratch[..min(scratch.size, @end() - start)]
    @write_mask(start, edit mask)
    @repeat_columns(start, mask, first_row, edit out)
  }
}

// The bits that the copies cover, in a row's bytes from `start` on.
fn Pattern.write_mask(self, start: Size, edit mask: [u8]) {
  proved require @start() <= start, start + mask.size <= @end()
  claim never panics

  var i = 0
  while i < mask.size {
    // The first and last bytes may be at the ends of the row, where the pattern stops.
    if @across.period < i < mask.size - 1 {
      distance = (i - 1).round_down(@across.period)
      count = min(distance, mask.size - 1 - i)
      mask.copy_items(i - distance, i, count)
      i += count
    } else {
      run = @across.run_from((start + i) * @dots_per_byte())
      count = (run / @dots_per_byte()).clamp(1, mask.size - i)
      mask[i..][..count].fill(@mask_at(start + i))
      i += count
    }
  }
}

fn Pattern.mask_at(self, i: Size) -> u8 {
  var mask = u8(0)
  for k in 0..8 {
    place = if @sheet.order is :lsb_first { k } else { 7 - k }
    if @across.has((8 * i + place) / @sheet.depth.bits) { mask |= u8(1) << k }
  }

  mask
}

// Makes the bytes that `mask` is for, in each row that has copies.
fn Pattern.repeat_columns(self, start: Size, mask: [u8], first_row: Size, edit out: [u8]) {
  proved require @fits(first_row, out.size), @start() <= start < start + mask.size <= @end()
  claim never panics

  stride = @sheet.stride()
  var y = @down.start()
  while y < @down.end {
    if not @down.has(y) {
      y += @down.run_from(y)
      continue
    }

    row = (first_row + y) * stride
    if y < @seed_bottom() {
      @repeat_across(start, mask, row, edit out)
    } else {
      copy_masked(row - @down.period * stride + start, row + start, mask, edit out)
    }

    y += 1
  }
}

// Makes them from the earlier bytes of the row that starts at `row`. Each step doubles those.
fn Pattern.repeat_across(self, start: Size, mask: [u8], row: Size, edit out: [u8]) {
  end = start + mask.size
  var i = max(start, @seed_end())
  while i < end {
    distance = (i - @start() - 1).round_down(@across.period)
    count = min(distance, end - i)
    copy_masked(row + i - distance, row + i, mask[i - start..][..count], edit out)
    i += count
  }
}

// Copies some bytes to a later place, but only the bits of each that its mask has.
simd fn copy_masked(from: Size, to: Size, mask: [u8], edit out: [u8]) {
  proved require from + mask.size <= to, to + mask.size <= out.size

  blend(out[..to][from..][..mask.size], mask, edit out[to..][..mask.size])
}

inline fn blend(over: [u8], mask: [u8], edit under: [u8]) {
  proved require over.size == mask.size == under.size

  for i in 0..mask.size { under[i] = (under[i] & ~mask[i]) | (over[i] & mask[i]) }
}
