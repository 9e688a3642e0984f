// A job that goes on a sheet, and how its dots get there without disturbing their neighbors.
//
// A conversion starts each row on a byte, and overwrites its padding. So a stamp is converted into
// scratch space a *patch* at a time, and pasted from there. Patches are cut at the edges of the
// sheet's bytes. If a stamp starts partway through one, that byte gets patches of its own, and
// nothing else has to be shifted.

part proofs/stamp

import ./dots
import ./job { Goal, Job }
import ./layout { BitOrder, Layout, PositiveSize, largest_buffer }
import ./lines { line_size }
import ./offsets { offset_of, row_of }

// How many bytes ahead the sheet is fetched. The processor can't foresee the jumps between rows.
const prefetch_distance = 1024

// The job's target has the sheet's depth and bit order, and its first column lands in the sheet's
// column `left`. The sheet is always given from the stamp's first row on.
pub data Stamp { job: Job, left: Size, stride: PositiveSize }

// Bytes `start..end` of some of a stamp's rows.
pub data Patch { top: Size, height: PositiveSize, start: Size, end: Size } where start < end

// Whether its job can read a source of this size, and its rows fit in the sheet's.
pub spec fn Stamp.can_read(self, source_size: Int) -> Bool {
  @job.can_read(source_size) and @end_bit() <= 8 * @stride
}

// Whether a plane of the sheet has every byte that the stamp covers.
pub spec fn Stamp.fits(self, plane_size: Int) -> Bool {
  (@job.target.height - 1) * @stride + @end() <= plane_size
}

// Whether a patch is inside the stamp, and is one byte wide if it has to be shifted.
pub spec fn Stamp.has(self, patch: Patch) -> Bool {
  patch.top + patch.height <= @job.target.height
    and @start() <= patch.start < patch.end <= @end()
    and (@start_bit() <= 8 * patch.start or patch.end == patch.start + 1)
}

// What bit `k` of a row's byte `i` becomes, when a goal's row `y` is placed from column `left` on.
pub spec fn placed_bit(
  goal: Goal,
  left: Int,
  bytes: [u8],
  plane: Int,
  y: Int,
  i: Int,
  k: Int,
  before: u8,
) -> Bool {
  x = dots.column_at(i, k, goal.depth.bits, goal.order) - left
  if 0 <= x < goal.width {
    goal.has_dot_bit(bytes, x, y, plane + k % goal.depth.bits)
  } else {
    has_bit(before, k)
  }
}

// Whether byte `i` of the stamp's row `y` has the dots that cover it, and has kept its other bits.
pub spec fn Stamp.is_placed(
  self,
  bytes: [u8],
  plane: Int,
  y: Int,
  i: Int,
  before: u8,
  after: u8,
) -> Bool {
  opaque

  every k in 0..8 {
    has_bit(after, k)
      == placed_bit(@job.goal(), @left, bytes, plane, @job.first_row + y, i, k, before)
  }
}

pub spec fn Stamp.goal_for(self, patch: Patch) -> Goal {
  per_byte = 8 / @job.target.depth.bits
  x = max(0, patch.start * per_byte - @left)
  width = min(@job.target.width, patch.end * per_byte - @left) - x
  Goal { ..@job.goal(), first_column: @job.first_column + x, width }
}

// Whether `rows` are one plane of a patch, as it lies in scratch space.
pub spec fn Stamp.is_converted(self, bytes: [u8], plane: Int, patch: Patch, rows: [u8]) -> Bool {
  rows.size == patch.height * patch.stride() and every at in 0..rows.size {
    y = @job.first_row + patch.top + row_of(at, patch.stride())
    @goal_for(patch).is_byte(bytes, plane, y, offset_of(at, patch.stride()), rows[at])
  }
}

// Whether a plane of the sheet is as it was, but that it has a patch's dots.
pub spec fn Stamp.has_placed(
  self,
  bytes: [u8],
  plane: Int,
  patch: Patch,
  before: [u8],
  after: [u8],
) -> Bool {
  after.size == before.size and every at in 0..after.size {
    (y, i) = (row_of(at, @stride), offset_of(at, @stride))
    if patch.top <= y < patch.top + patch.height and patch.start <= i < patch.end {
      @is_placed(bytes, plane, y, i, before[at], after[at])
    } else {
      after[at] == before[at]
    }
  }
}

// The bytes that each row takes in scratch space. Whole lines are the fastest to write.
pub fn Patch.stride(self) -> Size { (@end - @start).round_up(line_size) }

fn Stamp.start_bit(self) -> Int { @left * @job.target.depth.bits }

fn Stamp.end_bit(self) -> Int { (@left + @job.target.width) * @job.target.depth.bits }

// Where the patch ends that begins at byte `start`, if it may be `size` bytes wide.
pub fn Stamp.patch_end(self, start: Size, size: PositiveSize) -> Int {
  if 8 * start < @start_bit() { start + 1 } else { min(start + size, @end()) }
}

// The stamp has dots in bytes `start()..end()` of its rows.
pub fn Stamp.start(self) -> Size { @start_bit() / 8 }

pub fn Stamp.end(self) -> Int { (@end_bit() + 7) / 8 }

// The job that makes a patch's dots.
pub fn Stamp.job_for(self, patch: Patch) -> Job {
  proved require @can_read(largest_buffer), @has(patch)
  claim never panics
  claim result.goal() == @goal_for(patch) and result.first_row == @job.first_row + patch.top
  claim result.target.height == patch.height and result.target.stride() == patch.stride()
  claim result.can_read(largest_buffer)

  per_byte = 8 / @job.target.depth.bits
  x = max(0, patch.start * per_byte - @left)
  width = min(@job.target.width, patch.end * per_byte - @left) - x
  Job {
    ..@job,
    first_column: @job.first_column + x,
    first_row: @job.first_row + patch.top,
    target: Layout { ..@job.target, width, height: patch.height, padding: :stride(patch.stride()) },
  }
}

// Pastes one plane of a patch on that plane of the sheet.
pub simd fn Stamp.paste(self, patch: Patch, rows: [u8], edit out: [u8]) {
  proved require @can_read(largest_buffer), @has(patch), @fits(out.size)
  proved require rows.size == patch.height * patch.stride()
  claim never panics
  claim @is_pasted(patch, rows, patch.height, old out, out)

  last = 8 * (patch.end - 1)
  (from, to) = (max(0, @start_bit() - last), min(8, @end_bit() - last))
  size = patch.end - patch.start
  proof offsets.lies_between(@stride, prefetch_distance.ceil_div(patch.stride()), 16)
  lead = prefetch_distance.ceil_div(patch.stride()) * @stride
  for y in 0..patch.height {
    // The earlier rows are pasted, and no other byte has been touched.
    invariant @is_pasted(patch, rows, y, old out, out)

    proof offsets.lies_between(@stride, patch.top + y, @job.target.height - 1)
    at = (patch.top + y) * @stride + patch.start

    // Rows beyond `out` may be another core's.
    if at + lead < out.size {
      for i in 0..size by line_size { out.prefetch(at + lead + i) }
      out.prefetch(at + lead + size - 1)
    }

    spec before = out
    paste_row(
      rows[y * patch.stride()..][..size],
      from,
      to,
      @job.target.order,
      edit out[at..][..size],
    )
    proof row_is_added(self, patch, rows, y, old out, before, out)
  }
}

// Copies a row, but for its last byte, whose first bits go to bits `from..to` of the sheet's. Those
// are counted from the left.
inline fn paste_row(row: [u8], from: Int, to: Int, order: BitOrder, edit out: [u8]) {
  proved require out.size == row.size > 0, 0 <= from < to <= 8
  claim is_pasted_row(row, from, to, order, old out, out)

  if to - from == 8 { return out.copy_from(row) }
  last = row.size - 1
  if last > 0 { out[..last].copy_from(row[..last]) }
  out[last] = merged(out[last], row[last], from, to, order)
}

inline fn merged(under: u8, over: u8, from: Int, to: Int, order: BitOrder) -> u8 {
  proved require 0 <= from < to <= 8
  claim is_merged(under, over, from, to, order, result)

  ones = u8(0xff) >> (8 - (to - from))
  (mask, shifted) = match order {
    :msb_first => (ones <<% (8 - to), over >> from)
    :lsb_first => (ones <<% from, over <<% from)
  }

  (under & ~mask) | (shifted & mask)
}
