// A job that goes on a sheet, and how its dots get there without disturbing their neighbors.
//
// A conversion starts each row on a byte, and overwrites its padding. So a stamp is converted into
// scratch space a *patch* at a time, and pasted from there. Patches are cut at the edges of the
// sheet's bytes. If a stamp starts partway through one, that byte gets patches of its own, and
// nothing else has to be shifted.
import ./job { Job }
import ./layout { BitOrder, Layout, PositiveSize }
import ./lines { line_size }

// How many bytes ahead the sheet is fetched. The processor can't foresee the jumps between rows.
const prefetch_distance = 1024

// The job's target has the sheet's depth and bit order, and its first column lands in the sheet's
// column `left`. The sheet is always given from the stamp's first row on.
pub data Stamp { job: Job, left: Size, stride: PositiveSize }

// Bytes `start..end` of some of a stamp's rows.
pub data Patch { top: Size, height: PositiveSize, start: Size, end: Size }

// The bytes that each row takes in scratch space. Whole lines are the fastest to write.
pub fn Patch.stride(self) -> Size { (@end - @start).round_up(line_size) }

fn Stamp.start_bit(self) -> Int { @left * @job.target.depth.bits }

fn Stamp.end_bit(self) -> Int { (@left + @job.target.width) * @job.target.depth.bits }

// Where the patch ends that begins at byte `start`, if it may be `size` bytes wide.
pub fn Stamp.patch_end(self, start: Size, size: PositiveSize) -> Size {
  if 8 * start < @start_bit() { start + 1 } else { min(start + size, @end()) }
}

// The stamp has dots in bytes `start()..end()` of its rows.
pub fn Stamp.start(self) -> Size { @start_bit() / 8 }

pub fn Stamp.end(self) -> Size { (@end_bit() + 7) / 8 }

// The job that makes a patch's dots.
pub fn Stamp.job_for(self, patch: Patch) -> Job {
  per_byte = 8 / @job.target.depth.bits
  x = max(0, patch.start * per_byte - @left)
  width = min(@job.target.width, patch.end * per_byte - @left) - x
  Job {
    ..@job,
    first_column: @job.first_column + x,
    first_row: @job.first_row + patch.top,
    target: Layout { ..@job.target, width, height: patch.height, padding: :stride(patch.stride()) },
  }
}

// Pastes one plane of a patch on that plane of the sheet.
pub simd fn Stamp.paste(self, patch: Patch, rows: [u8], edit out: [u8]) {
  last = 8 * (patch.end - 1)
  (from, to) = (max(0, @start_bit() - last), min(8, @end_bit() - last))
  size = patch.end - patch.start
  lead = prefetch_distance.ceil_div(patch.stride()) * @stride
  for y in 0..patch.height {
    at = (patch.top + y) * @stride + patch.start

    // Rows beyond `out` may be another core's.
    if at + lead < out.size {
      for i in 0..size by line_size { out.prefetch(at + lead + i) }
      out.prefetch(at + lead + size - 1)
    }

    paste_row(
      rows[y * patch.stride()..][..size],
      from,
      to,
      @job.target.order,
      edit out[at..][..size],
    )
  }
}

// Copies a row, but for its last byte, whose first bits go to bits `from..to` of the sheet's. Those
// are counted from the left.
inline fn paste_row(row: [u8], from: Int, to: Int, order: BitOrder, edit out: [u8]) {
  if to - from == 8 { return out.copy_from(row) }
  last = row.size - 1
  if last > 0 { out[..last].copy_from(row[..last]) }
  out[last] = merged(out[last], row[last], from, to, order)
}

inline fn merged(under: u8, over: u8, from: Int, to: Int, order: BitOrder) -> u8 {
  ones = u8(0xff) >> (8 - (to - from))
  (mask, shifted) = match order {
    :msb_first => (ones <<% (8 - to), over >> from)
    :lsb_first => (ones <<% from, over <<% from)
  }

  (under & ~mask) | (shifted & mask)
}
