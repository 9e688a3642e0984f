// Why a patch that's converted and pasted gives the sheet the stamp's dots.

part of stamp

// Whether `after` is `under`, but that its bits `from..to` are the first of `over`.
spec fn is_merged(under: u8, over: u8, from: Int, to: Int, order: BitOrder, after: u8) -> Bool {
  opaque

  every k in 0..8 {
    (place, origin) = if order is :lsb_first { (k, k - from) } else { (7 - k, k + from) }
    has_bit(after, k) == if from <= place < to { has_bit(over, origin) } else { has_bit(under, k) }
  }
}

spec fn is_pasted_row(
  row: [u8],
  from: Int,
  to: Int,
  order: BitOrder,
  before: [u8],
  after: [u8],
) -> Bool {
  last = row.size - 1
  before.size == after.size == row.size
    and last >= 0
    and is_merged(before[last], row[last], from, to, order, after[last])
    and every i in 0..last { after[i] == row[i] }
}

// Whether `after` is `under`, with a patch's byte pasted on it, at byte `i` of the stamp's row `y`.
spec fn Stamp.is_pasted_byte(
  self,
  patch: Patch,
  rows: [u8],
  y: Int,
  i: Int,
  under: u8,
  after: u8,
) -> Bool {
  opaque

  over = rows.get((y - patch.top) * patch.stride() + i - patch.start) else 0
  (from, to) = (max(0, @start_bit() - 8 * i), min(8, @end_bit() - 8 * i))
  is_merged(under, over, from, to, @job.target.order, after) or to - from == 8 and after == over
}

// Whether a plane of the sheet is as it was, but that the first `count` of `rows` are pasted on it.
pub spec fn Stamp.is_pasted(
  self,
  patch: Patch,
  rows: [u8],
  count: Int,
  before: [u8],
  after: [u8],
) -> Bool {
  after.size == before.size and every at in 0..after.size {
    (y, i) = (row_of(at, @stride), offset_of(at, @stride))
    if patch.top <= y < patch.top + count and patch.start <= i < patch.end {
      @is_pasted_byte(patch, rows, y, i, before[at], after[at])
    } else {
      after[at] == before[at]
    }
  }
}

proof fn row_is_added(
  stamp: Stamp,
  patch: Patch,
  rows: [u8],
  y: Int,
  original: [u8],
  before: [u8],
  after: [u8],
) {
  spec (start, size) = ((patch.top + y) * stamp.stride + patch.start, patch.end - patch.start)
  spec last = 8 * (patch.end - 1)
  spec (from, to) = (max(0, stamp.start_bit() - last), min(8, stamp.end_bit() - last))

  require stamp.can_read(largest_buffer),
    stamp.has(patch),
    y >= 0,
    0 <= y * patch.stride() <= rows.size - size
  require 0 <= start <= after.size - size, after.size == before.size
  require stamp.is_pasted(patch, rows, y, original, before)
  require every at in 0..after.size { start <= at < start + size or after[at] == before[at] }
  require is_pasted_row(
    rows[y * patch.stride()..][..size],
    from,
    to,
    stamp.job.target.order,
    before[start..][..size],
    after[start..][..size],
  )

  claim stamp.is_pasted(patch, rows, y + 1, original, after)
}

pub proof fn patch_is_placed(
  stamp: Stamp,
  bytes: [u8],
  plane: Int,
  patch: Patch,
  rows: [u8],
  before: [u8],
  after: [u8],
) {
  require stamp.can_read(bytes.size),
    stamp.has(patch),
    stamp.is_converted(bytes, plane, patch, rows)
  require stamp.is_pasted(patch, rows, patch.height, before, after)

  claim stamp.has_placed(bytes, plane, patch, before, after)

  prove every at in 0..after.size {
    (y, i) = (row_of(at, stamp.stride), offset_of(at, stamp.stride))
    if patch.top <= y < patch.top + patch.height and patch.start <= i < patch.end {
      stamp.is_placed(bytes, plane, y, i, before[at], after[at])
    }
  } by {
    (y, i) = (row_of(at, stamp.stride) - patch.top, offset_of(at, stamp.stride) - patch.start)
    if 0 <= y < patch.height and 0 <= i < patch.end - patch.start {
      byte_is_placed(
        stamp,
        bytes,
        plane,
        patch,
        patch.top + y,
        i,
        before[at],
        rows[y * patch.stride() + i],
        after[at],
      )
    }
  }
}

proof fn byte_is_placed(
  stamp: Stamp,
  bytes: [u8],
  plane: Int,
  patch: Patch,
  y: Int,
  i: Int,
  under: u8,
  over: u8,
  after: u8,
) {
  spec (order, edge) = (stamp.job.target.order, 8 * (patch.start + i))
  spec (from, to) = (max(0, stamp.start_bit() - edge), min(8, stamp.end_bit() - edge))

  require stamp.can_read(bytes.size), stamp.has(patch), 0 <= i < patch.end - patch.start
  require stamp.goal_for(patch).is_byte(bytes, plane, stamp.job.first_row + y, i, over)
  require is_merged(under, over, from, to, order, after) or to - from == 8 and after == over

  claim stamp.is_placed(bytes, plane, y, patch.start + i, under, after)

  (goal, row) = (stamp.goal_for(patch), stamp.job.first_row + y)
  prove every k in 0..8 {
    has_bit(after, k)
      == placed_bit(stamp.job.goal(), stamp.left, bytes, plane, row, patch.start + i, k, under)
  } by {
    (place, origin) = if order is :lsb_first { (k, k - from) } else { (7 - k, k + from) }
    bit_is_located(stamp, patch, i, k)
    if from <= place < to {
      prove has_bit(over, origin) == goal.bit(bytes, plane, row, i, origin)
    }
  }
}

// A merge takes just the bits that the stamp covers, each from the right dot of the patch.
proof fn bit_is_located(stamp: Stamp, patch: Patch, i: Int, k: Int) {
  spec (bits, order, edge) =
    (stamp.job.target.depth.bits, stamp.job.target.order, 8 * (patch.start + i))
  spec (from, to) = (max(0, stamp.start_bit() - edge), min(8, stamp.end_bit() - edge))
  spec place = if order is :lsb_first { k } else { 7 - k }
  spec origin = if order is :lsb_first { k - from } else { k + from }
  spec x = dots.column_at(patch.start + i, k, bits, order) - stamp.left
  spec (goal, patch_x) = (stamp.goal_for(patch), dots.column_at(i, origin, bits, order))

  require stamp.can_read(largest_buffer),
    stamp.has(patch),
    0 <= i < patch.end - patch.start,
    0 <= k < 8

  claim (from <= place < to) == (0 <= x < stamp.job.target.width)

  claim if from <= place < to {
    0 <= origin < 8
      and origin % bits == k % bits
      and patch_x < goal.width
      and goal.first_column + patch_x == stamp.job.first_column + x
  }
}
