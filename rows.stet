// Converts a page whose rows stay rows: a copy, a flip or a half turn. Each row is a single pass
// of byte operations, which the compiler turns into vector code.
import ./job { Job }
import ./layout { BitOrder, Layout }
import ./planes

// A row is split this many bytes at a time, so that its scratch copy stays in the fastest cache.
const piece_size = 4096

pub fn convert(job: Job, bytes: [u8], edit out: [u8]) {
  require not job.orientation.swaps_axes, job.fits(bytes.size, out.size)

  match job.plane_count() {
    2 => split_rows<2>(job, bytes, edit out)
    4 => split_rows<4>(job, bytes, edit out)
    else => move_rows(job, bytes, edit out)
  }
}

fn move_rows(job: Job, bytes: [u8], edit out: [u8]) {
  (row_size, stride) = (job.target.row_size(), job.target.stride())
  for y in 0..job.target.height {
    edit out_row = out.chunk(y, stride)
    move_row(job, source_row(job, bytes, y), edit out_row[..row_size])
    clear_padding(job.target, edit out_row)
  }
}

fn split_rows<bits>(job: Job, bytes: [u8], edit out: [u8]) {
  (stride, plane_size) = (job.target.stride(), job.plane_size())
  var scratch = [u8(0); piece_size + 1]
  for y in 0..job.target.height {
    row = source_row(job, bytes, y)
    for start in 0..row.size by piece_size {
      // A mirrored byte takes some dots from its neighbor, so one more is moved than is used.
      end = min(start + piece_size + 1, row.size)
      piece = if job.orientation.reverses_x {
        row[row.size - end..row.size - start]
      } else {
        row[start..end]
      }

      move_row(job, piece, edit scratch[..piece.size])

      // Rounding up takes in stale bytes, but they only reach the padding bits.
      dots = scratch[..min(piece.size, piece_size).round_up(bits)]
      planes.split<bits>(dots, job.target.order, plane_size, edit out[y * stride + start / bits..])
    }

    for plane in 0..bits {
      clear_padding(job.target, edit out[plane * plane_size..].chunk(y, stride))
    }
  }
}

// The bytes with the dots for row y of the target.
inline fn source_row(job: Job, bytes: [u8], y: Size) -> [u8] {
  from bytes

  row = job.first_row + y
  source_y = if job.orientation.reverses_y { job.source.height - 1 - row } else { row }
  bytes[source_y * job.source.stride()..][..job.source.row_size()]
}

// The number of padding bits in a row's last byte of dots.
fn spare_bits(layout: Layout) -> Int { (-layout.width * layout.depth.bits).floor_mod(8) }

inline fn clear_padding(layout: Layout, edit row: [u8]) {
  row[layout.row_size() - 1] &= match layout.order {
    :msb_first => u8(0xff) <<% spare_bits(layout)
    :lsb_first => u8(0xff) >> spare_bits(layout)
  }

  row[layout.row_size()..].fill(0)
}

// Copies a row, in the job's direction and bit order.
fn move_row(job: Job, row: [u8], edit out: [u8]) {
  // A mirror reverses the dots in each byte, and so does a change of bit order, so the two cancel.
  if job.orientation.reverses_x == (job.source.order != job.target.order) {
    return move_fields<8>(job, row, edit out)
  }

  match job.source.depth {
    :one => move_fields<1>(job, row, edit out)
    :two => move_fields<2>(job, row, edit out)
    :four => move_fields<4>(job, row, edit out)
  }
}

// Like move_row, given the size of the fields that have to be reversed in each byte.
simd fn move_fields<bits>(job: Job, row: [u8], edit out: [u8]) {
  require out.size == row.size

  if job.orientation.reverses_x {
    match job.source.order {
      :msb_first => mirror<bits>(row, :msb_first, spare_bits(job.source), edit out)
      :lsb_first => mirror<bits>(row, :lsb_first, spare_bits(job.source), edit out)
    }
  } else if bits == 8 {
    out.copy_from(row)
  } else {
    for i in 0..out.size { out[i] = reverse_fields<bits>(row[i]) }
  }
}

// Reads a row backward. It's first slid over its `spare` padding bits, which would otherwise come
// out at the left edge.
inline fn mirror<bits>(row: [u8], order: BitOrder, spare: Int, edit out: [u8]) {
  require out.size == row.size, row.size > 0, 0 <= spare < 8

  last = row.size - 1
  for i in 0..last {
    out[i] = reverse_fields<bits>(slide(row[last - i - 1], row[last - i], order, spare))
  }

  out[last] = reverse_fields<bits>(slide(0, row[0], order, spare))
}

// Moves a byte's dots to the right by `count` bits, and fills the gap from the byte before it.
inline fn slide(before: u8, byte: u8, order: BitOrder, count: Int) -> u8 {
  match order {
    :msb_first => (byte >> count) | ((before <<% 1) <<% (7 - count))
    :lsb_first => (byte <<% count) | ((before >> 1) >> (7 - count))
  }
}

// Reverses the order of a byte's fields, by swapping ever smaller halves.
inline fn reverse_fields<bits>(byte: u8) -> u8 {
  var b = byte
  if bits <= 4 { b = (b >> 4) | (b <<% 4) }
  if bits <= 2 { b = ((b >> 2) & 0x33) | ((b & 0x33) <<% 2) }
  if bits <= 1 { b = ((b >> 1) & 0x55) | ((b & 0x55) <<% 1) }
  b
}
