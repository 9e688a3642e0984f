// Converts a page whose columns become rows: a quarter turn, or a flip about a diagonal.
//
// A *tile* is a square of dots that's one word wide, and a *block* is 8 by 8 tiles. So a block is
// a cache line wide in both the source and the target, and takes at most 32 KB of scratch space. A
// *strip* is a column of blocks in the source, which becomes a run of whole rows in the target.
//
// A block is transposed in three passes: the dots within bytes as it's loaded, then the bytes
// within tiles, and then the tiles as it's stored. Flips and bit orders cost nothing more, since
// they only change the order in which its rows are loaded and stored.
//
// Nor does splitting into planes. The source is then read as a wider page of one bit per dot, and
// each of its columns is stored in the plane that it belongs to.
//
// Throughout, the size parameter `bits` is the width of a dot in the target.
import ./job { Job }
import ./layout { BitOrder, Depth }
import ./lines { Line, blank_line, line_size, store_line }
import ./swaps { transpose_squares, transpose_words }

const line_bits = 8 * line_size

// A strip is read against the grain, where the processor doesn't prefetch by itself.
const rows_to_prefetch = 32

// The source bytes of one block.
data Window {
  start: Size,  // The offset of the row that becomes the block's leftmost column.
  step: Int,    // The distance to the next row. It's negative if the rows are read upward.
  rows: Size,

  // A strip may start partway through a byte. Nothing is shifted for that. Instead, each byte's
  // dots before that point are replaced with those of the next byte, and this is their mask.
  borrowed: u64,
}

// Marks a row of a transposed block that's outside the job, as the source's padding is.
const unwanted = -1

// The number of target rows that come from one strip.
pub fn strip_height(source_depth: Depth) -> Size { line_bits / source_depth.bits }

pub fn convert(job: Job, bytes: [u8], edit out: [u8]) {
  require job.orientation.swaps_axes, job.fits(bytes.size, out.size)

  match job.target.depth {
    :one => convert_strips<1>(job, bytes, edit out)
    :two => convert_strips<2>(job, bytes, edit out)
    :four => convert_strips<4>(job, bytes, edit out)
  }
}

fn convert_strips<bits>(job: Job, bytes: [u8], edit out: [u8]) {
  side = line_bits / bits
  (row_size, stride) = (job.target.row_size(), job.target.stride())
  var block = [blank_line; line_bits / bits], row_starts = [unwanted; line_bits / bits]
  (first_column, end_column) = source_columns(job)
  for column in first_column..end_column by side {
    place_rows<bits>(job, column, min(side, end_column - column), edit row_starts)
    for x in 0..job.target.width by side {
      window = window_at<bits>(job, column, x)
      offset = x * bits / 8
      load_block<bits>(bytes, window, job.target.order, edit block)
      store_block<bits>(block, row_starts, offset, min(line_size, row_size - offset), edit out)
    }

    if stride > row_size {
      for start in row_starts {
        if start != unwanted { out[start + row_size..start + stride].fill(0) }
      }
    }
  }
}

// The range of source columns that become the job's rows.
fn source_columns(job: Job) -> (Int, Int) {
  count = job.target.height
  first = if job.orientation.reverses_x {
    job.source.width - job.first_row - count
  } else {
    job.first_row
  }

  (first * job.plane_count(), (first + count) * job.plane_count())
}

// Works out where each row of a strip's transposed blocks starts in the target.
fn place_rows<bits>(
  job: Job,
  first_column: Int,
  count: Int,
  edit row_starts: [Int; line_bits / bits],
) {
  (stride, plane_count, plane_size) = (job.target.stride(), job.plane_count(), job.plane_size())
  row_starts.fill(unwanted)
  for i in 0..count {
    column = first_column + i
    (x, bit) = (column / plane_count, column % plane_count)
    row = if job.orientation.reverses_x { job.source.width - 1 - x } else { x }
    plane = if job.source.order is :msb_first { plane_count - 1 - bit } else { bit }
    field = i - i % (8 / bits) + field_in_byte<bits>(column % (8 / bits), job.source.order)
    row_starts[field] = plane * plane_size + (row - job.first_row) * stride
  }
}

// Which field of a byte, counting from the lowest, has the dot that's `dot` places from the left.
inline fn field_in_byte<bits>(dot: Int, order: BitOrder) -> Int {
  match order {
    :lsb_first => dot
    :msb_first => 8 / bits - 1 - dot
  }
}

// Finds the block that starts at `column` in the source, and goes to column x of the target.
fn window_at<bits>(job: Job, column: Int, x: Int) -> Window {
  stride = job.source.stride()
  y = if job.orientation.reverses_y { job.source.height - 1 - x } else { x }
  skipped_bits = column * bits % 8
  kept = match job.source.order {
    :msb_first => u8(0xff) >> skipped_bits
    :lsb_first => u8(0xff) <<% skipped_bits
  }

  Window {
    start: y * stride + column * bits / 8,
    step: if job.orientation.reverses_y { -stride } else { stride },
    rows: min(line_bits / bits, job.target.width - x),
    borrowed: u64(~kept) * 0x0101_0101_0101_0101,
  }
}

// Reads a block, and transposes each of its tiles in place. Rows past the page's edge are read as
// zeros, and become the target's padding bits. Tiles that are wholly past it are left stale.
simd fn load_block<bits>(
  bytes: [u8],
  window: Window,
  target_order: BitOrder,
  edit block: [Line; line_bits / bits],
) {
  (per_byte, per_word) = (8 / bits, 64 / bits)
  for top in 0..window.rows by per_word {
    for group in 0..8 {
      first = top + group * per_byte
      var lines = [blank_line; 8 / bits]
      for i in 0..8 / bits {
        row = first + field_in_byte<bits>(i, target_order)
        if row < window.rows {
          at = window.start + row * window.step
          ahead = at + rows_to_prefetch * window.step
          bytes.prefetch(ahead)  // A row's part usually straddles two cache lines.
          bytes.prefetch(ahead + line_size)
          lines[i] = load_line(bytes[at..], window.borrowed)
        }
      }

      transpose_squares<8 / bits, bits>(edit lines)
      for i in 0..8 / bits { block[first + i] = lines[i] }
    }

    for first in top..top + per_byte {
      var lines = [blank_line; 8]
      for i in 0..8 { lines[i] = block[first + i * per_byte] }
      transpose_squares<8, 8>(edit lines)
      for i in 0..8 { block[first + i * per_byte] = lines[i] }
    }
  }
}

// A line may run on into the padding or the next row, since those columns are never stored.
inline fn load_line(bytes: [u8], borrowed: u64) -> Line {
  if bytes.size > line_size { return load_whole_line(bytes, borrowed) }
  var padded = [u8(0); line_size + 1]
  padded[..bytes.size].copy_from(bytes)
  load_whole_line(padded, borrowed)
}

inline fn load_whole_line(bytes: [u8], borrowed: u64) -> Line {
  require bytes.size > line_size

  var line = blank_line
  for k in 0..8 { line[k] = bytes.load_le64(8 * k) }
  if borrowed != 0 {
    for k in 0..8 { line[k] ^= (line[k] ^ bytes.load_le64(8 * k + 1)) & borrowed }
  }

  line
}

// Transposes the grid of tiles, and writes `size` bytes at `offset` in each row that's wanted.
simd fn store_block<bits>(
  block: [Line; line_bits / bits],
  row_starts: [Int; line_bits / bits],
  offset: Size,
  size: Size,
  edit out: [u8],
) {
  require size <= line_size

  per_word = 64 / bits
  for row in 0..per_word {
    var lines = [blank_line; 8]
    for tile in 0..8 { lines[tile] = block[tile * per_word + row] }
    transpose_words(edit lines)
    for tile in 0..8 {
      start = row_starts[tile * per_word + row]
      if start != unwanted {
        at = start + offset
        out.prefetch(at + 2 * line_size - 1)  // The next block ends there.
        store_line(lines[tile], edit out[at..at + size])
      }
    }
  }
}
