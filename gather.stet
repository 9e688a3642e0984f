// Reads one block of the source into scratch space. blocks.stet defines the terms.
//
// The block ends up as its stacks, one after another. Word k of a stack's line y is row y of its
// tile k, so the eight tiles can be transposed at once, each in its own lane.
import ./grid
import ./job { RowStep }
import ./lines { Line, blank_line, blend, copy_overlap, line_size }
import ./swaps { transpose_words }

// A strip is read against the grain, where the processor doesn't prefetch by itself.
const lines_to_prefetch = 48

// The source bytes of one block.
pub data Window {
  start: Size,  // The offset of the row that becomes the block's leftmost column.
  step: RowStep,
  rows: Size,

  // A strip may start partway through a byte. Nothing is shifted for that. Instead, each byte's
  // dots before that point are replaced with those of the next byte, and this is their mask.
  borrowed: u64,
}

// Whether each of its rows starts inside a buffer of this size.
pub spec fn Window.fits(self, size: Int) -> Bool {
  @rows >= 1 and @start <= size and 0 <= @start + (@rows - 1) * @step <= size
}

// Rows past the page's edge are read as zeros, and become the target's padding bits. A row may run
// on into its padding or the next row, since those columns are never stored.
pub fn load_block<bits, words>(bytes: [u8], window: Window, edit block: [Line; words * 64 / bits]) {
  proved require bits is 1 | 2 | 4, words is 1 | 2 | 4 | 8 | 16
  proved require window.fits(bytes.size), window.rows <= 8 * 64 / bits
  claim never panics

  if window.rows < 8 * 64 / bits { block.fill(blank_line) }
  if words < 8 {
    load_squares<bits, words, 1>(bytes, window, edit block)
  } else {
    load_squares<bits, 8, words / 8>(bytes, window, edit block)
  }
}

// Copies each row as `runs` runs of n words. The runs from the same row of n tiles are laid out as
// a square, which is then transposed, so that each word goes to its own stack.
simd fn load_squares<bits, n, runs>(bytes: [u8], window: Window, edit block: [Line]) {
  require block.size == runs * n * 64 / bits
  proved require window.fits(bytes.size), window.rows <= 8 * 64 / bits
  claim never panics

  per_word = 64 / bits
  last_start = max(window.start, window.start + (window.rows - 1) * window.step)
  is_near_end = last_start + 8 * n * runs >= bytes.size
  for tile in 0..min(8, window.rows.ceil_div(per_word)) {
    proof grid.lies_between(window.step, tile * per_word, window.rows - 1)
    proof grid.lies_between(
      window.step,
      min((tile + 1) * per_word, window.rows) - 1,
      window.rows - 1,
    )
    top = window.start + tile * per_word * window.step
    tile_window = Window {
      ..window,
      start: top,
      rows: min(per_word, window.rows - tile * per_word),
    }

    if is_near_end {
      copy_last_rows<bits, n, runs>(bytes, tile_window, tile, edit block)
    } else if window.borrowed == 0 {
      // The literal gives this case a loop of its own, with half of the loads.
      copy_rows<bits, n, runs>(bytes, Window { ..tile_window, borrowed: 0 }, tile, edit block)
    } else {
      copy_rows<bits, n, runs>(bytes, tile_window, tile, edit block)
    }
  }

  if n == 1 { return }
  for run in 0..runs {
    for row in 0..min(per_word, window.rows) {
      var lines = [blank_line; n]
      for i in 0..n { lines[i] = block[(run * n + i) * per_word + row] }
      transpose_words<n>(edit lines)
      for i in 0..n { block[(run * n + i) * per_word + row] = lines[i] }
    }
  }
}

inline fn copy_rows<bits, n, runs>(bytes: [u8], window: Window, tile: Int, edit block: [Line]) {
  proved require block.size == runs * n * 64 / bits, 0 <= tile < 8
  proved require window.rows <= 64 / bits, window.fits(bytes.size - 8 * n * runs - 1)
  claim never panics

  size = 8 * n * runs
  lead = lines_to_prefetch / runs * window.step
  var at: Int = window.start
  for row in 0..window.rows {
    invariant at == window.start + row * window.step

    proof grid.lies_between(window.step, row, window.rows - 1)
    source = bytes[at..at + size + 1]
    for run in 0..runs { bytes.prefetch(at + lead + run * line_size) }
    bytes.prefetch(at + lead + size - Int(window.borrowed == 0))  // It may end in one more line.
    copy_row<bits, n, runs>(source, window.borrowed, tile, row, edit block)
    at += window.step
  }
}

// Like copy_rows, for rows that may run past the end of `bytes`.
inline fn copy_last_rows<bits, n, runs>(
  bytes: [u8],
  window: Window,
  tile: Int,
  edit block: [Line],
) {
  proved require block.size == runs * n * 64 / bits, 0 <= tile < 8
  proved require window.rows <= 64 / bits, window.fits(bytes.size)
  claim never panics

  var spare = [u8(0); 8 * n * runs + 1]
  for row in 0..window.rows {
    proof grid.lies_between(window.step, row, window.rows - 1)
    at = window.start + row * window.step
    is_inside = at <= bytes.size - spare.size
    if not is_inside { copy_overlap(bytes, at, edit spare) }
    source = if is_inside { bytes[at..] } else { spare[..] }
    copy_row<bits, n, runs>(source, window.borrowed, tile, row, edit block)
  }
}

inline fn copy_row<bits, n, runs>(
  source: [u8],
  borrowed: u64,
  tile: Int,
  row: Int,
  edit block: [Line],
) {
  require source.size > 8 * n * runs
  proved require block.size == runs * n * 64 / bits, 0 <= tile < 8, 0 <= row < 64 / bits
  claim never panics

  for run in 0..runs {
    var words = [u64(0); n]
    for k in 0..n {
      at = 8 * (run * n + k)
      words[k] = blend(borrowed, source.load_le64(at + 1), source.load_le64(at))
    }

    edit line = block[(run * n + tile % n) * (64 / bits) + row]
    for k in 0..n { line[tile / n * n + k] = words[k] }
  }
}
