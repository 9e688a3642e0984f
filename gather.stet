// Reads one block of the source into scratch space. blocks.stet defines the terms.
//
// The block ends up as its stacks, one after another. Word k of a stack's line y is row y of its
// tile k, so the eight tiles can be transposed at once, each in its own lane.

part proofs/gather

import ./job { RowStep }
import ./lines { Line, blank_line, blend, copy_overlap, line_size }
import ./offsets
import ./swaps { transpose_words }

// A strip is read against the grain, where the processor doesn't prefetch by itself.
const lines_to_prefetch = 48

// The source bytes of one block.
pub data Window {
  start: Size,  // The offset of the row that becomes the block's leftmost column.
  step: RowStep,
  rows: Size,

  // A strip may start partway through a byte. Nothing is shifted for that. Instead, each byte's
  // dots before that point are replaced with those of the next byte, and this is their mask.
  borrowed: u64,
}

// Whether each of its rows starts inside a buffer of this size.
pub spec fn Window.fits(self, size: Int) -> Bool {
  @rows >= 1 and @start <= size and 0 <= @start + (@rows - 1) * @step <= size
}

// Whether `word` is word `number` of one of its rows. Bits from beyond `bytes` may be anything.
pub spec fn Window.has_word(self, bytes: [u8], row: Int, number: Int, word: u64) -> Bool {
  if row < @rows {
    is_loaded(bytes, @start + row * @step + 8 * number, @borrowed, word)
  } else {
    word == 0
  }
}

pub spec fn is_loaded(bytes: [u8], at: Int, borrowed: u64, word: u64) -> Bool {
  opaque

  every j in 0..64 {
    from = at + j / 8 + if has_bit(borrowed, j) { 1 } else { 0 }
    not (0 <= from < bytes.size) or has_bit(word, j) == has_bit(bytes[from], j % 8)
  }
}

// Whether a block holds all of it, as stacks of tiles with this many rows.
pub spec fn Window.is_in(self, block: [Line], bytes: [u8], per_word: Int) -> Bool {
  per_word > 0 and every y in 0..block.size {
    every tile in 0..8 {
      @has_word(bytes, tile * per_word + y % per_word, y / per_word, block[y][tile])
    }
  }
}

// Rows past the page's edge are read as zeros, and become the target's padding bits. A row may run
// on into its padding or the next row, since those columns are never stored.
pub fn load_block<bits, words>(bytes: [u8], window: Window, edit block: [Line; words * 64 / bits]) {
  proved require bits is 1 | 2 | 4, words is 1 | 2 | 4 | 8 | 16
  proved require window.fits(bytes.size), window.rows <= 8 * 64 / bits
  claim never panics
  claim window.is_in(block, bytes, 64 / bits)

  if window.rows < 8 * 64 / bits { block.fill(blank_line) }
  if words < 8 {
    load_squares<bits, words, 1>(bytes, window, edit block)
  } else {
    load_squares<bits, 8, words / 8>(bytes, window, edit block)
  }
}

// Copies each row as `runs` runs of n words. The runs from the same row of n tiles are laid out as
// a square, which is then transposed, so that each word goes to its own stack.
simd fn load_squares<bits, n, runs>(bytes: [u8], window: Window, edit block: [Line]) {
  require block.size == runs * n * 64 / bits
  proved require window.fits(bytes.size), window.rows <= 8 * 64 / bits
  proved require window.rows == 8 * 64 / bits or every y in 0..block.size {
    every k in 0..8 { block[y][k] == 0 }
  }

  claim never panics
  claim window.is_in(block, bytes, 64 / bits)

  per_word = 64 / bits
  last_start = max(window.start, window.start + (window.rows - 1) * window.step)
  is_near_end = last_start + 8 * n * runs >= bytes.size
  for tile in 0..min(8, window.rows.ceil_div(per_word)) {
    invariant every y in 0..block.size {
      every k in 0..8 {
        if tile_at(n, per_word, y, k) < tile {
          window.has_word(
            bytes,
            tile_at(n, per_word, y, k) * per_word + y % per_word,
            word_at(n, per_word, y, k),
            block[y][k],
          )
        } else {
          window.rows == 8 * per_word or block[y][k] == 0
        }
      }
    }

    top = window.start + tile * per_word * window.step
    tile_window = Window {
      ..window,
      start: top,
      rows: min(per_word, window.rows - tile * per_word),
    }

    if is_near_end {
      copy_last_rows<bits, n, runs>(bytes, tile_window, tile, edit block)
    } else if window.borrowed == 0 {
      // The literal gives this case a loop of its own, with half of the loads.
      copy_rows<bits, n, runs>(bytes, Window { ..tile_window, borrowed: 0 }, tile, edit block)
    } else {
      copy_rows<bits, n, runs>(bytes, tile_window, tile, edit block)
    }
  }

  if n == 1 { return }
  spec squares = block
  prove every y in 0..block.size {
    every k in 0..8 {
      window.has_word(
        bytes,
        tile_at(n, per_word, y, k) * per_word + y % per_word,
        word_at(n, per_word, y, k),
        squares[y][k],
      )
    }
  }

  transpose_runs<bits, n, runs>(min(per_word, window.rows), edit block)
}

// Transposes the squares of words that hold the first `height` rows of each tile.
inline fn transpose_runs<bits, n, runs>(height: Int, edit block: [Line]) {
  proved require block.size == runs * n * 64 / bits, 0 <= height <= 64 / bits
  claim never panics
  claim every y in 0..block.size {
    every k in 0..8 {
      block[y][k]
        == if y % (64 / bits) < height {
          transposed(old block, n, 64 / bits, y, k)
        } else {
          (old block)[y][k]
        }
    }
  }

  per_word = 64 / bits
  for run in 0..runs {
    invariant every y in 0..block.size {
      every k in 0..8 {
        block[y][k]
          == if y / (n * per_word) < run and y % per_word < height {
            transposed(old block, n, per_word, y, k)
          } else {
            (old block)[y][k]
          }
      }
    }

    for row in 0..height {
      invariant every y in 0..block.size {
        every k in 0..8 {
          is_done = y / (n * per_word) < run and y % per_word < height
            or y / (n * per_word) == run and y % per_word < row
          block[y][k]
            == if is_done { transposed(old block, n, per_word, y, k) } else { (old block)[y][k] }
        }
      }

      transpose_square<bits, n>(run, row, edit block)
    }
  }
}

inline fn transpose_square<bits, n>(run: Int, row: Int, edit block: [Line]) {
  proved require 0 <= run, (run + 1) * n * 64 / bits <= block.size, 0 <= row < 64 / bits
  claim never panics
  claim every y in 0..block.size {
    every k in 0..8 {
      is_changed = y / (n * 64 / bits) == run and y % (64 / bits) == row
      block[y][k]
        == if is_changed { transposed(old block, n, 64 / bits, y, k) } else { (old block)[y][k] }
    }
  }

  per_word = 64 / bits
  var lines = [blank_line; n]
  for i in 0..n { lines[i] = block[(run * n + i) * per_word + row] }
  transpose_words<n>(edit lines)
  for i in 0..n { block[(run * n + i) * per_word + row] = lines[i] }
}

inline fn copy_rows<bits, n, runs>(bytes: [u8], window: Window, tile: Int, edit block: [Line]) {
  proved require block.size == runs * n * 64 / bits, 0 <= tile < 8
  proved require window.rows <= 64 / bits, window.fits(bytes.size - 8 * n * runs - 1)
  claim never panics
  claim has_tile_rows(old block, block, bytes, window, n, 64 / bits, tile, window.rows)

  size = 8 * n * runs
  lead = lines_to_prefetch / runs * window.step
  var at: Int = window.start
  for row in 0..window.rows {
    invariant at == window.start + row * window.step
    invariant has_tile_rows(old block, block, bytes, window, n, 64 / bits, tile, row)

    source = bytes[at..at + size + 1]
    for run in 0..runs { bytes.prefetch(at + lead + run * line_size) }
    bytes.prefetch(at + lead + size - Int(window.borrowed == 0))  // It may end in one more line.
    proof words_are_loaded(bytes, at, source, window.borrowed, n * runs)
    copy_row<bits, n, runs>(source, window.borrowed, tile, row, edit block)
    at += window.step
  }
}

// Like copy_rows, for rows that may run past the end of `bytes`.
inline fn copy_last_rows<bits, n, runs>(
  bytes: [u8],
  window: Window,
  tile: Int,
  edit block: [Line],
) {
  proved require block.size == runs * n * 64 / bits, 0 <= tile < 8
  proved require window.rows <= 64 / bits, window.fits(bytes.size)
  claim never panics
  claim has_tile_rows(old block, block, bytes, window, n, 64 / bits, tile, window.rows)

  var spare = [u8(0); 8 * n * runs + 1]
  for row in 0..window.rows {
    invariant has_tile_rows(old block, block, bytes, window, n, 64 / bits, tile, row)

    at = window.start + row * window.step
    is_inside = at <= bytes.size - spare.size
    if not is_inside { copy_overlap(bytes, at, edit spare) }
    source = if is_inside { bytes[at..] } else { spare[..] }
    proof words_are_loaded(bytes, at, source, window.borrowed, n * runs)
    copy_row<bits, n, runs>(source, window.borrowed, tile, row, edit block)
  }
}

inline fn copy_row<bits, n, runs>(
  source: [u8],
  borrowed: u64,
  tile: Int,
  row: Int,
  edit block: [Line],
) {
  require source.size > 8 * n * runs
  proved require block.size == runs * n * 64 / bits, 0 <= tile < 8, 0 <= row < 64 / bits
  claim never panics
  claim every y in 0..block.size {
    every k in 0..8 {
      is_changed = y % (64 / bits) == row and tile_at(n, 64 / bits, y, k) == tile
      block[y][k]
        == if is_changed {
          word_of(source, borrowed, word_at(n, 64 / bits, y, k))
        } else {
          (old block)[y][k]
        }
    }
  }

  for run in 0..runs {
    var words = [u64(0); n]
    for k in 0..n {
      at = 8 * (run * n + k)
      words[k] = blend(borrowed, source.load_le64(at + 1), source.load_le64(at))
    }

    prove every k in 0..n { words[k] == word_of(source, borrowed, run * n + k) }
    edit line = block[(run * n + tile % n) * (64 / bits) + row]
    for k in 0..n { line[tile / n * n + k] = words[k] }
  }
}
