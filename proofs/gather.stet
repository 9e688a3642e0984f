// Where gather.stet has each word on its way into a block.

part of gather

// Until the squares are transposed, word `k` of line `y` comes from this tile.
spec fn tile_at(n: Int, per_word: Int, y: Int, k: Int) -> Int {
  if n > 0 and per_word > 0 { k / n * n + y / per_word % n } else { 0 }
}

// And it's this word of its row.
spec fn word_at(n: Int, per_word: Int, y: Int, k: Int) -> Int {
  if n > 0 and per_word > 0 { y / per_word / n * n + k % n } else { 0 }
}

// What word `k` of line `y` is after that.
spec fn transposed(block: [Line], n: Int, per_word: Int, y: Int, k: Int) -> u64 {
  require per_word > 0

  (line, word) = (word_at(n, per_word, y, k) * per_word + y % per_word, tile_at(n, per_word, y, k))
  if 0 <= line < block.size and 0 <= word < 8 { block[line][word] } else { 0 }
}

spec fn word_of(source: [u8], borrowed: u64, number: Int) -> u64 {
  opaque

  if not (0 <= 8 * number < source.size - 8) { return 0 }
  blend(borrowed, source.load_le64(8 * number + 1), source.load_le64(8 * number))
}

// Whether a block is as it was, but that it has the first `count` rows of a tile's window.
spec fn has_tile_rows(
  before: [Line],
  after: [Line],
  bytes: [u8],
  window: Window,
  n: Int,
  per_word: Int,
  tile: Int,
  count: Int,
) -> Bool {
  per_word > 0 and after.size == before.size and every y in 0..after.size {
    every k in 0..8 {
      if y % per_word < count and tile_at(n, per_word, y, k) == tile {
        window.has_word(bytes, y % per_word, word_at(n, per_word, y, k), after[y][k])
      } else {
        after[y][k] == before[y][k]
      }
    }
  }
}

proof fn words_are_loaded(bytes: [u8], at: Int, source: [u8], borrowed: u64, count: Int) {
  require source.size > 8 * count
  require every i in 0..8 * count + 1 {
    not (0 <= at + i < bytes.size) or source[i] == bytes[at + i]
  }

  claim every number in 0..count {
    is_loaded(bytes, at + 8 * number, borrowed, word_of(source, borrowed, number))
  } by {
    word_has_bits(source, 8 * number)
    word_has_bits(source, 8 * number + 1)
  }
}

proof fn word_has_bits(bytes: [u8], at: Int) {
  require 0 <= at <= bytes.size - 8

  claim every j in 0..64 {
    has_bit(bytes.load_le64(at), j) == has_bit(bytes[at + j / 8], j % 8)
  }
}
