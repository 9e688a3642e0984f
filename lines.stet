// Moves bytes between buffers and vector registers, a line at a time.

// Eight words that are worked on side by side. That's a cache line, and one or more vectors.
pub type Line = [u64; 8]

pub const blank_line: Line = [0; 8]
pub const line_size = 64

// Byte `i` of a line, as it lies in memory.
pub spec fn line_byte(line: Line, i: Int) -> u8 {
  opaque

  require 0 <= i < line_size

  byte_of(line[i / 8], i % 8)
}

// Bit `k` of that byte.
pub spec fn line_bit(line: Line, i: Int, k: Int) -> Bool {
  opaque

  0 <= i < line_size and has_bit(line_byte(line, i), k)
}

pub proof fn bits_are_in_words(line: Line) {
  claim every i in 0..line_size {
    every k in 0..8 { line_bit(line, i, k) == has_bit(line[i / 8], i % 8 * 8 + k) }
  }
}

// Copies the bytes from `at` on into `out`, leaving out any that are beyond either end of `bytes`.
pub fn copy_overlap(bytes: [u8], at: Int, edit out: [u8]) {
  proved require -(1 << 60) <= at <= 1 << 60
  claim every i in 0..out.size {
    if 0 <= at + i < bytes.size { out[i] == bytes[at + i] }
  }

  (start, end) = (max(at, 0), min(at + out.size, bytes.size))
  if start < end { out[start - at..end - at].copy_from(bytes[start..end]) }
}

// Writes as much of a line as fits in `out`.
pub inline fn store_line(line: Line, edit out: [u8]) {
  claim every i in 0..out.size {
    out[i] == if i < line_size { line_byte(line, i) } else { (old out)[i] }
  }

  if out.size >= line_size {
    for k in 0..8 { out.store_le64(8 * k, line[k]) }
  } else {
    out.copy_from(bytes_of(line)[..out.size])
  }
}

pub inline fn line_of(bytes: [u8]) -> Line {
  require bytes.size >= line_size

  claim every i in 0..line_size { line_byte(result, i) == bytes[i] }

  var line = blank_line
  for k in 0..8 { line[k] = bytes.load_le64(8 * k) }
  line
}

pub inline fn bytes_of(line: Line) -> [u8; line_size] {
  claim every i in 0..line_size { result[i] == line_byte(line, i) }

  var bytes = [u8(0); line_size]
  for k in 0..8 { bytes.store_le64(8 * k, line[k]) }
  bytes
}

// Takes the bits of `ones` where `mask` has ones, and those of `zeros` elsewhere.
pub inline fn blend(mask: u64, ones: u64, zeros: u64) -> u64 {
  claim every j in 0..64 {
    has_bit(result, j) == has_bit(if has_bit(mask, j) { ones } else { zeros }, j)
  }

  zeros ^ ((zeros ^ ones) & mask)
}

pub inline fn in_every_byte(byte: u8) -> u64 { u64(byte) * 0x0101_0101_0101_0101 }
