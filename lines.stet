// Moves bytes between buffers and vector registers, a line at a time.

// Eight words that are worked on side by side. That's a cache line, and one or more vectors.
pub type Line = [u64; 8]

pub const blank_line: Line = [0; 8]
pub const line_size = 64

// Copies the bytes from `at` on into `out`, leaving out any that are beyond either end of `bytes`.
pub fn copy_overlap(bytes: [u8], at: Int, edit out: [u8]) {
  proved require -(1 << 60) <= at <= 1 << 60

  (start, end) = (max(at, 0), min(at + out.size, bytes.size))
  if start < end { out[start - at..end - at].copy_from(bytes[start..end]) }
}

// Reads as much of a line as there is, and takes the rest as zeros.
pub inline fn load_line(bytes: [u8]) -> Line {
  size = min(bytes.size, line_size)
  var padded = [u8(0); line_size]
  padded[..size].copy_from(bytes[..size])
  line_of(padded)
}

// Writes as much of a line as fits in `out`.
pub inline fn store_line(line: Line, edit out: [u8]) {
  if out.size >= line_size {
    for k in 0..8 { out.store_le64(8 * k, line[k]) }
  } else {
    out.copy_from(bytes_of(line)[..out.size])
  }
}

pub inline fn line_of(bytes: [u8]) -> Line {
  require bytes.size >= line_size

  var line = blank_line
  for k in 0..8 { line[k] = bytes.load_le64(8 * k) }
  line
}

pub inline fn bytes_of(line: Line) -> [u8; line_size] {
  var bytes = [u8(0); line_size]
  for k in 0..8 { bytes.store_le64(8 * k, line[k]) }
  bytes
}

// Takes the bits of `ones` where `mask` has ones, and those of `zeros` elsewhere.
pub inline fn blend(mask: u64, ones: u64, zeros: u64) -> u64 { zeros ^ ((zeros ^ ones) & mask) }

pub inline fn in_every_byte(byte: u8) -> u64 { u64(byte) * 0x0101_0101_0101_0101 }
