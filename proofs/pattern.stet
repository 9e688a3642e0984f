// Why copying bytes from whole periods back gives each the dots of its seed.

part of pattern

spec fn Pattern.is_mask(self, i: Int, mask: u8) -> Bool {
  opaque

  every k in 0..8 { has_bit(mask, k) == @across.covers(@column_at(i, k)) }
}

// Whether the first `count` of `masks` are those of a row's bytes from `start` on.
spec fn Pattern.has_masks(self, start: Int, masks: [u8], count: Int) -> Bool {
  count <= masks.size and every i in 0..count { @is_mask(start + i, masks[i]) }
}

spec fn is_copied(from: Int, to: Int, mask: [u8], before: [u8], after: [u8]) -> Bool {
  after.size == before.size and 0 <= from <= to and every at in 0..after.size {
    if to <= at < to + mask.size {
      after[at] == overlaid(mask[at - to], before[at - to + from], before[at])
    } else {
      after[at] == before[at]
    }
  }
}

// Every row is done up to byte `start`, those above row `y` up to `end`, and that one up to `i`.
spec data Progress { start: Int, end: Int, y: Int, i: Int }

spec fn Progress.has(self, y: Int, i: Int) -> Bool {
  i < @start or i < @end and (y < @y or y == @y and i < @i)
}

spec fn Pattern.has_made(self, done: Progress, first_row: Int, before: [u8], after: [u8]) -> Bool {
  after.size == before.size and every at in 0..after.size {
    (y, i) = (row_of(at, @sheet.stride()) - first_row, offset_of(at, @sheet.stride()))
    if @makes(y, i) and done.has(y, i) {
      @is_overlaid(i, @seed_in(before, first_row, y, i), before[at], after[at])
    } else {
      after[at] == before[at]
    }
  }
}

spec fn Pattern.has_columns(self, end: Int, first_row: Int, before: [u8], after: [u8]) -> Bool {
  @has_made(Progress { start: end, end, y: 0, i: 0 }, first_row, before, after)
}

proof fn row_is_inside(pattern: Pattern, first_row: Size, y: Int, size: Int) {
  spec stride = pattern.sheet.stride()

  require pattern.fits(first_row, size), 0 <= y < pattern.down.end

  claim pattern.start() < pattern.end() <= stride
  claim 0 <= (first_row + y) * stride <= size - pattern.end()
}

// Bytes that are whole periods apart lie the same way in their copies. The later may be cut short.
proof fn byte_is_alike(pattern: Pattern, i: Int, distance: Int) {
  spec across = pattern.across

  require distance >= 0, distance % across.period == 0
  require pattern.start() < i - distance, i < pattern.end()

  claim every k in 0..8 {
    (column, earlier) = (pattern.column_at(i, k), pattern.column_at(i - distance, k))
    across.offset_of(earlier) == across.offset_of(column)
      and across.start() <= earlier <= column
      and (i == pattern.end() - 1 or column < across.end)
  } by {
    dots_apart = distance * pattern.dots_per_byte()
    stripes.step_back(across, pattern.column_at(i, k), dots_apart)
  }
}

// Whether the byte that's `up` rows above and `back` bytes before another has all of its dots.
spec fn Pattern.can_copy(self, y: Int, i: Int, up: Int, back: Int) -> Bool {
  @down.covers(y)
    and @start() <= i < @end()
    and if y >= @seed_bottom() {
      up == @down.period and back == 0
    } else {
      up == 0 and back >= @across.period and back % @across.period == 0 and i - back > @start()
    }
}

proof fn seed_is_shared(pattern: Pattern, y: Int, i: Int, up: Int, back: Int) {
  require pattern.can_copy(y, i, up, back)

  claim pattern.makes(y, i) and pattern.seed_of(y - up, i - back) == pattern.seed_of(y, i)
  claim pattern.makes(y - up, i - back) or pattern.seed_of(y, i) == (y - up, i - back)
  claim every k in 0..8 {
    if pattern.across.covers(pattern.column_at(i, k)) {
      pattern.across.covers(pattern.column_at(i - back, k))
    }
  }

  // Without these steps, the search may give up in a project that imports the package.
  (top, left) = (pattern.down.start(), pattern.start() + 1)
  if back > 0 {
    stripes.keeps_remainder(i - left, back, pattern.across.period)
    prove pattern.seed_of(y, i - back) == pattern.seed_of(y, i)
  } else {
    stripes.keeps_remainder(y - top, up, pattern.down.period)
    prove pattern.seed_of(y - up, i) == pattern.seed_of(y, i)
  }

  stripes.step_back(pattern.down, y, up)
  if back > 0 { byte_is_alike(pattern, i, back) }
}

proof fn byte_is_made(
  pattern: Pattern,
  y: Int,
  i: Int,
  up: Int,
  back: Int,
  mask: u8,
  first_row: Size,
  original: [u8],
  over: u8,
  under: u8,
) {
  spec from = (first_row + y - up) * pattern.sheet.stride() + i - back
  spec seed = pattern.seed_in(original, first_row, y - up, i - back)

  require pattern.can_copy(y, i, up, back), pattern.is_mask(i, mask), 0 <= from < original.size
  require if pattern.makes(y - up, i - back) {
    pattern.is_overlaid(i - back, seed, original[from], over)
  } else {
    over == original[from]
  }

  claim pattern.is_overlaid(
    i,
    pattern.seed_in(original, first_row, y, i),
    under,
    overlaid(mask, over, under),
  )

  seed_is_shared(pattern, y, i, up, back)
}

proof fn span_is_made(
  pattern: Pattern,
  done: Progress,
  up: Int,
  back: Int,
  mask: [u8],
  first_row: Size,
  original: [u8],
  before: [u8],
  after: [u8],
) {
  spec stride = pattern.sheet.stride()
  spec to = (first_row + done.y) * stride + done.i
  spec from = (first_row + done.y - up) * stride + done.i - back

  require pattern.can_copy(done.y, done.i, up, back), up > 0 or mask.size <= back
  require done.start <= done.i, done.i + mask.size <= done.end <= pattern.end() <= stride
  require pattern.has_masks(done.i, mask, mask.size), is_copied(from, to, mask, before, after)
  require pattern.has_made(done, first_row, original, before)

  claim pattern.has_made(Progress { ..done, i: done.i + mask.size }, first_row, original, after)

  prove every at in 0..after.size {
    if to <= at < to + mask.size {
      i = done.i + at - to
      pattern.is_overlaid(
        i,
        pattern.seed_in(original, first_row, done.y, i),
        original[at],
        after[at],
      )
    }
  } by {
    if to <= at < to + mask.size {
      (i, source) = (done.i + at - to, at - to + from)
      offsets.locate_byte(stride, first_row + done.y, i)
      offsets.locate_byte(stride, first_row + done.y - up, i - back)
      byte_is_made(
        pattern,
        done.y,
        i,
        up,
        back,
        mask[at - to],
        first_row,
        original,
        before[source],
        before[at],
      )
    }
  }
}

// A seed is among the first copies, and has the same dots of the page as the bytes that it makes.
pub proof fn seed_is_alike(pattern: Pattern, y: Int, i: Int) {
  spec (across, down) = (pattern.across, pattern.down)
  spec (row, byte) = (pattern.seed_of(y, i).0, pattern.seed_of(y, i).1)

  require pattern.makes(y, i)

  claim down.covers(row) and down.offset_of(row) == down.offset_of(y)
  claim row <= y and row < pattern.seed_bottom() and 0 <= byte <= i and byte < pattern.seed_end()
  claim every k in 0..8 {
    (column, earlier) = (pattern.column_at(i, k), pattern.column_at(byte, k))
    if across.covers(column) {
      across.covers(earlier) and across.offset_of(earlier) == across.offset_of(column)
    }
  }

  if i > pattern.start() { byte_is_alike(pattern, i, i - byte) }
}
