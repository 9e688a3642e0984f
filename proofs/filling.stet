// Why placing the copies in turn fills a sheet, and so does repeating the first of them.

part of sideways

spec fn Page.has_copies(self, copies: Copies, sheet: Layout) -> Bool {
  (across, down) = (copies.across, copies.down)
  (across.length, across.side, across.before) == (@width(), sheet.width, 0)
    and (down.length, down.side) == (@height(), sheet.height)
}

// The copy at (x, y) is the next to be placed, and each row of them stops at `end_x`.
spec data Cursor { end_x: Int, x: Int, y: Int }

// Whether the sheet has just the copies that come before the cursor.
spec fn Page.is_filled_up_to(
  self,
  copies: Copies,
  cursor: Cursor,
  sheet: Layout,
  before: [u8],
  after: [u8],
) -> Bool {
  after.size == before.size and every at in 0..after.size {
    @has_byte_up_to(copies, cursor, sheet, at, before[at], after[at])
  }
}

spec fn Page.has_byte_up_to(
  self,
  copies: Copies,
  cursor: Cursor,
  sheet: Layout,
  at: Int,
  before: u8,
  after: u8,
) -> Bool {
  opaque

  (plane, row, i) = locate(sheet, at)
  every k in 0..8 {
    column = dots.column_at(i, k, sheet.depth.bits, sheet.order)
    (left, top) = (copies.across.start_for(column), copies.down.start_for(row))
    has_bit(after, k)
      == if top < cursor.y and left < cursor.end_x or top == cursor.y and left < cursor.x {
        @filled_bit(copies, sheet, plane, row, i, k, before)
      } else {
        has_bit(before, k)
      }
  }
}

// Where placing stops, once it has done the seeds.
spec fn after_seeds(grid: Grid, pattern: Pattern) -> Cursor {
  Cursor {
    end_x: min(grid.across.end, pattern.seed_right()),
    x: grid.across.first,
    y: min(grid.down.end, pattern.seed_bottom()),
  }
}

// Whether the first `count` planes are filled, and the rest have their seeds.
spec fn Page.has_planes(
  self,
  count: Int,
  grid: Grid,
  pattern: Pattern,
  before: [u8],
  after: [u8],
) -> Bool {
  sheet = pattern.sheet
  after.size == before.size and every at in 0..after.size {
    if offsets.row_of(at, sheet.stride()) < count * sheet.height {
      @has_filled_byte(grid.copies(), sheet, at, before[at], after[at])
    } else {
      @has_byte_up_to(grid.copies(), after_seeds(grid, pattern), sheet, at, before[at], after[at])
    }
  }
}

proof fn plane_is_filled(
  page: Page,
  plane: Int,
  grid: Grid,
  pattern: Pattern,
  original: [u8],
  before: [u8],
  after: [u8],
) {
  spec sheet = pattern.sheet
  spec (stride, first_row) = (sheet.stride(), plane * sheet.height)

  require page.has_copies(grid.copies(), sheet), pattern.is_of(grid)
  require 0 <= plane < page.source.depth.bits / sheet.depth.bits,
    pattern.fits(first_row, after.size)
  require page.has_planes(plane, grid, pattern, original, before)
  require pattern.is_repeated(first_row, before, after)

  claim page.has_planes(plane + 1, grid, pattern, original, after)

  prove every at in 0..after.size {
    if first_row <= offsets.row_of(at, stride) < first_row + sheet.height {
      page.has_filled_byte(grid.copies(), sheet, at, original[at], after[at])
    }
  } by {
    (y, i) = (offsets.row_of(at, stride) - first_row, offsets.offset_of(at, stride))
    if 0 <= y < sheet.height {
      offsets.is_above(stride, first_row, at)
      if pattern.makes(y, i) {
        (row, byte) = pattern.seed_of(y, i)
        seed = (first_row + row) * stride + byte
        patterns.seed_is_alike(pattern, y, i)
        offsets.locate_byte(stride, first_row + row, byte)
        made_byte_is_filled(
          page,
          plane,
          grid,
          pattern,
          y,
          i,
          (original[seed], before[seed]),
          (original[at], before[at]),
          after[at],
        )
      } else {
        other_byte_is_filled(page, plane, grid, pattern, y, i, original[at], before[at])
      }
    }
  }
}

// Whether byte `i` of a plane's row `y` went from `byte.0` to `byte.1` as the seeds were placed.
spec fn Page.is_seeded(
  self,
  plane: Int,
  grid: Grid,
  pattern: Pattern,
  y: Int,
  i: Int,
  byte: (u8, u8),
) -> Bool {
  at = (plane * pattern.sheet.height + y) * pattern.sheet.stride() + i
  plane >= 0
    and 0 <= y < pattern.sheet.height
    and 0 <= i < pattern.sheet.stride()
    and @has_byte_up_to(
      grid.copies(),
      after_seeds(grid, pattern),
      pattern.sheet,
      at,
      byte.0,
      byte.1,
    )
}

// Placing the seeds gave such a byte all of its dots if it's one of them, and changed no other bit.
proof fn seeded_byte(
  page: Page,
  plane: Int,
  grid: Grid,
  pattern: Pattern,
  y: Int,
  i: Int,
  byte: (u8, u8),
) {
  spec sheet = pattern.sheet

  require page.has_copies(grid.copies(), sheet), pattern.is_of(grid)
  require page.is_seeded(plane, grid, pattern, y, i, byte)

  claim every k in 0..8 {
    has_bit(byte.1, k) == page.filled_bit(grid.copies(), sheet, plane, y, i, k, byte.0)
      or has_bit(byte.1, k) == has_bit(byte.0, k) and pattern.makes(y, i)
  }

  offsets.locate_byte(sheet.stride(), plane * sheet.height + y, i)
  offsets.locate_byte(sheet.height, plane, y)
}

proof fn other_byte_is_filled(
  page: Page,
  plane: Int,
  grid: Grid,
  pattern: Pattern,
  y: Int,
  i: Int,
  before: u8,
  after: u8,
) {
  spec sheet = pattern.sheet
  spec at = (plane * sheet.height + y) * sheet.stride() + i

  require page.has_copies(grid.copies(), sheet), pattern.is_of(grid)
  require not pattern.makes(y, i), page.is_seeded(plane, grid, pattern, y, i, (before, after))

  claim page.has_filled_byte(grid.copies(), sheet, at, before, after)

  seeded_byte(page, plane, grid, pattern, y, i, (before, after))
  offsets.locate_byte(sheet.stride(), plane * sheet.height + y, i)
}

proof fn made_byte_is_filled(
  page: Page,
  plane: Int,
  grid: Grid,
  pattern: Pattern,
  y: Int,
  i: Int,
  seed: (u8, u8),
  under: (u8, u8),
  after: u8,
) {
  spec sheet = pattern.sheet
  spec at = (plane * sheet.height + y) * sheet.stride() + i
  spec (row, byte) = (pattern.seed_of(y, i).0, pattern.seed_of(y, i).1)

  require page.has_copies(grid.copies(), sheet), pattern.is_of(grid)
  require plane < page.source.depth.bits / sheet.depth.bits
  require pattern.makes(y, i), pattern.is_overlaid(i, seed.1, under.1, after)
  require page.is_seeded(plane, grid, pattern, y, i, under)
  require page.is_seeded(plane, grid, pattern, row, byte, seed)

  claim page.has_filled_byte(grid.copies(), sheet, at, under.0, after)

  patterns.seed_is_alike(pattern, y, i)
  seeded_byte(page, plane, grid, pattern, y, i, under)
  seeded_byte(page, plane, grid, pattern, row, byte, seed)

  offsets.locate_byte(sheet.height, plane, y)
}

// No copy has dots after the last plane.
proof fn planes_fill_sheet(
  page: Page,
  count: Int,
  grid: Grid,
  pattern: Pattern,
  before: [u8],
  after: [u8],
) {
  spec sheet = pattern.sheet

  require count == page.source.depth.bits / sheet.depth.bits, sheet.height > 0
  require page.has_planes(count, grid, pattern, before, after)

  claim every at in 0..after.size {
    page.has_filled_byte(grid.copies(), sheet, at, before[at], after[at])
  }
}
