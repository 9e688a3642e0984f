// Converts a page whose rows stay rows: a copy, a flip or a half turn. Each line of a row is
// slid, mirrored, reordered and split in registers, so the page is read and written just once.

part proofs/rows

import ./dots
import ./job as jobs { Job }
import ./layout { BitOrder, Layout }
import ./lines {
  Line, bits_are_in_words, blank_line, blend, in_every_byte, line_bit, line_byte, line_of,
  line_size, copy_overlap, store_line,
}
import ./offsets
import ./planes
import ./swaps { swap_neighbors }

// How many bytes ahead the source is fetched. The processor can't foresee the jumps between rows.
const prefetch_distance = 2048

// Moves each byte's dots to the right, and fills the gap from the byte before it. A row is slid
// until the dot that will come first is at the edge of a byte.
data Slide { own_bits: u64, own_rotation: Int, neighbor_rotation: Int }

// How far up a byte each of its bits is fetched from. It's negative if the lowest bit comes first.
spec fn Slide.distance(self) -> Int {
  if @own_rotation > 8 { 64 - @own_rotation } else { -@own_rotation }
}

spec fn Slide.is_valid(self) -> Bool {
  (0 <= @own_rotation < 8 or 56 < @own_rotation <= 64)
    and @neighbor_rotation
      == (if @own_rotation > 8 { @own_rotation - 56 } else { @own_rotation + 56 })
    and every j in 0..64 { has_bit(@own_bits, j) == (0 <= j % 8 + @distance() < 8) }
}

// The byte and the bit that are slid to bit `k` of byte `i`.
spec fn Slide.origin(self, i: Int, k: Int) -> (Int, Int) {
  from = k + @distance()
  if 0 <= from < 8 { (i, from) } else { (i - 1, (from + 8) % 8) }
}

inline fn Slide.apply(self, word: u64, before: u64) -> u64 {
  proved require @is_valid()
  claim every j in 0..64 {
    has_bit(result, j)
      == if 0 <= j % 8 + @distance() < 8 {
        has_bit(word, j + @distance())
      } else {
        has_bit(before, j - j % 8 + (j + @distance() + 8) % 8)
      }
  }

  proof {
    rotation_moves_bits(word, @own_rotation)
    rotation_moves_bits(before, @neighbor_rotation)
  }

  blend(@own_bits, word.rotate_left(@own_rotation), before.rotate_left(@neighbor_rotation))
}

// Upright rows that start partway through a byte get loops of their own, or they'd slow the others.
const on_byte = 0
const off_byte = 1

// What's done to every line of a job.
data Recipe { is_mirrored: Bool, is_slid: Bool, slide: Slide, field_size: Int, order: BitOrder }

pub fn convert(
  job: Job,
  bytes: [u8],
  edit ones: [u8],
  edit twos: [u8],
  edit fours: [u8],
  edit eights: [u8],
) {
  proved require not job.orientation.swaps_axes, job.fits_planes(bytes, ones, twos, fours, eights)
  claim never panics
  claim job.has_all_lines(bytes, ones, twos, fours, eights, job.target.height)

  match (job.plane_count(), needs_slide(job)) {
    (2, false) =>
      convert_lines<2, on_byte>(job, bytes, edit ones, edit twos, edit fours, edit eights)
    (2, true) =>
      convert_lines<2, off_byte>(job, bytes, edit ones, edit twos, edit fours, edit eights)
    (4, false) =>
      convert_lines<4, on_byte>(job, bytes, edit ones, edit twos, edit fours, edit eights)
    (4, true) =>
      convert_lines<4, off_byte>(job, bytes, edit ones, edit twos, edit fours, edit eights)
    (_, false) =>
      convert_lines<1, on_byte>(job, bytes, edit ones, edit twos, edit fours, edit eights)
    (_, true) =>
      convert_lines<1, off_byte>(job, bytes, edit ones, edit twos, edit fours, edit eights)
  }
}

// Each step reads n lines of the source, and writes one line in each of the n planes.
simd fn convert_lines<n, edge>(
  job: Job,
  bytes: [u8],
  edit ones: [u8],
  edit twos: [u8],
  edit fours: [u8],
  edit eights: [u8],
) {
  proved require not job.orientation.swaps_axes, n == job.plane_count()
  proved require (edge == off_byte) == needs_slide(job)
  proved require job.fits_planes(bytes, ones, twos, fours, eights)
  claim never panics
  claim job.has_all_lines(bytes, ones, twos, fours, eights, job.target.height)

  ((offset, source_size), stride) = (source_bytes(job), job.target.stride())
  (top, row_step) = job.source_rows(job.first_row)
  first_start = top + offset
  (recipe, last_mask) = (recipe_for(job, is_slid: edge == off_byte), last_line_mask(job.target))
  last = (source_size - 1) / (n * line_size)
  (span, last_size) = ((last + 1) * line_size, min(line_size, stride - last * line_size))

  // A later row is fetched meanwhile, in the direction that the rows go, even if it's to be read in
  // the other. Memory is fastest when it's swept one way.
  (first_fetch, fetch_step) = if row_step < 0 {
    (source_size - 1, -line_size)
  } else {
    (0, line_size)
  }

  prove 1 <= prefetch_distance.ceil_div(n * span) <= 32
  proof offsets.lies_between(row_step, prefetch_distance.ceil_div(n * span), 32)
  lead = prefetch_distance.ceil_div(n * span) * row_step + first_fetch

  var spare = [u8(0); n * line_size + 1]
  for y in 0..job.target.height {
    invariant job.has_all_lines(bytes, ones, twos, fours, eights, y)

    spec before = (ones, twos, fours, eights)
    proof jobs.source_row_fits(job, bytes.size, job.first_row + y)
    proof offsets.row_is_inside(stride, y, job.target.height)
    prove first_start + y * row_step == job.source_start(job.first_row + y) + offset
    (row_start, start) = (first_start + y * row_step, y * stride)
    (row, ahead) = (bytes[row_start..][..source_size], row_start + lead)
    edit a = ones[start..][..stride]
    edit b = if n >= 2 { twos[start..][..stride] } else { twos[..0] }
    edit c = if n == 4 { fours[start..][..stride] } else { fours[..0] }
    edit d = if n == 4 { eights[start..][..stride] } else { eights[..0] }
    for step in 0..last {
      invariant has_row_starts(job, bytes, y, step * line_size, a, b, c, d)

      for i in 0..n { bytes.prefetch(ahead + (n * step + i) * fetch_step) }
      lines = convert_step<n>(row[step_start<n>(step, source_size, recipe)..], recipe)
      proof inner_step_is_right(
        job,
        bytes,
        recipe,
        y,
        step,
        row[step_start<n>(step, source_size, recipe)..],
        lines,
      )
      store_lines<n>(lines, step * line_size, line_size, edit a, edit b, edit c, edit d)
    }

    // The last step runs on into the padding or another row, and those bits are then cleared.
    for i in 0..n { bytes.prefetch(ahead + (n * last + i) * fetch_step) }
    at = row_start + step_start<n>(last, source_size, recipe)
    is_inside = 0 <= at <= bytes.size - spare.size
    if not is_inside { copy_overlap(bytes, at, edit spare) }
    source = if is_inside { bytes[at..] } else { spare[..] }
    unmasked = convert_step<n>(source, recipe)
    lines = masked<n>(unmasked, last_mask)
    proof last_step_is_right(job, bytes, recipe, y, last, source, unmasked, lines)
    store_lines<n>(lines, last * line_size, last_size, edit a, edit b, edit c, edit d)
    prove has_row_starts(job, bytes, y, span, a, b, c, d)
    proof {
      row_is_added(job, bytes, 0, y, before.0, ones)
      row_is_added(job, bytes, 1, y, before.1, twos)
      row_is_added(job, bytes, 2, y, before.2, fours)
      row_is_added(job, bytes, 3, y, before.3, eights)
    }
  }
}

// Where a step starts to read in its row. A mirror also needs the byte before its lines.
inline fn step_start<n>(step: Int, row_size: Size, recipe: Recipe) -> Int {
  if recipe.is_mirrored { row_size - (step + 1) * n * line_size - 1 } else { step * n * line_size }
}

inline fn convert_step<n>(source: [u8], recipe: Recipe) -> [Line; 4] {
  require source.size > n * line_size
  proved require recipe.slide.is_valid(), recipe.field_size is 1 | 2 | 4 | 8
  claim every plane in 0..n {
    every i in 0..line_size {
      every k in 0..8 {
        line_bit(result[plane], i, k) == bit_at(source, recipe.origin(n, plane, i, k))
      }
    }
  }

  var lines = [blank_line; 4]
  for i in 0..n {
    lines[i] = if recipe.is_mirrored {
      mirror(source[(n - 1 - i) * line_size..], recipe.slide)
    } else if recipe.is_slid {
      slide_line(source[i * line_size..], recipe.slide)
    } else {
      line_of(source[i * line_size..])
    }
  }

  prove every i in 0..n * line_size {
    every k in 0..8 {
      planes.run_bit(lines, (i, k)) == bit_at(source, recipe.loaded_from(n, i, k))
    }
  }

  if recipe.field_size < 8 {
    for i in 0..n {
      reverse_fields(edit lines[i], if n > 1 { n } else { recipe.field_size })
    }
  }

  prove every i in 0..n * line_size {
    every k in 0..8 {
      planes.run_bit(lines, (i, k))
        == bit_at(source, recipe.loaded_from(n, i, recipe.reordered(n, k)))
    }
  }

  planes.split<n>(edit lines, recipe.order)
  lines
}

inline fn masked<n>(lines: [Line; 4], mask: Line) -> [Line; 4] {
  claim every plane in 0..n {
    every i in 0..line_size {
      every k in 0..8 {
        line_bit(result[plane], i, k) == (line_bit(lines[plane], i, k) and line_bit(mask, i, k))
      }
    }
  } by {
    bits_are_in_words(mask)
  }

  var kept = copy lines
  for i in 0..n {
    for k in 0..8 { kept[i][k] &= mask[k] }
  }

  kept
}

inline fn store_lines<n>(
  lines: [Line; 4],
  at: Size,
  size: Size,
  edit ones: [u8],
  edit twos: [u8],
  edit fours: [u8],
  edit eights: [u8],
) {
  proved require size <= line_size, at + size <= ones.size
  proved require planes.have_size(n, ones.size, ones, twos, fours, eights)
  claim is_stored(lines[0], at, size, old ones, ones)
    and is_stored(lines[1], at, size, old twos, twos)
  claim is_stored(lines[2], at, size, old fours, fours)
    and is_stored(lines[3], at, size, old eights, eights)

  store_line(lines[0], edit ones[at..at + size])
  if n >= 2 { store_line(lines[1], edit twos[at..at + size]) }
  if n == 4 {
    store_line(lines[2], edit fours[at..at + size])
    store_line(lines[3], edit eights[at..at + size])
  }
}

// Where the job's dots start and end in a row of the source, in bits.
fn source_bits(job: Job) -> (Int, Int) {
  width = job.target.width
  left = if job.orientation.reverses_x {
    job.source.width - job.first_column - width
  } else {
    job.first_column
  }

  (left * job.source.depth.bits, (left + width) * job.source.depth.bits)
}

// The offset and the size of as many bytes as those bits would fill, at the end that's read first.
// The bits may reach into one more, which only the last step reads.
fn source_bytes(job: Job) -> (Size, Size) {
  proved require job.first_column + job.target.width <= job.source.width

  (start, end) = source_bits(job)
  size = (end - start + 7) / 8
  (if job.orientation.reverses_x { (end + 7) / 8 - size } else { start / 8 }, size)
}

// How many bits each row is slid by.
fn slide_count(job: Job) -> Int {
  (start, end) = source_bits(job)
  (if job.orientation.reverses_x { -end } else { -start }).floor_mod(8)
}

// Whether rows that aren't mirrored have to be slid all the same.
fn needs_slide(job: Job) -> Bool { not job.orientation.reverses_x and slide_count(job) > 0 }

inline fn recipe_for(job: Job, is_slid: Bool) -> Recipe {
  proved require is_slid == needs_slide(job)
  claim result.is_for(job)

  Recipe {
    is_mirrored: job.orientation.reverses_x,
    is_slid,
    slide: slide_for(slide_count(job), job.source.order),
    field_size: reversed_field_size(job),
    order: job.target.order,
  }
}

// The number of padding bits in a row's last byte of dots.
fn spare_bits(layout: Layout) -> Int { (-layout.width * layout.depth.bits).floor_mod(8) }

fn slide_for(count: Int, order: BitOrder) -> Slide {
  proved require 0 <= count < 8
  claim result.is_valid()
  claim result.distance() == if order is :msb_first { count } else { -count }

  match order {
    :msb_first => Slide {
      own_bits: in_every_byte(0xff >> count),
      own_rotation: 64 - count,
      neighbor_rotation: 8 - count,
    }
    :lsb_first => Slide {
      own_bits: in_every_byte(u8(0xff) <<% count),
      own_rotation: count,
      neighbor_rotation: 56 + count,
    }
  }
}

// The bits of a row's last line that hold dots.
inline fn last_line_mask(layout: Layout) -> Line {
  proved require layout.width > 0
  claim every i in 0..line_size {
    every k in 0..8 {
      line_bit(result, i, k)
        == (dots.column_at(
          (layout.row_size() - 1) / line_size * line_size + i,
          k,
          layout.depth.bits,
          layout.order,
        ) < layout.width)
    }
  }

  last = u8((layout.row_size() - 1) % line_size)
  last_byte = match layout.order {
    :msb_first => u8(0xff) <<% spare_bits(layout)
    :lsb_first => u8(0xff) >> spare_bits(layout)
  }

  var mask = [u8(0); line_size]
  for k in 0..line_size {
    mask[k] = if u8(k) < last { 0xff } else if u8(k) == last { last_byte } else { 0 }
  }

  line_of(mask)
}

// The size of the fields whose order has to be reversed in each byte, which is 8 if there are none.
fn reversed_field_size(job: Job) -> Int {
  // A mirror reverses the dots in each byte, and so does a change of bit order, so the two cancel.
  is_reordered = job.source.order != job.target.order
  if job.orientation.reverses_x == is_reordered { 8 } else { job.source.depth.bits }
}

// Slides the line that starts one byte into `source`.
inline fn slide_line(source: [u8], slide: Slide) -> Line {
  proved require source.size > line_size, slide.is_valid()
  claim every i in 0..line_size {
    every k in 0..8 {
      line_bit(result, i, k) == bit_at(source, slide.origin(i + 1, k))
    }
  }

  (before, line) = (line_of(source), line_of(source[1..]))
  var slid = blank_line
  for k in 0..8 { slid[k] = slide.apply(line[k], before[k]) }
  proof bits_are_in_words(slid)
  slid
}

// Slides that line, and reverses its bytes.
inline fn mirror(source: [u8], slide: Slide) -> Line {
  proved require source.size > line_size, slide.is_valid()
  claim every i in 0..line_size {
    every k in 0..8 {
      line_bit(result, i, k) == bit_at(source, slide.origin(line_size - i, k))
    }
  }

  slid = slide_line(source, slide)
  var mirrored = blank_line
  for k in 0..8 { mirrored[k] = slid[7 - k].swap_bytes() }
  prove every i in 0..line_size {
    line_byte(mirrored, i) == line_byte(slid, line_size - 1 - i)
  } by {
    prove mirrored[i / 8] == slid[7 - i / 8].swap_bytes()
    swap_moves_bytes(slid[7 - i / 8])
  }

  prove every i in 0..line_size {
    every k in 0..8 {
      line_bit(mirrored, i, k) == line_bit(slid, line_size - 1 - i, k)
    }
  }

  mirrored
}

// Reverses the order of each byte's fields, by swapping ever smaller halves.
inline fn reverse_fields(edit line: Line, size: Int) {
  proved require size is 1 | 2 | 4
  claim every i in 0..line_size {
    every k in 0..8 {
      line_bit(line, i, k) == line_bit(old line, i, reversed(k, size))
    }
  }

  if size <= 4 { swap_neighbors<4>(edit line) }
  if size <= 2 { swap_neighbors<2>(edit line) }
  if size <= 1 { swap_neighbors<1>(edit line) }
}
