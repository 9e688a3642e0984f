// Fills sheets with pages of every size and with any gaps. Each has to be right at some random
// bits, and to take no longer for each byte than README.md allows.
import random { Rng }
import sideways { BitOrder, Depth, Gaps, Layout, Orientation, Page }
import ./banding { Fill, each_band }
import ./reference { Packing }

// For an A0 sheet at 1200 dpi and one bit.
const a0_time_limit = 5s
const a0_size = 4967 * 56_173

const sheet_size = 4 << 20
const job_count = 1500
const sample_count = 2000

data Job { source: Layout, turn: Orientation, fill: Fill, sheet: Layout, band_height: Size }

data TooSlow { job: Job, time: Duration, limit: Duration }
data WrongBit { job: Job, plane: Int, column: Int, row: Int }

fn main() {
  var rng = random.new(1), worst = 0.0
  noise = rng.bytes(2 * sheet_size)
  for _ in 0..job_count {
    job = draw_job(edit rng)
    page = Page.new(noise, job.source).turned(job.turn)
    before = noise[1..][..job.plane_count() * job.sheet.size()]
    var out = copy before
    var time = job.timed_fill(page, edit out)
    for _ in 0..sample_count { job.check_a_dot(page, before, out, edit rng) }

    // A busy machine may hold up one try.
    limit = job.time_limit()
    for _ in 0..4 {
      if time > limit { time = job.timed_fill(page, edit out) }
    }

    if time > limit { fail TooSlow { job, time, limit } }
    worst = max(worst, time.float_seconds() / limit.float_seconds())
  }

  Console.print("The slowest of {job_count} sheets took {(100.0 * worst).to_fixed(0)}% of its time")
}

fn draw_job(edit rng: Rng) -> Job {
  (depth, is_planar, turn) =
    (pick(Depth.all, edit rng), rng.chance(0.3), pick(Orientation.all, edit rng))
  row = Layout {
    width: pick([100, 39_733, 39_733, 39_733, 1_000_003], edit rng),
    height: 1,
    depth: if is_planar { :one } else { depth },
    order: pick(BitOrder.all, edit rng),
  }

  sheet = Layout { ..row, height: sheet_size / (depth.bits / row.depth.bits * row.stride()) }
  (width, height) = (length_up_to(sheet.width, edit rng), length_up_to(sheet.height, edit rng))
  source = if turn.swaps_axes {
    Layout { width: height, height: width, depth }
  } else {
    Layout { width, height, depth }
  }

  // README.md says that thin bands of a wide page are slow if it has a quarter turn. And each call
  // takes some time, however few bytes a band has.
  is_thin_slow = turn.swaps_axes and width > 256 or sheet.width < 4000
  band_heights = if is_thin_slow { [256, 1000] } else { [1, 7] }
  (x, y) = (rng.between(-20, 20), rng.between(-20, 20))
  gaps = Gaps { across: draw_gap(sheet.width, edit rng), down: draw_gap(sheet.height, edit rng) }
  band_height = if rng.chance(0.5) { sheet.height } else { pick(band_heights, edit rng) }
  fill = Fill { x, y, gaps, is_planar, is_on_one_core: rng.chance(0.75) }
  Job { source, turn, fill, sheet, band_height }
}

fn pick<T: Copy>(items: [T], edit rng: Rng) -> T { items[rng.below(items.size)] }

// Short lengths are the likeliest, but any can be drawn.
fn length_up_to(most: Int, edit rng: Rng) -> Size {
  F64(most + 1).pow(rng.float().powi(2)).to_int_clamped(1, most)
}

fn draw_gap(side: Int, edit rng: Rng) -> Size {
  if rng.chance(0.4) { 0 } else { length_up_to(side, edit rng) }
}

fn Job.plane_count(self) -> Size { @source.depth.bits / @sheet.depth.bits }

// A very short row takes about as long as a cache line does.
fn Job.time_limit(self) -> Duration {
  size = @plane_count() * @sheet.height * max(@sheet.stride(), 64)
  a0_time_limit * size / a0_size
}

// The bands lie one after another in `out`, each with all of its planes.
fn Job.timed_fill(self, page: Page, edit out: [u8]) -> Duration {
  start = Clock.monotonic()
  each_band(@sheet, @band_height, band => {
    @fill.make_band(page, band, edit out[band.top * @plane_count() * @sheet.stride()..])
  })

  Clock.monotonic() - start
}

// The dot may be in a row's padding.
fn Job.check_a_dot(self, page: Page, before: [u8], after: [u8], edit rng: Rng) {
  packing = Packing(@sheet)
  (plane, row) = (rng.below(@plane_count()), rng.below(@sheet.height))
  column = rng.below(8 * packing.stride / packing.bits)
  top = row - row % @band_height
  stored_row = top * @plane_count() + plane * min(@band_height, @sheet.height - top) + row - top
  var expected = packing.dot_at(before, column, stored_row)
  if place_in_copy(column, @fill.x, page.width(), @fill.gaps.across, @sheet.width) is some(x)
      and place_in_copy(row, @fill.y, page.height(), @fill.gaps.down, @sheet.height) is some(y) {
    dot = page.cropped(x, y, 1, 1).convert()
    expected = packing.part_of(Packing(dot.layout).dot_at(dot.bytes, 0, 0), plane)
  }

  if packing.dot_at(after, column, stored_row) != expected {
    fail WrongBit { job: self, plane, column, row }
  }
}

// How far a dot is into a copy that's whole on the sheet, if it's in one.
fn place_in_copy(dot: Int, first: Int, length: Int, gap: Int, side: Int) -> Int? {
  if dot < first { return none }
  offset = (dot - first) % (length + gap)
  if offset < length and 0 <= dot - offset <= side - length { offset } else { none }
}
