// Chooses how to fill a sheet. Placing is quicker for large copies, which it shares among the
// cores, and for those that are far apart. Both ways give the same bytes, so a wrong choice only
// costs speed.
import ./layout { Layout }
import ./orientation { Orientation }
import ./pattern { Pattern }
import ./series { Grid, Slots }

pub type Method = place_each | repeat_seeds(Pattern)

// Rough times in nanoseconds, to place a copy. A quarter turn also visits a row of the source for
// each of its columns, however few rows it makes.
const place_per_copy = 200.0
const place_per_row = 5.0
const turn_per_column = 1.0

// The same, to repeat the seeds.
const repeat_per_plane = 2000.0
const repeat_per_row = 10.0
const repeat_per_byte = 0.2

// Starting to place this many copies takes less than starting to repeat them does. A thin band of
// cards has no more, and is filled so quickly that weighing up the times would slow it.
const few_copies = 8

pub inline fn choose(
  grid: Grid,
  sheet: Layout,
  plane_count: Size,
  orientation: Orientation,
) -> Method {
  proved require grid.is_complete(), plane_count <= 4
  claim never panics
  claim if result is :repeat_seeds(pattern) { pattern.sheet == sheet and pattern.is_of(grid) }

  if has_room_for_only(grid.across, few_copies) and has_room_for_only(grid.down, 1) {
    return :place_each
  }

  pattern = Pattern.new(grid, sheet)
  saved = time_to_place_others(pattern, plane_count, orientation)
  if saved > time_to_repeat(pattern, plane_count) { :repeat_seeds(pattern) } else { :place_each }
}

// Whether at most `count` copies could start there, even with no gaps. That takes no division.
inline fn has_room_for_only(slots: Slots, count: u8) -> Bool {
  slots.end - slots.first <= count * slots.series.length
}

// The seeds' copies are placed either way, so this leaves them out.
fn time_to_place_others(pattern: Pattern, plane_count: Size, orientation: Orientation) -> F64 {
  proved require plane_count <= 4

  Pattern { across, down, .. } = pattern
  copies = F64(across.count()) * F64(down.count())
  seeds =
    F64(across.count_before(pattern.seed_right())) * F64(down.count_before(pattern.seed_bottom()))
  turning = if orientation.swaps_axes { turn_per_column * F64(across.length) } else { 0.0 }
  (copies - seeds) * (place_per_copy + place_per_row * rows_in_copy(pattern, plane_count) + turning)
}

fn time_to_repeat(pattern: Pattern, plane_count: Size) -> F64 {
  proved require plane_count <= 4

  rows = F64(pattern.down.count()) * rows_in_copy(pattern, plane_count)
  each_row = repeat_per_row + repeat_per_byte * F64(pattern.end() - pattern.start())
  repeat_per_plane * F64(plane_count) + rows * each_row
}

// The most rows that a copy has in the buffer, in all of its planes.
fn rows_in_copy(pattern: Pattern, plane_count: Size) -> F64 {
  proved require plane_count <= 4

  F64(plane_count * min(pattern.down.length, pattern.down.end - pattern.down.start()))
}
