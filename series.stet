// Where the copies of a page lie on a sheet, in each direction. filling.stet says how it's used.
import ./stripes { Stripes, keeps_remainder, longest_period }

// The dots between two copies.
pub type Gap = Int where it >= 0

// The copies that the caller asks for, whether or not they fit.
pub data Copies { across: Series, down: Series }

// Copies that are `length` dots long follow one another from `start` on. The buffer has dots
// `0..side` of the sheet. If that's a band, the sheet goes on for more, `before` and `after` it.
pub data Series {
  start: Int,
  length: Size,
  gap: Gap,
  side: Size,
  before: Size = 0,
  after: Size = 0,
}

// The copies that there are to make, which are whole on the sheet and have dots in the buffer.
pub data Grid { across: Slots, down: Slots }

// Those copies in one direction. The first starts at `first`, and the last starts before `end`.
pub type Slots { pub readonly series: Series, pub readonly first: Int, pub readonly end: Int }
  claim @series.leads_with(@first, @end)

// Whether a copy starts at `at`, and is whole on the sheet.
pub spec fn Series.has_copy(self, at: Int) -> Bool {
  opaque

  @length > 0
    and at >= @start
    and (at - @start) % (@length + @gap) == 0
    and -@before <= at
    and at + @length <= @side + @after
}

// Where the last copy starts that isn't beyond `dot`, be it whole or not.
pub spec fn Series.start_for(self, dot: Int) -> Int {
  opaque

  claim result <= dot

  if @length > 0 and dot >= @start { dot - (dot - @start) % (@length + @gap) } else { dot }
}

// Whether `dot` is in the buffer, and in a whole copy.
pub spec fn Series.covers(self, dot: Int) -> Bool {
  0 <= dot < @side and @has_copy(@start_for(dot)) and dot < @start_for(dot) + @length
}

pub spec fn Series.is_blank(self) -> Bool {
  every dot in 0..@side { not @covers(dot) }
}

// The copies that `slots` gives begin before this.
pub spec fn Series.end(self) -> Int { min(@side + @after - @length + 1, @side) }

// Whether a range begins with the first copy that has dots in the buffer, and has only such copies.
pub spec fn Series.leads_with(self, first: Int, end: Int) -> Bool {
  -@length < first < end <= @end() and @side > 0 and @has_copy(first) and every dot in 0..@side {
    if @covers(dot) { first <= @start_for(dot) < @end() }
  }
}

// Whether the stripes are just the dots that the copies cover, with one for each copy.
pub spec fn Series.has_stripes(self, stripes: Stripes) -> Bool {
  stripes.end <= @side and every dot in 0..@side {
    stripes.covers(dot) == @covers(dot)
      and if @covers(dot) { stripes.offset_of(dot) == dot - @start_for(dot) }
  }
}

// Whether they're all of the series' slots, and not just the first few.
pub spec fn Slots.is_complete(self) -> Bool { @end == @series.end() }

pub spec fn Grid.is_complete(self) -> Bool { @across.is_complete() and @down.is_complete() }

pub spec fn Grid.copies(self) -> Copies { Copies { across: @across.series, down: @down.series } }

// Returns none if there's no copy to make.
pub inline fn Copies.grid(self) -> Grid? {
  claim if result is some(grid) { grid.copies() == self and grid.is_complete() }
  claim if result is none { @across.is_blank() or @down.is_blank() }

  Grid { across: try @across.slots(), down: try @down.slots() }
}

// From the start of one copy to the start of the next. That may be too far for an Int.
fn Series.pitch(self) -> i128 { i128(@length) + @gap }

fn Series.slots(self) -> Slots? {
  claim if result is some(slots) { slots.series == self and slots.is_complete() }
  claim every dot in 0..@side {
    if @covers(dot) {
      result is some(slots) and slots.first <= @start_for(dot) < slots.end
    }
  }

  if @length == 0 or @side == 0 { return none }
  least = max(-@before, 1 - @length)
  end = min(@side + @after - @length + 1, @side)
  distance = i128(@start) - least
  first = least + if distance >= 0 { distance } else { distance.floor_mod(@pitch()) }
  if first < end { Slots { series: self, first: Int(first), end } } else { none }
}

// Just those that start before `limit`.
pub fn Slots.before(self, limit: Int) -> Slots {
  proved require @first < limit

  Slots { ..self, end: min(@end, limit) }
}

// Where the copy after the one at `at` starts, or `end` if that was the last.
pub fn Slots.next(self, at: Int) -> Int {
  proved require at < @end, @series.has_copy(at)
  claim at < result <= @end and (result == @end or @series.has_copy(result))
  claim every dot in 0..@series.side {
    if @series.covers(dot) {
      (@series.start_for(dot) < result) == (@series.start_for(dot) <= at)
    }
  }

  Int(min(at + @series.pitch(), @end))
}

// The dots that the copies cover.
pub fn Slots.stripes(self) -> Stripes {
  proved require @is_complete()
  claim never panics
  claim result.first == @first and @series.has_stripes(result)

  Series { length, side, .. } = @series
  period = Int(min(@series.pitch(), longest_period))
  last = @first + (@end - 1 - @first).round_down(period)
  stripes = Stripes { first: @first, end: min(last + length, side), length, period }

  // The search is slow unless it takes one dot at a time.
  prove every dot in 0..side {
    stripes.covers(dot) == @series.covers(dot)
      and if @series.covers(dot) { stripes.offset_of(dot) == dot - @series.start_for(dot) }
  } by {
    if dot >= @first { lies_in_period(@series, @first, last, period, dot) }
  }

  stripes
}

// Counting periods from the first copy leads to the same start as counting from the grid's corner.
proof fn lies_in_period(series: Series, first: Int, last: Int, period: Int, dot: Int) {
  spec pitch = series.length + series.gap
  spec at = dot - (dot - first) % period

  require series.has_copy(first), period == min(pitch, longest_period)
  require first <= dot < first + longest_period, first <= last, (last - first) % period == 0

  claim series.start_for(dot) == at and (at <= last or at >= last + period)
  claim at >= first and (at <= last) == (dot < last + period)
  claim series.has_copy(at) == (at + series.length <= series.side + series.after)

  // These steps save a long search.
  keeps_remainder(dot - series.start, first - series.start, pitch)
  prove (dot - first) % period == (dot - first) % pitch by { cases pitch <= longest_period }
}

// Copies never overlap, so the dots of the one at `at` are just those that `start_for` leads to it.
pub proof fn copy_has_dots(series: Series, at: Int) {
  require series.has_copy(at)

  claim every dot in 0..series.side {
    (at <= dot < at + series.length) == (series.covers(dot) and series.start_for(dot) == at)
  }
}
