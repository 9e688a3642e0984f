// Where the copies of a page lie on a sheet, in each direction.
import ./stripes { Stripes, keeps_remainder, longest_period }

// The dots between two copies.
pub type Gap = Int where it >= 0

pub data Copies { across: Series, down: Series }

// Copies that are `length` dots long follow one another from `start` on. The buffer has dots
// `0..side` of the sheet. If that's a band, the sheet goes on for more, `before` and `after` it.
pub data Series {
  start: Int,
  length: Size,
  gap: Gap,
  side: Size,
  before: Size = 0,
  after: Size = 0,
}

// Whether a copy starts at `at`, and is whole on the sheet.
pub spec fn Series.has_copy(self, at: Int) -> Bool {
  opaque

  @length > 0
    and at >= @start
    and (at - @start) % (@length + @gap) == 0
    and -@before <= at
    and at + @length <= @side + @after
}

// Where the last copy starts that isn't beyond `dot`, be it whole or not.
pub spec fn Series.start_for(self, dot: Int) -> Int {
  opaque

  claim result <= dot

  if @length > 0 and dot >= @start { dot - (dot - @start) % (@length + @gap) } else { dot }
}

// Whether `dot` is in the buffer, and in a whole copy.
pub spec fn Series.covers(self, dot: Int) -> Bool {
  0 <= dot < @side and @has_copy(@start_for(dot)) and dot < @start_for(dot) + @length
}

// The copies that `starts` gives begin before this.
pub spec fn Series.end(self) -> Int { min(@side + @after - @length + 1, @side) }

// Whether a range begins with the first copy that has dots in the buffer, and has only such copies.
pub spec fn Series.leads_with(self, first: Int, end: Int) -> Bool {
  -@length < first < end <= @end() and @side > 0 and @has_copy(first) and every dot in 0..@side {
    if @covers(dot) { first <= @start_for(dot) < @end() }
  }
}

// Whether the stripes are just the dots that the copies cover, with one for each copy.
pub spec fn Series.has_stripes(self, stripes: Stripes) -> Bool {
  stripes.end <= @side and every dot in 0..@side {
    stripes.covers(dot) == @covers(dot)
      and if @covers(dot) { stripes.offset_of(dot) == dot - @start_for(dot) }
  }
}

// From the start of one copy to the start of the next. That may be too far for an Int.
fn Series.pitch(self) -> i128 { i128(@length) + @gap }

// The range in which the copies start that are whole on the sheet and have dots in the buffer, if
// there are any. It begins with the first of them.
pub fn Series.starts(self) -> (Int, Int)? {
  claim if result is some((first, end)) { @leads_with(first, end) and end == @end() }
  claim every dot in 0..@side {
    if @covers(dot) {
      result is some((first, end)) and first <= @start_for(dot) < end
    }
  }

  if @length == 0 or @side == 0 { return none }
  least = max(-@before, 1 - @length)
  end = min(@side + @after - @length + 1, @side)
  distance = i128(@start) - least
  first = least + if distance >= 0 { distance } else { distance.floor_mod(@pitch()) }
  if first < end { (Int(first), end) } else { none }
}

// Where the copy after the one at `at` starts, if that's before `end`, and otherwise `end`.
pub fn Series.next(self, at: Int, end: Int) -> Int {
  proved require at < end <= @end(), @has_copy(at)
  claim at < result <= end and (result == end or @has_copy(result))
  claim every dot in 0..@side {
    if @covers(dot) { (@start_for(dot) < result) == (@start_for(dot) <= at) }
  }

  Int(min(at + @pitch(), end))
}

// The dots that the copies cover, given the range in which they start.
pub fn Series.stripes(self, first: Int, end: Int) -> Stripes {
  proved require @leads_with(first, end), end == @end()
  claim never panics
  claim result.first == first and @has_stripes(result)

  period = Int(min(@pitch(), longest_period))
  last = first + (end - 1 - first).round_down(period)
  stripes = Stripes { first, end: min(last + @length, @side), length: @length, period }

  // The search is slow unless it takes one dot at a time.
  prove every dot in 0..@side {
    stripes.covers(dot) == @covers(dot)
      and if @covers(dot) { stripes.offset_of(dot) == dot - @start_for(dot) }
  } by {
    if dot >= first { lies_in_period(self, first, last, period, dot) }
  }

  stripes
}

// Counting periods from the first copy leads to the same start as counting from the grid's corner.
proof fn lies_in_period(series: Series, first: Int, last: Int, period: Int, dot: Int) {
  spec pitch = series.length + series.gap
  spec at = dot - (dot - first) % period

  require series.has_copy(first), period == min(pitch, longest_period)
  require first <= dot < first + longest_period, first <= last, (last - first) % period == 0

  claim series.start_for(dot) == at and (at <= last or at >= last + period)
  claim at >= first and (at <= last) == (dot < last + period)
  claim series.has_copy(at) == (at + series.length <= series.side + series.after)

  // These steps save a long search.
  keeps_remainder(dot - series.start, first - series.start, pitch)
  prove (dot - first) % period == (dot - first) % pitch by { cases pitch <= longest_period }
}

// Copies never overlap, so the dots of the one at `at` are just those that `start_for` leads to it.
pub proof fn copy_has_dots(series: Series, at: Int) {
  require series.has_copy(at)

  claim every dot in 0..series.side {
    (at <= dot < at + series.length) == (series.covers(dot) and series.start_for(dot) == at)
  }
}
