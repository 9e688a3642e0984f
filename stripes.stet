// Which of a buffer's columns, or which of its rows, are in copies of a page. series.stet works
// that out, for pattern.stet.

import ./layout { PositiveSize, largest_size }

// No two dots of a sheet are this far apart, so a longer period would make no difference.
pub const longest_period = 2 * largest_size

pub type Period = Int where 1 <= it <= longest_period

// Stripes of `length` dots start every `period` dots, from `first` on, and stop at `end`. The first
// may start before the buffer does.
pub data Stripes { first: Int, end: Size, length: PositiveSize, period: Period }
  where -length < first < end and end > 0 and length <= period

// The first dot of the buffer that's in a stripe.
pub fn Stripes.start(self) -> Size { max(@first, 0) }

// How far a dot is past the start of a stripe, if they went on for ever.
pub spec fn Stripes.offset_of(self, dot: Int) -> Int {
  opaque

  (dot - @first) % @period
}

pub spec fn Stripes.covers(self, dot: Int) -> Bool {
  @start() <= dot < @end and @offset_of(dot) < @length
}

pub fn Stripes.has(self, dot: Int) -> Bool {
  claim result == @covers(dot)

  @start() <= dot < @end and (dot - @first) % @period < @length
}

// How many dots from `dot` on are sure to be like it: all in a stripe, or all outside.
pub fn Stripes.run_from(self, dot: Size) -> Int {
  claim 0 < result <= longest_period
  claim every other in dot..dot + result { @covers(other) == @covers(dot) }

  if dot < @start() { return @start() - dot }
  if dot >= @end { return longest_period }
  offset = (dot - @first) % @period
  if offset < @length { min(@length - offset, @end - dot) } else { @period - offset }
}

pub fn Stripes.count(self) -> Int { @count_before(@end) }

// How many stripes start before `limit`.
pub fn Stripes.count_before(self, limit: Int) -> Int {
  (limit.clamp(@first, @end) - @first).ceil_div(@period)
}

pub proof fn keeps_remainder(number: Int, distance: Int, period: Int) {
  require period > 0, 0 <= distance <= number, distance % period == 0

  claim (number - distance) % period == number % period
  claim number - distance >= period or number % period == number - distance
}

pub proof fn step_back(stripes: Stripes, dot: Int, distance: Int) {
  require 0 <= distance <= dot - stripes.first, distance % stripes.period == 0

  claim stripes.offset_of(dot - distance) == stripes.offset_of(dot)
}
