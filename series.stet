// Where the copies of a page lie in one direction, across a sheet or down it.

// The dots between two copies.
pub type Gap = Int where it >= 0

// Copies that are `length` dots long follow one another from `start` on. The buffer has dots
// `0..side` of the sheet. If that's a band, the sheet goes on for some more `before` and `after`
// it.
pub data Series {
  start: Int,
  length: Size,
  gap: Gap,
  side: Size,
  before: Size = 0,
  after: Size = 0,
}

// From the start of one copy to the start of the next. That may be too far for an Int.
fn Series.pitch(self) -> i128 { i128(@length) + @gap }

// The range in which the copies start that are whole on the sheet and have dots in the buffer, if
// there are any. It begins with the first of them.
pub fn Series.starts(self) -> (Int, Int)? {
  if @length == 0 or @side == 0 { return none }
  least = max(-@before, 1 - @length)
  end = min(@side + @after - @length + 1, @side)
  distance = i128(@start) - least
  first = least + if distance >= 0 { distance } else { distance.floor_mod(@pitch()) }
  if first < end { (Int(first), end) } else { none }
}

// Where the copy after the one at `at` starts, if that's before `end`, and otherwise `end`.
pub fn Series.next(self, at: Int, end: Int) -> Int { Int(min(at + @pitch(), end)) }
