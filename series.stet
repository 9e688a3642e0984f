// Where the copies of a page lie in one direction, across a sheet or down it.

// The dots between two copies.
pub type Gap = Int where it >= 0

// Copies that are `length` dots long follow one another from `start` on. The sheet is `0..side`.
pub data Series { start: Int, length: Size, gap: Gap, side: Size }

// From the start of one copy to the start of the next. That may be too far for an Int.
pub fn Series.pitch(self) -> i128 { i128(@length) + @gap }

// A range that holds the start of each copy that's whole on the sheet, and of no other. It begins
// with one of them. It's none if no such copy has any dots.
pub fn Series.starts(self) -> (Int, Int)? {
  if @length == 0 { return none }
  first = if @start >= 0 { i128(@start) } else { i128(@start).floor_mod(@pitch()) }
  end = @side - @length + 1
  if first < end { (Int(first), end) } else { none }
}

// Where the copy after the one at `at` starts, if that's before `end`, and otherwise `end`.
pub fn Series.next(self, at: Int, end: Int) -> Int { Int(min(at + @pitch(), end)) }
