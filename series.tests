type Small = Int where 0 <= it <= 40

test "stripes are the dots of the whole copies, in runs" (
  start: i8,
  length: Small,
  gap: Small,
  side: u8,
  other_dots: (Small, Small),
) {
  series = Series { start, length, gap, side, before: other_dots.0, after: other_dots.1 }
  var expected = List.filled(series.side, false), count = 0
  for at in series.start..series.side by max(1, length + gap) {
    if at < -series.before or at + length > series.side + series.after { continue }
    (from, to) = (max(at, 0), min(at + length, series.side))
    if from >= to { continue }
    expected[from..to].fill(true)
    count += 1
  }

  slots = series.slots() else {
    expect count == 0
    return
  }

  stripes = slots.stripes()
  expect stripes.count_before(Int.max_value()) == count and stripes.count_before(slots.first) == 0
  for dot, is_covered in expected {
    expect stripes.has(dot) == is_covered
    expect expected[dot..].first_items(min(stripes.run_from(dot), 256)).all(it => it == is_covered)
  }
}

test "the widest gap leaves one stripe" {
  series = Series { start: -1, length: 3, gap: Int.max_value(), side: 1 << 56, before: 1 }
  slots = series.slots() else panic("there's a copy")
  stripes = slots.stripes()
  expect (stripes.start(), stripes.end, stripes.count_before(slots.end)) == (0, 2, 1)
}
