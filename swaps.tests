fn cell(word: u64, column: Int, bits: Int) -> u64 {
  (word >> (column * bits)) & ((u64(1) << bits) - 1)
}

fn expect_squares_transposed<n, bits>(before: [Line; n]) {
  var after = copy before
  transpose_squares<n, bits>(edit after)
  for k in 0..8 {
    for y in 0..n {
      for x in 0..64 / bits {
        expect cell(after[y][k], x, bits) == cell(before[x % n][k], x - x % n + y, bits)
      }
    }
  }
}

test "squares of every size are transposed" (eight: [Line; 8], four: [Line; 4], two: [Line; 2]) {
  expect_squares_transposed<8, 8>(eight)
  expect_squares_transposed<8, 1>(eight)
  expect_squares_transposed<4, 2>(four)
  expect_squares_transposed<2, 4>(two)
}

test "a square of words is transposed" {
  var lines = [blank_line; 8]
  for i in 0..64 { lines[i / 8][i % 8] = u64(i) }
  transpose_words(edit lines)
  for i in 0..64 { expect lines[i % 8][i / 8] == u64(i) }
}
