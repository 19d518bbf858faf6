const unit: i128 = 1 << 62

// A float between -1 and 1, in units of 2^-62.
fn fixed(x: F64) -> i128 { (x * F64(1 << 62)).to_int() else panic("it's at most 1") }

// Works out the first quarter of the circle in another way, by square roots.
fn bisect(edit points: [(i128, i128)], from: Size, to: Size) {
  if to - from < 2 { return }
  (re, im) = (points[from].0 + points[to].0, points[from].1 + points[to].1)
  square = (re * re + im * im) / 4
  var length = unit
  for _ in 0..8 { length = (length + square / length) / 2 }
  points[(from + to) / 2] = (re * unit / (2 * length), im * unit / (2 * length))
  bisect(edit points, from, (from + to) / 2)
  bisect(edit points, (from + to) / 2, to)
}

test "each point is as near to the circle's as the bound on a transform's error needs" {
  quarter = turn / 4
  var points = List.filled(quarter + 1, (unit, i128(0)))
  points[quarter] = (0, unit)
  bisect(edit points, 0, quarter)
  for angle in 0..turn by 4 {
    var expected = points[angle % quarter]
    for _ in 0..angle / quarter { expected = (-expected.1, expected.0) }
    for error in [fixed(point(angle).re) - expected.0, fixed(point(angle).im) - expected.1] {
      expect -(256 + 32) <= error <= 256 + 32
    }
  }
}

test "a block's root is a square root of its parent's, or of the negative of that" {
  expect 2 * angle_of(1) == turn / 4
  for block in 1..block_count {
    expect 2 * Int(angle_of(2 * block)) == angle_of(block)
    expect 2 * Int(angle_of(2 * block + 1)) == angle_of(block) + turn / 2
  }
}

test "the table that transforms read holds just those points" {
  for block in 1..block_count {
    angle = Int(angle_of(2 * block))
    expect angle % 4 == 0
    expect of_block[block]
      == Roots { first: point(angle), square: point(2 * angle), cube: point(3 * angle) }
  }
}
