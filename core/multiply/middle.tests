import random
import /tests/model { Length, Pattern, junk, operand }

// Gives `multiply` just the scratch space that it asks for, and returns its multiplications.
fn check(a: [u64], b: [u64]) -> i128 {
  width = a.size - b.size + 1
  var out = List.filled(width + 2, junk), tally = Tally {}
  var scratch = List.filled(scratch_size(b.size, width), junk)
  multiply(edit out, a, b, edit scratch, edit tally)
  expect out == model.column_sum(a, b, b.size - 1, width)
  tally.multiplications
}

test "middle products agree with the model" (
  more_rows: Length,
  more_columns: Length,
  a_pattern: Pattern,
  b_pattern: Pattern,
  seed: u32,
) {
  var rng = random.new(seed)
  a = operand(edit rng, a_pattern, more_rows + more_columns + 1)
  _ = check(a, operand(edit rng, b_pattern, more_rows + 1))
}

test "middle products agree with the model at every shape near the threshold" {
  var rng = random.new(9)
  pattern = each(Pattern.all)
  for short in threshold - 1..threshold + 3 {
    for long in short..=3 * threshold + 2 {
      a = operand(edit rng, pattern, short + long - 1)
      _ = check(a, operand(edit rng, pattern, short))
      _ = check(a, operand(edit rng, pattern, long))
    }
  }
}

test "each doubling takes three times the multiplications" {
  var rng = random.new(10)
  n = 8 * (threshold - 1)
  pattern = each(Pattern.all)
  cost = check(operand(edit rng, pattern, 2 * n - 1), operand(edit rng, pattern, n))
  expect cost == 27 * (threshold - 1) * (threshold - 1)
}

test "with room to spare, a middle product is made from an estimate" (
  more_rows: Length,
  more_columns: Length,
  a_pattern: Pattern,
  b_pattern: Pattern,
  seed: u32,
) {
  var rng = random.new(seed)
  b = operand(edit rng, b_pattern, threshold + more_rows)
  width = threshold + more_columns
  a = operand(edit rng, a_pattern, b.size + width - 1)
  var out = List.filled(width + 2, junk), scratch = List.filled(20 * a.size, junk), tally = Tally {}
  multiply(edit out, a, b, edit scratch, edit tally)
  expect out == model.column_sum(a, b, b.size - 1, width)
}

test "a middle product's cost is known beforehand, whatever room it has" {
  var rng = random.new(36)
  for _ in 0..60 {
    (rows, width) = (1 + rng.below(1 + rng.below(900)), 1 + rng.below(1 + rng.below(900)))
    a = operand(edit rng, :noise, rows + width - 1)
    b = operand(edit rng, :noise, rows)
    var out = List.filled(width + 2, junk), tally = Tally {}
    var scratch = List.filled(scratch_size(rows, width) + rng.below(6 * a.size), junk)
    multiply(edit out, a, b, edit scratch, edit tally)
    expect cost(rows, width, scratch.size) == F64(tally.multiplications)
  }
}
