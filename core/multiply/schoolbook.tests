import random
import /tests/model { Pattern, junk, operand }

test "every band of every small shape is summed exactly, with one multiplication for each term" {
  var rng = random.new(1)
  pattern = each(Pattern.noise, :all_ones, :extremes)
  for a_size in 0..=11 {
    for b_size in 0..=11 {
      a = operand(edit rng, pattern, a_size)
      b = operand(edit rng, pattern, b_size)
      for first in 0..=a_size + b_size {
        for count in 0..=a_size + b_size - first + 1 {
          var out = List.filled(count, junk), tally = Tally {}
          overflow = sum_columns(edit out, a, b, first, edit tally)
          expect out + [overflow.low, overflow.high] == model.column_sum(a, b, first, count)
          expect tally.multiplications == terms_in(a_size, b_size, first, count)
        }
      }
    }
  }
}

test "every small full product" {
  var rng = random.new(15)
  pattern = each(Pattern.all)
  for a_size in 0..=20 {
    for b_size in 0..=20 {
      a = operand(edit rng, pattern, a_size)
      b = operand(edit rng, pattern, b_size)
      var out = List.filled(a_size + b_size, junk), tally = Tally {}
      multiply(edit out, a, b, edit tally)
      expect out == model.product(a, b) and tally.multiplications == a_size * b_size
    }
  }
}

fn terms_in(a_size: Size, b_size: Size, first: Size, count: Size) -> Int {
  var terms = 0
  for i in 0..a_size {
    for j in 0..b_size { terms += Int(first <= i + j < first + count) }
  }

  terms
}
