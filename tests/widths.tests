// Division of numbers that are held in more words than they need.

import random
import ./calls
import ./model { Division, Pattern, ones, operand }

fn expect_outputs(dividend: [u64], divisor: [u64], quotient: [u64], remainder: [u64]) {
  _ = calls.expect_outputs(dividend, divisor, Division { quotient, remainder }, ones)
}

fn held_in(width: Size, number: [u64]) -> List<u64> {
  require number.size <= width

  model.words_of(number, 0, width)
}

test "the words above an answer are set to zero" {
  expect_outputs([7, 5, 3], [1, 1], [2, 3, 0, 0, 0], [5, 0, 0])
  expect_outputs([7, 5, 3], [1, 1], [2, 3, 0], [5, 0])
  expect_outputs([7, 5, 3], [1, 1], [2, 3], [5, 0, 0])
  expect_outputs([9], [0, 0, 4], [0, 0], [9, 0, 0, 0])
}

// These reach each method, and the dividends that are too short to need one.
const shapes = [(0, 1), (2, 3), (1, 1), (5, 1), (3, 3), (7, 2), (12, 6), (45, 5), (60, 30)]

test "longer outputs get the same answers for the same work" {
  var rng = random.new(53)
  pattern = each(Pattern.all)
  for (m, n) in shapes {
    (dividend, divisor) = (operand(edit rng, pattern, m), model.divisor(edit rng, pattern, n))
    exact = model.division(dividend, divisor)
    wide = Division {
      quotient: held_in(exact.quotient.size + rng.below(4), exact.quotient),
      remainder: held_in(n + rng.below(4), exact.remainder),
    }

    expect calls.expect_outputs(dividend, divisor, wide, ones)
      == calls.expect_outputs(dividend, divisor, exact, ones)
  }
}

test "zeros at the top of the dividend cost no multiplications" {
  var rng = random.new(54)
  pattern = each(Pattern.all)
  for (m, n) in shapes {
    (dividend, divisor) = (operand(edit rng, pattern, m), model.divisor(edit rng, pattern, n))
    wide = held_in(m + [1, 2, 40][rng.below(3)], dividend)
    expect calls.expect_outputs(wide, divisor, model.division(wide, divisor), ones)
      == calls.expect_outputs(dividend, divisor, model.division(dividend, divisor), ones)
  }
}
