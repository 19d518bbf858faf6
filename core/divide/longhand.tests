import random
import /tests/model { Pattern, junk, ones }

fn check(dividend: [u64], divisor: [u64]) {
  exact = model.division(dividend, divisor)
  var quotient = List.filled(exact.quotient.size, junk), tally = Tally {}
  var remainder = List.filled(divisor.size, junk)
  head = head_of(divisor, edit tally)
  divide(edit quotient, edit remainder, dividend, divisor, head, edit tally)
  expect quotient == exact.quotient and remainder == exact.remainder

  remainder.fill(junk)
  divide(edit quotient[..0], edit remainder, dividend, divisor, head, edit tally)
  expect remainder == exact.remainder

  quotient.fill(junk)
  remainder.fill(junk)
  quotient_alone(edit quotient, dividend, divisor, head, edit remainder, edit tally)
  expect quotient == exact.quotient
}

test "every three extreme words by two" {
  extremes = [0, 1, ones >> 1, u64(1) << 63, ones - 1, ones]
  divisor = [each(extremes), each(extremes[1..])]
  for high in extremes {
    for middle in extremes {
      for low in extremes { check([low, middle, high], divisor) }
    }
  }
}

test "rows of every length up to a few strips, on ordinary dividends and close calls" {
  var rng = random.new(41)
  pattern = each(Pattern.all)
  divisor_pattern = each(Pattern.all)
  for n in 2..=25 {
    divisor = model.divisor(edit rng, divisor_pattern, n)
    size = n + rng.below(n + 4)
    check(model.operand(edit rng, pattern, size), divisor)
    for dividend in model.near_multiples(edit rng, pattern, size, divisor) {
      check(dividend, divisor)
    }
  }
}
