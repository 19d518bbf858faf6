import random
import /tests/model { Pattern, junk, ones }

fn check(dividend: [u64], divisor: u64) {
  exact = model.division(dividend, [divisor])
  inverse = invert(divisor)
  var quotient = List.filled(dividend.size, junk), tally = Tally {}
  expect [divide(edit quotient, dividend, divisor, inverse, edit tally)] == exact.remainder
  expect quotient == exact.quotient
  expect [divide(edit quotient[..0], dividend, divisor, inverse, edit tally)] == exact.remainder
}

test "every two extreme words by one" {
  extremes = [0, 1, 2, 3, ones >> 1, u64(1) << 63, (u64(1) << 63) + 1, ones - 1, ones]
  for divisor in extremes[1..] {
    for high in extremes {
      for low in extremes { check([low, high], divisor) }
    }
  }
}

test "the divisor may have any number of bits" {
  var rng = random.new(40)
  pattern = each(Pattern.all)
  for bits in 1..=64 {
    divisor = (rng.next() | (u64(1) << 63)) >> (64 - bits)
    check(model.operand(edit rng, pattern, 1 + rng.below(40)), divisor)
  }
}
