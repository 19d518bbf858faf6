import random
import /tests/model { Pattern, junk }

fn check(dividend: [u64], divisor: [u64], inverse: [u64]) {
  exact = model.division(dividend, divisor)
  for wanted in Wanted.all {
    var quotient = List.filled(if wanted is :remainder { 0 } else { exact.quotient.size }, junk)
    var remainder = List.filled(divisor.size, junk), tally = Tally {}
    var scratch = List.filled(scratch_size(divisor.size), junk)
    divide(
      wanted,
      edit quotient,
      edit remainder,
      dividend,
      divisor,
      inverse,
      edit scratch,
      edit tally,
    )
    expect wanted is :remainder or quotient == exact.quotient
    expect wanted is :quotient or remainder == exact.remainder
  }
}

test "blocks of every size, from a reciprocal that's exact or one too low" {
  var rng = random.new(47)
  pattern = each(Pattern.all)
  divisor_pattern = each(Pattern.all)
  for n in [2, 3, 5, 13] {
    for size in 1..=n {
      divisor = model.divisor(edit rng, divisor_pattern, n)
      var inverse = model.reciprocal(divisor, size + 2)
      _borrow = words.subtract_word(edit inverse, u64(rng.below(2)))
      m = n + rng.between(1, 3 * size + 1)
      check(model.operand(edit rng, pattern, m), divisor, inverse)
      for near in model.near_multiples(edit rng, pattern, m, divisor) {
        check(near, divisor, inverse)
      }
    }
  }
}
