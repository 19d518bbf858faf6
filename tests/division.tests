import big { Nat }
import mulwindow { Work }
import random
import ./calls { Answer, is_refused }
import ./model { Division, Length, Pattern, junk, less_one, ones, operand, zeros }

fn expect_answers(dividend: [u64], divisor: [u64], exact: Division) {
  expect mulwindow.quotient_size(dividend.size, divisor.size) == exact.quotient.size
  expect divisor.size == exact.remainder.size
  _ = calls.expect_outputs(dividend, divisor, exact, junk)
}

fn check(dividend: [u64], divisor: [u64]) {
  expect_answers(dividend, divisor, model.division(dividend, divisor))
}

test "a few words by a few" {
  expect_answers([7, 5, 3], [1, 1], Division { quotient: [2, 3], remainder: [5, 0] })
  tenth: List<u64> = [0x9999_9999_9999_9999, 0x1999_9999_9999_9999, 0]
  expect_answers([0, 0, 1], [10], Division { quotient: tenth, remainder: [6] })
  expect_answers([0, 0, 0, 1], [1, 0, 1], Division { quotient: [ones, 0], remainder: [1, ones, 0] })
}

test "a dividend that's less than the divisor is the remainder" {
  expect_answers([9], [0, 0, 4], Division { quotient: [], remainder: [9, 0, 0] })
  expect_answers([], [3], Division { quotient: [], remainder: [0] })
  expect_answers([5, 0, 0], [6, 1], Division { quotient: [0, 0], remainder: [5, 0] })
}

test "2,000 all-ones words by 1,000, and one less" {
  (dividend, divisor) = (List.filled(2000, ones), List.filled(1000, ones))
  exact = Division { quotient: [u64(1)] + zeros(999) + [1], remainder: zeros(1000) }
  expect_answers(dividend, divisor, exact)

  remainder = [ones - 1] + List.filled(999, ones)
  expect_answers(less_one(dividend), divisor, Division { quotient: zeros(1000) + [1], remainder })
}

test "a multiple of a long divisor, and one less" {
  var rng = random.new(42)
  (q_size, d_size, top) = each((10, 10_000, rng.next()), (3000, 700, 1))
  q = operand(edit rng, :noise, q_size)
  d = operand(edit rng, :noise, d_size - 1) + [top]
  product = model.words_of(Nat.from_limbs(q).mul(Nat.from_limbs(d)).limbs, 0, q_size + d_size)
  expect_answers(product, d, Division { quotient: q + [0], remainder: zeros(d_size) })
  less = Division { quotient: less_one(q) + [0], remainder: less_one(d) }
  expect_answers(less_one(product), d, less)
}

test "every small shape, on ordinary dividends and close calls" {
  var rng = random.new(43)
  pattern = each(Pattern.all)
  for n in 1..=8 {
    for m in 0..=2 * n + 3 {
      divisor = model.divisor(edit rng, pattern, n)
      check(operand(edit rng, pattern, m), divisor)
      for near in model.near_multiples(edit rng, pattern, m, divisor) { check(near, divisor) }
    }
  }
}

test "any division agrees with the standard library's" (
  more_words: Length,
  size: Length,
  pattern: Pattern,
  divisor_pattern: Pattern,
  seed: u32,
) {
  var rng = random.new(seed)
  divisor = model.divisor(edit rng, divisor_pattern, more_words + 1)
  check(operand(edit rng, pattern, divisor.size + size), divisor)
  check(
    model.near_multiples(edit rng, pattern, divisor.size + size, divisor)[rng.below(5)],
    divisor,
  )
}

test "a caller's mistake in dividing panics, prepared or not" {
  answer = each(Answer.all)
  a: List<u64> = [7, 5, 3]
  quote = mulwindow.division_scratch_size(2)
  expect not is_refused(answer, a, [1, 1], 2, 2, quote)
  expect is_refused(answer, a, [0, 0], 4, 2, quote) and is_refused(answer, a, [], 4, 0, quote)
  expect is_refused(answer, a, [1, 1], 2, 2, quote - 1)
  for size in [0, 1] {
    expect is_refused(answer, a, [1, 1], size, 2, quote) == (answer is not :remainder)
    expect is_refused(answer, a, [1, 1], 2, size, quote) == (answer is not :quotient)
  }
}

// What each answer costs.
data Costs { both: Work, quotient: Work, remainder: Work }

fn costs(dividend: [u64], divisor: [u64]) -> Costs {
  var q = zeros(mulwindow.quotient_size(dividend.size, divisor.size)), r = zeros(divisor.size)
  var scratch = calls.division_scratch(divisor.size)
  Costs {
    both: mulwindow.divide(edit q, edit r, dividend, divisor, edit scratch),
    quotient: mulwindow.quotient(edit q, dividend, divisor, edit scratch),
    remainder: mulwindow.remainder(edit r, dividend, divisor, edit scratch),
  }
}

fn random_costs(m: Size, n: Size) -> Costs {
  var rng = random.new(44)
  costs(operand(edit rng, :noise, m), operand(edit rng, :noise, n))
}

test "a one-word divisor and a short quotient are cheap" {
  expect random_costs(10_000, 1).both.multiplications <= 50_100
  expect random_costs(10_009, 10_000).quotient.multiplications <= 1000
}

test "the quotient alone costs less than both answers, and ordinary words need no widening" {
  n = each(4, 5, 9, 20, 50, 130)
  work = random_costs(n + each(1, 5, n, 4 * n), n)
  expect work.quotient.multiplications < work.both.multiplications
  expect work.quotient.widenings == 0 and work.both.widenings == 0 and work.remainder == work.both
}

test "a short quotient costs the same however long the divisor is" {
  var rng = random.new(45)
  size = each(1, 2, 10, 40, 150)
  dividend = operand(edit rng, :noise, 2000 + size - 1)
  divisor = operand(edit rng, :noise, 2000)
  skipped = 2000 - (3 * size + 1)
  expect costs(dividend, divisor).quotient
    == costs(dividend[skipped..], divisor[skipped..]).quotient
}

test "the quotient alone widens when the dividend is just below a multiple" {
  var rng = random.new(46)
  n = each(5, 100)
  (q, d) = (operand(edit rng, :noise, n), operand(edit rng, :noise, n))
  expect costs(less_one(model.product(q, d)), d).quotient.widenings == 1
}

test "both answers for 2,000 words by 1,000 take under four full products" {
  expect random_costs(2000, 1000).both.multiplications <= 560_000
}

test "shapes around each change of method" {
  var rng = random.new(48)
  pattern = each(Pattern.all)
  n = each(3, 4, 23, 24, 25, 117, 118, 120, 256)
  for size in [11, 12, 31, 32, n / 2, n / 2 + 1, n + 1, n + 2, 2 * n + 2] {
    divisor = model.divisor(edit rng, pattern, n)
    m = n + size - 1
    check(operand(edit rng, pattern, m), divisor)
    check(model.near_multiples(edit rng, pattern, m, divisor)[rng.below(5)], divisor)
  }
}
