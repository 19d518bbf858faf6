import big { Nat }
import mulwindow
import random
import ./calls { panics }
import ./model { Length, Pattern, junk, ones }

fn check(divisor: [u64], size: Size) {
  exact = model.reciprocal(divisor, size)
  var out = List.filled(size, junk)
  var scratch = List.filled(mulwindow.reciprocal_scratch_size(size), junk)
  _ = mulwindow.reciprocal(edit out, divisor, edit scratch)
  expect out == exact

  out.fill(junk)
  _ = mulwindow.reciprocal_by_full_products(edit out, divisor, edit scratch)
  expect out == exact

  out.fill(junk)
  approximation = mulwindow.approximate_reciprocal(edit out, divisor, edit scratch)
  expect model.is_within(out, exact, approximation.max_error)
}

test "a third is all fives" {
  var out = [junk; 3], scratch = List.filled(mulwindow.reciprocal_scratch_size(3), junk)
  _ = mulwindow.reciprocal(edit out, [3], edit scratch)
  expect out == [0x5555_5555_5555_5555; 3]
}

test "every divisor of up to three extreme words" {
  extremes = [0, 1, 2, 3, ones >> 1, u64(1) << 63, (u64(1) << 63) + 1, ones - 1, ones]
  for size in 0..=6 {
    for top in extremes[1..] {
      check([top], size)
      for second in extremes {
        check([second, top], size)
        for third in extremes { check([third, second, top], size) }
      }
    }
  }
}

test "any reciprocal agrees with long division" (
  more_words: Length,
  size: Length,
  pattern: Pattern,
  seed: u32,
) {
  var rng = random.new(seed)
  check(model.divisor(edit rng, pattern, more_words + 1), size)
}

test "a quotient that's barely above or below a whole number is rounded the right way" {
  var rng = random.new(13)
  (size, divisor_size) = each((1, 4), (2, 9), (7, 12), (40, 150), (120, 260))
  for _ in 0..6 {
    // This divisor's reciprocal is just above `quotient`, and the next one's is just below it.
    quotient = model.divisor(edit rng, :noise, size)
    divisor = model.reciprocal(quotient, divisor_size)
    check(divisor, size)
    check(Nat.from_limbs(divisor).add(Nat.from_u64(1)).limbs, size)
  }
}

test "windows save at least a quarter of the multiplications, and ordinary words need no widening" {
  var rng = random.new(14)
  n = each(32, 100, 256, 1000)
  divisor = model.divisor(edit rng, :noise, n)
  var out = List.filled(n, junk), scratch = List.filled(mulwindow.reciprocal_scratch_size(n), junk)
  baseline = mulwindow.reciprocal_by_full_products(edit out, divisor, edit scratch)
  work = mulwindow.reciprocal(edit out, divisor, edit scratch)
  expect 4 * work.multiplications <= 3 * baseline.multiplications and work.widenings == 0
  expect mulwindow.approximate_reciprocal(edit out, divisor, edit scratch).max_error == 0
}

test "a divisor's top word may have any number of bits, at each size that has its own code" {
  var rng = random.new(20)
  pattern = each(Pattern.all)
  for size in 1..=26 {
    for shift in [0, 1, 18, 19, 20, 21, 62, 63] {
      var divisor = model.operand(edit rng, pattern, max(1, size + rng.below(4) - 1))
      top = divisor.size - 1
      divisor[top] = (divisor[top] | (u64(1) << 63)) >> shift
      check(divisor, size)
    }
  }
}

test "reciprocals whose steps are transforms" {
  var rng = random.new(25)
  pattern = each(Pattern.all)
  n = each(255, 256, 257, 511, 512, 513, 600)
  check(model.divisor(edit rng, pattern, n), n)
}

test "an approximate reciprocal reports a close call, and does no more work to settle it" {
  var rng = random.new(35)
  (size, divisor_size) = each((2, 9), (7, 12), (40, 150))
  close = model.reciprocal(model.divisor(edit rng, :noise, size), divisor_size)
  ordinary = model.operand(edit rng, :noise, divisor_size - 1) + [close[divisor_size - 1]]
  var out = List.filled(size, junk)
  var scratch = List.filled(mulwindow.reciprocal_scratch_size(size), junk)
  usual = mulwindow.approximate_reciprocal(edit out, ordinary, edit scratch)
  unsure = mulwindow.approximate_reciprocal(edit out, close, edit scratch)
  expect usual.max_error == 0 and unsure.max_error == 1
  expect unsure.work == usual.work and unsure.work.widenings == 0
}

test "a reciprocal refuses a divisor with a zero at the top" {
  expect panics(() => {
    var out = [ones; 2], scratch = List.filled(mulwindow.reciprocal_scratch_size(2), ones)
    mulwindow.reciprocal(edit out, [5, 0], edit scratch)
  })
}
