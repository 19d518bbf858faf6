import big { Nat }
import random
import /tests/model { Length, Pattern, junk, operand }

// Checks the bound that `estimate` documents, giving it just the scratch space that it asks for.
fn check(a: [u64], b: [u64], product: [u64], first: Size, width: Size) {
  var out = List.filled(width, junk), scratch = List.filled(scratch_size(a.size, b.size), junk)
  guards = min(width, first % 3)
  estimate(edit out[guards..], edit out[..guards], a, b, first, edit scratch)
  missing = model.shortfall(out, model.words_of(product, first, width))
  bound = Nat.from_u64(u64(b.size)).shl(49)
  expect missing.is_zero() or (first > 0 and missing.compare(bound) < 0)

  // At the product's top, it mustn't have wrapped around below zero.
  if first + width >= a.size + b.size {
    expect Nat.from_limbs(out).compare(Nat.from_limbs(model.words_of(product, first, width))) <= 0
  }
}

test "any band is within its bound" (
  a_size: Length,
  b_size: Length,
  a_pattern: Pattern,
  b_pattern: Pattern,
  seed: u32,
) {
  var rng = random.new(seed)
  a = operand(edit rng, a_pattern, shortest + a_size)
  b = operand(edit rng, b_pattern, shortest + b_size)
  product = model.product(a, b)
  check(a, b, product, 0, product.size)
  for _ in 0..4 {
    first = rng.below(product.size + 2)
    check(a, b, product, first, rng.below(product.size + 4 - first))
  }
}

test "every alignment of the operands and the band" {
  var rng = random.new(16)
  pattern = each(Pattern.all)
  for a_size in shortest..shortest + 7 {
    for b_size in shortest..shortest + 7 {
      a = operand(edit rng, pattern, a_size)
      b = operand(edit rng, pattern, b_size)
      product = model.product(a, b)
      for first in 0..product.size { check(a, b, product, first, product.size - first) }
      for width in 0..product.size { check(a, b, product, 0, width) }
    }
  }
}

// A number whose digits are all the same.
fn repeated(digit: u64, size: Size) -> List<u64> {
  List.filled_by(size, i => (digit >> (16 * (i % 3))) | (digit <<% (48 - 16 * (i % 3))))
}

test "the floats have room for the largest products and the largest rounding errors" {
  half = u64(1) << 47
  x = each(digit_mask, half - 1, half, half + 1)
  y = each(digit_mask, 1, 3)
  a = repeated(x, 150)
  b = repeated(y, 99)
  check(a, b, model.product(a, b), 0, a.size + b.size)
}

test "a column of the most rows doesn't overflow" {
  // The words of (B^n - 1)^2 from n on are those of B^n - 2.
  a = List.filled(most_rows, model.ones)
  var out = [junk; 4], scratch = List.filled(scratch_size(a.size, a.size), junk)
  estimate(edit out[1..], edit out[..1], a, a, most_rows + 1, edit scratch)
  expect out[1..] == [model.ones; 3]
}

test "a column doesn't overflow if its high parts and rounding errors are all nearly the largest" {
  // The square of this digit's distance from 2^48 is just under 2^47, and is its own square's low
  // part.
  a = repeated(digit_mask + 1 - 11_863_283, most_rows)
  product = Nat.from_limbs(a).mul(Nat.from_limbs(a)).limbs
  check(a, a, product, most_rows - 6, 12)
}
