import big { Nat }
import random
import /tests/model { Length, Pattern, junk, ones, operand }

fn scratch_for(a: [u64], b: [u64], out: [u64]) -> List<u64> {
  List.filled(scratch_size(a.size, b.size, out.size), junk)
}

fn full_cost(a: [u64], b: [u64]) -> i128 {
  var out = List.filled(a.size + b.size, junk), scratch = scratch_for(a, b, out)
  full(edit out, a, b, edit scratch).multiplications
}

test "a full product of two words by two" {
  var out = [junk; 4], scratch = List.filled(scratch_size(2, 2, 4), junk)
  work = full(edit out, [ones, ones], [ones, ones], edit scratch)
  expect out == [1, 0, ones - 1, ones]
  expect work.multiplications == 4
}

test "the low half is exact, for less than the full product's multiplications" {
  var rng = random.new(4)
  (n, percent) = each((4, 63), (16, 54), (100, 90), (500, 90))
  a = operand(edit rng, :noise, n)
  b = operand(edit rng, :noise, n)
  var out = List.filled(n, junk), scratch = scratch_for(a, b, out)
  work = low(edit out, a, b, edit scratch)
  expect out == model.product(a, b)[..n]
  expect 100 * work.multiplications <= percent * full_cost(a, b)
}

fn check_window(a: [u64], b: [u64], product: [u64], start: Size, count: Size) {
  exact = model.words_of(product, start, count)
  var out = List.filled(count, junk), scratch = scratch_for(a, b, out)
  approximation = approximate_window(edit out, a, b, start, edit scratch)
  expect model.shortfall(out, exact).compare(Nat.from_u64(u64(approximation.max_error))) <= 0
}

test "every window of every small shape" {
  var rng = random.new(5)
  pattern = each(Pattern.all)
  for a_size in 0..=7 {
    for b_size in 0..=7 {
      a = operand(edit rng, pattern, a_size)
      b = operand(edit rng, pattern, b_size)
      product = model.product(a, b)
      for start in 0..=product.size + 1 {
        for count in 0..=product.size + 2 - start { check_window(a, b, product, start, count) }
      }
    }
  }
}

test "any window of long operands" (
  a_size: Length,
  b_size: Length,
  a_pattern: Pattern,
  b_pattern: Pattern,
  seed: u32,
) {
  var rng = random.new(seed)
  a = operand(edit rng, a_pattern, a_size)
  b = operand(edit rng, b_pattern, b_size)
  product = model.product(a, b)
  for _ in 0..4 {
    start = rng.below(product.size + 2)
    check_window(a, b, product, start, rng.below(product.size + 4 - start))
  }
}

test "an approximate high half of ordinary words is exact, says so, and saves multiplications" {
  var rng = random.new(6)
  (n, percent) = each((4, 82), (16, 59), (100, 90), (500, 90))
  a = operand(edit rng, :noise, n)
  b = operand(edit rng, :noise, n)
  var out = List.filled(n, junk), scratch = scratch_for(a, b, out)
  approximation = approximate_high(edit out, a, b, edit scratch)
  expect approximation.max_error == 0 and out == model.product(a, b)[n..]
  expect 100 * approximation.work.multiplications <= percent * full_cost(a, b)
}

test "an approximation that misses a carry admits it" {
  // (B^4 - 1)^2 = B^8 - 2 B^4 + 1
  a = [ones; 4]
  var out = [junk; 4], scratch = scratch_for(a, a, out)
  expect approximate_high(edit out, a, a, edit scratch).max_error == 1
  expect out == [ones - 2, ones, ones, ones]
}
