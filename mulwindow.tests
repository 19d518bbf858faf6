import random
import /tests/calls { full_cost, scratch_for }
import /tests/model { Length, Pattern, junk, ones, operand }

test "a full product of two words by two" {
  var out = [junk; 4], scratch = List.filled(scratch_size(2, 2, 4), junk)
  work = full(edit out, [ones, ones], [ones, ones], edit scratch)
  expect out == [1, 0, ones - 1, ones]
  expect work.multiplications == 4
}

test "the low half is exact, for less than the full product's multiplications" {
  var rng = random.new(4)

  // A half that just fills a transform costs what the full product does, as 500 words do.
  (n, percent) = each((4, 63), (16, 54), (100, 90), (500, 100), (600, 90))
  a = operand(edit rng, :noise, n)
  b = operand(edit rng, :noise, n)
  var out = List.filled(n, junk), scratch = scratch_for(a, b, out)
  work = low(edit out, a, b, edit scratch)
  expect out == model.product(a, b)[..n]
  expect 100 * work.multiplications <= percent * full_cost(a, b)
}

fn check_window(a: [u64], b: [u64], product: [u64], start: Size, count: Size) {
  exact = model.words_of(product, start, count)
  var out = List.filled(count, junk), scratch = scratch_for(a, b, out)
  _ = window(edit out, a, b, start, edit scratch)
  expect out == exact

  out.fill(junk)
  approximation = approximate_window(edit out, a, b, start, edit scratch)
  expect model.is_within(out, exact, approximation.max_error)

  // It may widen only to find out whether all ones wrap around to zero.
  is_at_wrap = exact.all(word => word == ones) or exact.all(word => word == 0)
  expect approximation.work.widenings == 0 or is_at_wrap

  if start + count == product.size {
    out.fill(junk)
    top = approximate_high(edit out, a, b, edit scratch)
    expect model.is_within(out, exact, top.max_error) and top.work.widenings == 0
  }
}

test "every window of every small shape" {
  var rng = random.new(5)
  pattern = each(Pattern.all)
  for a_size in 0..=7 {
    for b_size in 0..=7 {
      a = operand(edit rng, pattern, a_size)
      b = operand(edit rng, pattern, b_size)
      product = model.product(a, b)
      for start in 0..=product.size + 1 {
        for count in 0..=product.size + 2 - start { check_window(a, b, product, start, count) }
      }
    }
  }
}

test "any window of long operands" (
  a_size: Length,
  b_size: Length,
  a_pattern: Pattern,
  b_pattern: Pattern,
  seed: u32,
) {
  var rng = random.new(seed)
  a = operand(edit rng, a_pattern, a_size)
  b = operand(edit rng, b_pattern, b_size)
  product = model.product(a, b)
  for _ in 0..4 {
    start = rng.below(product.size + 2)
    check_window(a, b, product, start, rng.below(product.size + 4 - start))
  }
}

test "an approximate high half of ordinary words is exact, says so, and saves multiplications" {
  var rng = random.new(6)
  (n, percent) = each((4, 82), (16, 59), (100, 90), (500, 100), (600, 90))
  a = operand(edit rng, :noise, n)
  b = operand(edit rng, :noise, n)
  var out = List.filled(n, junk), scratch = scratch_for(a, b, out)
  approximation = approximate_high(edit out, a, b, edit scratch)
  expect approximation.max_error == 0 and out == model.product(a, b)[n..]
  expect 100 * approximation.work.multiplications <= percent * full_cost(a, b)
}

test "an approximation that misses a carry admits it" {
  // (B^4 - 1)^2 = B^8 - 2 B^4 + 1
  a = [ones; 4]
  var out = [junk; 4], scratch = scratch_for(a, a, out)
  expect approximate_high(edit out, a, a, edit scratch).max_error == 1
  expect out == [ones - 2, ones, ones, ones]
}

test "the exact high half finds a carry that comes from the lowest column" {
  n = each(4, 30, 100, 300)
  a = List.filled(n, ones)
  var out = List.filled(n, junk), scratch = scratch_for(a, a, out)
  work = high(edit out, a, a, edit scratch)
  expect out == [ones - 1] + List.filled(n - 1, ones)
  expect work.widenings > 0 and work.multiplications <= 2 * full_cost(a, a)
}

test "an approximate window doesn't wrap around below zero" {
  a = [ones; 8]
  var out = [junk; 2], scratch = scratch_for(a, a, out)
  approximation = approximate_window(edit out, a, a, 5, edit scratch)
  expect approximation.max_error == 0 and out == [0, 0]
}

test "approximate high words that are all ones don't widen" {
  a = [ones; 8]
  var out = [junk; 2], scratch = scratch_for(a, a, out)
  approximation = approximate_high(edit out, a, a, edit scratch)
  expect out == [ones, ones] and approximation.work.widenings == 0
}

test "a run of carries of any length is settled, whichever way it goes" {
  var rng = random.new(7)
  filler = each(u64(0), ones)
  (a_size, b_size, stride) = each((24, 24, 1), (40, 3, 1), (150, 130, 13))
  for run_size in 1..a_size by stride {
    b = model.odd_operand(edit rng, b_size)
    start = a_size - rng.below(a_size - run_size)
    a = model.factor_with_run(edit rng, b, a_size, start - run_size, start, filler)
    product = model.product(a, b)
    check_window(a, b, product, start, 1)
    check_window(a, b, product, start, product.size - start)
  }
}

test "a short run of carries is settled for little more work" {
  var rng = random.new(8)
  b = model.odd_operand(edit rng, 200)
  a = model.factor_with_run(edit rng, b, 200, 198, 200, 0)
  var out = List.filled(200, junk), scratch = scratch_for(a, b, out)
  work = high(edit out, a, b, edit scratch)
  expect out == model.product(a, b)[200..]
  expect work.widenings == 1 and work.multiplications < full_cost(a, b)
}

test "the middle third of a 2n by n product takes about half of the multiplications" {
  var rng = random.new(11)
  n = each(40, 100, 500)
  a = operand(edit rng, :noise, 2 * n)
  b = operand(edit rng, :noise, n)
  var out = List.filled(n, junk), scratch = scratch_for(a, b, out)
  work = window(edit out, a, b, n, edit scratch)
  expect out == model.product(a, b)[n..2 * n]
  expect 100 * work.multiplications <= 70 * full_cost(a, b)
}

test "halves and middle thirds of every size that has its own code, and just beyond" {
  var rng = random.new(17)
  a_pattern = each(Pattern.all)
  b_pattern = each(Pattern.all)
  for n in 1..=20 {
    a = operand(edit rng, a_pattern, 2 * n)
    b = operand(edit rng, b_pattern, n)
    check_window(a, b, model.product(a, b), n, n)

    square = model.product(a[..n], b)
    check_window(a[..n], b, square, n, n)
    var out = List.filled(n, junk), scratch = scratch_for(b, b, out)
    _ = low(edit out, a[..n], b, edit scratch)
    expect out == square[..n]
  }
}

test "halves and middle thirds at the sizes around each transform's" {
  var rng = random.new(24)
  pattern = each(Pattern.all)
  n = each(127, 128, 129, 239, 240, 255, 256, 257, 385, 480, 481, 512, 513)
  a = operand(edit rng, pattern, 2 * n)
  b = operand(edit rng, pattern, n)
  check_window(a, b, model.product(a, b), n, n)

  square = model.product(a[..n], b)
  check_window(a[..n], b, square, n, n)
  var out = List.filled(n, junk), scratch = scratch_for(b, b, out)
  _ = low(edit out, a[..n], b, edit scratch)
  expect out == square[..n]
}

test "a high half that no carry leads into is known to be exact, even if it's zero" {
  n = each(20, 256, 300)
  a = model.words_of([each(u64(0), 1, ones)], 0, n)
  b = List.filled(n / 2, ones) + List.filled(n - n / 2 - 1, u64(0)) + [each(u64(0), 1 << 63)]
  var out = List.filled(n, junk), scratch = scratch_for(a, b, out)
  approximation = approximate_high(edit out, a, b, edit scratch)
  expect approximation.max_error == 0 and out == model.product(a, b)[n..]
}

test "approximate high words never widen, even if they're all ones or the product is nearly zero" {
  n = each(3, 11, 12, 16, 17, 40, 130, 256, 300, 512)
  all_ones = List.filled(n, ones)
  a = each(
    all_ones,
    model.words_of([], 0, n),
    model.words_of([1], 0, n),
    model.words_of(all_ones[..n / 2], 0, n),
  )
  b = each(all_ones, all_ones[1..] + [ones >> 1], model.words_of([ones], 0, n))
  product = model.product(a, b)
  for count in [1, 6, n - 1, n, n + 1] { check_window(a, b, product, 2 * n - count, count) }
}

// What a buffer might hold. As floats, these are zero, a NaN, an infinity and a large number.
const leftovers = [0, ones, 0x7ff0_0000_0000_0000, junk]

// Everything that the calls return, if their output and scratch space start out full of one word.
fn answers(
  a: [u64],
  b: [u64],
  start: Size,
  count: Size,
  word: u64,
) -> List<(List<u64>, Approximation)> {
  quote = max(scratch_size(a.size, b.size, count), reciprocal_scratch_size(count))
  List.filled_by(5, call => {
    var out = List.filled(count, word), scratch = List.filled(quote, word)
    approximation = match call {
      0 => Approximation { max_error: 0, work: low(edit out, a, b, edit scratch) }
      1 => Approximation { max_error: 0, work: window(edit out, a, b, start, edit scratch) }
      2 => Approximation { max_error: 0, work: reciprocal(edit out, b, edit scratch) }
      3 => approximate_window(edit out, a, b, start, edit scratch)
      else => approximate_reciprocal(edit out, b, edit scratch)
    }

    (out, approximation)
  })
}

test "no answer, stated error or count depends on what the buffers held" {
  var rng = random.new(29)
  pattern = each(Pattern.all)
  n = each(2, 9, 20, 70, 256, 300, 470)
  for a_size in [n, 2 * n] {
    a = operand(edit rng, pattern, a_size)
    b = model.divisor(edit rng, pattern, n)
    for (start, count) in [(n, n), (n / 2, n), (rng.below(2 * n), rng.below(2 * n))] {
      first = answers(a, b, start, count, leftovers[0])
      for word in leftovers[1..] { expect answers(a, b, start, count, word) == first }
    }
  }
}

test "below the transforms' sizes, a window multiplies only its own columns and two more" {
  var rng = random.new(30)
  for b_size in 1..120 {
    a = operand(edit rng, :noise, rng.between(b_size, 3 * b_size))
    b = operand(edit rng, :noise, b_size)
    any_start = rng.below(a.size + b_size)
    for (a_size, start, count) in [
      (b_size, 0, b_size),
      (b_size, b_size, b_size),
      (b_size, b_size / 2, b_size),
      (a.size, any_start, rng.below(a.size + b_size - any_start + 1)),
    ] {
      var out = List.filled(count, junk), scratch = scratch_for(a[..a_size], b, out)
      work = window(edit out, a[..a_size], b, start, edit scratch)
      var terms = 0
      for j in 0..b_size {
        terms += max(0, min(a_size, start + count - j) - max(0, start - 2 - j))
      }

      expect work.multiplications <= terms and work.widenings == 0
    }
  }
}

test "a half that fills a transform takes just that one" {
  var rng = random.new(31)

  // These are counts and not shares, since a share of 100% would hide it if both got worse.
  (n, most) = each((256, 32_256), (500, 69_120), (512, 69_120), (1000, 147_456))
  start = each(0, n)
  a = operand(edit rng, :noise, n)
  b = operand(edit rng, :noise, n)
  var out = List.filled(n, junk), scratch = scratch_for(a, b, out)
  expect window(edit out, a, b, start, edit scratch).multiplications <= most
}

test "short operands and narrow windows keep their small quotes" {
  expect scratch_size(100, 100, 100) == 906
  expect scratch_size(1_000_000, 1000, 4) == scratch_size(100_000, 1000, 4)
}

test "a wide window of all ones is exact, and leaves the space past its quote alone" {
  (a, b) = (List.filled(784, ones), List.filled(240, ones))
  quote = scratch_size(784, 240, 878)
  var out = List.filled(878, junk), scratch = List.filled(quote + 5000, junk)
  _ = window(edit out, a, b, 80, edit scratch)
  expect out
    == List.filled(160, u64(0)) + List.filled(544, ones) + [ones - 1] + List.filled(173, ones)
  expect scratch[quote..].all(word => word == junk)
}
