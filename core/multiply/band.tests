import big { Nat }
import random
import /tests/model { Length, Pattern, junk, operand }

// Checks the bound that `estimate` documents, giving it just the scratch space that it asks for.
fn check(a: [u64], b: [u64], product: [u64], first: Size, width: Size) {
  short = min(a.size, b.size)
  var out = List.filled(width, junk), tally = Tally {}
  var scratch = List.filled(scratch_size(short, width), junk)
  estimate(edit out, a, b, first, edit scratch, edit tally)
  missing = model.shortfall(out, model.words_of(product, first, width))
  expect missing.is_zero() or (first > 0 and missing.compare(Nat.from_limbs([0, u64(short)])) < 0)
}

test "any band is within its bound" (
  a_size: Length,
  b_size: Length,
  a_pattern: Pattern,
  b_pattern: Pattern,
  seed: u32,
) {
  var rng = random.new(seed)
  a = operand(edit rng, a_pattern, a_size)
  b = operand(edit rng, b_pattern, b_size)
  product = model.product(a, b)
  for _ in 0..4 {
    first = rng.below(product.size + 2)
    check(a, b, product, first, rng.below(product.size + 4 - first))
  }
}

test "bands with a large corner cut off are within their bound" {
  var rng = random.new(3)
  pattern = each(Pattern.noise, :all_ones, :runs)
  (m, n) = each((63, 63), (64, 64), (97, 65), (98, 65), (200, 70), (231, 230))
  a = operand(edit rng, pattern, m)
  b = operand(edit rng, pattern, n)
  product = model.product(a, b)
  for large in [n * 7 / 8 - 1, n * 7 / 8 + 1, n - 2, n - 1, n + 3] {
    for small in [0, 1, n / 5] {
      check(a, b, product, large, m + n - large - small)
      check(a, b, product, small, m + n - large - small)
    }
  }
}

test "bands that are long enough for transforms are within their bound" {
  var rng = random.new(23)
  pattern = each(Pattern.all)
  (m, n) = each(
    (256, 256),
    (257, 256),
    (300, 290),
    (470, 300),
    (512, 256),
    (530, 512),
    (700, 130),
    (600, 300),
  )
  a = operand(edit rng, pattern, m)
  b = operand(edit rng, pattern, n)
  product = Nat.from_limbs(a).mul(Nat.from_limbs(b)).low_limbs(m + n)
  for below in [0, 1, n / 2, n - 2, n - 1] {
    for above in [0, 1, n / 2, n - 1, n] { check(a, b, product, below, m + n - below - above) }
  }
}

test "bands that are too large for one transform are within their bound" {
  var rng = random.new(34)
  pattern = each(Pattern.all)

  // With this little scratch space, these are one slab of tiles or two, of side 256 or 512.
  (m, n) = each((1100, 120), (669, 293), (760, 353), (1213, 515))
  a = operand(edit rng, pattern, m)
  b = operand(edit rng, pattern, n)
  product = Nat.from_limbs(a).mul(Nat.from_limbs(b)).low_limbs(m + n)
  for (below, above) in [(0, 0), (1, n / 3), (n / 2, n / 2), (n - 1, 0), (n - 1, n)] {
    check(a, b, product, below, m + n - below - above)
  }
}
