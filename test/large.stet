// Checks the built package's products and reciprocals against the standard library, on operands
// that are too long for the tests and on more shapes than they have time for.

import big { Nat }
import mulwindow
import random { Rng }
import ./operands { noise, ones, runs, wrong }

fn main() {
  var rng = random.new(1)
  for (a_size, b_size) in [(30_000, 30_000), (40_001, 9_999), (300_000, 3), (50, 100_000)] {
    check(edit rng, noise(edit rng, a_size), noise(edit rng, b_size))
    check(edit rng, List.filled(a_size, ones), List.filled(b_size, ones))
  }

  for _ in 0..1500 {
    a = runs(edit rng, 1 + rng.below(900))
    check(edit rng, a, runs(edit rng, 1 + rng.below(900)))
  }

  // Most of these are cut into tiles or slabs, or have their windows taken from the whole product.
  for _ in 0..60 {
    b = noise(edit rng, rng.between(120, rng.between(120, 9000)))
    check(edit rng, noise(edit rng, rng.between(b.size, 6 * b.size)), b)
    check(edit rng, runs(edit rng, rng.between(b.size, 6 * b.size)), runs(edit rng, b.size))
  }

  // Halves and middle thirds on each side of every transform's size, where the methods change.
  for side in [128, 256, 512, 1024, 2048, 4096, 8192] {
    for n in [side * 7 / 8, side - 1, side, side + 1, side * 5 / 4] {
      check(edit rng, noise(edit rng, n), noise(edit rng, n))
      check(edit rng, largest_digits(edit rng, 2 * n), largest_digits(edit rng, n))
    }
  }

  Console.print("all answers agree")
}

fn check(edit rng: Rng, a: [u64], b: [u64]) {
  size = a.size + b.size
  product = Nat.from_limbs(a).mul(Nat.from_limbs(b)).low_limbs(size)
  var all = List.filled(size, ones)
  var space = List.filled(mulwindow.scratch_size(a.size, b.size, size), ones)
  _ = mulwindow.full(edit all, a, b, edit space)
  if all != product { fail wrong("full", a, b) }

  space.truncate(mulwindow.scratch_size(a.size, b.size, b.size))
  all[..b.size].fill(ones)
  _ = mulwindow.low(edit all[..b.size], a, b, edit space)
  if all != product { fail wrong("low", a, b) }

  any_start = rng.below(size)
  for (start, end) in [
    (0, size),
    (0, a.size),
    (b.size, size),
    (size / 3, 2 * size / 3),
    (any_start, rng.between(any_start, size)),
  ] {
    var out = List.filled(end - start, ones)
    var scratch = List.filled(mulwindow.scratch_size(a.size, b.size, out.size), ones)
    _ = mulwindow.window(edit out, a, b, start, edit scratch)
    if out != product[start..end] { fail wrong("window {start}..{end}", a, b) }

    error = mulwindow.approximate_window(edit out, a, b, start, edit scratch).max_error
    raised = Nat.from_limbs(out).add(Nat.from_u64(u64(error)))
    if out != product[start..end] and raised != Nat.from_limbs(product[start..end]) {
      fail wrong("approximate window {start}..{end}", a, b)
    }
  }

  if b[b.size - 1] == 0 { return }
  var out = List.filled(a.size, ones)
  var scratch = List.filled(mulwindow.reciprocal_scratch_size(out.size), ones)
  _ = mulwindow.reciprocal(edit out, b, edit scratch)
  divisor = Nat.from_limbs(b)
  dividend = Nat.from_limbs(List.filled(size - 1, ones))
  remainder =
    dividend.checked_sub(Nat.from_limbs(out).mul(divisor)) else fail wrong("reciprocal", a, b)
  if remainder.compare(divisor) >= 0 { fail wrong("reciprocal", a, b) }
}

// A transform rounds the most when its signed digits are all as large as they can be.
fn largest_digits(edit rng: Rng, size: Size) -> List<u64> {
  choices = [u64(0x8000_8000_8000_8000), 0x7fff_7fff_7fff_7fff, 0x7fff_8000_7fff_8000]
  List.filled(size, choices[rng.below(3)])
}
