// Checks the built package against the standard library, on operands that are too long for the
// tests and on more shapes than they have time for.

import big { Nat }
import mulwindow
import random { Rng }

const ones = u64.max_value()

data WrongAnswer { operation: Text, a_size: Int, b_size: Int }

fn main() {
  var rng = random.new(1)
  for (a_size, b_size) in [(30_000, 30_000), (40_001, 9_999), (300_000, 3), (50, 100_000)] {
    check(edit rng, noise(edit rng, a_size), noise(edit rng, b_size))
    check(edit rng, List.filled(a_size, ones), List.filled(b_size, ones))
  }

  for _ in 0..1500 {
    a = runs(edit rng, 1 + rng.below(900))
    check(edit rng, a, runs(edit rng, 1 + rng.below(900)))
  }

  // Most of these are cut into tiles or slabs, or have their windows taken from the whole product.
  for _ in 0..60 {
    b = noise(edit rng, rng.between(120, rng.between(120, 9000)))
    check(edit rng, noise(edit rng, rng.between(b.size, 6 * b.size)), b)
    check(edit rng, runs(edit rng, rng.between(b.size, 6 * b.size)), runs(edit rng, b.size))
  }

  // Halves and middle thirds on each side of every transform's size, where the methods change.
  for side in [128, 256, 512, 1024, 2048, 4096, 8192] {
    for n in [side * 7 / 8, side - 1, side, side + 1, side * 5 / 4] {
      check(edit rng, noise(edit rng, n), noise(edit rng, n))
      check(edit rng, largest_digits(edit rng, 2 * n), largest_digits(edit rng, n))
    }
  }

  check_divisions(edit rng)
  Console.print("all answers agree")
}

fn check_divisions(edit rng: Rng) {
  for (m, n) in [(1_000_000, 50), (300_000, 1), (300_000, 3), (60_000, 30_000), (40_100, 40_000)] {
    check_division(noise(edit rng, m), noise(edit rng, n))
  }

  for _ in 0..1500 {
    n = 1 + rng.below(1 << rng.below(11))
    top = max(rng.next() >> rng.below(64), 1)
    divisor =
      (if rng.below(2) == 0 { noise(edit rng, n - 1) } else { runs(edit rng, n - 1) }) + [top]
    size = 1 + rng.below(1 << rng.below(11))
    check_division(runs(edit rng, n + size - 1), divisor)

    multiple = Nat.from_limbs(noise(edit rng, size)).mul(Nat.from_limbs(divisor))
    check_division(multiple.limbs, divisor)
    check_division((multiple.checked_sub(Nat.from_u64(1)) else multiple).limbs, divisor)
  }
}

// Checks all three answers, prepared and not, and the words past the quoted scratch space.
fn check_division(a: [u64], b: [u64]) {
  exact = Nat.from_limbs(a).div_rem(Nat.from_limbs(b)) else panic("the divisor isn't zero")
  quotient = exact.quotient.low_limbs(mulwindow.quotient_size(a.size, b.size))
  remainder = exact.remainder.low_limbs(b.size)
  quote = mulwindow.division_scratch_size(b.size)
  var scratch = List.filled(quote + 100, ones)
  var prepared = List.filled(mulwindow.prepared_size(b.size), ones)
  _ = mulwindow.prepare(edit prepared, b, edit scratch)
  for call in 0..4 {
    var q = List.filled(quotient.size, ones), r = List.filled(b.size, ones)
    match call {
      0 => _ = mulwindow.divide(edit q, edit r, a, b, edit scratch)
      1 => _ = mulwindow.divide_prepared(edit q, edit r, a, prepared, edit scratch)
      2 => {
        _ = mulwindow.quotient(edit q, a, b, edit scratch)
        _ = mulwindow.remainder(edit r, a, b, edit scratch)
      }
      else => {
        _ = mulwindow.quotient_prepared(edit q, a, prepared, edit scratch)
        _ = mulwindow.remainder_prepared(edit r, a, prepared, edit scratch)
      }
    }

    if q != quotient or r != remainder { fail wrong("division {call}", a, b) }
  }

  if scratch[quote..].any(word => word != ones) { fail wrong("division's scratch space", a, b) }
}

fn check(edit rng: Rng, a: [u64], b: [u64]) {
  size = a.size + b.size
  product = Nat.from_limbs(a).mul(Nat.from_limbs(b)).low_limbs(size)
  var all = List.filled(size, ones)
  var space = List.filled(mulwindow.scratch_size(a.size, b.size, size), ones)
  _ = mulwindow.full(edit all, a, b, edit space)
  if all != product { fail wrong("full", a, b) }

  space.truncate(mulwindow.scratch_size(a.size, b.size, b.size))
  all[..b.size].fill(ones)
  _ = mulwindow.low(edit all[..b.size], a, b, edit space)
  if all != product { fail wrong("low", a, b) }

  any_start = rng.below(size)
  for (start, end) in [
    (0, size),
    (0, a.size),
    (b.size, size),
    (size / 3, 2 * size / 3),
    (any_start, rng.between(any_start, size)),
  ] {
    var out = List.filled(end - start, ones)
    var scratch = List.filled(mulwindow.scratch_size(a.size, b.size, out.size), ones)
    _ = mulwindow.window(edit out, a, b, start, edit scratch)
    if out != product[start..end] { fail wrong("window {start}..{end}", a, b) }

    error = mulwindow.approximate_window(edit out, a, b, start, edit scratch).max_error
    raised = Nat.from_limbs(out).add(Nat.from_u64(u64(error)))
    if out != product[start..end] and raised != Nat.from_limbs(product[start..end]) {
      fail wrong("approximate window {start}..{end}", a, b)
    }
  }

  if b[b.size - 1] == 0 { return }
  var out = List.filled(a.size, ones)
  var scratch = List.filled(mulwindow.reciprocal_scratch_size(out.size), ones)
  _ = mulwindow.reciprocal(edit out, b, edit scratch)
  divisor = Nat.from_limbs(b)
  dividend = Nat.from_limbs(List.filled(size - 1, ones))
  remainder =
    dividend.checked_sub(Nat.from_limbs(out).mul(divisor)) else fail wrong("reciprocal", a, b)
  if remainder.compare(divisor) >= 0 { fail wrong("reciprocal", a, b) }
}

fn wrong(operation: Str, a: [u64], b: [u64]) -> WrongAnswer {
  WrongAnswer { operation, a_size: a.size, b_size: b.size }
}

fn noise(edit rng: Rng, size: Size) -> List<u64> { List.filled_by(size, _ => rng.next()) }

// A transform rounds the most when its signed digits are all as large as they can be.
fn largest_digits(edit rng: Rng, size: Size) -> List<u64> {
  choices = [u64(0x8000_8000_8000_8000), 0x7fff_7fff_7fff_7fff, 0x7fff_8000_7fff_8000]
  List.filled(size, choices[rng.below(3)])
}

// Long runs of zeros and of ones, with some noise between them, make for long runs of carries.
fn runs(edit rng: Rng, size: Size) -> List<u64> {
  var words = List<u64>()
  while words.size < size {
    words.grow_by(rng.below(size), if rng.below(2) == 0 { 0 } else { ones })
    words.append(noise(edit rng, rng.below(3)))
  }

  words.truncate(size)
  words
}
