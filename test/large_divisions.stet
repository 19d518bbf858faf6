// Checks the built package's divisions against the standard library, on operands that are too long
// for the tests and on more shapes than they have time for.

import big { Nat }
import mulwindow { Work }
import random { Rng }
import ./operands { noise, ones, runs, wrong }

fn main() {
  var rng = random.new(2)
  for (m, n) in [(1_000_000, 50), (300_000, 1), (300_000, 3), (60_000, 30_000), (40_100, 40_000)] {
    check_division(edit rng, noise(edit rng, m), noise(edit rng, n))
  }

  for _ in 0..1500 {
    n = 1 + rng.below(1 << rng.below(11))
    top = max(rng.next() >> rng.below(64), 1)
    divisor =
      (if rng.below(2) == 0 { noise(edit rng, n - 1) } else { runs(edit rng, n - 1) }) + [top]
    size = 1 + rng.below(1 << rng.below(11))
    check_division(edit rng, runs(edit rng, n + size - 1), divisor)

    multiple = Nat.from_limbs(noise(edit rng, size)).mul(Nat.from_limbs(divisor))
    check_division(edit rng, multiple.limbs, divisor)
    check_division(edit rng, (multiple.checked_sub(Nat.from_u64(1)) else multiple).limbs, divisor)
  }

  Console.print("all answers agree")
}

// Divides the operands as they are, and then with zeros at the top, which have to cost nothing.
fn check_division(edit rng: Rng, a: [u64], b: [u64]) {
  exact = Nat.from_limbs(a).div_rem(Nat.from_limbs(b)) else panic("the divisor isn't zero")
  (q, r) = (exact.quotient, exact.remainder)
  size = mulwindow.quotient_size(a.size, b.size)
  works = check_outputs(a, b, q.low_limbs(size), r.low_limbs(b.size))
  if q.limbs.size < size and check_outputs(a, b, q.limbs, r.low_limbs(b.size)) != works {
    fail wrong("the cost with no word to spare", a, b)
  }

  // Either everything has one width, or the quotient has as few words as its answer allows.
  width = max(a.size, b.size) + 1 + rng.below(b.size + 64)
  (wide_a, wide_b) = (Nat.from_limbs(a).low_limbs(width), Nat.from_limbs(b).low_limbs(width))
  quotient = q.low_limbs(if rng.below(2) == 0 { width } else { max(q.limbs.size, 1) })
  if check_outputs(wide_a, wide_b, quotient, r.low_limbs(width)) != works {
    fail wrong("the cost at a width of {width}", a, b)
  }
}

// Checks all three answers, prepared and not, and the words past the quoted scratch space. Returns
// what each call cost.
fn check_outputs(a: [u64], b: [u64], quotient: [u64], remainder: [u64]) -> List<Work> {
  quote = mulwindow.division_scratch_size(b.size)
  var scratch = List.filled(quote + 100, ones)
  var prepared = List.filled(mulwindow.prepared_size(b.size), ones)
  var works: List<Work> = [mulwindow.prepare(edit prepared, b, edit scratch)]
  for call in 0..4 {
    var q = List.filled(quotient.size, ones), r = List.filled(remainder.size, ones)
    match call {
      0 => works.push(mulwindow.divide(edit q, edit r, a, b, edit scratch))
      1 => works.push(mulwindow.divide_prepared(edit q, edit r, a, prepared, edit scratch))
      2 => {
        works.push(mulwindow.quotient(edit q, a, b, edit scratch))
        works.push(mulwindow.remainder(edit r, a, b, edit scratch))
      }
      else => {
        works.push(mulwindow.quotient_prepared(edit q, a, prepared, edit scratch))
        works.push(mulwindow.remainder_prepared(edit r, a, prepared, edit scratch))
      }
    }

    if q != quotient or r != remainder { fail wrong("division {call}", a, b) }
  }

  if scratch[quote..].any(word => word != ones) { fail wrong("division's scratch space", a, b) }
  works
}
