// Checks what divisions of random words cost, on more shapes and longer operands than the tests
// have time for. test/division_costs.sh runs it.

import mulwindow { Work }
import random { Rng }
import /test/operands { noise }
import ./measure { WrongCost, any_size }

const longest = 1 << 16

fn main() {
  var rng = random.new(1)
  var pool = noise(edit rng, 3 * longest), worst = 0.0
  for n in 1..=40 {
    for k in 1..=100 { worst = max(worst, check(k, n, pool)) }
  }

  for _ in 0..4000 {
    // A short top word gives the reciprocal another guard word.
    pool[pool.size - 1] = max(rng.next() >> rng.below(64), 1)
    (k, n) = any_sizes(edit rng)
    worst = max(worst, check(k, n, pool))
  }

  Console.print("no division took over 100 multiplications and {worst.to_fixed(2)} full products")
}

// The sizes of a quotient and a divisor. Half of them have a product that just fills a transform,
// since a division is dearest beside those.
fn any_sizes(edit rng: Rng) -> (Size, Size) {
  if rng.below(2) == 0 {
    return (any_size(edit rng, longest), any_size(edit rng, longest))
  }

  total = 1 << rng.between(9, 14)
  n = rng.between(total / 16, total * 5 / 8)
  (total - n, n)
}

// Checks a quotient of `k` words, by a divisor of `n`. Returns how many full products the dearest
// call took, beyond its allowance of 100.
fn check(k: Size, n: Size, pool: [u64]) -> F64 {
  (a, d) = (pool[..n + k - 1], pool.last_items(n))
  full = measure.full_cost(a[..k], d)
  var q = List.filled(k, u64(0)), r = List.filled(n, u64(0))
  var scratch = List.filled(mulwindow.division_scratch_size(n), u64(0))
  var prepared = List.filled(mulwindow.prepared_size(n), u64(0))
  _ = mulwindow.prepare(edit prepared, d, edit scratch)
  by_plain = [
    mulwindow.divide(edit q, edit r, a, d, edit scratch),
    mulwindow.quotient(edit q, a, d, edit scratch),
    mulwindow.remainder(edit r, a, d, edit scratch),
  ]
  by_prepared = [
    mulwindow.divide_prepared(edit q, edit r, a, prepared, edit scratch),
    mulwindow.quotient_prepared(edit q, a, prepared, edit scratch),
    mulwindow.remainder_prepared(edit r, a, prepared, edit scratch),
  ]
  max(check_answers(k, n, by_plain, full), check_answers(k, n, by_prepared, full))
}

// `works` are those of both answers, the quotient and the remainder.
fn check_answers(k: Size, n: Size, works: [Work; 3], full: F64) -> F64 {
  (both, alone) = (F64(works[0].multiplications), F64(works[1].multiplications))
  cost = max(max(both, alone), F64(works[2].multiplications))
  if cost > 5.0 * full + 100.0 {
    fail WrongCost { problem: "a quotient of {k} words by {n} is too costly", cost, baseline: full }
  }

  // Up to three words, the quotient needs all of the divisor. A top word of zero is free.
  if alone > both or (alone == both and n > 3 and k > 1) {
    problem = "a quotient of {k} words by {n} pays for the remainder"
    fail WrongCost { problem, cost: alone, baseline: both }
  }

  (cost - 100.0) / full
}
