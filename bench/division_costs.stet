// Checks what divisions of random words cost, on more shapes and longer operands than the tests
// have time for. test/division_costs.sh runs it.

import mulwindow { Work }
import random { Rng }

const longest = 1 << 16

// A quotient of `k` words, by a divisor of `n`.
data Shape { k: Size, n: Size }

data TooCostly { shape: Shape, cost: i128, full_cost: i128 }
data PaysForRemainder { shape: Shape, cost: i128, cost_of_both: i128 }

// Operands are cut from `noise`.
type Buffers {
  noise: List<u64>,
  out: List<u64>,
  remainder: List<u64>,
  prepared: List<u64>,
  scratch: List<u64>,
}

fn main() {
  var rng = random.new(1)
  quote = max(
    mulwindow.scratch_size(longest, longest, 2 * longest),
    mulwindow.division_scratch_size(longest),
  )
  var buffers = Buffers {
    noise: List.filled_by(3 * longest, _ => rng.next()),
    out: List.filled(2 * longest, u64(0)),
    remainder: List.filled(longest, u64(0)),
    prepared: List.filled(mulwindow.prepared_size(longest), u64(0)),
    scratch: List.filled(quote, u64(0)),
  }

  var worst = 0.0
  for n in 1..=40 {
    for k in 1..=100 { worst = max(worst, buffers.check(Shape { k, n })) }
  }

  for _ in 0..4000 {
    // A short top word gives the reciprocal another guard word.
    buffers.noise[3 * longest - 1] = max(rng.next() >> rng.below(64), 1)
    worst = max(worst, buffers.check(any_shape(edit rng)))
  }

  Console.print("no division took over 100 multiplications and {worst.to_fixed(2)} full products")
}

// Each doubling of either size is as likely. But half of the shapes have a product that just fills
// a transform, since a division is dearest beside those.
fn any_shape(edit rng: Rng) -> Shape {
  if rng.below(2) == 0 {
    return Shape { k: any_size(edit rng), n: any_size(edit rng) }
  }

  total = 1 << rng.between(9, 14)
  n = rng.between(total / 16, total * 5 / 8)
  Shape { k: total - n, n }
}

fn any_size(edit rng: Rng) -> Size {
  least = 1 << rng.below(longest.trailing_zeros())
  least + rng.below(least)
}

// Returns how many full products the dearest call took, beyond its allowance of 100.
fn Buffers.check(edit self, shape: Shape) -> F64 {
  Shape { k, n } = shape
  (a, d) = (@noise[..n + k - 1], @noise.last_items(n))
  full_cost = mulwindow.full(edit @out[..k + n], a[..k], d, edit @scratch).multiplications
  _ = mulwindow.prepare(edit @prepared, d, edit @scratch)
  edit q = @out[..k]
  edit r = @remainder[..n]
  plain = [
    mulwindow.divide(edit q, edit r, a, d, edit @scratch),
    mulwindow.quotient(edit q, a, d, edit @scratch),
    mulwindow.remainder(edit r, a, d, edit @scratch),
  ]
  prepared = [
    mulwindow.divide_prepared(edit q, edit r, a, @prepared, edit @scratch),
    mulwindow.quotient_prepared(edit q, a, @prepared, edit @scratch),
    mulwindow.remainder_prepared(edit r, a, @prepared, edit @scratch),
  ]
  max(check_answers(shape, plain, full_cost), check_answers(shape, prepared, full_cost))
}

// `works` are those of both answers, the quotient and the remainder.
fn check_answers(shape: Shape, works: [Work; 3], full_cost: i128) -> F64 {
  (both, alone) = (works[0].multiplications, works[1].multiplications)
  cost = max(max(both, alone), works[2].multiplications)
  if cost > 5 * full_cost + 100 { fail TooCostly { shape, cost, full_cost } }

  // Up to three words, the quotient needs all of the divisor. A top word of zero is free.
  if alone > both or (alone == both and shape.n > 3 and shape.k > 1) {
    fail PaysForRemainder { shape, cost: alone, cost_of_both: both }
  }

  F64(Int(cost - 100)) / F64(Int(full_cost))
}
