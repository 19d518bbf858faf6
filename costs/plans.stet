// Searches for a long window whose planned cost breaks the limit. Planning multiplies nothing, so
// this covers far more shapes and longer operands than windows.stet can, and the tests in core/
// check that a call costs what was planned. test/costs.sh runs it.

import random { Rng }
import /core/multiply/products
import /core/multiply/routes { Call }
import ./measure { Shape }

fn main() {
  var rng = random.new(1)

  // Each doubling of the shorter operand has its own draws, and fewer where planning takes longer.
  for doublings in 0..14 {
    least = 120 << doublings
    for _ in 0..(1_000_000 >> (3 * max(doublings - 6, 0) / 2)) {
      check(any_shape(edit rng, rng.between(least, 2 * least)))
    }
  }

  Console.print("all planned costs are as they should be")
}

fn check(shape: Shape) {
  (m, n) = (shape.a_size, shape.b_size)
  full = products.plan(m, n, routes.scratch_size(m, n, m + n)).cost
  for call in [Call.low, :exact] {
    from = if call is :low { 0 } else { shape.start }
    measure.check_part(call.name, shape, routes.plan(call, m, n, from, shape.count).cost, full)
  }

  measure.check_full("exact", shape.whole(), routes.plan(:exact, m, n, 0, m + n).cost, full)
}

// The hardest products to match are the cheapest for their size, which just fill their squares or
// their transforms. So the longer operand is often that long, or a little longer.
fn any_shape(edit rng: Rng, n: Size) -> Shape {
  side = 1 << min(n.bit_width() + rng.between(-1, 2), 13)
  filling = rng.between(1, 4) * if rng.below(2) == 0 { n } else { 2 * side - n }
  m = max(n, [filling, filling + rng.below(40), rng.between(n, 4 * n)][rng.below(3)])
  start = [0, 1, 2, n, rng.below(m + n)][min(rng.below(12), 4)]
  end = [n, m, m + n, rng.below(m + n), start + rng.below(n)][rng.below(5)]
  Shape { a_size: m, b_size: n, start, count: max(end - start, 120) }
}
