// Searches for a long window whose planned cost breaks the limit. Planning multiplies nothing, so
// this covers far more shapes and longer operands than costs.stet can, and the tests in core/ check
// that a call costs what was planned. test/costs.sh runs it.

import random { Rng }
import /core/multiply/products
import /core/multiply/routes { Call }

const most_full_products = 1.1

// `count` words of an m by n product, from `start` on.
data Shape { m: Size, n: Size, start: Size, count: Size }

data TooCostly { call: Call, shape: Shape, share: F64 }
data FullTooCostly { m: Size, n: Size, share: F64 }

fn main() {
  var rng = random.new(1)

  // Each doubling of the shorter operand has its own draws, and fewer where planning takes longer.
  for doublings in 0..14 {
    least = 120 << doublings
    for _ in 0..(1_000_000 >> (3 * max(doublings - 6, 0) / 2)) {
      check(any_shape(edit rng, rng.between(least, 2 * least)))
    }
  }

  Console.print("all planned costs are as they should be")
}

fn check(shape: Shape) {
  Shape { m, n, start, count } = shape
  full_cost = products.plan(m, n, routes.scratch_size(m, n, m + n)).cost
  for call in [Call.low, :exact] {
    from = if call is :low { 0 } else { start }
    share = routes.plan(call, m, n, from, count).cost / full_cost
    if share > most_full_products { fail TooCostly { call, shape, share } }
  }

  share = full_cost / routes.plan(:exact, m, n, 0, m + n).cost
  if share > most_full_products { fail FullTooCostly { m, n, share } }
}

// The hardest products to match are the cheapest for their size, which just fill their squares or
// their transforms. So the longer operand is often that long, or a little longer.
fn any_shape(edit rng: Rng, n: Size) -> Shape {
  side = 1 << min(n.bit_width() + rng.between(-1, 2), 13)
  filling = rng.between(1, 4) * if rng.below(2) == 0 { n } else { 2 * side - n }
  m = max(n, [filling, filling + rng.below(40), rng.between(n, 4 * n)][rng.below(3)])
  start = [0, 1, 2, n, rng.below(m + n)][min(rng.below(12), 4)]
  end = [n, m, m + n, rng.below(m + n), start + rng.below(n)][rng.below(5)]
  Shape { m, n, start, count: max(end - start, 120) }
}
