// Checks what windows of random words cost, on more shapes and longer operands than the tests have
// time for. test/costs.sh runs it.

import random { Rng }
import /test/operands { noise }
import ./measure { Call, Shape, WrongCost }

const longest = 1 << 15

fn main() {
  var rng = random.new(1)
  pool = noise(edit rng, 5 * longest)
  for _ in 0..10_000 {
    shape = any_shape(edit rng)
    swapped = Shape { ..shape, a_size: shape.b_size, b_size: shape.a_size }
    full = measure.full_cost(pool[..shape.a_size], pool.last_items(shape.b_size))
    for call in Call.all {
      (cost, baseline) = (cost_of(call, shape, pool), cost_of(call, swapped, pool))
      if cost != baseline {
        fail WrongCost { problem: "the order matters to {call} of {shape}", cost, baseline }
      }

      measure.check_part(call.name, shape, cost, full)
    }

    for call in [Call.low, :window] {
      measure.check_full(call.name, shape.whole(), cost_of(call, shape.whole(), pool), full)
    }
  }

  Console.print("all costs are as they should be")
}

fn cost_of(call: Call, shape: Shape, pool: [u64]) -> F64 {
  (a, b) = (pool[..shape.a_size], pool.last_items(shape.b_size))
  F64(measure.work_of(call, a, b, shape.start, shape.count).multiplications)
}

// The longer operand is up to 4 times as long, or now and then 40. Windows often end where a
// caller's would: at either end of the product, or at an operand's size, give or take a few words.
fn any_shape(edit rng: Rng) -> Shape {
  b_size = measure.any_size(edit rng, longest)
  most = min(b_size * if rng.below(6) == 0 { 40 } else { 4 }, 4 * longest)
  a_size = [b_size, 2 * b_size, rng.between(b_size, most)][min(rng.below(6), 2)]
  ends = List.filled_by(2, _ => {
    end = [0, b_size, a_size, a_size + b_size, rng.below(a_size + b_size)][min(rng.below(10), 4)]
    if rng.below(4) == 0 { (end + rng.between(-3, 3)).clamp(0, a_size + b_size) } else { end }
  })

  Shape { a_size, b_size, start: min(ends[0], ends[1]), count: (ends[0] - ends[1]).abs() }
}
