// Checks what windows of random words cost, on more shapes and longer operands than the tests have
// time for. test/costs.sh runs it.

import mulwindow
import random { Rng }

const longest = 1 << 15

// A window's quote may be too small for the transform that the full product uses. That shouldn't
// cost it more than this many full products.
const most_full_products = 3

// The words of an a_size by b_size product from `start` on.
data Shape { a_size: Size, b_size: Size, start: Size, count: Size }

data OrderMatters { shape: Shape, cost: i128, swapped_cost: i128 }
data TooCostly { shape: Shape, cost: i128, full_cost: i128 }

// Operands are cut from `noise`.
type Buffers { noise: List<u64>, out: List<u64>, scratch: List<u64> }

fn main() {
  var rng = random.new(1)
  var buffers = Buffers {
    noise: List.filled_by(5 * longest, _ => rng.next()),
    out: List.filled(5 * longest, u64(0)),
    scratch: List.filled(mulwindow.scratch_size(4 * longest, longest, 5 * longest), u64(0)),
  }

  for _ in 0..10_000 {
    shape = any_shape(edit rng)
    cost = buffers.window_cost(shape)
    swapped_cost =
      buffers.window_cost(Shape { ..shape, a_size: shape.b_size, b_size: shape.a_size })
    if swapped_cost != cost { fail OrderMatters { shape, cost, swapped_cost } }

    full_cost = buffers.full_cost(shape)
    if cost > most_full_products * full_cost { fail TooCostly { shape, cost, full_cost } }
  }

  Console.print("all costs are as they should be")
}

// Each doubling of the shorter operand is as likely. Windows often end where a caller's would: at
// either end of the product, or at an operand's size.
fn any_shape(edit rng: Rng) -> Shape {
  least = 1 << rng.below(longest.trailing_zeros())
  b_size = least + rng.below(least)
  a_size = [b_size, 2 * b_size, b_size + rng.below(3 * b_size)][min(rng.below(6), 2)]
  ends = List.filled_by(2, _ => {
    [0, b_size, a_size, a_size + b_size, rng.below(a_size + b_size)][min(rng.below(10), 4)]
  })

  Shape { a_size, b_size, start: min(ends[0], ends[1]), count: (ends[0] - ends[1]).abs() }
}

fn Buffers.window_cost(edit self, shape: Shape) -> i128 {
  (a, b) = (@noise[..shape.a_size], @noise.last_items(shape.b_size))
  work = if shape.start == 0 {
    mulwindow.low(edit @out[..shape.count], a, b, edit @scratch)
  } else {
    mulwindow.window(edit @out[..shape.count], a, b, shape.start, edit @scratch)
  }

  work.multiplications
}

fn Buffers.full_cost(edit self, shape: Shape) -> i128 {
  (a, b) = (@noise[..shape.a_size], @noise.last_items(shape.b_size))
  mulwindow.full(edit @out[..a.size + b.size], a, b, edit @scratch).multiplications
}
