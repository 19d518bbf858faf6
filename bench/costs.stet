// Checks what windows of random words cost, on more shapes and longer operands than the tests have
// time for. test/costs.sh runs it.

import mulwindow
import random { Rng }

const longest = 1 << 15

// The most that any part of a product may cost, as a percentage of the whole. `full` may cost as
// much, against a window of every word.
const most_percent = 110

// A call takes `start` from the shape only if it has such a parameter.
type Call = low | high | window | approximate_high | approximate_window

// The words of an a_size by b_size product from `start` on.
data Shape { a_size: Size, b_size: Size, start: Size, count: Size }

data OrderMatters { call: Call, shape: Shape, cost: i128, swapped_cost: i128 }
data TooCostly { call: Call, shape: Shape, cost: i128, full_cost: i128 }
data FullTooCostly { call: Call, whole: Shape, cost: i128, full_cost: i128 }

// Operands are cut from `noise`.
type Buffers { noise: List<u64>, out: List<u64>, scratch: List<u64> }

fn main() {
  var rng = random.new(1)
  var buffers = Buffers {
    noise: List.filled_by(5 * longest, _ => rng.next()),
    out: List.filled(5 * longest, u64(0)),
    scratch: List.filled(mulwindow.scratch_size(4 * longest, longest, 5 * longest), u64(0)),
  }

  for _ in 0..10_000 {
    shape = any_shape(edit rng)
    swapped = Shape { ..shape, a_size: shape.b_size, b_size: shape.a_size }
    full_cost = buffers.full_cost(shape)
    for call in Call.all {
      (cost, swapped_cost) = (buffers.cost(call, shape), buffers.cost(call, swapped))
      if swapped_cost != cost { fail OrderMatters { call, shape, cost, swapped_cost } }
      if 100 * cost > most_percent * full_cost { fail TooCostly { call, shape, cost, full_cost } }
    }

    whole = Shape { ..shape, start: 0, count: shape.a_size + shape.b_size }
    for call in [Call.low, :window] {
      cost = buffers.cost(call, whole)
      if 100 * full_cost > most_percent * cost {
        fail FullTooCostly { call, whole, cost, full_cost }
      }
    }
  }

  Console.print("all costs are as they should be")
}

// Each doubling of the shorter operand is as likely, and the other is up to 4 times as long, or now
// and then 40. Windows often end where a caller's would: at
// either end of the product, or at an operand's size, give or take a few words.
fn any_shape(edit rng: Rng) -> Shape {
  least = 1 << rng.below(longest.trailing_zeros())
  b_size = least + rng.below(least)
  most = min(b_size * if rng.below(6) == 0 { 40 } else { 4 }, 4 * longest)
  a_size = [b_size, 2 * b_size, rng.between(b_size, most)][min(rng.below(6), 2)]
  ends = List.filled_by(2, _ => {
    end = [0, b_size, a_size, a_size + b_size, rng.below(a_size + b_size)][min(rng.below(10), 4)]
    if rng.below(4) == 0 { (end + rng.between(-3, 3)).clamp(0, a_size + b_size) } else { end }
  })

  Shape { a_size, b_size, start: min(ends[0], ends[1]), count: (ends[0] - ends[1]).abs() }
}

fn Buffers.cost(edit self, call: Call, shape: Shape) -> i128 {
  (a, b) = (@noise[..shape.a_size], @noise.last_items(shape.b_size))
  edit out = @out[..shape.count]
  work = match call {
    :low => mulwindow.low(edit out, a, b, edit @scratch)
    :high => mulwindow.high(edit out, a, b, edit @scratch)
    :window => mulwindow.window(edit out, a, b, shape.start, edit @scratch)
    :approximate_high => mulwindow.approximate_high(edit out, a, b, edit @scratch).work
    :approximate_window =>
      mulwindow.approximate_window(edit out, a, b, shape.start, edit @scratch).work
  }

  work.multiplications
}

fn Buffers.full_cost(edit self, shape: Shape) -> i128 {
  (a, b) = (@noise[..shape.a_size], @noise.last_items(shape.b_size))
  mulwindow.full(edit @out[..a.size + b.size], a, b, edit @scratch).multiplications
}
