// Times each operation on n-word operands, beside the standard library's full product.

import big { Nat }
import mulwindow
import random
import extra/timing

fn main() {
  for n in [4, 16, 100, 1000, 10_000] { Console.print("n = {n}\n{time_size(n).text()}") }
}

fn time_size(n: Size) -> timing.Report {
  var rng = random.new(n)
  a = List.filled_by(n, _ => rng.next())
  b = List.filled_by(n, _ => rng.next() | 1)
  ones = List.filled(n, u64.max_value())
  square = timing.inputs([(a, b)])
  oblong = timing.inputs([(a + b, b)])
  carrying = timing.inputs([(ones, ones)])
  naturals = timing.inputs([(Nat.from_limbs(a), Nat.from_limbs(b))])

  quote = max(mulwindow.scratch_size(2 * n, n, 3 * n), mulwindow.reciprocal_scratch_size(n))
  var scratch = List.filled(quote, u64(0)), out = List.filled(3 * n, u64(0))
  timing.run(timing.Options { time_per_case: 200ms }, (edit bench) => {
    bench.time("big.Nat.mul", naturals, ((x, y)) => x.mul(y))
    bench.time("full", square, ((x, y)) => mulwindow.full(edit out[..2 * n], x, y, edit scratch))
    bench.time("low half", square, ((x, y)) => mulwindow.low(edit out[..n], x, y, edit scratch))
    bench.time("high half", square, ((x, y)) => mulwindow.high(edit out[..n], x, y, edit scratch))
    bench.time("high half of all ones", carrying, ((x, y)) => {
      mulwindow.high(edit out[..n], x, y, edit scratch)
    })

    bench.time("full, 2n by n", oblong, ((x, y)) => mulwindow.full(edit out, x, y, edit scratch))
    bench.time("its middle third", oblong, ((x, y)) => {
      mulwindow.window(edit out[..n], x, y, n, edit scratch)
    })

    bench.time("reciprocal by full products", square, ((_, y)) => {
      mulwindow.reciprocal_by_full_products(edit out[..n], y, edit scratch)
    })

    bench.time(
      "reciprocal",
      square,
      ((_, y)) => mulwindow.reciprocal(edit out[..n], y, edit scratch),
    )
  })
}
