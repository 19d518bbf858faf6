// Times division beside the standard library's. With `--all`, it goes through several hundred
// shapes, and prints the slowest of the six calls as a share of the standard library's time.
// It ends with the shape that's nearest to README.md's limit, or furthest past it.

import big { Nat }
import mulwindow
import random
import extra/timing

const shapes = [
  (8, 4),
  (32, 16),
  (200, 100),
  (2000, 1000),
  (20_000, 10_000),
  (10_000, 1),
  (10_000, 50),
  (10_009, 10_000),
]

const sizes = [1, 2, 3, 4, 5, 6, 8, 11, 12, 16, 23, 24, 31, 32, 50, 120, 300, 1000, 5000, 30_000]

fn main() {
  if Env.args().is_empty() {
    for (m, n) in shapes {
      Console.print("{m} by {n}\n{time_shape(m, n, 200ms).text()}")
    }

    return
  }

  Console.print("n \\ k {sizes.map(k => "{k}".pad_start(5)).join(" ")}")
  var margins = List<(F64, Text)>()
  for n in sizes {
    shares = sizes.map(k => {
      times = time_shape(n + k - 1, n, 5ms).cases.map(timed => timed.best())
      slowest = times[1..].max() else panic("there are six calls")
      margins.push((1.2 * times[0] + 5.0 - slowest, "{n + k - 1} by {n}"))
      (slowest / times[0]).to_fixed(2).pad_start(5)
    })

    Console.print("{"{n}".pad_start(5)} {shares.join(" ")}")
  }

  (margin, shape) = margins.min_by(entry => entry.0) else panic("there are shapes")
  Console.print("{shape} has the least to spare: {margin.to_fixed(1)} ns")
}

fn time_shape(m: Size, n: Size, time_per_case: Duration) -> timing.Report {
  var rng = random.new(m + n)
  divisor = Nat.from_limbs(List.filled_by(n, _ => rng.next()))
  d = divisor.limbs
  dividends =
    timing.inputs(List.filled_by(4, _ => Nat.from_limbs(List.filled_by(m, _ => rng.next()))))

  var q = List.filled(mulwindow.quotient_size(m, n), u64(0)), r = List.filled(n, u64(0))
  var scratch = List.filled(mulwindow.division_scratch_size(n), u64(0))
  var prepared = List.filled(mulwindow.prepared_size(n), u64(0))
  _ = mulwindow.prepare(edit prepared, d, edit scratch)
  timing.run(timing.Options { time_per_case, rounds: 10 }, (edit bench) => {
    bench.time("big.Nat.div_rem", dividends, a => a.div_rem(divisor))
    bench.time("divide", dividends, a => mulwindow.divide(edit q, edit r, a.limbs, d, edit scratch))
    bench.time("quotient", dividends, a => mulwindow.quotient(edit q, a.limbs, d, edit scratch))
    bench.time("remainder", dividends, a => mulwindow.remainder(edit r, a.limbs, d, edit scratch))
    bench.time("divide_prepared", dividends, a => {
      mulwindow.divide_prepared(edit q, edit r, a.limbs, prepared, edit scratch)
    })

    bench.time("quotient_prepared", dividends, a => {
      mulwindow.quotient_prepared(edit q, a.limbs, prepared, edit scratch)
    })

    bench.time("remainder_prepared", dividends, a => {
      mulwindow.remainder_prepared(edit r, a.limbs, prepared, edit scratch)
    })
  })
}
