// The calls that a big-number library makes as it divides and reduces. It prints a checksum of the
// exact answers for each size, and logs the times. With `--each`, it times each call by itself.

import mulwindow
import random { Rng }

// Each size, with the rounds that took half a second before the package was tuned.
const sizes = [
  (4, 1_130_000),
  (9, 650_000),
  (16, 385_000),
  (33, 155_000),
  (64, 54_500),
  (100, 27_400),
  (256, 5900),
  (1000, 665),
  (4000, 74),
  (10_000, 17),
]

type Call = low | high | approximate_high | middle | reciprocal | approximate_reciprocal

// Operands are cut from these at changing places.
const places = 1024

type Load { noise: List<u64>, runs: List<u64>, calls: Int = 0, checksum: u64 = 0 }

fn main() {
  times_each = Env.args().size > 0
  largest = sizes[sizes.size - 1].0
  quote = max(
    mulwindow.scratch_size(2 * largest, largest, largest),
    mulwindow.reciprocal_scratch_size(largest),
  )
  var scratch = List.filled(quote, u64(0)), out = List.filled(largest, u64(0))
  var rng = random.new(1), total = 0s
  for (n, rounds) in sizes {
    var load = Load {
      noise: List.filled_by(3 * n + places, _ => rng.next()),
      runs: runs(edit rng, 3 * n + places, n),
    }

    start = Clock.monotonic()
    if times_each {
      var line = "{n}:".pad_start(6)
      for call in Call.all {
        call_start = Clock.monotonic()
        for _ in 0..rounds { load.make(call, edit out[..n], edit scratch) }
        nanoseconds = (Clock.monotonic() - call_start).float_seconds() * 1.0e9 / F64(rounds)
        line.add("  {call.name} {nanoseconds.to_fixed(1).pad_start(9)}")
      }

      Console.print("{line} ns")
    } else {
      for _ in 0..rounds {
        for call in Call.all { load.make(call, edit out[..n], edit scratch) }
      }

      Log.line("{n} words: {(Clock.monotonic() - start).micros()} us")
    }

    total += Clock.monotonic() - start
    Console.print("{n} {load.checksum.hex(16)}")
  }

  Log.line("in all: {total.ms()} ms")
}

inline fn Load.make(edit self, call: Call, edit out: [u64], edit scratch: [u64]) {
  n = out.size
  @calls += 1

  // 101 is prime to the number of calls in a round, so each of them gets its share of the runs.
  pool = if @calls % 101 == 0 { @runs[..] } else { @noise[..] }
  var at = @calls * 37 % places
  while pool[at + n - 1] == 0 and call is :reciprocal | :approximate_reciprocal { at += 1 }
  b = pool[at..at + n]
  a = pool[at + n..]
  match call {
    :low => _ = mulwindow.low(edit out, a[..n], b, edit scratch)
    :high => _ = mulwindow.high(edit out, a[..n], b, edit scratch)
    :approximate_high => _ = mulwindow.approximate_high(edit out, a[..n], b, edit scratch)
    :middle => _ = mulwindow.window(edit out, a[..2 * n], b, n, edit scratch)
    :reciprocal => _ = mulwindow.reciprocal(edit out, b, edit scratch)
    :approximate_reciprocal => _ = mulwindow.approximate_reciprocal(edit out, b, edit scratch)
  }

  if call is not :approximate_high | :approximate_reciprocal {
    @checksum = @checksum.rotate_left(7) +% (out[0] ^ out[n / 2].rotate_left(1) ^ ~out[n - 1])
  }
}

// Runs of all-ones and zero words in turn, of up to `longest` each.
fn runs(edit rng: Rng, size: Size, longest: Size) -> List<u64> {
  var words = List<u64>(), word: u64 = 0
  while words.size < size {
    word = ~word
    words.grow_by(1 + rng.below(longest), word)
  }

  words
}
