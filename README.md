# mulwindow

A Stet package that computes just the low, high or middle words of a long product. It skips the partial products that can't matter, by Mulders' splitting and Karatsuba middle products. It bounds the carries that it left out, and computes more columns only when one of them could change the answer.

Add it with `stet add PATH_TO_THIS_FOLDER local/mulwindow`. A number is a slice of `u64` words, lowest first. You provide the output, whose size says how many words you want, and the scratch space.

```stet
import local/mulwindow

fn main() {
  a = [u64.max_value(); 4]
  var top = [u64(0); 2]
  var scratch = List.filled(mulwindow.scratch_size(a.size, a.size, top.size), u64(0))
  work = mulwindow.high(edit top, a, a, edit scratch)
  Console.print("{top[1].hex(16)} {top[0].hex(16)}")  // ffffffffffffffff ffffffffffffffff
  Console.print("{work.multiplications} multiplications")
}
```

| Call | Sets `out` to |
|-|-|
| `low(out, a, b, scratch)` | The lowest words of a × b |
| `high(out, a, b, scratch)` | The highest of its `a.size + b.size` words, even if those are zeros |
| `window(out, a, b, start, scratch)` | Its words from `start` on, with zeros past its end |
| `full(out, a, b, scratch)` | All of it |
| `reciprocal(out, divisor, scratch)` | ⌊(Bⁿ − 1) / divisor⌋, where B is 2⁶⁴ and n is `divisor.size + out.size - 1` |
| `approximate_high`, `approximate_window`, `approximate_reciprocal` | The same as the exact call, or less by at most the `max_error` that it returns. That's 1 if a carry was too close to call, and otherwise 0 |
| `reciprocal_by_full_products` | The same as `reciprocal`, without the savings, for comparison |

Each call reports its word multiplications. Products need `scratch_size(a.size, b.size, out.size)` words of scratch, which for half of an n by n product is at most 9n + 10. Reciprocals need `reciprocal_scratch_size(out.size)`, which is 9n + 32. Too little scratch, too large an `out` for `high`, a wrong size for `full`, or a divisor whose top word is zero is a caller's mistake, and panics.

Running time depends on the operands' values, so don't use this package on secrets.

## What it saves
`stet run demo/main.stet` prints multiplications as a share of those with this package's full Karatsuba products:

| Words | Low half | High half | Middle third of 2n × n | Reciprocal |
|-:|-:|-:|-:|-:|
| 8 | 56% | 67% | 62% | 84% |
| 32 | 69% | 73% | 54% | 63% |
| 128 | 88% | 89% | 54% | 61% |
| 2048 | 90% | 90% | 50% | 63% |

To time them, run `stet build bench/main.stet -o tmp/bench && tmp/bench`. On one x86-64 machine, from 100 to 10,000 words, each of those took about 75% to 85% of the time that it did with full products. There are three cases where a window doesn't pay:
- At a few words, a full product is quicker, despite its extra multiplications. That still holds for the steps of a 16-word reciprocal.
- If a run of carries spans the whole product, as with all-ones operands, an exact window costs up to about two full products. On random words, widening almost never happens.
- Nothing here is better than Karatsuba. `full` keeps pace with the standard library's `big.Nat.mul` at 1,000 words, but at 10,000 that is about three times as fast.

## What's proved
- No operation allocates, and every call ends.
- The quoted scratch space is always enough, and nothing beyond it is changed. A quote for larger sizes covers smaller ones.
- A call whose arguments are allowed can't panic, unless it runs out of stack or overflows one of its work counters. Recursion is only logarithmically deep, though that isn't proved.

## What's only tested
That exact results are exact, that approximations keep to their stated error, that neither depends on what the buffers held, and the savings. The results are stated as `tested claim`s in mulwindow.stet, and compared with a plain model and with `big.Nat`. The tests cover every window position for operand sizes up to 7 words, shapes around each change of method, runs of carries built to end at chosen words, quotients that are barely whole, and operands of up to 300,000 words.

core/ has one module for each method, with the reasoning for its error bounds.
