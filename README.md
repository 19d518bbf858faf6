# mulwindow

A Stet package that computes just the low, high or middle words of a long product. It skips the partial products that can't matter, by Mulders' splitting and middle products. It bounds the carries that it left out, and computes more columns only when one of them could change the answer.

Add it with `stet add PATH_TO_THIS_FOLDER local/mulwindow`. A number is a slice of `u64` words, lowest first. You provide the output, whose size says how many words you want, and the scratch space.

```stet
import local/mulwindow

fn main() {
  a = [u64.max_value(); 4]
  var top = [u64(0); 2]
  var scratch = List.filled(mulwindow.scratch_size(a.size, a.size, top.size), u64(0))
  work = mulwindow.high(edit top, a, a, edit scratch)
  Console.print("{top[1].hex(16)} {top[0].hex(16)}")  // ffffffffffffffff ffffffffffffffff
  Console.print("{work.multiplications} multiplications")
}
```

| Call | Sets `out` to |
|-|-|
| `low(out, a, b, scratch)` | The lowest words of a × b |
| `high(out, a, b, scratch)` | The highest of its `a.size + b.size` words, even if those are zeros |
| `window(out, a, b, start, scratch)` | Its words from `start` on, with zeros past its end |
| `full(out, a, b, scratch)` | All of it |
| `reciprocal(out, divisor, scratch)` | ⌊(Bⁿ − 1) / divisor⌋, where B is 2⁶⁴ and n is `divisor.size + out.size - 1` |
| `approximate_high`, `approximate_window`, `approximate_reciprocal` | The same as the exact call, or less by at most the `max_error` that it returns. That's 1 if a carry was too close to call, and otherwise 0 |
| `reciprocal_by_full_products` | The same as `reciprocal`, without the savings, for comparison |

Products need `scratch_size(a.size, b.size, out.size)` words of scratch, which for half of an n by n product is at most 9n + 10. Reciprocals need `reciprocal_scratch_size(out.size)`, which is 9n + 32. Too little scratch, too large an `out` for `high`, a wrong size for `full`, or a divisor whose top word is zero is a caller's mistake, and panics.

Running time depends on the operands' values, so don't use this package on secrets.

## How it multiplies
| Words | Method | In core/ |
|-|-|-|
| Up to about 16 | The schoolbook method, unrolled for halves, middle thirds and Newton's steps | unrolled, schoolbook |
| Up to about 240 | The same in vectors of floats, on 48-bit digits | digits |
| Up to 8,192 | A fast Fourier transform that wraps around, so that a middle third costs no more than a half | wrapped, fourier |
| Between two transforms' sizes, and beyond the last | Mulders' splitting, and Karatsuba's full and middle products, on top of those | band, karatsuba, middle |

The methods in floats are exact, by bounds that hold for all operands. They need a processor with a fused multiply-add, as arm64 has, and x86-64 since AVX2. Elsewhere, including Wasm and JavaScript, that's emulated, so expect operands of 12 words or more to be many times slower. Transforms are about a fifth faster if the scratch space starts on a 64-byte boundary.

## What it saves
Each call reports its word multiplications. Digits count the words' terms that they stand for, and a transform counts one for every two multiplications of floats. `stet run demo/main.stet` prints them as a share of those with this package's full products:

| Words | Low half | High half | Middle third of 2n × n | Reciprocal |
|-:|-:|-:|-:|-:|
| 8 | 56% | 67% | 62% | 64% |
| 32 | 52% | 55% | 53% | 54% |
| 128 | 55% | 56% | 50% | 51% |
| 2048 | 100% | 100% | 50% | 56% |

To time them, run `stet build bench/main.stet -o tmp/bench && tmp/bench`. bench/load.stet times a mix of calls, as a library makes them to divide and reduce. On one x86-64 machine with AVX-512, calls took about this long, and without AVX-512 those in vectors took up to about twice as long:

| Words | `big.Nat.mul` | `full` | Low half | Middle third | Reciprocal |
|-:|-:|-:|-:|-:|-:|
| 4 | 26 ns | 19 ns | 8 ns | 13 ns | 24 ns |
| 16 | 125 ns | 98 ns | 56 ns | 82 ns | 97 ns |
| 100 | 2.9 µs | 1.3 µs | 0.65 µs | 1.1 µs | 1.2 µs |
| 1,000 | 114 µs | 15 µs | 14 µs | 14 µs | 25 µs |
| 10,000 | 950 µs | 420 µs | 190 µs | 420 µs | 420 µs |

There are three cases where a window doesn't pay:
- A low or high half that nearly fills a transform costs what the full product does. That's at sizes such as 500, 1,000 and 2,048.
- At a few words, a window that isn't a half or a middle third can be slower than the full product.
- If a run of carries spans the whole product, as with all-ones operands, an exact window costs two to four full products. On random words, widening almost never happens.

## What's proved
- No operation allocates, and every call ends.
- The quoted scratch space is always enough, and nothing beyond it is changed. A quote for larger sizes covers smaller ones.
- A call whose arguments are allowed can't panic, unless it runs out of stack or overflows one of its work counters. Recursion is only logarithmically deep, though that isn't proved.

## What's only tested
That exact results are exact, that approximations keep to their stated error, that neither depends on what the buffers held, and the savings. The results are stated as `tested claim`s in mulwindow.stet, and compared with a plain model and with `big.Nat`. The tests cover every window position for operand sizes up to 7 words, shapes around each change of method, runs of carries built to end at chosen words, quotients that are barely whole, the largest digits in the longest transforms, and operands of up to 300,000 words. The bounds on floats' rounding are argued in comments, and tested in that way. test/vectors.sh checks the built code, with and without AVX-512.

core/ has one module for each method, with the reasoning for its error bounds.
