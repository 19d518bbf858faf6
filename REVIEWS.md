# Reviews

## 2027-01-09, at 8b3a79a
**No bug was found.**

### What was tried
All of it ran from a separate program that added the package as README.md says.
- **Answers.** About 3 million rounds of every product, reciprocal and division, with operands of up to 262,144 words, against `big.Nat` or a known answer. They had runs of carries, sparse words, digits that tie in rounding, loud square waves, and dividends at and beside a multiple. Buffers had just their quotes, and held junk such as NaNs. Each division was done trimmed, at one width and at uneven widths, with the same answers and counts. Builds with and without AVX-512 agreed, and so did shorter runs in Wasm and JavaScript.
- **Sizes.** Forty products and divisions of up to 2 million words, with windows of each, were right. None took over 0.6 s.
- **Costs.** Searches for the dearest shapes reached 4.74P for a division (a quotient of 8,368 words, by 8,015), and 1.092 times `full` for a window (128 by 129). Both are within their limits. A short quotient's cost didn't change with the divisor's length.
- **Mistakes.** Zero divisors and short outputs panicked. Altered prepared divisors never made a call hang.
- **The proofs.** In a copy, `stet prove` reported both an endless loop and a bad index that were put into the methods in floats.

### For the owner to decide
B is 2⁶⁴, and words are listed lowest first.
1. **A quotient of `quotient_size` of the two widths panics on some values and not others** (NOTES.md's open question). With two words for it, (7, 5, 3, 0) by (1, 1, 0) gives (2, 3), and (7, 5, 3, 1) panics. The ticket allows that size. A caller who keeps the old sizing and starts to pad divisors could pass their tests, and panic later. A prepared divisor's buffer counts too: (7, 0, 1) by a prepared (1, 1), with a quotient of one word, is answered if the buffer has 200 words, and panics if it has 9. No answer was ever cut short.
2. **An altered prepared divisor gives a wrong answer with no warning,** as README.md says. Prepare (1, 1), set `prepared[4]` to 0, and divide (7, 5, 3). That gives the quotient 1 and the remainder (6, 4), instead of (2, 3) and 5. It would hurt a caller who reuses that buffer by mistake, or loads it from a damaged file.
3. **Some divisions miss NOTES.md's limit of a fifth slower than `big.Nat`.** In four runs of `bench/division.stet --all`, 5 words by 5 took 1.23 to 1.26 times as long, and 3 by 3 and 8 by 8 took 1.20 to 1.21. README.md gives about 1.1, and before the ticket on fixed widths they took at most 1.14. The gap to `big.Nat` is only 2 to 4 ns. At a width of 1,000, 20 words by 10 took five times as long as `big.Nat` on the trimmed numbers, which README.md warns of and NOTES.md doesn't allow for.
4. **A call in place allocates in the caller, with no warning.** If `x` is a List of 64 words, `remainder_prepared(edit x, x, prepared, edit scratch)` is right, but the compiler copies `x` first, which allocates 512 bytes. If `x` is a slice, it doesn't compile. Callers at a fixed width are likely to write this.
5. **Long answers rest on the methods in floats, which are only tested,** as README.md says. Nothing above made either go wrong.

## 2027-01-09, a second review, at 2bbf99e
**One bug was found.** It stops an importer's release. No valid call gave a wrong answer.

### The bug
**A program under `must only panic explicitly` can no longer be released if it calls `divide`, `quotient`, `remainder` or `prepare`.** `stet new DIR package` puts that line in every new library, so this reaches the callers that SPEC.md names.

Input: add the package as README.md says, make this src/main.stet, and run `stet release`.
```stet
must only panic explicitly

import local/mulwindow

fn main() {
  var out = [u64(0); 2], scratch = [u64(0); 80]
  _ = mulwindow.remainder(edit out, [7, 5, 3], [1, 1], edit scratch)
  Console.print("{out[0]} {out[1]}")
}
```
- **The right answer** is a release that prints `5 0`. That's what the same toolchain gives with the package at 7904c45, just before the ticket on fixed widths. That ticket says that every call that was allowed gives the same answer as before.
- **What it did:** the release failed, with ``error: unproved: Can't prove `0 < trimmed_size([1, 1]) <= 2`, which `mulwindow.remainder` requires``. The other three calls fail alike, and were released at 7904c45 too. So does a function that passes on its own `require p.size > 0, p[p.size - 1] != 0`, even with `stet prove --thorough`.
- **I found no way around it but to drop the `must` line.** It still fails right after `if not (0 < mulwindow.trimmed_size(p) <= out.size) { panic("zero") }`, and after `prove mulwindow.trimmed_size(p) == p.size`. The compiler's suggested `require` only moves the error to the next caller.
- `stet run` isn't affected. Nor are `full`, `reciprocal`, or the three prepared calls at their trimmed sizes, though those need `prepare` first.

### What else was tried
- **Other ways to use it.** Products, windows, reciprocals and divisions were right in an importer's tests, constants, tasks and release, and with `--dev`, `--debug` and `--min`. The package's own `stet release` passes, as does an importer's `stet prove deps`. Builds for arm64, macOS and Windows weren't tried, since their runtimes aren't installed here.
- **From C, against a separate schoolbook product.** About 130 million calls were right. They had every window of operands of 8 to 56 words, and every call on patterned operands of up to 17,000, in buffers that touched unreadable pages. So were shorter runs under valgrind, in each of the host's rounding modes, and with four threads on one prepared divisor. Calls on 600,000 words used 16 KB of stack.
- **Counts.** With any top word in the divisor, 62,000 divisions took at most 4.74P. Windows of lopsided products, with up to 4 million words, took at most 1.001 times `full`'s multiplications.
- **Times.** Patterned operands made a product up to twice as slow as random ones did, and a division up to four times. Of 5,700 drawn divisions, leaving out those under 200 ns, one missed the limit of a fifth slower than `big.Nat`: 57 words by 9, at 1.21.

### For the owner to decide
1. **Mixing up a divisor and a prepared one can give a wrong answer with no warning,** since both are slices of words. Hold (7, 5, 3) and (1, 1) in 16 words each. `remainder_prepared` with the plain divisor gives 0, and `remainder` with the prepared one and ample scratch gives (7, 5, 3). The remainder is 5.
2. **A program under `must not panic` can't be released with the package,** even on numbers of four words, since the recursion has no proved depth. README.md names that gap, but not this effect of it.
