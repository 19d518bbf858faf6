# Reviews

## 2027-01-09, at 8b3a79a
**No bug was found.**

### What was tried
All of it ran from a separate program that added the package as README.md says.
- **Answers.** About 3 million rounds of every product, reciprocal and division, with operands of up to 262,144 words, against `big.Nat` or a known answer. They had runs of carries, sparse words, digits that tie in rounding, loud square waves, and dividends at and beside a multiple. Buffers had just their quotes, and held junk such as NaNs. Each division was done trimmed, at one width and at uneven widths, with the same answers and counts. Builds with and without AVX-512 agreed, and so did shorter runs in Wasm and JavaScript.
- **Sizes.** Forty products and divisions of up to 2 million words, with windows of each, were right. None took over 0.6 s.
- **Costs.** Searches for the dearest shapes reached 4.74P for a division (a quotient of 8,368 words, by 8,015), and 1.092 times `full` for a window (128 by 129). Both are within their limits. A short quotient's cost didn't change with the divisor's length.
- **Mistakes.** Zero divisors and short outputs panicked. Altered prepared divisors never made a call hang.
- **The proofs.** In a copy, `stet prove` reported both an endless loop and a bad index that were put into the methods in floats.

### For the owner to decide
B is 2⁶⁴, and words are listed lowest first.
1. **A quotient of `quotient_size` of the two widths panics on some values and not others** (NOTES.md's open question). With two words for it, (7, 5, 3, 0) by (1, 1, 0) gives (2, 3), and (7, 5, 3, 1) panics. The ticket allows that size. A caller who keeps the old sizing and starts to pad divisors could pass their tests, and panic later. A prepared divisor's buffer counts too: (7, 0, 1) by a prepared (1, 1), with a quotient of one word, is answered if the buffer has 200 words, and panics if it has 9. No answer was ever cut short.
2. **An altered prepared divisor gives a wrong answer with no warning,** as README.md says. Prepare (1, 1), set `prepared[4]` to 0, and divide (7, 5, 3). That gives the quotient 1 and the remainder (6, 4), instead of (2, 3) and 5. It would hurt a caller who reuses that buffer by mistake, or loads it from a damaged file.
3. **Some divisions miss NOTES.md's limit of a fifth slower than `big.Nat`.** In four runs of `bench/division.stet --all`, 5 words by 5 took 1.23 to 1.26 times as long, and 3 by 3 and 8 by 8 took 1.20 to 1.21. README.md gives about 1.1, and before the ticket on fixed widths they took at most 1.14. The gap to `big.Nat` is only 2 to 4 ns. At a width of 1,000, 20 words by 10 took five times as long as `big.Nat` on the trimmed numbers, which README.md warns of and NOTES.md doesn't allow for.
4. **A call in place allocates in the caller, with no warning.** If `x` is a List of 64 words, `remainder_prepared(edit x, x, prepared, edit scratch)` is right, but the compiler copies `x` first, which allocates 512 bytes. If `x` is a slice, it doesn't compile. Callers at a fixed width are likely to write this.
5. **Long answers rest on the methods in floats, which are only tested,** as README.md says. Nothing above made either go wrong.
