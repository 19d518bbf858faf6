# Notes

## Open questions
- **Does a remainder that's mostly zeros have "words to spare", for the limit on time?** It's taken to. One word by 1,000 has to have a remainder of 1,000 words, and filling that takes over four times as long as `big.Nat`'s whole division, which is past the limit.

## Rules that must always hold
1. An exact window has the same words as the full product, however long a run of carries leads into it.
2. An approximate result is never above the exact one, and never further below it than the error that it states.
3. An exact reciprocal is the true quotient, to its last word.
4. The scratch space that was quoted is always enough, and nothing beyond it is touched.
5. No operation allocates.
6. An answer doesn't depend on what the output or the scratch space held before.
7. On random words, no part of a product takes over a tenth more multiplications than the whole of it.
8. The quotient times the divisor, plus the remainder, is the dividend, and the remainder is less than the divisor. Either one alone is the same as with the other, prepared or not. That's of the whole of each output, so the words above an answer are zeros, and an answer is never cut short.
9. Dividing doesn't change a prepared divisor. Even with one that was altered, a call ends, and writes only to its outputs and quoted scratch space.
10. On random words, no division takes more than 5P + 100 multiplications, where P is those of `full` for the quotient's size by the divisor's.
11. Zeros at the top of a dividend or a divisor change neither the answers nor the multiplications that they take.
12. An output for a quotient is accepted exactly when the quotient's value fits in it, whatever room the operands or a prepared divisor are held in.
13. A program under `must only panic explicitly` can be released with any call, once it has tested what the sizes can't show. One that could be released before still can, unchanged.
14. A prepared divisor bears a mark that an ordinary number wouldn't have by accident. Without it, the prepared calls panic, and `has_divisor` says no.

## Other rules that a user would notice
- An approximate window never wraps around from zero to all ones. Where a missing carry could do that, `approximate_window` widens as `window` does, and returns the exact words. `approximate_high` never widens.
- Which calls are too close to call depends on the method, and so on the operands' sizes. An approximate reciprocal is unsure on fewer than one in four billion random divisors.
- `full` takes at most a tenth more multiplications than a window of every word.
- On random words, a window takes as many multiplications whichever operand comes first.
- Time matters more than scratch space. But a quote stays small where an operand, a window or a reciprocal has fewer than 120 words, and never grows with the longer operand's length.
- An operand with no words is zero, and an empty `out` is allowed.
- A divisor needn't have its top bit set, and a reciprocal may be longer or shorter than its divisor.
- The reciprocal is the one that division needs: the quotient of a run of all-ones words by the divisor. Every divisor gets Newton's method, however short it is.
- The sizes that matter are up to some tens of thousands of words. Longer numbers have to work, but `big.Nat` may be faster.
- A half that fills a transform may cost what the full product does.
- The two methods in floats needn't be proved, and may be slow where they're emulated, so long as README.md says both.
- On random words, no division takes more than a fifth longer than `big.Nat`'s, and 5 ns on top. That's for operands and outputs with no words to spare. Long ones are several times faster.
- The space for dividing, for preparing and for a prepared divisor stays at most proportional to the divisor's size, and never grows with the dividend's.
- `prepare` sets every word up to its quote, with zeros where a trimmed divisor doesn't need them. Dividing by the result needs only the trimmed divisor's scratch space.
