# Notes

## Rules that must always hold
1. An exact window has the same words as the full product, however long a run of carries leads into it. An exact reciprocal is the true quotient, to its last word.
2. An approximate result is never above the exact one, and never further below it than the error that it states.
3. The quotient times the divisor, plus the remainder, is the dividend, and the remainder is less than the divisor. Either one alone is the same as with the other, prepared or not.
4. An answer is never cut short, and an output's words above it are zeros. An output for a quotient is accepted exactly when the quotient's value fits in it, whatever room the operands or a prepared divisor are held in.
5. Zeros at the top of a dividend or a divisor change neither the answers nor the multiplications that they take.
6. An answer doesn't depend on what the output or the scratch space held before.
7. The scratch space that was quoted is always enough. A call ends, doesn't allocate, and writes only to its outputs and that space. So dividing doesn't change a prepared divisor, and all of this holds even for one that was altered.
8. A prepared divisor bears a mark that an ordinary number wouldn't have by accident. Without it, the prepared calls panic, and `has_divisor` says no.
9. On random words, no part of a product takes over a tenth more multiplications than the whole of it.
10. On random words, no division takes more than 5P + 100 multiplications, where P is those of `full` for the quotient's size by the divisor's.
11. A program under `must only panic explicitly` can be released with any call, once it has tested what the sizes can't show.

## Other rules that a user would notice
- An approximate window never wraps around from zero to all ones. Where a missing carry could do that, `approximate_window` widens as `window` does, and returns the exact words.
- Which calls are too close to call depends on the method, and so on the operands' sizes. An approximate reciprocal is unsure on fewer than one in four billion random divisors.
- Time matters more than scratch space.
- An operand with no words is zero, and an empty `out` is allowed.
- A reciprocal may be longer or shorter than its divisor, which needn't have its top bit set. Every divisor gets Newton's method, however short it is.
- `prepare` sets every word up to its quote, with zeros where a trimmed divisor doesn't need them. Dividing by the result needs only the trimmed divisor's scratch space.
