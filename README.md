# mulwindow

This is a Stet package for people who write big-number libraries. Those often multiply two long numbers, only to throw half of the answer away. This package computes just the low, high or middle words that you want, and skips the multiplications that can't affect them. If a carry from the skipped part could change your words, it does more work to settle that, so the answer is still exact. It uses the same savings to find reciprocals and to divide.

[Getting started](#getting-started) · [Products and reciprocals](#products-and-reciprocals) · [Division](#division) · [Releasing your program](#releasing-your-program) · [Limits and warnings](#limits-and-warnings) · [What's proved](#whats-proved) · [What's only tested](#whats-only-tested)

## Getting started
In your project, run `stet add PATH_TO_THIS_FOLDER local/mulwindow`. Then save this as src/main.stet, and run `stet run`.

```stet
import local/mulwindow

fn main() {
  // Two numbers of 100 words each. Their product has 200 words, but we only want the top 100.
  a = List.filled_by(100, i => u64(i + 1) *% 0x9e37_79b9_7f4a_7c15)
  b = a.reversed()

  // Scratch space that's quoted for the largest call serves the smaller ones too.
  var scratch = List.filled(mulwindow.scratch_size(a.size, b.size, 200), u64(0))
  var top = [u64(0); 100], all = [u64(0); 200]
  part = mulwindow.high(edit top, a, b, edit scratch)
  whole = mulwindow.full(edit all, a, b, edit scratch)

  Console.print("The high half took {part.multiplications} multiplications.")
  Console.print("The full product took {whole.multiplications}.")
  Console.print("They agree: {top[..] == all[100..]}")
}
```
```text
The high half took 5149 multiplications.
The full product took 10000.
They agree: true
```

A number is a slice of `u64` words, with the lowest first. The package doesn't allocate, so you provide the output, whose size says how many words you want. You also provide scratch space, whose size you ask for beforehand, and which this page calls the *quote*. Each call returns the work that it did. [PERFORMANCE.md](PERFORMANCE.md) has the methods, and the savings and times at other sizes.

## Products and reciprocals
| Call | Sets `out` to |
|-|-|
| `low(out, a, b, scratch)` | The lowest words of a × b |
| `high(out, a, b, scratch)` | The highest of its `a.size + b.size` words, even if those are zeros |
| `window(out, a, b, start, scratch)` | Its words from `start` on, with zeros past its end |
| `full(out, a, b, scratch)` | All of it |
| `reciprocal(out, divisor, scratch)` | ⌊(Bⁿ − 1) / divisor⌋, where B is 2⁶⁴ and n is `divisor.size + out.size - 1` |
| `approximate_high`, `approximate_window`, `approximate_reciprocal` | The same as the exact call, or less by at most the `max_error` that it returns. That's 1 if a carry was too close to call, and otherwise 0 |
| `reciprocal_by_full_products` | The same as `reciprocal`, without the savings, for comparison |

Products need `scratch_size(a.size, b.size, out.size)` words of scratch. If the shorter operand has n words, and w is the larger of n and `out.size`, that's at most 3w + 6n + 10. Once both operands and `out` have 120 words or more, it's at most 6w + 12n + 12. The longer operand's length makes no difference. Reciprocals need `reciprocal_scratch_size(n)` words for an `out` of n, which is 9n + 32.

**A call panics** if it has too little scratch, if `out` is longer than the product for `high` or isn't just its size for `full`, or if a reciprocal's divisor is empty or has a top word of zero.

## Division
| Call | Sets |
|-|-|
| `divide(quotient, remainder, dividend, divisor, scratch)` | The quotient, rounded down, and the remainder |
| `quotient(out, dividend, divisor, scratch)` | Just the quotient |
| `remainder(out, dividend, divisor, scratch)` | Just the remainder |
| `prepare(prepared, divisor, scratch)` | `prepared` to a copy of the divisor, with its reciprocal |
| `divide_prepared`, `quotient_prepared`, `remainder_prepared` | The same answers, with `prepared` in place of `divisor` |

Either operand may have any length, and zeros at the top, which cost no multiplications. So numbers that are kept at one width can be passed as they are, with outputs of that width. An output's words above its answer are set to zero. [The next section](#releasing-your-program) has an example.

In this table, the dividend has m words and the divisor n, without the zeros at the top, as `trimmed_size` counts them. The divisor is held in w words, including those zeros.

| Buffer | Words that it needs |
|-|-|
| Remainder | n, even if its value would fit in fewer |
| Quotient | As many as its value takes. The dividend's width is always enough, and so is `quotient_size(m, n)`, which is m − n + 1, or none if m is less than n |
| Scratch | `division_scratch_size(w)`, however long the dividend is. That's 14w + 52, or 23w + 52 once w is 118 or more |
| Prepared divisor | `prepared_size(w)`, which is 2w + 5 |

**A call panics** if the divisor is empty or all zeros, or if a buffer is too short, so an answer is never cut short. A quotient that's smaller than those two sizes is only safe if you know the values. Beware that `quotient_size` of the two whole widths may be smaller, since zeros at the top of a divisor don't shorten its quotient. `holds_quotient(size, dividend, divisor)` and `holds_quotient_prepared` say beforehand whether a size will do.

Prepare a divisor that you'll use many times. Dividing only reads it, so several can share one scratch space with each other and with products. `divisor_in(prepared)` returns its copy of the divisor, without any zeros at the top. Its first word bears a mark, which `has_divisor(prepared)` looks for, so a plain divisor that's passed in its place panics. A copy keeps the mark, even in a longer buffer.

## Releasing your program
Under `must only panic explicitly`, which every new library has, `stet release` has to prove each call's conditions. Sizes settle most of them, and you test the rest first. This divides at a width of four words:

```stet
must only panic explicitly

import local/mulwindow

fn print_answers(dividend: [u64; 4], divisor: [u64; 4]) {
  var q = [u64(0); 4], r = [u64(0); 4]
  var scratch = List.filled(mulwindow.division_scratch_size(4), u64(0))
  if mulwindow.trimmed_size(divisor) == 0 { panic("the divisor is zero") }
  _ = mulwindow.divide(edit q, edit r, dividend, divisor, edit scratch)
  Console.print("{q} {r}")

  var prepared = List.filled(mulwindow.prepared_size(4), u64(0))
  _ = mulwindow.prepare(edit prepared, divisor, edit scratch)
  if not mulwindow.has_divisor(prepared) { panic("it was just prepared") }
  _ = mulwindow.divide_prepared(edit q, edit r, dividend, prepared, edit scratch)
  Console.print("{q} {r}")
}

fn main() { print_answers([7, 5, 3, 0], [1, 1, 0, 0]) }
```
```text
[2, 3, 0, 0] [5, 0, 0, 0]
[2, 3, 0, 0] [5, 0, 0, 0]
```

| Test | Unless |
|-|-|
| `trimmed_size(divisor) > 0` | The divisor is a constant, or its top word is known not to be zero |
| `has_divisor(prepared)` | You already have, since it was last changed. It needs this even just after `prepare` |
| That the remainder has `trimmed_size(divisor)` words or more, or `divisor_in(prepared).size` | It's as wide as the divisor |
| `holds_quotient` or `holds_quotient_prepared` | The quotient has a size that's always enough |

If a function is handed a prepared divisor, it also tests that its scratch space has the quote for `divisor_in(prepared).size`. A `require` on your own function does as well as a test, and passes the job to its callers.

Without the `must` line the tests are optional, but a call whose conditions aren't proved draws a `slow-guard` warning. The same tests remove it, and so does `// allow(slow-guard): why` above the call. The check takes no longer than a pass over the operands.

## Limits and warnings
- **Don't use it on secrets,** since its running time depends on the operands' values.
- **A program under `must not panic` can't be released with it,** since that line needs a proved depth for every recursion.
- **Long answers rest on two methods in floats, which are [only tested](#whats-only-tested).** They need a fused multiply-add, as arm64 has, and x86-64 since AVX2. Elsewhere, including Wasm and JavaScript, that's emulated, so operands of 12 words or more are many times slower.
- **It's meant for up to some tens of thousands of words.** Longer numbers work, but `big.Nat.mul` overtakes `full` at about 65,000.
- **An altered prepared divisor may give a wrong answer.** A call only panics if the mark is gone, if the size that's kept with it doesn't fit the call's other arguments, or if the divisor's top word has become zero. Random words have the mark by accident fewer than w times in 2⁶⁵, if there are w of them. Divisors from versions before the mark have to be prepared again.
- **A prepared divisor that's passed as a plain one is read as a number,** and gives that number's answers.
- **Passing one List as both an output and an operand allocates,** since the compiler copies it first. A JavaScript build may allocate too.

On random words, the package keeps to these limits:
- No part of a product takes over a tenth more multiplications than `full` does, and the operands' order makes no difference. Nor does `full` take over a tenth more than a window of every word.
- No division takes more than 5P + 100 multiplications, where P is what `full` takes for the quotient's size by the divisor's.
- No division takes more than a fifth longer than `big.Nat`'s, and 5 ns on top, and one with a long quotient and a long divisor is several times faster. That doesn't cover words to spare, which take time to pass over or to fill. A remainder that's mostly zeros has words to spare.

These cases save little or nothing:
- A wide window often costs what the full product does. So does a half that nearly fills a Fourier transform, as at 500, 1,000 and 2,048 words, and some longer ones, as at 50,000.
- A window can take longer than the full product, at a few words or where it saves almost no multiplications.
- If a run of carries spans the whole product, as with all-ones operands, an exact window can cost five or six full products. So can an approximate window whose words are all ones or all zeros, unless it reaches the product's top. This extra work is called *widening*, and random words almost never need it.
- A reciprocal takes as long for a short divisor as for a long one, so use `quotient` for a divisor of a word or so.

## What's proved
**These hold for every call whose arguments are allowed,** even with a prepared divisor that was altered:
- The call ends, and doesn't allocate, apart from the two cases that are [warned of above](#limits-and-warnings).
- The quoted scratch space is enough, and nothing beyond it is changed. Nor does `prepare` change any words past `prepared_size`.
- A quote for larger sizes covers smaller ones, and the quotes keep to the figures above.
- The call can't panic, unless it runs out of stack or overflows one of its work counters. Recursion is only logarithmically deep, though that isn't proved.
- For a divisor that isn't zero, `holds_quotient` and its prepared form accept a size just if the quotient's value fits in it. Those that are [called always enough](#division) are accepted.
- `has_divisor` says yes to whatever `prepare` made, and finds the same divisor in a longer buffer. It says no if the lowest word is less than 2⁶⁰ away from 0, 2⁶³ or 2⁶⁴, and of all lowest words it accepts fewer than w/2 in a buffer of w.
- `approximate_high` reports no widenings. Nothing else about the work that a call reports is proved.

**The answers are proved outright for short numbers, and on one condition for longer ones.** Whatever the outputs and the scratch space held before:
- `full`, `low`, `high` and `window` give exactly the product's words, however long a run of carries is.
- `reciprocal` and `reciprocal_by_full_products` give the true quotient.
- An approximation is never above the exact answer, and never further below it than its `max_error`, which is 0 or 1.
- In a division, the quotient times the divisor, plus the remainder, is the dividend, and the remainder is less than the divisor. Asking for just one of them gives the same number. The words above an answer are zeros.
- A prepared divisor gives the same answers as the divisor itself, so long as it isn't altered.

The condition is that the two methods in floats, `digits.estimate` and `wrapped.estimate`, kept to their error bounds whenever they were used. **That's only tested.** The claims call it `floats_were_right`. Every other step on the way to an answer is proved, and these calls never use either method:

| Call | Needs no condition if |
|-|-|
| A product, or a part of one | Either operand has fewer than 12 words |
| A reciprocal | `out` has fewer than 12 words |
| A division | The divisor or the quotient has fewer than 10 words. Those are n and m − n + 1, without the operands' zeros at the top |
| Preparing, and then dividing | The divisor has fewer than 10 words, without its zeros at the top |

**Parts of the two methods in floats are proved too,** though they don't add up to a proof of either. In the one that works on digits, no sum outgrows its float or word, and the columns that are left out carry less than the error bound. That assumes that floats split each product exactly. In the Fourier transform, Percival's bound on the rounding error is too small to change an answer, and each word's digits add up to it and are small enough for the bound. That assumes his theorem, the formula for an operand's norm, and how often and how much the code rounds. Both pass carries along correctly, if the sums that go in are within those limits.

## What's only tested
- **The two methods in floats, as wholes.** The prover can't show that a rounding is exact. So each is compared with a plain model or `big.Nat`, including on the largest digits in the longest operands that it accepts, and the transform's norms and rounding errors are measured.
- **The answers without that condition.** They're compared with a model or `big.Nat` on every small shape, around each change of method, on long runs of carries, and at and near a multiple of the divisor. The built code is checked with and without AVX-512, on products of up to 300,000 words and divisions of up to a million.
- **The multiplications.** Their limits are checked on 10,000 windows, on the planned costs of eight million more, and on 8,000 divisions. Other tests check the table of savings, that zeros at the top cost nothing, and what a quotient alone saves.
- **That your program can be released.** The gate checks that a program and a library that make every call are left with no guard or warning, and slow/release.sh releases both.
- **That an approximation is seldom unsure,** and that `approximate_window` and `approximate_reciprocal` skip the work of settling a close call.
- **That what the buffers held changes nothing else:** no count, no prepared divisor, and not which answer an approximation gives.

**No test checks the times.** They were measured with the programs in bench/.

## Working on the package
Run `stet test` for the tests, and `stet prove` for the proofs. [AGENTS.md](AGENTS.md) says where each check lives, and [core/README.md](core/README.md) gives an order to read the code in.
