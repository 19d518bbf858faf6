# mulwindow

A Stet package that computes just the low, high or middle words of a long product. It skips the partial products that can't matter, by Mulders' splitting and middle products. It bounds the carries that it left out, and computes more columns only when one of them could change the answer. It also [divides](#dividing), with the help of those.

Add it with `stet add PATH_TO_THIS_FOLDER local/mulwindow`. A number is a slice of `u64` words, lowest first. You provide the output, whose size says how many words you want, and the scratch space.

```stet
import local/mulwindow

fn main() {
  a = [u64.max_value(); 4]
  var top = [u64(0); 2]
  var scratch = List.filled(mulwindow.scratch_size(a.size, a.size, top.size), u64(0))
  work = mulwindow.high(edit top, a, a, edit scratch)
  Console.print("{top[1].hex(16)} {top[0].hex(16)}")  // ffffffffffffffff ffffffffffffffff
  Console.print("{work.multiplications} multiplications")
}
```

| Call | Sets `out` to |
|-|-|
| `low(out, a, b, scratch)` | The lowest words of a × b |
| `high(out, a, b, scratch)` | The highest of its `a.size + b.size` words, even if those are zeros |
| `window(out, a, b, start, scratch)` | Its words from `start` on, with zeros past its end |
| `full(out, a, b, scratch)` | All of it |
| `reciprocal(out, divisor, scratch)` | ⌊(Bⁿ − 1) / divisor⌋, where B is 2⁶⁴ and n is `divisor.size + out.size - 1` |
| `approximate_high`, `approximate_window`, `approximate_reciprocal` | The same as the exact call, or less by at most the `max_error` that it returns. That's 1 if a carry was too close to call, and otherwise 0 |
| `reciprocal_by_full_products` | The same as `reciprocal`, without the savings, for comparison |

Products need `scratch_size(a.size, b.size, out.size)` words of scratch. If the shorter operand has n words, and w is the larger of n and `out.size`, that's at most 3w + 6n + 10, or 6w + 12n + 12 once both operands and `out` have 120 words or more. So half of a long n by n product needs 18n + 12, and the longer operand's length makes no difference. Reciprocals need `reciprocal_scratch_size(out.size)`, which is 9n + 32. Too little scratch, too large an `out` for `high`, a wrong size for `full`, or a reciprocal of a divisor whose top word is zero is a caller's mistake, and panics.

Running time depends on the operands' values, so don't use this package on secrets.

## Dividing
This prepares 2¹²⁷ − 1 once, and then squares 3 modulo it, seven times over.

```stet
import local/mulwindow

fn main() {
  p = [u64.max_value(), u64.max_value() >> 1]
  quote = max(mulwindow.division_scratch_size(p.size), mulwindow.scratch_size(2, 2, 4))
  var scratch = List.filled(quote, u64(0))
  var prepared = List.filled(mulwindow.prepared_size(p.size), u64(0))
  _ = mulwindow.prepare(edit prepared, p, edit scratch)
  if not mulwindow.has_divisor(prepared) { panic("it was just prepared") }

  var x = [u64(3), 0], square = [u64(0); 4]
  for _ in 0..7 {
    _ = mulwindow.full(edit square, x, x, edit scratch)
    _ = mulwindow.remainder_prepared(edit x, square, prepared, edit scratch)
  }

  Console.print("{x[1].hex(16)} {x[0].hex(16)}")  // 64588f7cfb7bf211 120f36363f20d7e0
}
```

| Call | Sets |
|-|-|
| `divide(quotient, remainder, dividend, divisor, scratch)` | The quotient, rounded down, and the remainder |
| `quotient(out, dividend, divisor, scratch)` | Just the quotient |
| `remainder(out, dividend, divisor, scratch)` | Just the remainder |
| `prepare(prepared, divisor, scratch)` | `prepared` to a copy of the divisor, with its reciprocal |
| `divide_prepared`, `quotient_prepared`, `remainder_prepared` | The same answers, with `prepared` in place of `divisor` |

**Numbers that are kept at one width can be passed as they are,** with outputs of that width. Either operand may have any length, and zeros at the top, and the divisor needn't have its top bit set. Those zeros cost no multiplications, just the time to pass over them. An output's words above its answer are set to zero.

If the dividend has m words without those zeros, and the divisor n, as `trimmed_size` counts them, then:
- The remainder needs n words or more, even if its value would fit in fewer.
- **A quotient's output is accepted exactly when the quotient's value fits in it.** Otherwise the call panics, so an answer is never cut short. The operands' widths and the size of a prepared divisor's buffer play no part.
- `quotient_size(m, n)` words are always enough, which is m − n + 1, or none if m is less than n. So is the dividend's width.
- **A smaller output is only safe if you know the values.** The `quotient_size` of the two whole widths may be smaller, since zeros at the top of a divisor don't shorten its quotient. `holds_quotient(size, dividend, divisor)` and `holds_quotient_prepared` say beforehand whether a size will do.

For a divisor that's held in n words, all of these calls need `division_scratch_size(n)` words of scratch, however long the dividend and the outputs are. That's 14n + 52, or 23n + 52 once n is 118 or more. A prepared divisor needs `prepared_size(n)` words, which is 2n + 5. Space for a longer divisor serves a shorter one. A divisor that's empty or all zeros, an output that's too short or too little space is a caller's mistake, and panics.

Dividing only reads a prepared divisor, so several can be in use at once, and share one scratch space with each other and with products. It holds its own copy of the divisor, without any zeros at the top, which `divisor_in(prepared)` returns, so it can't be paired with the wrong one.

**A prepared divisor bears a mark, so a plain one that's passed in its place panics.** `has_divisor(prepared)` says whether it's there. A copy keeps it, even in a longer buffer, but divisors from versions before the mark have to be prepared again. The mark is in the first word, and w random words have it by accident fewer than w times in 2⁶⁵. It has two limits:
- **Altered words may still go unnoticed.** A call panics if the mark is gone, if the size that's kept with it doesn't fit the call's other arguments, or if the divisor's top word has become zero. Otherwise it may give a wrong answer. It can't hang, or write outside its outputs and quoted scratch space.
- **A prepared divisor that's passed as a plain one is read as a number,** and gives that number's answers.

A one-word divisor takes Möller and Granlund's method (one_word, in core/). A short quotient or divisor takes long division, a word at a time (longhand). The rest take Barrett's method, which finds each block of the quotient from a high half, and its remainder from a low one (blocks).

**On random words, no division takes more than 5P + 100 multiplications,** where P is what `full` takes for the quotient's size by the divisor's. The most that searches have found is about 4.7P. Both answers for 2,000 words by 1,000 take 510,736, or 294,912 if the divisor is prepared. The one processor division that starts a reciprocal isn't counted.

The quotient alone leaves out the terms that only the remainder needs, if the divisor has over three words. If it's at most a third as long as the divisor, its cost doesn't depend on the divisor's length: 10,009 words by 10,000 take 109 multiplications. But a dividend that's at or near a multiple of the divisor may need the remainder after all, and that counts as a widening. The remainder alone costs what both answers do.

To time them, run `stet build bench/division.stet -o tmp/division && tmp/division`. On one x86-64 machine with AVX-512, calls on random words took about this long:

| Words | `big.Nat.div_rem` | `divide` | `quotient` | `divide_prepared` | `quotient_prepared` |
|-:|-:|-:|-:|-:|-:|
| 8 by 4 | 59 ns | 44 ns | 48 ns | 38 ns | 29 ns |
| 32 by 16 | 360 ns | 300 ns | 230 ns | 170 ns | 110 ns |
| 200 by 100 | 7.8 µs | 3.2 µs | 2.3 µs | 2.2 µs | 1.2 µs |
| 2,000 by 1,000 | 260 µs | 72 µs | 52 µs | 38 µs | 19 µs |
| 20,000 by 10,000 | 6.6 ms | 1.0 ms | 0.81 ms | 0.61 ms | 0.30 ms |
| 10,000 by 1 | 39 µs | 40 µs | 40 µs | 40 µs | 40 µs |
| 10,000 by 50 | 440 µs | 150 µs | 160 µs | 150 µs | 150 µs |
| 10,009 by 10,000 | 70 µs | 63 µs | 130 ns | 63 µs | 130 ns |

With `--all`, it compares 400 shapes, with quotients and divisors of 1 to 30,000 words, and no words to spare. In three runs with AVX-512 and three without, the slowest was always 5 words by 5 or 8 by 8, at 1.09 to 1.12 times as long as `big.Nat`, and 3 by 3 took 0.99 to 1.03 times. Those calls take about 30 ns or less, so a nanosecond or two on another machine may put them past 1.2. Every shape was at least 6 ns within the limit, which is a fifth slower than `big.Nat` and 5 ns on top.

Words to spare take time to pass over or to fill, and that limit doesn't cover them. 20 words by 10 take up to 210 ns if everything is 64 words wide, and 1 µs at 1,000, where `big.Nat` takes 170 ns on the trimmed numbers. One word by 1,000 takes 46 ns to its 10, just to fill the top of the remainder with zeros.

## Releasing a program that divides
Under `must only panic explicitly`, which every new library has, `stet release` has to prove each call's conditions. Sizes settle most of them, and you test the rest first. This divides at a width of four words:

```stet
must only panic explicitly

import local/mulwindow

fn print_answers(dividend: [u64; 4], divisor: [u64; 4]) {
  var q = [u64(0); 4], r = [u64(0); 4]
  var scratch = List.filled(mulwindow.division_scratch_size(4), u64(0))
  if mulwindow.trimmed_size(divisor) == 0 { panic("the divisor is zero") }
  _ = mulwindow.divide(edit q, edit r, dividend, divisor, edit scratch)
  Console.print("{q} {r}")  // [2, 3, 0, 0] [5, 0, 0, 0]

  var prepared = List.filled(mulwindow.prepared_size(4), u64(0))
  _ = mulwindow.prepare(edit prepared, divisor, edit scratch)
  if not mulwindow.has_divisor(prepared) { panic("it was just prepared") }
  _ = mulwindow.divide_prepared(edit q, edit r, dividend, prepared, edit scratch)
  Console.print("{q} {r}")  // The same.
}

fn main() { print_answers([7, 5, 3, 0], [1, 1, 0, 0]) }
```

| Test | Unless |
|-|-|
| `trimmed_size(divisor) > 0` | The divisor is a constant, or its top word is known not to be zero |
| `has_divisor(prepared)` | You already have, since it was last changed. It needs this even just after `prepare` |
| That the remainder has `trimmed_size(divisor)` words or more, or `divisor_in(prepared).size` | It's as wide as the divisor |
| `holds_quotient` or `holds_quotient_prepared` | The quotient has a size that's always enough |

If a function is handed a prepared divisor, it also tests that its scratch space has the quote for `divisor_in(prepared).size`. A `require` on your own function does as well as a test, and passes the job to its callers.

Without the `must` line the tests are optional, but a call whose conditions aren't proved draws a `slow-guard` warning, since checking them may loop over the operands. The same tests remove it. Or write `// allow(slow-guard): why` above the call, as the check takes no longer than a pass over its operands.

**A program under `must not panic` can't be released with this package,** since that line needs a proved depth for every recursion.

## How it multiplies
| Words | Method | In core/ |
|-|-|-|
| Up to about 16 | The schoolbook method, unrolled for halves, middle thirds and Newton's steps | unrolled, schoolbook |
| Up to about 240 | The same in vectors of floats, on 48-bit digits | digits |
| Up to 8,192 | A fast Fourier transform that wraps around, so that a middle third costs no more than a half | wrapped, fourier |
| Between two transforms' sizes, and beyond the last | Mulders' splitting, tiles of one transform each, and Karatsuba's full and middle products, on top of those | band, karatsuba, middle |

From 120 words on, a call first works out from the sizes what its methods would cost (plans, products and routes, in core/). It cuts the window in the cheapest way that suits its shape, or takes its words from the whole product if that's cheaper still. `full` weighs the same cuts against Karatsuba's method.

The methods in floats are meant to be exact for all operands, and the last two sections say how far that's proved. They need a processor with a fused multiply-add, as arm64 has, and x86-64 since AVX2. Elsewhere, including Wasm and JavaScript, that's emulated, so expect operands of 12 words or more to be many times slower. Transforms are about a fifth faster if the scratch space starts on a 64-byte boundary.

## What it saves
Each call reports its word multiplications. Digits count the words' terms that they stand for, and a transform counts one for every two multiplications of floats. This table has them as a share of those with this package's full products, on random words and with just the quoted scratch space. Each cell has the mean over sizes about 2.5% apart, and then the worst of those. test/costs/savings.stet prints it, and `stet run demo/main.stet` shows a few single sizes.

| n | 8 to 120 | 121 to 1,024 | 1,025 to 8,192 | 8,193 to 65,536 |
|-|-:|-:|-:|-:|
| Low half of n × n | 51.6% (56%) | 77.0% (100%) | 85.8% (100%) | 78.8% (100%) |
| High half of n × n | 54.6% (67%) | 77.4% (100%) | 85.8% (100%) | 80.9% (100%) |
| Middle half of n × n | 78.0% (86%) | 87.9% (106%) | 82.6% (100%) | 96.4% (100%) |
| High quarter of n × n | 14.7% (23%) | 28.1% (47%) | 39.9% (47%) | 29.5% (47%) |
| Low three quarters of n × n | 88.0% (91%) | 97.5% (104%) | 96.2% (100%) | 97.0% (100%) |
| Middle third of 2n × n | 53.1% (62%) | 66.0% (100%) | 73.8% (100%) | 72.3% (100%) |
| High third of 2n × n | 27.4% (34%) | 47.8% (70%) | 56.0% (79%) | 46.3% (69%) |
| High two thirds of 2n × n | 77.3% (84%) | 98.8% (100%) | 100.0% (100%) | 92.3% (100%) |
| A random window of n to 3n × n | 48.2% (100%) | 61.1% (101%) | 64.2% (100%) | 60.6% (100%) |
| Reciprocal | 54.5% (68%) | 55.9% (67%) | 51.6% (65%) | 64.5% (91%) |
| `full` of n × n, against the schoolbook method | 100.0% (100%) | 49.6% (104%) | 8.6% (23%) | 2.1% (3%) |
| `full` of 2n × n, against the schoolbook method | 100.0% (100%) | 41.5% (100%) | 6.2% (14%) | 2.0% (3%) |

To time them, run `stet build bench/main.stet -o tmp/bench && tmp/bench`. bench/load.stet times a mix of calls, as a library makes them to divide and reduce. On one x86-64 machine with AVX-512, calls took about this long, and without AVX-512 those in vectors took up to about twice as long:

| Words | `big.Nat.mul` | `full` | Low half | Middle third | Reciprocal |
|-:|-:|-:|-:|-:|-:|
| 4 | 26 ns | 19 ns | 8 ns | 13 ns | 24 ns |
| 16 | 125 ns | 98 ns | 56 ns | 82 ns | 97 ns |
| 100 | 2.9 µs | 1.3 µs | 0.65 µs | 1.1 µs | 1.2 µs |
| 1,000 | 114 µs | 15 µs | 14 µs | 14 µs | 25 µs |
| 10,000 | 950 µs | 300 µs | 190 µs | 420 µs | 420 µs |

The package is meant for up to some tens of thousands of words. Its transforms stop at 8,192, so beyond that its time grows as with Karatsuba's method. **`big.Nat.mul` overtakes `full` at about 65,000 words,** and from about 100,000 it gives the whole product sooner than this package gives half of it. At a million words it's three times as fast.

**On random words, no part of a product takes over a tenth more multiplications than `full` does,** and the operands' order makes no difference. Nor does `full` take over a tenth more than a window of every word. If an operand has fewer than 120 words, a window multiplies only the terms of its own columns and two more. Beyond that, what it saves depends on how its shape fits a transform. These are the cases that save least:
- A low or high half that nearly fills a transform costs what the full product does, as at 500, 1,000 and 2,048 words. So do some longer halves, such as that of 50,000 words.
- A wide window often costs just what the full product does.
- Time follows the count only roughly, since digits take longer for theirs than a transform does. Of 7,600 random windows of 120 to 12,000 words, one in 300 took over 1.15 times as long as `full`, and the worst took 1.4 times. Those save almost none of its multiplications.
- At a few words, a window that isn't a half or a middle third can be slower than the full product.
- If a run of carries spans the whole product, as with all-ones operands, an exact window can cost several full products, and searches have found between five and six. So can an approximate window whose words are all ones or all zeros, unless it reaches the product's top. On random words, widening almost never happens.
- A reciprocal takes as long for a short divisor as for a long one. For a one-word divisor, `big.Nat`'s division is about 20 times as fast at 10,000 words of quotient, and 200 times at a million. So use `quotient` for those.

## What's proved
**These hold for every call whose arguments are allowed,** even with a prepared divisor that was altered:
- The call ends, and doesn't allocate. That doesn't cover a JavaScript build, or the copy that the compiler makes if you pass one List as both an output and an operand.
- The quoted scratch space is enough, and nothing beyond it is changed. Nor does `prepare` change any words past `prepared_size`.
- A quote for larger sizes covers smaller ones, and the quotes keep to the figures above.
- The call can't panic, unless it runs out of stack or overflows one of its work counters. Recursion is only logarithmically deep, though that isn't proved.
- For a divisor that isn't zero, `holds_quotient` and its prepared form accept a size just if the quotient's value fits in it. Those that are [called always enough](#dividing) are accepted.
- `has_divisor` says yes to whatever `prepare` made, and finds the same divisor in a longer buffer. It says no if the lowest word is less than 2⁶⁰ away from 0, 2⁶³ or 2⁶⁴, and of all lowest words it accepts fewer than w/2 in a buffer of w.
- `approximate_high` reports no widenings. Nothing else about the work that a call reports is proved.

**The answers are proved outright for short numbers, and on one condition for longer ones.** Whatever the outputs and the scratch space held before:
- `full`, `low`, `high` and `window` give exactly the product's words, however long a run of carries is.
- `reciprocal` and `reciprocal_by_full_products` give the true quotient.
- An approximation is never above the exact answer, and never further below it than its `max_error`, which is 0 or 1.
- In a division, the quotient times the divisor, plus the remainder, is the dividend, and the remainder is less than the divisor. Asking for just one of them gives the same number. The words above an answer are zeros.
- A prepared divisor gives the same answers as the divisor itself, so long as it isn't altered.

The condition is that the two methods in floats, `digits.estimate` and `wrapped.estimate`, kept to their error bounds whenever they were used. **That's only tested.** The claims call it `floats_were_right`. Every other step on the way to an answer is proved, and these calls never use either method:

| Call | Needs no condition if |
|-|-|
| A product, or a part of one | Either operand has fewer than 12 words |
| A reciprocal | `out` has fewer than 12 words |
| A division | The divisor or the quotient has fewer than 10 words. Those are n and m − n + 1, without the operands' zeros at the top |
| Preparing, and then dividing | The divisor has fewer than 10 words, without its zeros at the top |

**Parts of the two methods in floats are proved too.** They would catch a change that lets too long an operand through, but they don't add up to a proof of either method.
- Digits: no sum outgrows the float or the word that holds it, and the columns that are left out carry less than the error bound. That takes as given that the floats split each product exactly into a high part and a low one.
- Transforms: at every size that's used, Percival's bound on the rounding error is below 1/2, which is too little to change an answer. That takes as given his theorem, the formula for an operand's norm, and how often and how much the code rounds. Each word is cut into digits that add up to it, and are as small as the bound needs.
- In both, carries are passed along a vector correctly, if the sums that go in are within those limits.

## What's only tested
- **The two methods in floats, as wholes.** The prover can't show that a rounding is exact, so that leaves their arithmetic, and how they lay out and gather their digits. Each is compared with a plain model or `big.Nat`, including on the largest digits in the longest operands that it accepts. The norms are measured too, and so is the transform's rounding: for each root, for each kind of product, as an average that may grow by only about 2%, and on the loudest operands, which reach an eighth of the bound.
- **The answers without that condition.** They're `tested claim`s in mulwindow.stet. The tests cover every window position for operand sizes up to 7 words, shapes around each change of method, runs of carries built to end at chosen words, quotients that are barely whole, and operands of up to 300,000 words. test/vectors.sh checks the built code, with and without AVX-512.
- **Division's answers without that condition.** They're compared with `big.Nat`'s on every small shape, around each change of method, on dividends at and near a multiple of the divisor, and in the built code on up to a million words, both trimmed and at a fixed width.
- **What division costs.** test/division_costs.sh checks 5P + 100, and that the quotient alone saves something wherever it has two words and the divisor four, on 8,000 shapes of up to 65,536 words each way. Other tests check that zeros at the top and longer outputs leave the count just as it was, that a short quotient's cost doesn't grow with the divisor, and that neither a count nor a prepared divisor depends on what the buffers held. No test checks the times.
- **That a user's program can be released.** test/importers.sh checks that a program and a library that make every call are left with no guard or warning, and slow/release.sh adds the package to each and releases it.
- **That an approximation is seldom unsure,** that `approximate_window` and `approximate_reciprocal` skip the work of settling a close call, and that which answer an approximation gives doesn't depend on what the buffers held.
- **The savings.** test/savings.sh checks the table of shares above. test/costs.sh checks all five calls on 10,000 random windows: that none takes over 1.1 times the multiplications of `full`, that `full` keeps as close to a window of every word, and that the operands' order doesn't matter. It checks the first two on the planned costs of eight million more, with shorter operands of up to two million words, and other tests check that a call costs what was planned. No test checks the times.

[core/README.md](core/README.md) says what each module does, and in what order to read them.
