# Methods and measurements
This page says how the package gets its answers, how many multiplications it saves, and how long it takes. [README.md](README.md#limits-and-warnings) has the limits that it keeps to, and the cases that save least.

## How it multiplies
| Words | Method |
|-|-|
| Up to about 16 | The schoolbook method, unrolled for halves, middle thirds and Newton's steps |
| Up to about 240 | The same in vectors of floats, on 48-bit digits |
| Up to 8,192 | A fast Fourier transform that wraps around, so that a middle third costs no more than a half |
| Between two transforms' sizes, and beyond the last | Mulders' splitting, tiles of one transform each, and Karatsuba's full and middle products, on top of those |

If an operand has fewer than 120 words, a window multiplies only the terms of its own columns and two more. From 120 words on, a call first works out from the sizes what its methods would cost. It cuts the window in the cheapest way that suits its shape, or takes its words from the whole product if that's cheaper still. `full` weighs the same cuts against Karatsuba's method.

Transforms are about a fifth faster if the scratch space starts on a 64-byte boundary. They stop at 8,192 words, so beyond that the time grows as with Karatsuba's method.

## What it saves
Each call reports its word multiplications. Digits count the words' terms that they stand for, and a transform counts one for every two multiplications of floats. This table has them as a share of those with this package's full products, on random words and with just the quoted scratch space. Each cell has the mean over sizes about 2.5% apart, and then the worst of those. costs/savings.stet prints it, and `stet run demo/main.stet` shows a few single sizes.

| n | 8 to 120 | 121 to 1,024 | 1,025 to 8,192 | 8,193 to 65,536 |
|-|-:|-:|-:|-:|
| Low half of n × n | 51.6% (56%) | 77.0% (100%) | 85.8% (100%) | 78.8% (100%) |
| High half of n × n | 54.6% (67%) | 77.4% (100%) | 85.8% (100%) | 80.9% (100%) |
| Middle half of n × n | 78.0% (86%) | 87.9% (106%) | 82.6% (100%) | 96.4% (100%) |
| High quarter of n × n | 14.7% (23%) | 28.1% (47%) | 39.9% (47%) | 29.5% (47%) |
| Low three quarters of n × n | 88.0% (91%) | 97.5% (104%) | 96.2% (100%) | 97.0% (100%) |
| Middle third of 2n × n | 53.1% (62%) | 66.0% (100%) | 73.8% (100%) | 72.3% (100%) |
| High third of 2n × n | 27.4% (34%) | 47.8% (70%) | 56.0% (79%) | 46.3% (69%) |
| High two thirds of 2n × n | 77.3% (84%) | 98.8% (100%) | 100.0% (100%) | 92.3% (100%) |
| A random window of n to 3n × n | 48.2% (100%) | 61.1% (101%) | 64.2% (100%) | 60.6% (100%) |
| Reciprocal | 54.5% (68%) | 55.9% (67%) | 51.6% (65%) | 64.5% (91%) |
| `full` of n × n, against the schoolbook method | 100.0% (100%) | 49.6% (104%) | 8.6% (23%) | 2.1% (3%) |
| `full` of 2n × n, against the schoolbook method | 100.0% (100%) | 41.5% (100%) | 6.2% (14%) | 2.0% (3%) |

## How long products take
To time them, run `stet build bench/main.stet -o tmp/bench && tmp/bench`. bench/load.stet times a mix of calls, as a library makes them to divide and reduce. On one x86-64 machine with AVX-512, calls took about this long, and without AVX-512 those in vectors took up to about twice as long:

| Words | `big.Nat.mul` | `full` | Low half | Middle third | Reciprocal |
|-:|-:|-:|-:|-:|-:|
| 4 | 26 ns | 19 ns | 8 ns | 13 ns | 24 ns |
| 16 | 125 ns | 98 ns | 56 ns | 82 ns | 97 ns |
| 100 | 2.9 µs | 1.3 µs | 0.65 µs | 1.1 µs | 1.2 µs |
| 1,000 | 114 µs | 15 µs | 14 µs | 14 µs | 25 µs |
| 10,000 | 950 µs | 300 µs | 190 µs | 420 µs | 420 µs |

`big.Nat.mul` overtakes `full` at about 65,000 words, and from about 100,000 it gives the whole product sooner than this package gives half of it. At a million words it's three times as fast.

Time follows the count only roughly, since digits take longer for theirs than a transform does. Of 7,600 random windows of 120 to 12,000 words, one in 300 took over 1.15 times as long as `full`, and the worst took 1.4 times. Those save almost none of its multiplications.

For a one-word divisor, `big.Nat`'s division is about 20 times as fast as `reciprocal` at 10,000 words of quotient, and 200 times at a million.

## How it divides
A one-word divisor takes Möller and Granlund's method. A short quotient or divisor takes long division, a word at a time. The rest take Barrett's method, which finds each block of the quotient from a high half, and its remainder from a low one.

If P is what `full` takes for the quotient's size by the divisor's, the dearest division that searches have found takes about 4.7P multiplications. Both answers for 2,000 words by 1,000 take 510,736, or 294,912 if the divisor is prepared. The one processor division that starts a reciprocal isn't counted.

The quotient alone leaves out the terms that only the remainder needs, if the divisor has over three words. If it's at most a third as long as the divisor, its cost doesn't depend on the divisor's length: 10,009 words by 10,000 take 109 multiplications. But a dividend that's at or near a multiple of the divisor may need the remainder after all, and that counts as a widening. The remainder alone costs what both answers do.

## How long divisions take
To time them, run `stet build bench/division.stet -o tmp/division && tmp/division`. On one x86-64 machine with AVX-512, calls on random words took about this long:

| Words | `big.Nat.div_rem` | `divide` | `quotient` | `divide_prepared` | `quotient_prepared` |
|-:|-:|-:|-:|-:|-:|
| 8 by 4 | 59 ns | 44 ns | 48 ns | 38 ns | 29 ns |
| 32 by 16 | 360 ns | 300 ns | 230 ns | 170 ns | 110 ns |
| 200 by 100 | 7.8 µs | 3.2 µs | 2.3 µs | 2.2 µs | 1.2 µs |
| 2,000 by 1,000 | 260 µs | 72 µs | 52 µs | 38 µs | 19 µs |
| 20,000 by 10,000 | 6.6 ms | 1.0 ms | 0.81 ms | 0.61 ms | 0.30 ms |
| 10,000 by 1 | 39 µs | 40 µs | 40 µs | 40 µs | 40 µs |
| 10,000 by 50 | 440 µs | 150 µs | 160 µs | 150 µs | 150 µs |
| 10,009 by 10,000 | 70 µs | 63 µs | 130 ns | 63 µs | 130 ns |

With `--all`, it compares 400 shapes, with quotients and divisors of 1 to 30,000 words, and no words to spare. In three runs on a noisier machine, the slowest shape took 1.05 to 1.19 times as long as `big.Nat`. Every shape was at least 5 ns within the limit, which is a fifth slower than `big.Nat` and 5 ns on top. The shortest calls take about 30 ns or less, so a nanosecond or two changes their shares a lot.

Words to spare take time to pass over or to fill, and that limit doesn't cover them. 20 words by 10 take up to 210 ns if everything is 64 words wide, and 1 µs at 1,000, where `big.Nat` takes 170 ns on the trimmed numbers. One word by 1,000 takes 46 ns to its 10, just to fill the top of the remainder with zeros.
