// Computes just the words of a long product that a caller needs, and divides with their help.
//
// A number is a slice of 64-bit words with the lowest first, and may have zeros at the top or no
// words at all. The size of `out` says how many words are wanted. What `out` and `scratch` hold
// before a call doesn't matter.
//
// Each result is stated twice. It's proved on the condition `floats_were_right`, that the two
// methods in floats kept to their bounds in this call, which always holds for short operands.
// Without that condition, it's tested.

pub module

// This makes the prover show that every index is in range, and so that the quotes are enough.
must only panic explicitly

import ./core/divide/division
import ./core/divide/divisors { plain, unpack }
import ./core/floats/direct { floats_were_right }
import ./core/lemmas/carries
import ./core/lemmas/numbers
import ./core/multiply/products
import ./core/multiply/routes
import ./core/newton
import ./core/words { Tally }

// What a call cost.
pub data Work {
  multiplications: i128,  // Of one word by another.
  widenings: Int,         // How many times more columns had to be computed to settle a carry.
}

// Describes an approximate result. Read as one number, the result is never above the exact one, and
// at most `max_error` below it. That's 0 unless an omitted carry came too close to call, and
// then 1.
pub data Approximation { max_error: MaxError, work: Work }

pub type MaxError = Int where 0 <= it <= 1

// The words of scratch space that are enough for any product or window up to these sizes.
pub fn scratch_size(a_size: Size, b_size: Size, out_size: Size) -> Int {
  routes.scratch_size(a_size, b_size, out_size)
}

// Sets `out` to all of a * b.
pub fn full(edit out: [u64], a: [u64], b: [u64], edit scratch: [u64]) -> Work {
  require out.size == a.size + b.size, scratch.size >= scratch_size(a.size, b.size, out.size)
  tested claim value(out) == value(a) * value(b)
  claim if floats_were_right() { value(out) == value(a) * value(b) }
  claim if min(a.size, b.size) < 12 { floats_were_right() }
  claim never allocates
  claim terminates
  claim is_untouched_from(scratch_size(a.size, b.size, out.size), old scratch, scratch)

  var tally = Tally {}
  quoted = scratch_size(a.size, b.size, out.size)
  products.multiply(edit out, a, b, edit scratch[..quoted], edit tally)
  work_of(tally)
}

// Sets `out` to the lowest words of a * b. No carry leads into those, so they're always exact.
pub fn low(edit out: [u64], a: [u64], b: [u64], edit scratch: [u64]) -> Work {
  require scratch.size >= scratch_size(a.size, b.size, out.size)
  tested claim value(out) == product_words(a, b, 0, out.size)
  claim if floats_were_right() { value(out) == product_words(a, b, 0, out.size) }
  claim if min(a.size, b.size) < 12 { floats_were_right() }
  claim never allocates
  claim terminates
  claim is_untouched_from(scratch_size(a.size, b.size, out.size), old scratch, scratch)

  var tally = Tally {}
  _ = routes.compute(:low, edit out, a, b, 0, edit scratch, edit tally)
  work_of(tally)
}

// Sets `out` to the words of a * b from `start` on. Words past the product's end are zeros.
pub fn window(edit out: [u64], a: [u64], b: [u64], start: Size, edit scratch: [u64]) -> Work {
  require scratch.size >= scratch_size(a.size, b.size, out.size)
  tested claim value(out) == product_words(a, b, start, out.size)
  claim if floats_were_right() { value(out) == product_words(a, b, start, out.size) }
  claim if min(a.size, b.size) < 12 { floats_were_right() }
  claim never allocates
  claim terminates
  claim is_untouched_from(scratch_size(a.size, b.size, out.size), old scratch, scratch)

  var tally = Tally {}
  _ = routes.compute(:exact, edit out, a, b, start, edit scratch, edit tally)
  work_of(tally)
}

// Sets `out` to the highest of the a.size + b.size words of a * b.
pub fn high(edit out: [u64], a: [u64], b: [u64], edit scratch: [u64]) -> Work {
  require out.size <= a.size + b.size, scratch.size >= scratch_size(a.size, b.size, out.size)
  tested claim value(out) == value(a) * value(b) / weight(a.size + b.size - out.size)
  claim if floats_were_right() {
    value(out) == value(a) * value(b) / weight(a.size + b.size - out.size)
  }

  claim if min(a.size, b.size) < 12 { floats_were_right() }
  claim never allocates
  claim terminates
  claim is_untouched_from(scratch_size(a.size, b.size, out.size), old scratch, scratch)

  proof carries.top_words_fit(a, b, out.size)
  window(edit out, a, b, a.size + b.size - out.size, edit scratch)
}

// Like `window`, but reports a carry that's too close to call, instead of widening to settle it.
// It widens only if that carry would wrap `out` around from all ones to zero.
pub fn approximate_window(
  edit out: [u64],
  a: [u64],
  b: [u64],
  start: Size,
  edit scratch: [u64],
) -> Approximation {
  require scratch.size >= scratch_size(a.size, b.size, out.size)
  tested claim 0 <= product_words(a, b, start, out.size) - value(out) <= result.max_error
  claim if floats_were_right() {
    0 <= product_words(a, b, start, out.size) - value(out) <= result.max_error
  }

  claim if min(a.size, b.size) < 12 { floats_were_right() }
  claim if start + out.size >= a.size + b.size { result.work.widenings == 0 }
  claim never allocates
  claim terminates
  claim is_untouched_from(scratch_size(a.size, b.size, out.size), old scratch, scratch)

  var tally = Tally {}
  is_exact = routes.compute(:approximate, edit out, a, b, start, edit scratch, edit tally)
  Approximation { max_error: Int(not is_exact), work: work_of(tally) }
}

// Like `high`, but never widens.
pub fn approximate_high(edit out: [u64], a: [u64], b: [u64], edit scratch: [u64]) -> Approximation {
  require out.size <= a.size + b.size, scratch.size >= scratch_size(a.size, b.size, out.size)
  tested claim 0
    <= product_words(a, b, a.size + b.size - out.size, out.size) - value(out)
    <= result.max_error
  claim if floats_were_right() {
    0 <= product_words(a, b, a.size + b.size - out.size, out.size) - value(out) <= result.max_error
  }

  claim if min(a.size, b.size) < 12 { floats_were_right() }
  claim result.work.widenings == 0
  claim never allocates
  claim terminates
  claim is_untouched_from(scratch_size(a.size, b.size, out.size), old scratch, scratch)

  approximate_window(edit out, a, b, a.size + b.size - out.size, edit scratch)
}

// The words of scratch space that are enough for a reciprocal up to this size, of any divisor.
pub fn reciprocal_scratch_size(out_size: Size) -> Int { newton.scratch_size(out_size) }

// Sets `out` to the quotient, rounded down, of divisor.size + out.size - 1 all-ones words by the
// divisor. The divisor's top word mustn't be zero, so that the quotient always fits.
pub fn reciprocal(edit out: [u64], divisor: [u64], edit scratch: [u64]) -> Work {
  require divisor.size > 0, divisor[divisor.size - 1] != 0
  require scratch.size >= reciprocal_scratch_size(out.size)
  tested claim value(out) == reciprocal_words(divisor, out.size)
  claim if floats_were_right() { value(out) == reciprocal_words(divisor, out.size) }
  claim if out.size < 12 { floats_were_right() }
  claim never allocates
  claim terminates
  claim is_untouched_from(reciprocal_scratch_size(out.size), old scratch, scratch)

  var tally = Tally {}
  quoted = reciprocal_scratch_size(out.size)
  newton.exact(edit out, divisor, :windows, edit scratch[..quoted], edit tally)
  work_of(tally)
}

// Like `reciprocal`, but reports a last word that's too close to call, instead of multiplying back.
pub fn approximate_reciprocal(
  edit out: [u64],
  divisor: [u64],
  edit scratch: [u64],
) -> Approximation {
  require divisor.size > 0, divisor[divisor.size - 1] != 0
  require scratch.size >= reciprocal_scratch_size(out.size)
  tested claim 0 <= reciprocal_words(divisor, out.size) - value(out) <= result.max_error
  claim if floats_were_right() {
    0 <= reciprocal_words(divisor, out.size) - value(out) <= result.max_error
  }

  claim if out.size < 12 { floats_were_right() }
  claim never allocates
  claim terminates
  claim is_untouched_from(reciprocal_scratch_size(out.size), old scratch, scratch)

  var tally = Tally {}
  quoted = reciprocal_scratch_size(out.size)
  is_exact = newton.approximate(edit out, divisor, :windows, edit scratch[..quoted], edit tally)
  Approximation { max_error: Int(not is_exact), work: work_of(tally) }
}

// Gives the same answer as `reciprocal` by the same steps, but each step computes its two products
// in full. It's only here to measure what the windows save.
pub fn reciprocal_by_full_products(edit out: [u64], divisor: [u64], edit scratch: [u64]) -> Work {
  require divisor.size > 0, divisor[divisor.size - 1] != 0
  require scratch.size >= reciprocal_scratch_size(out.size)
  tested claim value(out) == reciprocal_words(divisor, out.size)
  claim if floats_were_right() { value(out) == reciprocal_words(divisor, out.size) }
  claim if out.size < 12 { floats_were_right() }
  claim never allocates
  claim terminates
  claim is_untouched_from(reciprocal_scratch_size(out.size), old scratch, scratch)

  var tally = Tally {}
  quoted = reciprocal_scratch_size(out.size)
  newton.exact(edit out, divisor, :full, edit scratch[..quoted], edit tally)
  work_of(tally)
}

// The words of scratch space that are enough to prepare a divisor up to this size, or to divide any
// dividend by one.
pub fn division_scratch_size(divisor_size: Size) -> Int { division.scratch_size(divisor_size) }

// The size of a number without the zeros at its top. It isn't inline, so that a caller's test of it
// counts towards the `require` clauses below.
pub fn trimmed_size(number: [u64]) -> Size {
  claim result == length(number)

  // A user's release needs that spelled out, since it doesn't follow a recursive spec.
  claim result <= number.size, result == 0 or number[result - 1] != 0
  claim every i in result..number.size { number[i] == 0 }
  claim never allocates

  words.trimmed_size(number)
}

// The words that are always enough for a quotient, if `divisor_size` is the divisor's trimmed size.
// A remainder needs as many as that.
pub fn quotient_size(dividend_size: Size, divisor_size: Size) -> Int {
  max(dividend_size - divisor_size + 1, 0)
}

// Whether the quotient's value fits in `size` words, which is all that its output has to allow.
pub inline fn holds_quotient(size: Size, dividend: [u64], divisor: [u64]) -> Bool {
  claim if length(divisor) > 0 { result == (quotient_of(dividend, divisor) < weight(size)) }
  claim never allocates

  proof if length(divisor) > 0 { numbers.fits_by_lengths(dividend, divisor, size) }

  // The usual sizes need no pass over the words.
  if size >= dividend.size or (words.is_trimmed(divisor) and size > dividend.size - divisor.size) {
    return true
  }

  (m, n) = (trimmed_size(dividend), trimmed_size(divisor))
  size > m - n or (size == m - n and words.is_less(dividend[size..m], divisor[..n]))
}

// Sets both answers of a division, whose quotient is rounded down. Here and in the calls below, the
// divisor mustn't be zero, zeros at the top of an operand cost no multiplications, and an output's
// words above its answer are set to zero.
// allow(slow-guard): it skips the same zeros anyway.
pub fn divide(
  edit quotient: [u64],
  edit remainder: [u64],
  dividend: [u64],
  divisor: [u64],
  edit scratch: [u64],
) -> Work {
  require 0 < trimmed_size(divisor) <= remainder.size
  require holds_quotient(quotient.size, dividend, divisor)
  require scratch.size >= division_scratch_size(divisor.size)
  tested claim is_division(quotient, remainder, dividend, divisor)
  claim if floats_were_right() { is_division(quotient, remainder, dividend, divisor) }
  claim if is_short_division(dividend, divisor) { floats_were_right() }
  claim never allocates
  claim terminates
  claim is_untouched_from(division_scratch_size(divisor.size), old scratch, scratch)

  work_of(division.both(edit quotient, edit remainder, dividend, plain(divisor), edit scratch))
}

// Sets `out` to just the quotient.
// allow(slow-guard): it skips the same zeros anyway.
pub fn quotient(edit out: [u64], dividend: [u64], divisor: [u64], edit scratch: [u64]) -> Work {
  require trimmed_size(divisor) > 0, holds_quotient(out.size, dividend, divisor)
  require scratch.size >= division_scratch_size(divisor.size)
  tested claim value(out) == quotient_of(dividend, divisor)
  claim if floats_were_right() { value(out) == quotient_of(dividend, divisor) }
  claim if is_short_division(dividend, divisor) { floats_were_right() }
  claim never allocates
  claim terminates
  claim is_untouched_from(division_scratch_size(divisor.size), old scratch, scratch)

  work_of(division.quotient_alone(edit out, dividend, plain(divisor), edit scratch))
}

// Sets `out` to just the remainder.
// allow(slow-guard): it skips the same zeros anyway.
pub fn remainder(edit out: [u64], dividend: [u64], divisor: [u64], edit scratch: [u64]) -> Work {
  require 0 < trimmed_size(divisor) <= out.size
  require scratch.size >= division_scratch_size(divisor.size)
  tested claim value(out) == remainder_of(dividend, divisor)
  claim if floats_were_right() { value(out) == remainder_of(dividend, divisor) }
  claim if is_short_division(dividend, divisor) { floats_were_right() }
  claim never allocates
  claim terminates
  claim is_untouched_from(division_scratch_size(divisor.size), old scratch, scratch)

  work_of(division.remainder_alone(edit out, dividend, plain(divisor), edit scratch))
}

// The words that are enough to hold a prepared divisor up to this size.
pub fn prepared_size(divisor_size: Size) -> Int { divisors.prepared_size(divisor_size) }

// Puts a copy of the divisor and its reciprocal in `prepared`, for the three calls below. Those
// only read it. If it's altered, they may panic or give a wrong answer.
// allow(slow-guard): it skips the same zeros anyway.
pub fn prepare(edit prepared: [u64], divisor: [u64], edit scratch: [u64]) -> Work {
  require trimmed_size(divisor) > 0, prepared.size >= prepared_size(divisor.size)
  require scratch.size >= division_scratch_size(divisor.size)
  claim has_divisor(prepared) and divisor_in(prepared) == divisor[..trimmed_size(divisor)]

  // A user's release needs these parts of that, since it doesn't follow a claim that runs a loop.
  claim divisor_in(prepared).size <= divisor.size
  claim if words.is_trimmed(divisor) { divisor_in(prepared) == divisor }
  tested claim is_prepared(prepared)
  claim if floats_were_right() { is_prepared(prepared) }
  claim if trimmed_size(divisor) < 10 { floats_were_right() }
  claim never allocates
  claim terminates
  claim is_untouched_from(prepared_size(divisor.size), old prepared, prepared)
  claim is_untouched_from(division_scratch_size(divisor.size), old scratch, scratch)

  var tally = Tally {}
  n = trimmed_size(divisor)
  (size, quoted) = (prepared_size(n), division_scratch_size(n))
  divisors.prepare(edit prepared[..size], divisor[..n], edit scratch[..quoted], edit tally)
  words.clear_from(edit prepared[..prepared_size(divisor.size)], size)
  work_of(tally)
}

// Whether `prepared` has the form of a prepared divisor, with the mark that tells one from a plain
// number. Its reciprocal isn't checked.
pub fn has_divisor(prepared: [u64]) -> Bool { divisors.has_divisor(prepared) }

// The divisor that was prepared, without any zeros at its top.
pub fn divisor_in(prepared: [u64]) -> [u64] {
  require has_divisor(prepared)

  divisors.divisor_in(prepared)
}

// Like `holds_quotient`.
pub inline fn holds_quotient_prepared(size: Size, dividend: [u64], prepared: [u64]) -> Bool {
  require has_divisor(prepared)
  claim result == (quotient_of(dividend, divisor_in(prepared)) < weight(size))
  claim never allocates

  holds_quotient(size, dividend, divisor_in(prepared))
}

// Like `divide`.
// allow(slow-guard): it skips the same zeros anyway.
pub fn divide_prepared(
  edit quotient: [u64],
  edit remainder: [u64],
  dividend: [u64],
  prepared: [u64],
  edit scratch: [u64],
) -> Work {
  require has_divisor(prepared), remainder.size >= divisor_in(prepared).size
  require holds_quotient_prepared(quotient.size, dividend, prepared)
  require scratch.size >= division_scratch_size(divisor_in(prepared).size)
  tested claim if is_prepared(prepared) {
    is_division(quotient, remainder, dividend, divisor_in(prepared))
  }

  claim if floats_were_right() and is_prepared(prepared) {
    is_division(quotient, remainder, dividend, divisor_in(prepared))
  }

  claim if is_short_division(dividend, divisor_in(prepared)) { floats_were_right() }
  claim never allocates
  claim terminates
  claim is_untouched_from(division_scratch_size(divisor_in(prepared).size), old scratch, scratch)

  work_of(division.both(edit quotient, edit remainder, dividend, unpack(prepared), edit scratch))
}

// Like `quotient`.
// allow(slow-guard): it skips the same zeros anyway.
pub fn quotient_prepared(
  edit out: [u64],
  dividend: [u64],
  prepared: [u64],
  edit scratch: [u64],
) -> Work {
  require has_divisor(prepared), holds_quotient_prepared(out.size, dividend, prepared)
  require scratch.size >= division_scratch_size(divisor_in(prepared).size)
  tested claim if is_prepared(prepared) {
    value(out) == quotient_of(dividend, divisor_in(prepared))
  }

  claim if floats_were_right() and is_prepared(prepared) {
    value(out) == quotient_of(dividend, divisor_in(prepared))
  }

  claim if is_short_division(dividend, divisor_in(prepared)) { floats_were_right() }
  claim never allocates
  claim terminates
  claim is_untouched_from(division_scratch_size(divisor_in(prepared).size), old scratch, scratch)

  work_of(division.quotient_alone(edit out, dividend, unpack(prepared), edit scratch))
}

// Like `remainder`.
pub fn remainder_prepared(
  edit out: [u64],
  dividend: [u64],
  prepared: [u64],
  edit scratch: [u64],
) -> Work {
  require has_divisor(prepared), out.size >= divisor_in(prepared).size
  require scratch.size >= division_scratch_size(divisor_in(prepared).size)
  tested claim if is_prepared(prepared) {
    value(out) == remainder_of(dividend, divisor_in(prepared))
  }

  claim if floats_were_right() and is_prepared(prepared) {
    value(out) == remainder_of(dividend, divisor_in(prepared))
  }

  claim if is_short_division(dividend, divisor_in(prepared)) { floats_were_right() }
  claim never allocates
  claim terminates
  claim is_untouched_from(division_scratch_size(divisor_in(prepared).size), old scratch, scratch)

  work_of(division.remainder_alone(edit out, dividend, unpack(prepared), edit scratch))
}

fn work_of(tally: Tally) -> Work {
  Work { multiplications: tally.multiplications, widenings: tally.widenings }
}

// The claims above are written in these terms, whose arithmetic is exact. They're never compiled.

// words[0] + words[1] B + words[2] B^2 and so on, where B is 2^64.
pub spec fn value(words: [u64]) -> Int { numbers.value(words) }

// B to the power of `position`.
pub spec fn weight(position: Int) -> Int {
  claim result > 0

  numbers.weight(position)
}

// The size of a number without the zeros at its top.
pub spec fn length(number: [u64]) -> Int {
  claim 0 <= result <= number.size, result == 0 or number[result - 1] != 0
  claim every i in result..number.size { number[i] == 0 }

  numbers.length(number)
}

pub spec fn product_words(a: [u64], b: [u64], start: Int, count: Int) -> Int {
  value(a) * value(b) / weight(start) % weight(count)
}

pub spec fn reciprocal_words(divisor: [u64], count: Int) -> Int {
  if value(divisor) == 0 { 0 } else { (weight(divisor.size + count - 1) - 1) / value(divisor) }
}

pub spec fn is_division(
  quotient: [u64],
  remainder: [u64],
  dividend: [u64],
  divisor: [u64],
) -> Bool {
  value(quotient) * value(divisor) + value(remainder) == value(dividend)
    and value(remainder) < value(divisor)
}

pub spec fn quotient_of(dividend: [u64], divisor: [u64]) -> Int {
  if value(divisor) == 0 { 0 } else { value(dividend) / value(divisor) }
}

pub spec fn remainder_of(dividend: [u64], divisor: [u64]) -> Int {
  if value(divisor) == 0 { 0 } else { value(dividend) % value(divisor) }
}

// Whether the divisor or the quotient has fewer than 10 words, once the operands are trimmed.
pub spec fn is_short_division(dividend: [u64], divisor: [u64]) -> Bool {
  min(length(divisor), length(dividend) - length(divisor) + 1) < 10
}

// Whether `prepared` has a divisor and its reciprocal, as `prepare` leaves them.
pub spec fn is_prepared(prepared: [u64]) -> Bool {
  prepared.size <= 1 << 56 and has_divisor(prepared) and unpack(prepared).is_intact()
}

pub spec fn is_untouched_from(start: Int, before: [u64], after: [u64]) -> Bool {
  after.size == before.size and every i in max(start, 0)..before.size { after[i] == before[i] }
}
