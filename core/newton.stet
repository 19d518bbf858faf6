// Reciprocals, by Newton's iteration.
//
// Shift the divisor until it reads as D = 1 + F, with a fraction F. An estimate Y of 1/D is a
// fraction too. Its residual is E = 1 - D Y, and the next estimate is Y + Y E, whose error is D
// times the square of Y's. Neither product is needed in full. The high words of D Y are known to be
// all ones and its low words are too small to matter, so it's a middle product. Of Y E, only the
// high words matter.

import ./floats/direct { floats_were_right }
import ./lemmas/columns { column_sum }
import ./lemmas/estimates { is_estimate }
import ./lemmas/newton_answers { is_answer, is_fraction, is_shifted, leads_at }
import ./lemmas/newton_steps { is_reciprocal, is_residual, is_step }
import ./lemmas/numbers { base, value, weight }
import ./multiply/band
import ./multiply/karatsuba
import ./multiply/unrolled
import ./multiply/windows
import ./words { Tally, leading_bit }

// How a step multiplies. Full products are only there to measure what the windows save.
pub type Products = windows | full

// The scratch space that this module's functions need for a reciprocal of `size` words.
pub fn scratch_size(size: Size) -> Int { 9 * size + 32 }

// Sets `out` to (B^(divisor.size + out.size - 1) - 1) / divisor, rounded down.
pub inline fn exact(
  edit out: [u64],
  divisor: [u64],
  products: Products,
  edit scratch: [u64],
  edit tally: Tally,
) {
  require divisor.size > 0, divisor[divisor.size - 1] != 0, scratch.size >= scratch_size(out.size)
  claim if floats_were_right() { is_answer(out, divisor, true) }
  claim if out.size < direct.fewest_rows { floats_were_right() }

  if not approximate(edit out, divisor, products, edit scratch, edit tally) {
    settle(edit out, divisor, edit scratch, edit tally)
  }
}

// The answer is `out` or the next number, whose product with the divisor is so near to the power of
// B that one word of it shows which is greater.
fn settle(edit out: [u64], divisor: [u64], edit scratch: [u64], edit tally: Tally) {
  require divisor.size > 0, scratch.size >= scratch_size(out.size)
  proved require value(out) < weight(out.size) - 1
  claim if floats_were_right() and is_answer(old out, divisor, false) {
    is_answer(out, divisor, true)
  }

  claim if out.size < direct.fewest_rows { floats_were_right() }

  _ = words.add_word(edit out, 1)
  var sign = [u64(0)]
  windows.exact(edit sign, divisor, out, divisor.size - 1, edit scratch, edit tally)
  proof newton_answers.sign_decides(sign, out, divisor)
  if not words.has_top_bit(sign[0]) {
    _ = words.subtract_word(edit out, 1)
    prove value(out) == value(old out) by { numbers.fits(out) }
  }
}

// Sets `out` as `exact` does, or to one less. Returns true if it's sure that it's exact.
pub inline fn approximate(
  edit out: [u64],
  divisor: [u64],
  products: Products,
  edit scratch: [u64],
  edit tally: Tally,
) -> Bool {
  require divisor.size > 0, divisor[divisor.size - 1] != 0, scratch.size >= scratch_size(out.size)
  claim if floats_were_right() { is_answer(out, divisor, result) }
  claim result or value(out) < weight(out.size) - 1
  claim if out.size < direct.fewest_rows { floats_were_right() }

  proof numbers.fits(out)

  if out.is_empty() { return true }

  shift = leading_bit(divisor[divisor.size - 1])
  is_short = products is :windows and out.size <= min(divisor.size, longest_unrolled)
  is_sure = if is_short and not needs_guard_word(longest_unrolled, shift) {
    tally.count(unrolled_multiplications[out.size])
    choose_approximate<1, longest_unrolled>(edit out, divisor, shift)
  } else {
    approximate_any(edit out, divisor, shift, products, edit scratch, edit tally)
  }

  proof newton_answers.cannot_grow(out, divisor)

  is_sure or words.is_all_ones(out)
}

pub spec fn is_two_words(y: [u64], top: Int, shift: Int) -> Bool {
  0 <= shift < 64 and value(y) * (top + 1) <= (1 << 256) * (1 << shift) <= (value(y) + 41) * top
}

// Two words of Y, for a divisor that starts with these three, whose leading one is bit `shift`.
pub inline fn two_words(top: [u64; 3], shift: Int, edit tally: Tally) -> [u64; 2] {
  require 0 <= shift < 64
  proved require leads_at(top, shift)
  claim is_two_words(result, value(top), shift)

  var fraction = [u64(0); 2], y = [u64(0); 2]
  shift_down(edit fraction, top, shift)
  estimate_unrolled<2>(edit y, fraction)
  proof two_words_suit_top(y, fraction, top, shift)
  tally.count(unrolled_multiplications[2])
  y
}

proof fn two_words_suit_top(y: [u64], fraction: [u64], top: [u64], shift: Int) {
  require y.size == 2, top.size == 3, leads_at(top, shift)
  require is_shifted(fraction, top, 1 << shift), is_near(y, fraction)
  claim is_two_words(y, value(top), shift)

  (bit, d) = (1 << shift, weight(2) + value(fraction))
  numbers.first_weights()
  numbers.division_is_unique(top[2], bit, 1, top[2] - bit)
  prove d * bit <= value(top) < (d + 1) * bit
  mul_monotonic(value(y) * (d + 1), 1 << 256, bit)
  mul_monotonic(1 << 256, (value(y) + 41) * d, bit)
}

// Y has as many bits beneath the answer as the divisor's top word has beneath its leading one,
// which is bit `shift`. Those guard the answer from Y's error. If they're too few, so does another
// word.
inline fn needs_guard_word(size: Size, shift: Int) -> Bool {
  claim if not result and shift < 64 { 0 <= shift and error_bound(size) << 32 <= 1 << shift }

  error_bound(size).bit_width() + 32 > shift
}

fn approximate_any(
  edit out: [u64],
  divisor: [u64],
  shift: Int,
  products: Products,
  edit scratch: [u64],
  edit tally: Tally,
) -> Bool {
  require divisor.size > 0, 0 <= shift < 64, out.size > 0, scratch.size >= scratch_size(out.size)
  proved require leads_at(divisor, shift)
  claim if floats_were_right() { is_answer(out, divisor, result) }
  claim if out.size < direct.fewest_rows { floats_were_right() }

  extra = Int(needs_guard_word(out.size, shift))
  size = out.size + extra

  // These go at the end of the scratch space, since vectors are faster where it's aligned.
  y_at = scratch.size - size - 2
  rest = y_at - size
  take_fraction(edit scratch[rest..y_at], divisor, shift)
  estimate(edit scratch[y_at..], scratch[rest..y_at], products, edit scratch[..rest], edit tally)

  y = scratch[y_at + 2..]
  is_sure = take_answer(edit out, y, shift)
  proof newton_answers.answered(out, y, scratch[rest..y_at], divisor, 1 << shift, error_bound(size))
  is_sure
}

// Sets `out` to an estimate without its guard bits, and its guard word if it has one. Returns
// whether those have room for its error.
inline fn take_answer(edit out: [u64], y: [u64], shift: Int) -> Bool {
  require 0 <= shift < 64, 0 < out.size <= y.size <= out.size + 1
  spec unit = weight(y.size - out.size) * (1 << shift)
  proved require y.size > out.size or error_bound(y.size) <= 1 << shift
  claim value(out) * unit <= value(y) < (value(out) + 1) * unit
  claim result == (value(y) + error_bound(y.size) < (value(out) + 1) * unit)

  extra = y.size - out.size
  shift_down(edit out[..out.size - 1], y[extra..], shift)
  out[out.size - 1] = y[y.size - 1] >> shift
  proof {
    numbers.first_weights()
    numbers.one_more_word(out, out.size - 1)
    prove value(out) * (1 << shift) + y[extra] % (1 << shift) == value(y[extra..])
  }

  error = u64(error_bound(y.size))
  stays_below(y[extra], if extra == 0 { error } else { u64(y[0] +% error < error) }, shift)
}

// Whether adding to a word leaves its bits from `shift` on as they are.
inline fn stays_below(word: u64, error: u64, shift: Int) -> Bool {
  require 0 <= shift < 64
  claim if error <= 1 << shift { result == (word % (1 << shift) + error < 1 << shift) }

  ((word +% error) ^ word) >> shift == 0
}

// Sets `fraction` to the divisor's bits beneath its leading one, which is bit `shift` of its top
// word.
inline fn take_fraction(edit fraction: [u64], divisor: [u64], shift: Int) {
  require divisor.size > 0, 0 <= shift < 64
  proved require leads_at(divisor, shift)
  claim is_fraction(fraction, divisor, 1 << shift)

  if fraction.size < divisor.size {
    shift_down(edit fraction, divisor[divisor.size - fraction.size - 1..], shift)
    proof newton_answers.top_is_fraction(
      fraction,
      divisor[divisor.size - fraction.size - 1..],
      divisor,
      1 << shift,
    )
  } else {
    lowest = fraction.size - divisor.size
    for i in 0..lowest { fraction[i] = 0 }
    fraction[lowest] = bits_from(0, divisor[0], shift)
    shift_down(edit fraction[lowest + 1..], divisor, shift)
    proof newton_answers.shifted_over(fraction[lowest..], 0, divisor, 1 << shift)
    proof newton_answers.padded_is_fraction(fraction, divisor, 1 << shift)
  }
}

inline fn shift_down(edit out: [u64], x: [u64], shift: Int) {
  require x.size == out.size + 1, 0 <= shift < 64
  claim is_shifted(out, x, 1 << shift)

  spec bit = 1 << shift

  for i in 0..out.size {
    invariant value(out[..i]) * bit + x[0] % bit == value(x[..i]) + weight(i) * (x[i] % bit)

    out[i] = bits_from(x[i], x[i + 1], shift)
    proof {
      numbers.one_more_word(out, i)
      numbers.one_more_word(x, i)
    }
  }

  proof numbers.one_more_word(x, out.size)
}

// The 64 bits of two words from bit `shift` on.
inline fn bits_from(low: u64, high: u64, shift: Int) -> u64 {
  require 0 <= shift < 64
  claim result * (1 << shift) + low % (1 << shift) == low + base() * (high % (1 << shift))

  (low >> shift) | ((high <<% 1) <<% (63 - shift))
}

// An estimate is below 1/D by at least one unit of its last word, and at most this many. The first
// is within 4. A step from k words loses at most 2 k + 7 by rounding, and with a word to spare,
// less than 1 by the square of its old error. The steps to 2 and 4 words have none to spare, and
// end within 2 * 4^2 + 9 and 2 * 41^2 + 11.
fn error_bound(size: Size) -> Int { 2 * size + 3400 }

// The same, but with the closer bounds that the steps to 2 and 4 words rely on.
spec fn worst_error(size: Int) -> Int {
  if size == 1 { 4 } else if size == 2 { 41 } else { 2 * size + 3400 }
}

spec fn is_near(y: [u64], fraction: [u64]) -> Bool {
  is_reciprocal(y, fraction, worst_error(y.size))
}

// Whether a step from one size to another keeps to those bounds.
spec fn keeps_bounds(known: Int, size: Int) -> Bool {
  is_step(known, size - known, worst_error(known), worst_error(size))
}

// The size of the estimate that a step to `size` words starts from.
fn known_size(size: Size) -> Int {
  claim if size >= 2 { keeps_bounds(result, size) }

  if size == 2 or size == 4 { return size / 2 }

  // The square of an error of more than 31 bits needs two spare words.
  if error_bound(size) < 1 << 31 { size / 2 + 1 } else { (size + 1) / 2 + 1 }
}

// Sets y[2..] to an estimate of 1/D, given as many of F's top words. The two words beneath it are
// scratch space.
fn estimate(
  edit y: [u64],
  fraction: [u64],
  products: Products,
  edit scratch: [u64],
  edit tally: Tally,
) {
  require fraction.size >= 1, y.size == fraction.size + 2
  require scratch.size >= step_scratch_size(fraction.size)
  claim if floats_were_right() { is_near(y[2..], fraction) }
  claim if fraction.size <= direct.fewest_rows { floats_were_right() }
  claim terminates
  decreases fraction.size

  size = fraction.size
  if size == 1 or (size <= longest_unrolled and products is :windows) {
    tally.count(unrolled_multiplications[size])
    choose_estimate<1, longest_unrolled>(edit y[2..], fraction)
    return
  }

  gained = size - known_size(size)

  // allow(deep-input): each level halves the size
  estimate(edit y[gained..], fraction[gained..], products, edit scratch, edit tally)
  refine(edit y, gained, fraction, products, edit scratch, edit tally)
}

fn step_scratch_size(size: Size) -> Int { 6 * size + 16 }

// One step, which adds `gained` words to the estimate at the top of `y`. Each product has a guard
// word beneath the new estimate's last, and ends at the old estimate's last.
fn refine(
  edit y: [u64],
  gained: Size,
  fraction: [u64],
  products: Products,
  edit scratch: [u64],
  edit tally: Tally,
) {
  require 1 <= gained, 2 * gained <= fraction.size <= 2 * gained + 3, y.size == fraction.size + 2
  require scratch.size >= step_scratch_size(fraction.size)
  proved require keeps_bounds(fraction.size - gained, fraction.size)
  claim if floats_were_right() and is_near((old y)[gained + 2..], fraction[gained..]) {
    is_near(y[2..], fraction)
  }

  claim if fraction.size <= direct.fewest_rows { floats_were_right() }

  known = fraction.size - gained
  width = gained + 2
  multiply(edit y[..width], fraction, y[width..], known - 1, products, edit scratch, edit tally)

  spec old_estimate = (old y)[width..]
  spec middle = y[..width]

  // D Y is F Y + Y, and flipping its bits subtracts it from 1.
  _carry = words.add_word(edit y[1..width], margin(known))
  spec with_margin = y[..width]
  y[width - 1] = y[width - 1] +% y[width]
  spec sum = y[..width]
  flip(edit y[1..width])
  spec residual = y[1..width]
  proof {
    prove y[width..] == old_estimate, sum[..width - 1] == with_margin[..width - 1]
    numbers.without_lowest(with_margin)
    numbers.one_more_word(with_margin, width - 1)
    numbers.one_more_word(sum, width - 1)
    newton_steps.flipped_is_residual(
      residual,
      sum,
      value(middle),
      old_estimate,
      fraction,
      worst_error(known),
    )
  }

  rest = scratch.size - width
  multiply(
    edit scratch[rest..],
    y[width..],
    y[1..width],
    known - 1,
    products,
    edit scratch[..rest],
    edit tally,
  )
  for i in 0..gained { y[i + 2] = scratch[rest + i + 1] }
  _overflow = words.add_word(edit y[width..], scratch[rest + width - 1])
  proof {
    (error, next_error) = (worst_error(known), worst_error(fraction.size))
    newton_steps.refined(
      y[2..],
      _overflow,
      old_estimate,
      fraction,
      residual,
      scratch[rest..],
      error,
      next_error,
    )
  }
}

inline fn flip(edit x: [u64]) {
  claim every i in 0..x.size { x[i] == u64.max_value() - (old x)[i] }

  for edit word in x { word = ~word }
}

// What's taken off E, so that the next estimate stays a whole unit below 1/D. It covers the carries
// that D Y may have missed, and can't make E negative, since Y was a whole unit below too.
inline fn margin(known: Size) -> u64 { u64(known + 4) }

// Sets `out` to the words of a * b from `first` on, but may leave out carries as a band does.
inline fn multiply(
  edit out: [u64],
  a: [u64],
  b: [u64],
  first: Size,
  products: Products,
  edit scratch: [u64],
  edit tally: Tally,
) {
  require first + out.size <= a.size + b.size
  require scratch.size >= band.scratch_size(min(a.size, b.size), out.size)
  require scratch.size >= a.size + b.size + karatsuba.scratch_size(a.size, b.size)
  claim if floats_were_right() { is_estimate(value(out), out.size, a, b, first) }
  claim if min(a.size, b.size) < direct.fewest_rows { floats_were_right() }

  match products {
    :windows => {
      if not band.try_shortcut(edit out, a, b, first, edit scratch, edit tally) {
        band.estimate(edit out, a, b, first, edit scratch, edit tally)
      }
    }
    :full => {
      size = a.size + b.size
      karatsuba.multiply(edit scratch[..size], a, b, edit scratch[size..], edit tally)
      out.copy_from(scratch[first..first + out.size])
      prove out == scratch[..size][first..first + out.size]
      proof estimates.words_are_estimate(scratch[..size], a, b, first, first + out.size)
    }
  }
}

// Up to this size, each step has a copy of its own, without loops.
const longest_unrolled = 23

// Finds the copy of `approximate_unrolled` for out.size, among those from `least` to `most`.
fn choose_approximate<least, most>(edit out: [u64], divisor: [u64], shift: Int) -> Bool {
  require least <= out.size <= most, out.size <= divisor.size, 0 <= shift < 64
  proved require leads_at(divisor, shift), 2 * error_bound(longest_unrolled) <= 1 << shift
  claim is_answer(out, divisor, result)

  if least == most {
    approximate_unrolled<least>(edit out, divisor, shift)
  } else if out.size <= (least + most) / 2 {
    choose_approximate<least, (least + most) / 2>(edit out, divisor, shift)
  } else {
    choose_approximate<(least + most) / 2 + 1, most>(edit out, divisor, shift)
  }
}

// What `approximate_any` does, for a divisor that isn't short and needs no extra guard word.
fn approximate_unrolled<size>(edit out: [u64], divisor: [u64], shift: Int) -> Bool {
  require out.size == size, size <= divisor.size, 0 <= shift < 64
  proved require leads_at(divisor, shift), 2 * error_bound(longest_unrolled) <= 1 << shift
  claim is_answer(out, divisor, result)

  top = divisor[divisor.size - size..]
  var fraction = [u64(0); size], y = [u64(0); size]
  below = if divisor.size > size { divisor[divisor.size - size - 1] } else { 0 }
  fraction[0] = bits_from(below, top[0], shift)
  shift_down(edit fraction[1..], top, shift)
  proof newton_answers.shifted_over(fraction, below, top, 1 << shift)
  proof newton_answers.top_is_fraction(fraction, [below] + top, divisor, 1 << shift)
  estimate_unrolled<size>(edit y, fraction)
  is_sure = take_answer(edit out, y, shift)
  proof {
    newton_steps.is_within_more(y, fraction, worst_error(size), error_bound(size))
    newton_answers.answered(out, y, fraction, divisor, 1 << shift, error_bound(size))
  }

  is_sure
}

// What `estimate_unrolled` multiplies, for each size.
const unrolled_multiplications: List<Size> =
  List.filled_by(longest_unrolled + 1, size => multiplications_to(size))

fn multiplications_to(size: Size) -> Int {
  require size <= longest_unrolled

  var total = 0, reached = size
  while reached > 1 {
    invariant 0 <= total <= 1000 * (size - reached)

    known = known_size(reached)
    gained = reached - known
    middle = known * (gained + 2) - 1
    high = (gained + 1) * (gained + 2) / 2 - Int(known == gained)
    terms = middle + high
    total += terms
    reached = known
  }

  total
}

// Finds the copy of `estimate_unrolled` for y.size, among those from `least` to `most`.
fn choose_estimate<least, most>(edit y: [u64], fraction: [u64]) {
  require least <= y.size <= most, fraction.size == y.size
  claim is_near(y, fraction)

  if least == most {
    estimate_unrolled<least>(edit y, fraction)
  } else if y.size <= (least + most) / 2 {
    choose_estimate<least, (least + most) / 2>(edit y, fraction)
  } else {
    choose_estimate<(least + most) / 2 + 1, most>(edit y, fraction)
  }
}

// Sets `y` as `estimate` sets y[2..].
fn estimate_unrolled<size>(edit y: [u64], fraction: [u64]) {
  require y.size == size, fraction.size == size
  claim is_near(y, fraction)

  if size == 1 {
    // D's top 64 bits are less than D by a part in 2^63, which makes the quotient up to 2 too
    // large.
    top = (u64(1) << 63) | (fraction[0] >> 1)
    quotient = (u64.max_value() >> 1).div_wide(u64.max_value(), top).0
    y[0] = quotient - 3
    proof newton_steps.first_estimate(y, fraction, top, quotient)
  } else if size == 2 or size == 4 {
    refine_unrolled<size / 2, size / 2>(edit y, fraction)
  } else {
    refine_unrolled<size / 2 + 1, (size - 1) / 2>(edit y, fraction)
  }
}

// Makes the estimate of `known` words, and then does what `refine` does.
fn refine_unrolled<known, gained>(edit y: [u64], fraction: [u64]) {
  require y.size == known + gained, fraction.size == y.size
  claim is_near(y, fraction)

  estimate_unrolled<known>(edit y[gained..], fraction[gained..])
  spec old_estimate = y[gained..]
  var product = [u64(0); gained + 2]
  product[1] = margin(known)
  product[gained + 1] = y[gained]
  spec start = product
  unrolled.add_columns<known + gained, known, known - 1, gained + 2>(
    edit product,
    fraction,
    y[gained..],
  )

  var residual = [u64(0); gained + 1], correction = [u64(0); gained + 2]
  for i in 0..gained + 1 { residual[i] = ~product[i + 1] }
  proof {
    summed_residual(residual, start, product, old_estimate, fraction)
    numbers.zeros(correction)
  }

  unrolled.add_columns<known, gained + 1, known - 1, gained + 2>(
    edit correction,
    y[gained..],
    residual,
  )
  for i in 0..gained { y[i] = correction[i + 1] }
  _overflow = words.add_word(edit y[gained..], correction[gained + 1])
  proof {
    sum = column_sum(old_estimate, residual, known - 1, gained + 2)
    estimates.sum_is_estimate(gained + 2, old_estimate, residual, known - 1)
    estimates.same_words(sum, value(correction), gained + 2, old_estimate, residual, known - 1)
    (error, next_error) = (worst_error(known), worst_error(known + gained))
    newton_steps.refined(
      y, _overflow, old_estimate, fraction, residual, correction, error, next_error,
    )
  }
}

// An unrolled step starts its sum with the margin and Y, where `refine` adds them afterward.
proof fn summed_residual(residual: [u64], start: [u64], sum: [u64], y: [u64], fraction: [u64]) {
  spec (known, gained) = (y.size, fraction.size - y.size)
  spec x = column_sum(fraction, y, known - 1, gained + 2)

  require keeps_bounds(known, fraction.size), is_near(y, fraction[gained..])
  require start.size == gained + 2, sum.size == gained + 2, residual.size == gained + 1
  require start[0] == 0,
    start[1] == known + 4,
    start[gained + 1] == y[0],
    every i in 2..gained + 1 { start[i] == 0 }
  require numbers.is_congruent(value(sum), value(start) + x, gained + 2)
  require every i in 0..gained + 1 { residual[i] == u64.max_value() - sum[i + 1] }

  claim is_residual(residual, y, fraction)

  numbers.one_more_word(start, gained + 1)
  numbers.split_slice(start, 0, 2, gained + 1)
  numbers.zeros(start[2..gained + 1])
  estimates.sum_is_estimate(gained + 2, fraction, y, known - 1)
  newton_steps.flipped_is_residual(residual, sum, x, y, fraction, worst_error(known))
}
