// Why Newton's last estimate gives the reciprocal's words, or shows that they're a close call. None
// of this is compiled.

import ./carries { is_exact, words_from }
import ./newton_steps { is_reciprocal }
import ./numbers { base, value, weight }

// The reciprocal of `count` words is this, less one, over the divisor.
spec fn dividend(divisor: [u64], count: Int) -> Int { weight(divisor.size + count - 1) }

spec fn is_true_reciprocal(x: Int, divisor: [u64], count: Int) -> Bool {
  x * value(divisor) < dividend(divisor, count) <= (x + 1) * value(divisor)
}

// Whether the dividend over the divisor is within a half of `x`, so that the reciprocal is `x` or
// one less.
spec fn is_borderline(x: Int, divisor: [u64], count: Int) -> Bool {
  -value(divisor) < 2 * (x * value(divisor) - dividend(divisor, count)) < value(divisor)
}

// What an approximate reciprocal is, if it's sure and if it isn't.
pub spec fn is_answer(out: [u64], divisor: [u64], is_sure: Bool) -> Bool {
  if is_sure {
    is_true_reciprocal(value(out), divisor, out.size)
  } else {
    is_borderline(value(out) + 1, divisor, out.size)
  }
}

// Whether bit `shift` of the top word is the divisor's leading one.
pub spec fn leads_at(divisor: [u64], shift: Int) -> Bool {
  divisor.size > 0
    and 0 <= shift < 64
    and 1 << shift <= divisor[divisor.size - 1] < 2 * (1 << shift)
}

// Whether `fraction` is the divisor's first bits beneath its leading one, which is worth `bit` in
// the top word.
pub spec fn is_fraction(fraction: [u64], divisor: [u64], bit: Int) -> Bool {
  opaque

  (d, leading) = (weight(fraction.size) + value(fraction), weight(divisor.size - 1) * bit)
  d * leading <= value(divisor) * weight(fraction.size) < (d + 1) * leading
}

// Whether `out` is `x` shifted down until `bit` is its lowest, without what's left of its top word.
pub spec fn is_shifted(out: [u64], x: [u64], bit: Int) -> Bool {
  x.size == out.size + 1
    and bit > 0
    and (value(out) + weight(out.size) * (x[out.size] / bit)) * bit + x[0] % bit == value(x)
}

// One more word, beneath a number that has been shifted.
pub proof fn shifted_over(out: [u64], lowest: u64, x: [u64], bit: Int) {
  require out.size > 0, is_shifted(out[1..], x, bit)
  require out[0] * bit + lowest % bit == lowest + base() * (x[0] % bit)
  claim is_shifted(out, [lowest] + x, bit)
}

// A fraction is the divisor's top words, shifted down. It has zeros beneath its lowest.
pub proof fn top_is_fraction(fraction: [u64], top: [u64], divisor: [u64], bit: Int) {
  spec spare = divisor.size - top.size

  require divisor.size > 0,
    is_shifted(fraction, top, bit),
    bit <= divisor[divisor.size - 1] < 2 * bit
  require every i in 0..top.size {
    top[i] == if i + spare < 0 { 0 } else { divisor[i + spare] }
  }

  claim is_fraction(fraction, divisor, bit)

  (d, unit) = (weight(fraction.size) + value(fraction), weight(divisor.size - 1))
  numbers.division_is_unique(top[fraction.size], bit, 1, top[fraction.size] - bit)
  mul_monotonic(d * bit, value(top), unit)
  mul_monotonic(value(top) + 1, (d + 1) * bit, unit)
  if spare >= 0 {
    numbers.split_at(divisor, spare)
    numbers.fits(divisor[..spare])
    numbers.weights_multiply(spare, fraction.size)
    mul_monotonic(value(top) * weight(spare), value(divisor), weight(fraction.size))
    mul_monotonic(value(divisor) + 1, (value(top) + 1) * weight(spare), weight(fraction.size))
  } else {
    numbers.split_at(top, -spare)
    numbers.zeros(top[..-spare])
    numbers.weights_multiply(-spare, divisor.size - 1)
  }
}

// The same, for a fraction that has all of the divisor's bits and then zeros.
pub proof fn padded_is_fraction(fraction: [u64], divisor: [u64], bit: Int) {
  spec lowest = fraction.size - divisor.size

  require divisor.size > 0, lowest >= 0, bit <= divisor[divisor.size - 1] < 2 * bit
  require is_shifted(fraction[lowest..], [u64(0)] + divisor, bit),
    every i in 0..lowest { fraction[i] == 0 }

  claim is_fraction(fraction, divisor, bit)

  top = fraction[..lowest] + ([u64(0)] + divisor)
  numbers.split_at(fraction, lowest)
  numbers.zeros(fraction[..lowest])
  numbers.joined(fraction[..lowest], [u64(0)] + divisor)
  numbers.weights_multiply(lowest, divisor.size)
  top_is_fraction(fraction, top, divisor, bit)
}

// An estimate of 1/D is one of the dividend over the divisor, with more bits beneath it.
proof fn estimate_of_quotient(y: [u64], fraction: [u64], divisor: [u64], bit: Int, error: Int) {
  spec scaled = weight(y.size) * weight(divisor.size - 1) * bit

  require bit > 0,
    error >= 0,
    is_reciprocal(y, fraction, error),
    is_fraction(fraction, divisor, bit)

  claim (value(y) + 1) * value(divisor) < scaled <= (value(y) + error) * value(divisor)

  (one, leading) = (weight(y.size), weight(divisor.size - 1) * bit)
  d = one + value(fraction)
  mul_monotonic(value(divisor) * one + 1, (d + 1) * leading, value(y) + 1)
  mul_monotonic((value(y) + 1) * (d + 1), one * one, leading)
  mul_monotonic(d * leading, value(divisor) * one, value(y) + error)
}

// The answer is the estimate without `guard` units, which are its bits beneath the answer's last.
pub proof fn answered(out: [u64], y: [u64], fraction: [u64], divisor: [u64], bit: Int, error: Int) {
  spec unit = weight(y.size - out.size) * bit
  spec guard = value(y) - value(out) * unit

  require divisor.size > 0, out.size <= y.size, bit > 0, 0 <= guard < unit, 0 <= 2 * error <= unit

  claim if is_reciprocal(y, fraction, error) and is_fraction(fraction, divisor, bit) {
    is_answer(out, divisor, guard + error < unit)
  }

  if not is_reciprocal(y, fraction, error) or not is_fraction(fraction, divisor, bit) { return }
  estimate_of_quotient(y, fraction, divisor, bit, error)
  numbers.weights_multiply(out.size, y.size - out.size)
  numbers.weights_multiply(divisor.size - 1, out.size)
  (x, whole, d) = (value(out), dividend(divisor, out.size), value(divisor))
  prove (value(y) + 1) * d < whole * unit <= (value(y) + error) * d
  if guard + error < unit {
    numbers.cancel_strictly(x * d, whole, unit)
  } else {
    numbers.cancel_strictly(2 * (x + 1) * d - d, 2 * whole, unit)
  }
}

// The quotient fits, so no carry can be missing from an answer that's all ones. Nor from an empty
// one.
pub proof fn cannot_grow(out: [u64], divisor: [u64]) {
  require divisor.size > 0, divisor[divisor.size - 1] != 0
  claim if value(out) == weight(out.size) - 1
      and (out.size == 0 or is_answer(out, divisor, false)) {
    is_answer(out, divisor, true)
  }

  numbers.one_more_word(divisor, divisor.size - 1)
  numbers.weights_multiply(divisor.size - 1, out.size)
}

// A borderline number's product with the divisor is so near to the dividend that one word of it
// shows which is greater.
pub proof fn sign_decides(sign: [u64], x: [u64], divisor: [u64]) {
  require sign.size == 1, x.size > 0, divisor.size > 0
  claim if is_borderline(value(x), divisor, x.size)
      and is_exact(sign, divisor, x, divisor.size - 1) {
    is_true_reciprocal(value(x) - Int(2 * sign[0] < base()), divisor, x.size)
  }

  if not is_borderline(value(x), divisor, x.size)
      or not is_exact(sign, divisor, x, divisor.size - 1) {
    return
  }

  (product, unit) = (value(divisor) * value(x), weight(divisor.size - 1))
  excess = product - dividend(divisor, x.size)
  above = words_from(divisor, x, divisor.size - 1) - base() * weight(x.size - 1)
  numbers.first_weights()
  numbers.fits(divisor)
  numbers.weights_multiply(divisor.size - 1, x.size)
  numbers.cancel_strictly(2 * above, base(), unit)
  numbers.cancel_strictly(-base(), 2 * (above + 1), unit)

  // Dropping the excess's lower words doesn't change its sign.
  prove (excess >= 0) == (above >= 0)

  // The word is the top of the excess, in two's complement.
  prove sign[0] == if above >= 0 { above } else { above + base() }
}
