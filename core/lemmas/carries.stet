// What a window's guard words say about the carry that its estimate may lack. None of this is
// compiled.

import ./columns { column_sum }
import ./estimates { is_estimate }
import ./numbers { base, is_congruent, value, weight }

// The product without its words below `start`.
pub spec fn words_from(a: [u64], b: [u64], start: Int) -> Int {
  claim result >= 0

  value(a) * value(b) / weight(start)
}

pub spec fn is_exact(out: [u64], a: [u64], b: [u64], start: Int) -> Bool {
  value(out) == words_from(a, b, start) % weight(out.size)
}

// What the product really has in the two words from `at` on.
spec fn true_guards(a: [u64], b: [u64], at: Int) -> Int {
  opaque

  claim 0 <= result < base() * base()

  words_from(a, b, at) % (base() * base())
}

// Whether those are so near to zero, in two's complement, that a missing carry could change the
// sign.
pub spec fn is_close_call(a: [u64], b: [u64], at: Int) -> Bool {
  margin = min(a.size, b.size) * base()
  true_guards(a, b, at) < margin or true_guards(a, b, at) >= base() * base() - margin
}

// In a close call, guard words that are just above zero have overflowed.
pub spec fn has_carried(a: [u64], b: [u64], at: Int) -> Bool {
  2 * true_guards(a, b, at) < base() * base()
}

// Whether `out` is exact but for the carry out of guard words that are a close call. At the
// product's top, that carry can't wrap it around.
pub spec fn lacks_only_carry(out: [u64], a: [u64], b: [u64], start: Int) -> Bool {
  mended = value(out) + Int(has_carried(a, b, start - 2))
  is_close_call(a, b, start - 2)
    and is_congruent(mended, words_from(a, b, start), out.size)
    and (start + out.size < a.size + b.size or mended < weight(out.size))
}

// Whether the carries from the columns below could overflow guard words that have this upper one.
spec fn is_near_overflow(upper_guard: u64, a: [u64], b: [u64]) -> Bool {
  upper_guard >= base() - min(a.size, b.size)
}

// All that an estimate with this upper guard word says about a window.
pub spec fn is_guarded(out: [u64], upper_guard: u64, a: [u64], b: [u64], start: Int) -> Bool {
  if start > 2 and is_near_overflow(upper_guard, a, b) {
    lacks_only_carry(out, a, b, start)
  } else {
    is_exact(out, a, b, start)
  }
}

proof fn drop_words(a: [u64], b: [u64], start: Int, count: Int) {
  require start >= 0, count >= 0
  claim words_from(a, b, start + count) == words_from(a, b, start) / weight(count)

  numbers.weights_multiply(start, count)
}

// Nothing is carried into the first word, or past the last.
pub proof fn needs_no_guards(out: [u64], a: [u64], b: [u64], start: Int) {
  require start == 0 or start >= a.size + b.size or out.size == 0, start >= 0
  claim if is_estimate(value(out), out.size, a, b, start) { is_exact(out, a, b, start) }

  if not is_estimate(value(out), out.size, a, b, start) { return }
  estimates.error_is_small(value(out), out.size, a, b, start)
  numbers.fits(out)
  if start >= a.size + b.size {
    numbers.product_fits(a, b)
    numbers.weight_grows(a.size + b.size, start)
  }
}

// Splits an estimate of a window and the words beneath it, which are two unless it starts sooner.
pub proof fn guards_decide(lower: u64, upper: u64, out: [u64], a: [u64], b: [u64], start: Int) {
  spec guards = lower + base() * upper
  spec count = min(start, 2)
  spec x = guards + weight(count) * value(out)

  require start >= 0, guards < weight(count), min(a.size, b.size) <= 1 << 60

  claim if is_estimate(x, count + out.size, a, b, start - count) {
    is_guarded(out, upper, a, b, start)
  }

  (first, size) = (start - count, count + out.size)
  if not is_estimate(x, size, a, b, first) { return }
  error = estimates.units_short(x, size, a, b, first)
  exact = words_from(a, b, first)
  estimates.error_is_small(x, size, a, b, first)
  numbers.first_weights()
  numbers.fits(out)
  drop_words(a, b, first, count)
  numbers.congruent_above(value(out), guards + error, exact, count, out.size)
  carry = (guards + error) / weight(count)
  if start <= 2 or not is_near_overflow(upper, a, b) {
    numbers.division_is_unique(guards + error, weight(count), 0, guards + error)
    return
  }

  guards_are_true(guards, value(out), error, a, b, first, size)
  prove carry == Int(has_carried(a, b, first))
  if first + size >= a.size + b.size {
    numbers.product_fits(a, b)
    numbers.weight_grows(a.size + b.size, first + size)
    numbers.quotient_fits(value(a) * value(b), first, size)
  }
}

proof fn guards_are_true(
  guards: Int,
  above: Int,
  error: Int,
  a: [u64],
  b: [u64],
  first: Int,
  size: Int,
) {
  require size >= 2, guards + error >= 0
  require is_congruent(guards + base() * base() * above + error, words_from(a, b, first), size)
  claim true_guards(a, b, first) == (guards + error) % (base() * base())

  numbers.congruent_below(
    guards + base() * base() * above + error,
    words_from(a, b, first),
    size,
    2,
  )
}

// In a close call, the guard words have overflowed if their own columns' sum has.
pub proof fn columns_have_carried(guards: [u64], overflow: Int, a: [u64], b: [u64], at: Int) {
  require at >= 0, guards.size == 2, min(a.size, b.size) <= 1 << 60
  require value(guards) + weight(2) * overflow == column_sum(a, b, at, 2)
  claim if is_close_call(a, b, at) and 2 * guards[1] < base() { has_carried(a, b, at) }

  numbers.short_values(guards)
  columns.words_from_columns(a, b, at, 2)
  guards_are_true(value(guards), overflow, columns.carry_into(a, b, at), a, b, at, 2)
}

// One pass of the search for a carry, which estimates the guard words and some words beneath them.
pub proof fn look_lower(words: [u64], a: [u64], b: [u64], first: Int) {
  spec at = first + words.size - 2
  spec is_still_close = first > 0
    and value(words[2..]) == weight(words.size - 2) - 1
    and is_near_overflow(words[1], a, b)

  require first >= 0, words.size > 2, min(a.size, b.size) <= 1 << 60

  claim if is_close_call(a, b, at) and is_estimate(value(words), words.size, a, b, first) {
    if 2 * words[words.size - 1] < base() {
      has_carried(a, b, at)
    } else if is_still_close {
      is_close_call(a, b, first) and has_carried(a, b, first) == has_carried(a, b, at)
    } else {
      not has_carried(a, b, at)
    }
  }

  (x, size) = (value(words), words.size)
  if not is_close_call(a, b, at) or not is_estimate(x, size, a, b, first) { return }
  error = estimates.units_short(x, size, a, b, first)
  estimates.error_is_small(x, size, a, b, first)
  numbers.first_weights()
  numbers.top_bit(words)
  numbers.split_at(words, 2)
  numbers.short_values(words[..2])
  numbers.fits(words[2..])
  numbers.weights_multiply(2, size - 2)
  guards_are_true(value(words[..2]), value(words[2..]), error, a, b, first, size)

  // The true words are the estimate and its error, but for a carry out of the top.
  unit = weight(size - 2)
  numbers.weight_grows(1, size - 2)
  whole = if x + error < weight(size) { x + error } else { x + error - weight(size) }
  numbers.congruent_above(0, whole, words_from(a, b, first), size - 2, 2)
  drop_words(a, b, first, size - 2)
  top = whole / unit
  prove 0 <= top < base() * base()
  numbers.is_remainder(top, words_from(a, b, at), 2)
  unfold true_guards(a, b, at)
  prove weight(size) == (1 << 128) * unit
  if has_carried(a, b, at) {
    mul_monotonic(top + 1, 1 << 124, unit)
    prove whole < (1 << 124) * unit
  } else {
    mul_monotonic((1 << 128) - (1 << 124), top, unit)
    prove whole >= weight(size) - (1 << 124) * unit
  }
}

// Adding the carry that a window lacks makes it exact.
pub proof fn with_carry(
  before: [u64],
  after: [u64],
  overflow: Int,
  a: [u64],
  b: [u64],
  start: Int,
) {
  spec carry = Int(has_carried(a, b, start - 2))

  require after.size == before.size

  claim if lacks_only_carry(before, a, b, start)
      and value(after) + weight(after.size) * overflow == value(before) + carry {
    is_exact(after, a, b, start)
  }

  if lacks_only_carry(before, a, b, start)
      and value(after) + weight(after.size) * overflow == value(before) + carry {
    numbers.fits(after)
  }
}

// Without it, the window is one too low at most, unless the carry would wrap it around.
pub proof fn without_carry(out: [u64], a: [u64], b: [u64], start: Int) {
  spec error = words_from(a, b, start) % weight(out.size) - value(out)
  spec is_all_ones = value(out) == weight(out.size) - 1
  claim if lacks_only_carry(out, a, b, start) and not is_all_ones { 0 <= error <= 1 }
  claim if lacks_only_carry(out, a, b, start)
      and is_all_ones
      and start + out.size >= a.size + b.size {
    error == 0
  }

  numbers.fits(out)
}

pub proof fn top_words_fit(a: [u64], b: [u64], count: Int) {
  spec top = words_from(a, b, a.size + b.size - count)

  require 0 <= count <= a.size + b.size

  claim top % weight(count) == top

  numbers.product_fits(a, b)
  numbers.quotient_fits(value(a) * value(b), a.size + b.size - count, count)
}

// The product's own words are exact, with zeros for any past its end.
pub proof fn copied_is_exact(out: [u64], product: [u64], a: [u64], b: [u64], start: Int) {
  spec count = min(out.size, product.size - start)

  require 0 <= start <= product.size, out[..count] == product[start..start + count]
  require every i in count..out.size { out[i] == 0 }

  claim if value(product) == value(a) * value(b) { is_exact(out, a, b, start) }

  if value(product) != value(a) * value(b) { return }
  numbers.split_at(out, count)
  numbers.zeros(out[count..])
  numbers.fits(out)
  numbers.division_is_unique(
    value(product),
    weight(start),
    value(product[start..]),
    value(product[..start]),
  )
  numbers.split_slice(product, start, start + count, product.size)
  above = value(product[start + count..])
  numbers.division_is_unique(value(product[start..]), weight(out.size), above, value(out))
}
