// Full products, by Karatsuba's method.

import ../floats/direct { floats_were_right }
import ../lemmas/estimates
import ../lemmas/numbers { is_congruent, value, weight }
import ../words { Cost, Tally }
import ./schoolbook

// An operand that's shorter than this is multiplied faster by the schoolbook method.
pub const threshold = 24

// One that's shorter than this is multiplied faster in digits, if there's room for them.
const digits_limit = 128

// The scratch space that `multiply` needs.
pub fn scratch_size(a_size: Size, b_size: Size) -> Int {
  short = min(a_size, b_size)
  if short < threshold { 0 } else { min(max(a_size, b_size), 2 * short) * 9 / 4 }
}

// Sets `out` to a * b.
pub fn multiply(edit out: [u64], a: [u64], b: [u64], edit scratch: [u64], edit tally: Tally) {
  require out.size == a.size + b.size, scratch.size >= scratch_size(a.size, b.size)
  claim if floats_were_right() { value(out) == value(a) * value(b) }
  claim if min(a.size, b.size) < direct.fewest_rows { floats_were_right() }
  claim terminates
  decreases (out.size, 1)

  (long, short) = if a.size >= b.size { (a, b) } else { (b, a) }
  if direct.try_band(edit out, long, short, 0, digits_limit, edit scratch, edit tally) {
    proof estimates.lowest_words(out, long, short)
    return
  }

  if short.size < threshold {
    schoolbook.multiply(edit out, long, short, edit tally)
  } else if short.size <= (long.size + 1) / 2 {
    // allow(deep-input): each level halves the longer operand
    multiply_in_squares(edit out, long, short, edit scratch, edit tally)
  } else {
    multiply_by_halves(edit out, long, short, edit scratch, edit tally)
  }
}

// What `multiply` costs.
pub fn cost(a_size: Size, b_size: Size, room: Size) -> Cost {
  require a_size + b_size <= 1 << 56, room >= scratch_size(a_size, b_size)
  claim terminates
  decreases a_size + b_size

  (m, n) = (max(a_size, b_size), min(a_size, b_size))
  if direct.try_band_cost(m, n, 0, m + n, digits_limit, room) is some(in_one) { return in_one }
  if n < threshold { return F64(m) * F64(n) }

  h = (m + 1) / 2
  if n <= h {
    // allow(deep-input): each level halves the longer operand
    cost(n, n, room) + F64(m / n - 1) * cost(n, n, room - n) + cost(m % n, n, room - n)
  } else {
    2.0 * cost(h, h, room - 2 * h) + cost(m - h, n - h, room - 2 * h)
  }
}

// Cuts a long `a` into pieces as long as `b`.
fn multiply_in_squares(
  edit out: [u64],
  a: [u64],
  b: [u64],
  edit scratch: [u64],
  edit tally: Tally,
) {
  require threshold <= b.size <= (a.size + 1) / 2, out.size == a.size + b.size
  require scratch.size >= scratch_size(a.size, b.size)
  claim if floats_were_right() { value(out) == value(a) * value(b) }
  decreases (out.size, 0)

  n = b.size
  multiply(edit out[..2 * n], a[..n], b, edit scratch, edit tally)
  for start in n..a.size by n {
    invariant if floats_were_right() {
      value(out[..min(start, a.size) + n]) == value(a[..min(start, a.size)]) * value(b)
    }

    spec before = out
    end = min(start + n, a.size)

    // Each piece's product overwrites the top of the last one's, which is then added back.
    scratch[..n].copy_from(out[start..start + n])
    multiply(edit out[start..end + n], a[start..end], b, edit scratch[n..], edit tally)
    _carry = words.add(edit out[start..end + n], scratch[..n])
    proof if floats_were_right() {
      prove value(before[..start + n]) == value(a[..start]) * value(b)
      numbers.split_slice(before, 0, start, start + n)
      numbers.split_slice(out, 0, start, end + n)
      numbers.split_slice(a, 0, start, end)
      numbers.weights_multiply(start, end + n - start)
      numbers.product_fits(a[..end], b)
      prove value(out[start..end + n]) + weight(end + n - start) * _carry
        == value(a[start..end]) * value(b) + value(before[start..start + n])
      prove value(out[..end + n]) + weight(end + n) * _carry == value(a[..end]) * value(b)
    }
  }
}

// With a = a0 + a1 x and b = b0 + b1 x, the product is
// a0 b0 + (a0 b0 + a1 b1 - (a0 - a1)(b0 - b1)) x + a1 b1 x^2.
fn multiply_by_halves(edit out: [u64], a: [u64], b: [u64], edit scratch: [u64], edit tally: Tally) {
  require (a.size + 1) / 2 < b.size <= a.size, threshold <= b.size, out.size == a.size + b.size
  require scratch.size >= scratch_size(a.size, b.size)
  claim if floats_were_right() { value(out) == value(a) * value(b) }
  decreases (out.size, 0)

  h = (a.size + 1) / 2
  a_is_negative = words.set_distance(edit out[..h], a[..h], a[h..])
  b_is_negative = words.set_distance(edit out[h..2 * h], b[..h], b[h..])
  spec (a0, a1, b0, b1) = (value(a[..h]), value(a[h..]), value(b[..h]), value(b[h..]))
  spec cross = if a_is_negative == b_is_negative {
    (a0 - a1) * (b0 - b1)
  } else {
    (a1 - a0) * (b0 - b1)
  }

  prove value(out[..h]) * value(out[h..2 * h]) == cross
  multiply(edit scratch[..2 * h], out[..h], out[h..2 * h], edit scratch[2 * h..], edit tally)
  multiply(edit out[..2 * h], a[..h], b[..h], edit scratch[2 * h..], edit tally)
  multiply(edit out[2 * h..], a[h..], b[h..], edit scratch[2 * h..], edit tally)

  prove if floats_were_right() {
    value(out[..2 * h]) == a0 * b0
      and value(out[2 * h..]) == a1 * b1
      and value(scratch[..2 * h]) == cross
  }

  // Carries out of the top are dropped, since they cancel: the product fits.
  spec halves = out
  add_both_halves(edit out, h)
  spec summed = out
  _carry = if a_is_negative == b_is_negative {
    words.subtract(edit out[h..], scratch[..2 * h])
  } else {
    words.add(edit out[h..], scratch[..2 * h])
  }

  proof if floats_were_right() {
    numbers.split_at(a, h)
    numbers.split_at(b, h)
    numbers.split_at(halves, 2 * h)
    numbers.weights_multiply(h, h)
    numbers.edit_within(summed, out, h, out.size)
    times = if a_is_negative == b_is_negative { Int(_carry) } else { -Int(_carry) }
    prove value(out) == value(summed) - weight(h) * (a0 - a1) * (b0 - b1) + weight(out.size) * times
    numbers.fits(out)
    numbers.product_fits(a, b)
    numbers.congruent_and_small(value(out), value(a) * value(b), out.size)
  }
}

// Adds the words of `out` below 2 h, and those from there on, to its words from h on. Its two inner
// quarters each need the sum of both, so that's made once.
inline fn add_both_halves(edit out: [u64], h: Size) {
  require 3 * h <= out.size <= 4 * h
  spec halves = value((old out)[..2 * h]) + value((old out)[2 * h..])
  claim is_congruent(value(out), value(old out) + weight(h) * halves, out.size)

  shared_carry = words.add(edit out[2 * h..3 * h], out[h..2 * h])
  low_carry = words.set_sum(edit out[h..2 * h], out[..h], out[2 * h..3 * h])
  high_carry = words.add(edit out[2 * h..3 * h], out[3 * h..])
  spec uncarried = out
  _first_carry = words.add_word(edit out[2 * h..], shared_carry + low_carry)
  spec partly_carried = out
  _last_carry = words.add_word(edit out[3 * h..], shared_carry + high_carry)
  proof {
    quarters(old out, h)
    quarters(uncarried, h)
    prove uncarried[..h] == (old out)[..h], uncarried[3 * h..] == (old out)[3 * h..]
    numbers.edit_within(uncarried, partly_carried, 2 * h, out.size)
    numbers.edit_within(partly_carried, out, 3 * h, out.size)
    numbers.congruent_by(
      value(out),
      value(old out) + weight(h) * halves,
      out.size,
      -Int(_first_carry) - _last_carry,
    )
  }
}

proof fn quarters(x: [u64], h: Int) {
  require 0 <= 3 * h <= x.size
  claim value(x) == value(x[..2 * h]) + weight(2 * h) * value(x[2 * h..])
  claim value(x[..2 * h]) == value(x[..h]) + weight(h) * value(x[h..2 * h])
  claim value(x[2 * h..]) == value(x[2 * h..3 * h]) + weight(h) * value(x[3 * h..])
  claim weight(2 * h) == weight(h) * weight(h), weight(3 * h) == weight(2 * h) * weight(h)

  numbers.split_at(x, 2 * h)
  numbers.split_slice(x, 0, h, 2 * h)
  numbers.split_slice(x, 2 * h, 3 * h, x.size)
  numbers.weights_multiply(h, h)
  numbers.weights_multiply(2 * h, h)
}
