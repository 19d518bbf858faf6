// Reciprocals, by Newton's iteration.
//
// Read the divisor as a fraction D, with 1/B <= D < 1. An estimate X of 1/D has one whole word and
// some words of fraction. Its residual is E = 1 - D X, and the next estimate is X + X E, whose
// error is D times the square of X's. Neither product is needed in full. The high words of D X are
// known to be all ones and its low words are too small to matter, so it's a middle product. Of X E,
// only the high words matter.

import u128 { U128 }
import ./karatsuba
import ./windows
import ./words { Tally }

// Each estimate is strictly below 1/D, by less than this many units of its last word. A step's
// rounding loses under 4, and the steps to 1 and 2 words of fraction, which have no word to spare,
// end within 4^2 + 4 and 20^2 + 4. Later steps have one, and end within 5.
const error_bound = 512

// How a step multiplies. Full products are only there to measure what the windows save.
pub type Products = windows | full

// The scratch space that this module's functions need for a reciprocal of `size` words.
pub fn scratch_size(size: Size) -> Int { 9 * size + 32 }

// Sets `out` to (B^(divisor.size + out.size - 1) - 1) / divisor, rounded down.
pub fn exact(
  edit out: [u64],
  divisor: [u64],
  products: Products,
  edit scratch: [u64],
  edit tally: Tally,
) {
  require divisor.size > 0, divisor[divisor.size - 1] != 0, scratch.size >= scratch_size(out.size)

  if approximate(edit out, divisor, products, edit scratch, edit tally) { return }

  // The answer is `out` or the next number, whose product with the divisor is so near to the power
  // of B that one word of it shows which is greater.
  _ = words.add_word(edit out, 1)
  var sign = [u64(0)]
  windows.exact(edit sign, divisor, out, divisor.size - 1, edit scratch, edit tally)
  if not words.has_top_bit(sign[0]) { _ = words.subtract_word(edit out, 1) }
}

// Sets `out` as `exact` does, or to one less. Returns true if it's sure that it's exact.
pub fn approximate(
  edit out: [u64],
  divisor: [u64],
  products: Products,
  edit scratch: [u64],
  edit tally: Tally,
) -> Bool {
  require divisor.size > 0, divisor[divisor.size - 1] != 0, scratch.size >= scratch_size(out.size)

  if out.is_empty() { return true }

  // One more word is computed as a guard.
  size = out.size + 1
  estimate(edit scratch[..size], divisor, products, edit scratch[size..], edit tally)
  out.copy_from(scratch[1..size])
  scratch[0] <= u64.max_value() - error_bound or words.is_all_ones(out)
}

fn estimate(
  edit x: [u64],
  divisor: [u64],
  products: Products,
  edit scratch: [u64],
  edit tally: Tally,
) {
  require x.size >= 2, divisor.size > 0, divisor[divisor.size - 1] != 0
  require scratch.size >= step_scratch_size(x.size)
  claim terminates
  decreases x.size

  fraction = x.size - 1
  known = if fraction <= 2 { 1 } else { fraction / 2 + 1 }
  if fraction == 1 {
    seed = first_estimate(divisor)
    (x[0], x[1]) = (seed.low, seed.high)
  } else {
    // allow(deep-input): each level halves the size
    estimate(edit x[fraction - known..], divisor, products, edit scratch, edit tally)
  }

  refine(edit x, known, divisor, products, edit scratch, edit tally)
}

// An estimate with one word of fraction, from the divisor's top 64 bits. Its residual is above zero
// and at most 4/B.
fn first_estimate(divisor: [u64]) -> U128 {
  require divisor.size > 0, divisor[divisor.size - 1] != 0

  n = divisor.size
  shift = divisor[n - 1].leading_zeros()
  top = U128 { high: divisor[n - 1], low: if n > 1 { divisor[n - 2] } else { 0 } }.shl(shift).high
  half = u64(1) << 63
  quotient = if top == u64.max_value() { half } else { half.div_wide(0, top + 1).0 }
  U128 { low: quotient }.shl(shift + 1)
}

fn step_scratch_size(size: Size) -> Int { 7 * size + 24 }

// One step. On entry, the top of `x` is an estimate with `known` words of fraction.
fn refine(
  edit x: [u64],
  known: Size,
  divisor: [u64],
  products: Products,
  edit scratch: [u64],
  edit tally: Tally,
) {
  require 1 <= known < x.size <= 2 * known + 1, 2 * known <= x.size + 1
  require scratch.size >= step_scratch_size(x.size)

  gained = x.size - 1 - known
  size = gained + 2

  // X may be nearly B, so E needs one more word of fraction than the new X has. Flipping the bits
  // of D X gives E to within 1, whether or not the window missed a carry.
  first = divisor.size - gained - 1
  padding = max(-first, 0)
  scratch[..padding].fill(0)
  multiply(
    edit scratch[padding..size],
    divisor,
    x[gained..],
    first + padding,
    products,
    edit scratch[size..],
    edit tally,
  )
  for edit word in scratch[..size] { word = ~word }

  multiply(
    edit scratch[size..2 * size],
    x[gained..],
    scratch[..size],
    known + 1,
    products,
    edit scratch[2 * size..],
    edit tally,
  )
  x[..gained].fill(0)
  _ = words.add(edit x, scratch[size..2 * size])

  // E may have been rounded up, and X has to stay below 1/D.
  _ = words.subtract_word(edit x, 1)
}

// Sets `out` to the words of a * b from `start` on, or to one less.
fn multiply(
  edit out: [u64],
  a: [u64],
  b: [u64],
  start: Size,
  products: Products,
  edit scratch: [u64],
  edit tally: Tally,
) {
  require start + out.size <= a.size + b.size, a.size <= start + out.size
  require scratch.size >= windows.scratch_size(a.size, b.size, out.size)
  require 4 * scratch.size >= 13 * (out.size + b.size) + 4 * b.size

  match products {
    :windows => _ = windows.estimate(edit out, a, b, start, edit scratch, edit tally)
    :full => {
      // For a fair comparison, this too drops the words of `a` that are too low to matter.
      dropped = max(0, start - b.size)
      size = a.size - dropped + b.size
      karatsuba.multiply(edit scratch[..size], a[dropped..], b, edit scratch[size..], edit tally)
      out.copy_from(scratch[start - dropped..start - dropped + out.size])
    }
  }
}
