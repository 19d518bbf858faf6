// Long division, a block of the quotient at a time, by Barrett's method.
//
// A block's *part* is the remainder so far, with more of the dividend's words beneath it. The high
// half of its top words times the divisor's reciprocal is a guess at the block, with a guard word.
// The low words of that guess times the divisor give the new remainder. A reciprocal of s + 2 words
// makes blocks of s words, and a first one of up to s + 1.

import ./direct
import ./guesses
import ./routes
import ./windows
import ./words { Tally }

// The scratch space that `divide` needs for a divisor of `n` words, which includes a part.
pub inline fn scratch_size(n: Size) -> Int { part_scratch_size(n) + 2 * n }

// A guess, and what its two products need.
inline fn part_scratch_size(n: Size) -> Int {
  n + 2 + 48 + if n + 2 < direct.shortest_transformed { 9 * n } else { 18 * n }
}

// Sets `quotient`, unless it's empty. `remainder` is just more scratch space, unless it's wanted.
pub fn divide(
  edit quotient: [u64],
  edit remainder: [u64],
  wants_remainder: Bool,
  dividend: [u64],
  divisor: [u64],
  inverse: [u64],
  edit scratch: [u64],
  edit tally: Tally,
) {
  require 2 <= divisor.size < dividend.size, 3 <= inverse.size <= divisor.size + 2
  require quotient.is_empty() or quotient.size == dividend.size - divisor.size + 1
  require remainder.size == divisor.size, scratch.size >= scratch_size(divisor.size)

  // The first block is the short one, since the quotient alone saves the last one's product.
  size = inverse.size - 2
  lower_blocks = (dividend.size - divisor.size - 1) / size
  var at = lower_blocks * size
  divide_part(
    edit quotient[min(at, quotient.size)..],
    edit remainder,
    wants_remainder or at > 0,
    dividend[at..],
    divisor,
    inverse,
    edit scratch,
    edit tally,
  )

  // The part goes at the end of the scratch space, since vectors are faster where it's aligned.
  rest = scratch.size - size - divisor.size
  for block in reverse 0..lower_blocks {
    at -= size
    scratch[rest..rest + size].copy_from(dividend[at..at + size])
    scratch[rest + size..].copy_from(remainder)
    (from, to) = if quotient.is_empty() { (0, 0) } else { (at, at + size) }
    divide_part(
      edit quotient[from..to],
      edit remainder,
      wants_remainder or block > 0,
      scratch[rest..],
      divisor,
      inverse,
      edit scratch[..rest],
      edit tally,
    )
  }
}

// A guess is too low by less than this many units of its guard word.
const guess_error = 5

// Sets `out` to the lowest words of the part's quotient, and `remainder` too if it's needed.
fn divide_part(
  edit out: [u64],
  edit remainder: [u64],
  needs_remainder: Bool,
  part: [u64],
  divisor: [u64],
  inverse: [u64],
  edit scratch: [u64],
  edit tally: Tally,
) {
  require 2 <= divisor.size <= part.size, remainder.size == divisor.size
  require out.size < part.size - divisor.size + 2 <= inverse.size <= divisor.size + 2
  require scratch.size >= part_scratch_size(divisor.size)

  top = part[divisor.size - 2..]
  rest = scratch.size - top.size
  high_half(
    edit scratch[rest..],
    top,
    inverse[inverse.size - top.size..],
    edit scratch[..rest],
    edit tally,
  )

  is_sure = scratch[rest] <= u64.max_value() - guess_error
  if needs_remainder or not is_sure {
    subtract_multiple(
      edit remainder,
      part,
      divisor,
      scratch[rest + 1..],
      edit scratch[..rest],
      edit tally,
    )
    if not needs_remainder { tally.widenings += 1 }
    if not is_sure and guesses.settle(edit remainder, divisor) {
      _carry = words.add_word(edit scratch[rest + 1..], 1)
    }
  }

  out.copy_from(scratch[rest + 1..rest + 1 + out.size])
}

// Sets `out` to the high half of a * b, or to one less.
inline fn high_half(edit out: [u64], a: [u64], b: [u64], edit scratch: [u64], edit tally: Tally) {
  require a.size == out.size, b.size == out.size
  require scratch.size >= routes.scratch_size(a.size, b.size, out.size)

  quoted = routes.scratch_size(a.size, b.size, out.size)
  _is_exact = if routes.is_long(a.size, b.size, out.size) {
    routes.compute(:approximate, edit out, a, b, out.size, edit scratch[..quoted], edit tally)
  } else {
    windows.approximate(edit out, a, b, out.size, edit scratch[..quoted], edit tally)
  }
}

// Sets `out` to the lowest words of part - guess * divisor.
inline fn subtract_multiple(
  edit out: [u64],
  part: [u64],
  divisor: [u64],
  guess: [u64],
  edit scratch: [u64],
  edit tally: Tally,
) {
  require divisor.size == out.size <= part.size
  require scratch.size >= routes.scratch_size(out.size, out.size, out.size)

  factor = guess[..min(guess.size, out.size)]
  quoted = routes.scratch_size(divisor.size, factor.size, out.size)
  if routes.is_long(divisor.size, factor.size, out.size) {
    _ = routes.compute(:low, edit out, divisor, factor, 0, edit scratch[..quoted], edit tally)
  } else {
    windows.low(edit out, divisor, factor, edit scratch[..quoted], edit tally)
  }

  _borrow = words.subtract_from(edit out, part[..out.size])
}
