// Chooses how to divide, and prepares divisors.
//
// A prepared divisor has `mark` plus its size n, its n words, and then its *inverses*. The first
// two words of those are for dividing a word at a time, and the other n + 2 are for blocks.

import ./blocks
import ./direct { floats_were_right }
import ./guesses
import ./longhand { Head }
import ./newton
import ./numbers { length, value }
import ./one_word
import ./words { Tally }

// Tells a prepared divisor from a plain number. It's arbitrary, since a modulus may well hold a
// round number or a well-known constant. Sharing a word with the size costs no space.
const mark: u64 = 0x6d3b_a7c4_91e5_2f86

// The scratch space that this module's functions need for a divisor of `n` words. It includes a
// reciprocal and a remainder.
pub inline fn scratch_size(n: Size) -> Int { blocks.scratch_size(n) + (n + 2) + n }

pub inline fn prepared_size(n: Size) -> Int { 1 + n + (n + 4) }

pub spec fn are_inverses(inverses: [u64], divisor: [u64]) -> Bool {
  inverses.size == divisor.size + 4
    and divisor.size > 0
    and guesses.is_inverse(inverses[2..], divisor)
    and if divisor.size == 1 {
      one_word.is_inverse(inverses[0], divisor[0])
    } else {
      longhand.is_inverse([inverses[0], inverses[1]], divisor)
    }
}

// A divisor or a quotient with fewer words than this never reaches a method in floats.
const fewest_in_floats = direct.fewest_rows - 2

pub fn prepare(edit prepared: [u64], divisor: [u64], edit scratch: [u64], edit tally: Tally) {
  require divisor.size > 0, divisor[divisor.size - 1] != 0
  require prepared.size == prepared_size(divisor.size), scratch.size >= scratch_size(divisor.size)
  claim prepared[0] == mark + divisor.size, prepared[1..divisor.size + 1] == divisor
  claim if floats_were_right() { are_inverses(prepared[divisor.size + 1..], divisor) }
  claim if divisor.size < fewest_in_floats { floats_were_right() }

  n = divisor.size
  short = if n == 1 {
    [one_word.invert(divisor[0]), 0]
  } else {
    longhand.head_of(divisor, edit tally).inverse
  }

  prepared[0] = mark + u64(n)
  prepared[1..n + 1].copy_from(divisor)
  prepared[n + 1..n + 3].copy_from(short)
  invert(edit prepared[n + 3..], divisor, edit scratch, edit tally)
}

// The longest divisor that `prepared` has room for.
inline fn width_of(prepared: [u64]) -> Size {
  require prepared.size >= prepared_size(0)

  (prepared.size - prepared_size(0)) / 2
}

// Whether these words have the mark, and are safe to divide by even if they've been altered.
pub inline fn has_divisor(prepared: [u64]) -> Bool {
  prepared.size >= prepared_size(1)
    and mark < prepared[0] <= mark + u64(width_of(prepared))
    and prepared[prepared[0] - mark] != 0
}

pub inline fn divisor_in(prepared: [u64]) -> [u64] {
  require has_divisor(prepared)

  prepared[1..Int(prepared[0] - mark) + 1]
}

pub inline fn inverses_in(prepared: [u64]) -> [u64] {
  require has_divisor(prepared)

  n = Int(prepared[0] - mark)
  prepared[n + 1..prepared_size(n)]
}

// Whether outputs of these sizes suit m words by n. One of them may be empty, if it isn't wanted,
// and the quotient may lack its top word.
pub inline fn are_outputs(quotient: Size, remainder: Size, m: Size, n: Size) -> Bool {
  if m - n <= quotient <= max(m - n + 1, 0) {
    remainder == n or remainder == 0
  } else {
    quotient == 0 and remainder == n
  }
}

// Whether `quotient` has its answer if that fits, and `remainder` has its own unless it's empty.
pub spec fn are_answers(
  quotient: [u64],
  remainder: [u64],
  dividend: [u64],
  divisor: [u64],
) -> Bool {
  blocks.has_answers(quotient, remainder, remainder.size > 0, value(dividend), value(divisor))
}

// Whether outputs of these sizes can be cut to suit the trimmed operands. Only a trimmed divisor
// has inverses.
pub spec fn can_divide(
  quotient: Int,
  remainder: Int,
  dividend: [u64],
  divisor: [u64],
  inverses: [u64],
) -> Bool {
  n = length(divisor)
  n > 0
    and (inverses.size == 0 or (n == divisor.size and inverses.size == n + 4))
    and (remainder >= n or remainder == 0)
    and (quotient >= length(dividend) - n or (quotient == 0 and remainder > 0))
}

// Sets `quotient` and `remainder`, or whichever isn't empty, with zeros above each answer. If the
// divisor wasn't prepared, `inverses` is empty, and it works out just as much of them as it needs.
pub inline fn divide(
  edit quotient: [u64],
  edit remainder: [u64],
  dividend: [u64],
  divisor: [u64],
  inverses: [u64],
  edit scratch: [u64],
  edit tally: Tally,
) {
  proved require can_divide(quotient.size, remainder.size, dividend, divisor, inverses)
  require scratch.size >= scratch_size(divisor.size)
  claim if floats_were_right() and (inverses.is_empty() or are_inverses(inverses, divisor)) {
    are_answers(quotient, remainder, dividend, divisor)
  }

  claim if min(length(divisor), length(dividend) - length(divisor) + 1) < fewest_in_floats {
    floats_were_right()
  }

  // Trimming would add half to the time of a call on a word or two.
  if words.is_trimmed(dividend)
      and words.is_trimmed(divisor)
      and quotient.size <= max(dividend.size - divisor.size + 1, 0)
      and remainder.size <= divisor.size {
    divide_trimmed(
      edit quotient,
      edit remainder,
      dividend,
      divisor,
      inverses,
      edit scratch,
      edit tally,
    )
  } else {
    trim_and_divide(
      edit quotient,
      edit remainder,
      dividend,
      divisor,
      inverses,
      edit scratch,
      edit tally,
    )
  }
}

fn trim_and_divide(
  edit quotient: [u64],
  edit remainder: [u64],
  dividend: [u64],
  divisor: [u64],
  inverses: [u64],
  edit scratch: [u64],
  edit tally: Tally,
) {
  proved require can_divide(quotient.size, remainder.size, dividend, divisor, inverses)
  require scratch.size >= scratch_size(divisor.size)
  claim if floats_were_right() and (inverses.is_empty() or are_inverses(inverses, divisor)) {
    are_answers(quotient, remainder, dividend, divisor)
  }

  claim if min(length(divisor), length(dividend) - length(divisor) + 1) < fewest_in_floats {
    floats_were_right()
  }

  // Once the dividend is shorter than the divisor, trimming it further would save nothing.
  n = words.trimmed_size(divisor)
  m = words.trimmed_size(dividend, n - 1)
  (quotient_end, remainder_end) = (min(quotient.size, max(m - n + 1, 0)), min(remainder.size, n))

  // The scratch space is cut too, since more room could change the method.
  divide_trimmed(
    edit quotient[..quotient_end],
    edit remainder[..remainder_end],
    dividend[..m],
    divisor[..n],
    inverses,
    edit scratch[..scratch_size(n)],
    edit tally,
  )
  words.clear_from(edit quotient, quotient_end)
  words.clear_from(edit remainder, remainder_end)
  proof {
    numbers.trimmed(dividend, m)
    numbers.division_fits(dividend[..m], divisor[..n])
  }
}

// The same, for a divisor with no zeros at the top, and outputs with no words to spare.
fn divide_trimmed(
  edit quotient: [u64],
  edit remainder: [u64],
  dividend: [u64],
  divisor: [u64],
  inverses: [u64],
  edit scratch: [u64],
  edit tally: Tally,
) {
  require divisor.size > 0, divisor[divisor.size - 1] != 0
  require inverses.is_empty() or inverses.size == divisor.size + 4
  require are_outputs(quotient.size, remainder.size, dividend.size, divisor.size)
  require scratch.size >= scratch_size(divisor.size)
  claim if floats_were_right() and (inverses.is_empty() or are_inverses(inverses, divisor)) {
    are_answers(quotient, remainder, dividend, divisor)
  }

  claim if min(divisor.size, dividend.size - divisor.size + 1) < fewest_in_floats {
    floats_were_right()
  }

  (m, n, is_prepared) = (dividend.size, divisor.size, not inverses.is_empty())
  if m < n or (m == n and words.is_less(dividend, divisor)) {
    if not quotient.is_empty() { quotient[0] = 0 }
    proof numbers.division_fits(dividend, divisor)

    if remainder.is_empty() { return }
    remainder[..m].copy_from(dividend)
    remainder[m..].fill(0)
    proof {
      numbers.split_at(remainder, m)
      numbers.zeros(remainder[m..])
    }
  } else if n == 1 {
    inverse = if is_prepared { inverses[0] } else { one_word.invert(divisor[0]) }
    rest = one_word.divide(edit quotient, dividend, divisor[0], inverse, edit tally)
    if not remainder.is_empty() { remainder[0] = rest }
    proof numbers.short_values(remainder)
  } else if not suits_blocks(m - n + 1, n, is_prepared) {
    head = if is_prepared {
      Head { shift: words.leading_bit(divisor[n - 1]), inverse: [inverses[0], inverses[1]] }
    } else {
      longhand.head_of(divisor, edit tally)
    }

    if remainder.is_empty() {
      longhand.quotient_alone(edit quotient, dividend, divisor, head, edit scratch[..n], edit tally)
    } else {
      longhand.divide(edit quotient, edit remainder, dividend, divisor, head, edit tally)
    }
  } else if is_prepared {
    divide_in_blocks(
      edit quotient,
      edit remainder,
      dividend,
      divisor,
      inverses[2..],
      edit scratch,
      edit tally,
    )
  } else {
    rest = scratch.size - (block_size(m - n + 1, n) + 2)
    invert(edit scratch[rest..], divisor, edit scratch[..rest], edit tally)
    divide_in_blocks(
      edit quotient,
      edit remainder,
      dividend,
      divisor,
      scratch[rest..],
      edit scratch[..rest],
      edit tally,
    )
  }
}

// Whether blocks are faster than single words, for a quotient of `k` words and a divisor of `n`.
inline fn suits_blocks(k: Size, n: Size, is_prepared: Bool) -> Bool {
  if is_prepared {
    k >= min(n, 12) and n >= 4
  } else {
    (k >= 32 and n >= 4) or (k >= 12 and n >= 24)
  }
}

// Shorter blocks need less of the reciprocal, but more products with the whole divisor.
inline fn block_size(k: Size, n: Size) -> Size {
  require k >= 2, n >= 1
  claim 1 <= result <= n

  count = if 2 * k <= n { 1 } else { (k - 1).ceil_div(n) + 1 }
  (k - 1).ceil_div(count)
}

// Sets `out` to the divisor's reciprocal, or to one less.
fn invert(edit out: [u64], divisor: [u64], edit scratch: [u64], edit tally: Tally) {
  require divisor.size > 0, divisor[divisor.size - 1] != 0
  require scratch.size >= newton.scratch_size(out.size)
  claim if floats_were_right() { guesses.is_inverse(out, divisor) }
  claim if out.size < direct.fewest_rows { floats_were_right() }

  _is_exact = newton.approximate(edit out, divisor, :windows, edit scratch, edit tally)
}

inline fn divide_in_blocks(
  edit quotient: [u64],
  edit remainder: [u64],
  dividend: [u64],
  divisor: [u64],
  inverse: [u64],
  edit scratch: [u64],
  edit tally: Tally,
) {
  require divisor.size >= 2, divisor[divisor.size - 1] != 0
  require divisor.size < dividend.size, 3 <= inverse.size <= divisor.size + 2
  require are_outputs(quotient.size, remainder.size, dividend.size, divisor.size)
  require scratch.size >= blocks.scratch_size(divisor.size) + divisor.size
  claim if floats_were_right() and guesses.is_inverse(inverse, divisor) {
    are_answers(quotient, remainder, dividend, divisor)
  }

  claim if divisor.size < fewest_in_floats { floats_were_right() }

  if remainder.is_empty() {
    rest = scratch.size - divisor.size
    blocks.divide(
      edit quotient,
      edit scratch[rest..],
      false,
      dividend,
      divisor,
      inverse,
      edit scratch[..rest],
      edit tally,
    )
  } else {
    blocks.divide(
      edit quotient,
      edit remainder,
      true,
      dividend,
      divisor,
      inverse,
      edit scratch,
      edit tally,
    )
  }
}
