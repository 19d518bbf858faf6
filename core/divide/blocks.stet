// Long division, a block of the quotient at a time, by Barrett's method.
//
// A block's *part* is the remainder so far, with more of the dividend's words beneath it. The high
// half of its top words times the divisor's reciprocal is a guess at the block, with a guard word.
// The low words of that guess times the divisor give the new remainder. A reciprocal of s + 2 words
// makes blocks of s words, and a first one of up to s + 1.

import ../floats/direct { floats_were_right }
import ../lemmas/carries
import ../lemmas/numbers { base, is_congruent, value, weight }
import ../multiply/routes
import ../newton
import ../words { Tally }
import ./answers { Wanted, are_answers }
import ./guesses { is_guess, is_near_reciprocal }

// The scratch space that `divide` needs for a divisor of `n` words, which includes a part.
pub inline fn scratch_size(n: Size) -> Int { part_scratch_size(n) + 2 * n }

// A guess, and what its two products need.
inline fn part_scratch_size(n: Size) -> Int {
  n + 2 + 48 + if n + 2 < direct.shortest_transformed { 9 * n } else { 18 * n }
}

// The words of the reciprocal that blocks of `size` words need.
pub inline fn reciprocal_size(size: Size) -> Int { size + 2 }

// A block has at least a word, and is no longer than the divisor's `n`.
pub inline fn is_reciprocal_size(size: Size, n: Size) -> Bool {
  reciprocal_size(1) <= size <= reciprocal_size(n)
}

// A divisor or a block with fewer words than this never reaches a method in floats.
pub const fewest_in_floats = direct.fewest_rows - reciprocal_size(0)

// Sets `out` to the divisor's reciprocal, or to one less.
pub fn invert(edit out: [u64], divisor: [u64], edit scratch: [u64], edit tally: Tally) {
  require divisor.size > 0, divisor[divisor.size - 1] != 0
  require scratch.size >= newton.scratch_size(out.size)
  claim if floats_were_right() { is_near_reciprocal(out, divisor) }
  claim if out.size < direct.fewest_rows { floats_were_right() }

  _is_exact = newton.approximate(edit out, divisor, :windows, edit scratch, edit tally)
}

// Sets the answers that are wanted. `quotient` may lack its top word, and `remainder` is just more
// scratch space if it isn't wanted.
pub fn divide(
  wanted: Wanted,
  edit quotient: [u64],
  edit remainder: [u64],
  dividend: [u64],
  divisor: [u64],
  inverse: [u64],
  edit scratch: [u64],
  edit tally: Tally,
) {
  require divisor.size >= 2, divisor[divisor.size - 1] != 0
  require divisor.size < dividend.size, is_reciprocal_size(inverse.size, divisor.size)
  require answers.suits_quotient(wanted, quotient.size, dividend.size, divisor.size)
  require remainder.size == divisor.size, scratch.size >= scratch_size(divisor.size)
  claim if floats_were_right() and is_near_reciprocal(inverse, divisor) {
    are_answers(wanted, quotient, remainder, dividend, divisor)
  }

  claim if divisor.size < fewest_in_floats { floats_were_right() }

  // The first block is the short one, since the quotient alone saves the last one's product.
  size = inverse.size - reciprocal_size(0)
  lower_blocks = (dividend.size - divisor.size - 1) / size
  var at = lower_blocks * size
  divide_part(
    edit quotient[min(at, quotient.size)..],
    edit remainder,
    wanted is not :quotient or at > 0,
    dividend[at..],
    divisor,
    inverse,
    edit scratch,
    edit tally,
  )
  proof numbers.division_fits(dividend[at..], divisor)

  // The part goes at the end of the scratch space, since vectors are faster where it's aligned.
  rest = scratch.size - size - divisor.size
  for block in reverse 0..lower_blocks {
    invariant at == block * size, at <= dividend.size - divisor.size
    invariant if floats_were_right() and is_near_reciprocal(inverse, divisor) {
      are_answers(
        if at > 0 { :both } else { wanted },
        quotient[min(at, quotient.size)..],
        remainder,
        dividend[at..],
        divisor,
      )
    }

    spec (above, left) = (quotient[min(at, quotient.size)..], remainder)
    at -= size
    scratch[rest..rest + size].copy_from(dividend[at..at + size])
    scratch[rest + size..].copy_from(remainder)
    (from, to) = if wanted is :remainder { (0, 0) } else { (at, at + size) }
    divide_part(
      edit quotient[from..to],
      edit remainder,
      wanted is not :quotient or block > 0,
      scratch[rest..],
      divisor,
      inverse,
      edit scratch[..rest],
      edit tally,
    )
    proof if floats_were_right() and is_near_reciprocal(inverse, divisor) {
      prove scratch[rest..rest + size] == dividend[at..at + size], scratch[rest + size..] == left
      numbers.split_slice(scratch, rest, rest + size, scratch.size)
      brought_down(dividend[at..], size, value(scratch[rest..]), value(divisor))
      if wanted is not :remainder {
        prove quotient[to..] == above
        numbers.split_slice(quotient, from, to, quotient.size)
        numbers.weights_multiply(size, quotient.size - to)
      }
    }
  }
}

// Dividing a part gives the next `size` words of the quotient, and the remainder so far.
proof fn brought_down(x: [u64], size: Int, part: Int, divisor: Int) {
  require 0 <= size <= x.size, divisor > 0
  require part == value(x[..size]) + weight(size) * (value(x[size..]) % divisor)
  claim value(x) / divisor
    == part / divisor % weight(size) + weight(size) * (value(x[size..]) / divisor)
  claim value(x) % divisor == part % divisor

  numbers.split_at(x, size)
  numbers.fits(x[..size])
  numbers.division_is_unique(part / divisor, weight(size), 0, part / divisor)
}

// A guess is too low by less than this many units of its guard word.
const guess_error = 5

// Sets `out` to the lowest words of the part's quotient, and `remainder` too if it's needed.
fn divide_part(
  edit out: [u64],
  edit remainder: [u64],
  needs_remainder: Bool,
  part: [u64],
  divisor: [u64],
  inverse: [u64],
  edit scratch: [u64],
  edit tally: Tally,
) {
  require 2 <= divisor.size <= part.size, remainder.size == divisor.size
  require out.size < part.size - divisor.size + 2 <= inverse.size <= divisor.size + 2
  require scratch.size >= part_scratch_size(divisor.size), divisor[divisor.size - 1] != 0
  claim if floats_were_right() and is_near_reciprocal(inverse, divisor) {
    value(divisor) > 0
      and value(out) == value(part) / value(divisor) % weight(out.size)
      and (not needs_remainder or value(remainder) == value(part) % value(divisor))
  }

  claim if divisor.size < fewest_in_floats { floats_were_right() }

  top = part[divisor.size - 2..]
  rest = scratch.size - top.size
  high_half(
    edit scratch[rest..],
    top,
    inverse[inverse.size - top.size..],
    edit scratch[..rest],
    edit tally,
  )

  is_sure = scratch[rest] <= u64.max_value() - (guess_error - 1)
  spec guess = value(scratch[rest + 1..])
  proof if floats_were_right() and is_near_reciprocal(inverse, divisor) {
    high_half_is_guess(scratch[rest..], part, divisor, inverse)
  }

  if needs_remainder or not is_sure {
    subtract_multiple(
      edit remainder,
      part,
      divisor,
      scratch[rest + 1..],
      edit scratch[..rest],
      edit tally,
    )
    proof if floats_were_right() and is_near_reciprocal(inverse, divisor) {
      guesses.low_words_suffice(remainder, guess, value(part), divisor, is_sure)
      numbers.division_fits(part, divisor)
    }

    if not needs_remainder { tally.widenings += 1 }
    if not is_sure and guesses.settle(edit remainder, divisor) {
      _carry = words.add_word(edit scratch[rest + 1..], 1)
      proof if floats_were_right() and is_near_reciprocal(inverse, divisor) {
        numbers.division_is_unique(value(part), value(divisor), guess + 1, value(remainder))
        prove _carry == 0
      }
    }
  }

  out.copy_from(scratch[rest + 1..rest + 1 + out.size])
  proof if floats_were_right() and is_near_reciprocal(inverse, divisor) {
    exact = scratch[rest + 1..]
    numbers.division_is_unique(
      value(part),
      value(divisor),
      value(exact),
      value(part) - value(exact) * value(divisor),
    )
    numbers.split_at(exact, out.size)
    numbers.fits(out)
  }
}

// Whether `x` is the high half of a * b, or one less.
spec fn is_high_half(x: [u64], a: [u64], b: [u64]) -> Bool {
  0 <= value(a) * value(b) / weight(x.size) - value(x) <= 1
}

proof fn high_half_is_guess(x: [u64], part: [u64], divisor: [u64], inverse: [u64]) {
  spec (below, spare) = (divisor.size - 2, inverse.size - x.size)

  require 2 <= divisor.size <= part.size, x.size == part.size - below, spare >= 0
  require is_near_reciprocal(inverse, divisor), is_high_half(x, part[below..], inverse[spare..])

  claim value(divisor) > 0
  claim is_guess(value(x[1..]), value(part), value(divisor), x[0] + guess_error <= base())

  (top, y, d) = (value(part[below..]), value(inverse[spare..]), value(divisor))
  numbers.split_at(part, below)
  numbers.fits(part[..below])
  guesses.top_is_near_reciprocal(inverse, divisor, spare)
  numbers.weights_multiply(x.size, below)
  prove weight(divisor.size + x.size - 1) == base() * weight(x.size + below)
  guesses.estimate_is_near(
    value(x),
    top,
    y,
    value(part),
    d,
    weight(below),
    base(),
    weight(x.size),
    2,
    2,
  )
  guesses.guard_decides(value(x[1..]), x[0], value(part), d, base(), guess_error)
}

// Sets `out` to the high half of a * b, or to one less.
inline fn high_half(edit out: [u64], a: [u64], b: [u64], edit scratch: [u64], edit tally: Tally) {
  require a.size == out.size, b.size == out.size
  require scratch.size >= routes.scratch_size(a.size, b.size, out.size)
  claim if floats_were_right() { is_high_half(out, a, b) }
  claim if out.size < direct.fewest_rows { floats_were_right() }

  proof carries.top_words_fit(a, b, out.size)
  _is_exact = routes.compute(:approximate, edit out, a, b, out.size, edit scratch, edit tally)
}

// Sets `out` to the lowest words of part - guess * divisor.
inline fn subtract_multiple(
  edit out: [u64],
  part: [u64],
  divisor: [u64],
  guess: [u64],
  edit scratch: [u64],
  edit tally: Tally,
) {
  require divisor.size == out.size <= part.size
  require scratch.size >= routes.scratch_size(out.size, out.size, out.size)
  claim if floats_were_right() {
    is_congruent(value(out), value(part) - value(guess) * value(divisor), out.size)
  }

  claim if out.size < direct.fewest_rows { floats_were_right() }

  factor = guess[..min(guess.size, out.size)]
  _ = routes.compute(:low, edit out, divisor, factor, 0, edit scratch, edit tally)
  _borrow = words.subtract_from(edit out, part[..out.size])
  proof if floats_were_right() {
    numbers.first_weights()
    numbers.split_at(part, out.size)
    product = value(divisor) * value(factor)
    times = _borrow
      - value(part[out.size..])
      + product / weight(out.size)
      + value(guess[factor.size..]) * value(divisor)
    numbers.congruent_by(value(out), value(part) - value(guess) * value(divisor), out.size, times)
  }
}
