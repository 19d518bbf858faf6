// Trims a division's operands and outputs, and chooses its method.
//
// Every function here is inline, so that each of the package's six divisions has a copy that
// needn't test what's wanted or prepared. With one shared copy, a word by a word takes 2 or 3 ns
// longer.

import ../floats/direct { floats_were_right }
import ../lemmas/numbers { length, value }
import ../words { Tally }
import ./answers { Wanted, are_answers }
import ./blocks { fewest_in_floats }
import ./divisors { Divisor }
import ./guesses
import ./longhand
import ./one_word

// The scratch space for a divisor of `n` words. It includes a reciprocal and a remainder.
pub inline fn scratch_size(n: Size) -> Int {
  blocks.scratch_size(n) + blocks.reciprocal_size(n) + n
}

// Whether outputs of these sizes suit m words by n, with no words to spare.
inline fn are_outputs(wanted: Wanted, quotient: Size, remainder: Size, m: Size, n: Size) -> Bool {
  answers.suits_quotient(wanted, quotient, m, n)
    and remainder == if wanted is :quotient { 0 } else { n }
}

// Whether outputs of these sizes can be cut to suit the trimmed operands.
spec fn can_divide(
  wanted: Wanted,
  quotient: Int,
  remainder: Int,
  dividend: [u64],
  divisor: Divisor,
) -> Bool {
  n = length(divisor.number)
  n > 0
    and divisor.is_well_formed()
    and (if wanted is :remainder { quotient == 0 } else { quotient >= length(dividend) - n })
    and (if wanted is :quotient { remainder == 0 } else { remainder >= n })
}

// These three set their outputs, with zeros above each answer, and return what that cost. They use
// just the quoted scratch space.
pub inline fn both(
  edit quotient: [u64],
  edit remainder: [u64],
  dividend: [u64],
  divisor: Divisor,
  edit scratch: [u64],
) -> Tally {
  proved require can_divide(:both, quotient.size, remainder.size, dividend, divisor)
  require scratch.size >= scratch_size(divisor.number.size)

  divide(:both, edit quotient, edit remainder, dividend, divisor, edit scratch)
}

pub inline fn quotient_alone(
  edit out: [u64],
  dividend: [u64],
  divisor: Divisor,
  edit scratch: [u64],
) -> Tally {
  proved require can_divide(:quotient, out.size, 0, dividend, divisor)
  require scratch.size >= scratch_size(divisor.number.size)

  var no_remainder = [u64(0); 0]
  divide(:quotient, edit out, edit no_remainder, dividend, divisor, edit scratch)
}

pub inline fn remainder_alone(
  edit out: [u64],
  dividend: [u64],
  divisor: Divisor,
  edit scratch: [u64],
) -> Tally {
  proved require can_divide(:remainder, 0, out.size, dividend, divisor)
  require scratch.size >= scratch_size(divisor.number.size)

  var no_quotient = [u64(0); 0]
  divide(:remainder, edit no_quotient, edit out, dividend, divisor, edit scratch)
}

// Sets the outputs that are wanted. Any other has no words.
inline fn divide(
  wanted: Wanted,
  edit quotient: [u64],
  edit remainder: [u64],
  dividend: [u64],
  divisor: Divisor,
  edit scratch: [u64],
) -> Tally {
  proved require can_divide(wanted, quotient.size, remainder.size, dividend, divisor)
  require scratch.size >= scratch_size(divisor.number.size)
  claim if floats_were_right() and divisor.is_intact() {
    are_answers(wanted, quotient, remainder, dividend, divisor.number)
  }

  claim if min(length(divisor.number), length(dividend) - length(divisor.number) + 1)
      < fewest_in_floats {
    floats_were_right()
  }

  // Once the dividend is shorter than the divisor, trimming it further would save nothing.
  d = divisor.number
  n = words.trimmed_size(d)
  m = words.trimmed_size(dividend, n - 1)
  (quotient_end, remainder_end) = (min(quotient.size, max(m - n + 1, 0)), min(remainder.size, n))

  // The scratch space is cut too, since more room could change the method.
  var tally = Tally {}
  divide_trimmed(
    wanted,
    edit quotient[..quotient_end],
    edit remainder[..remainder_end],
    dividend[..m],
    Divisor { ..divisor, number: d[..n] },
    edit scratch[..scratch_size(n)],
    edit tally,
  )
  words.clear_from(edit quotient, quotient_end)
  words.clear_from(edit remainder, remainder_end)
  proof {
    numbers.trimmed(dividend, m)
    numbers.division_fits(dividend[..m], d[..n])
  }

  tally
}

// The same, for a divisor with no zeros at the top, and outputs with no words to spare.
inline fn divide_trimmed(
  wanted: Wanted,
  edit quotient: [u64],
  edit remainder: [u64],
  dividend: [u64],
  divisor: Divisor,
  edit scratch: [u64],
  edit tally: Tally,
) {
  require words.is_trimmed(divisor.number), divisor.is_well_formed()
  require are_outputs(wanted, quotient.size, remainder.size, dividend.size, divisor.number.size)
  require scratch.size >= scratch_size(divisor.number.size)
  claim if floats_were_right() and divisor.is_intact() {
    are_answers(wanted, quotient, remainder, dividend, divisor.number)
  }

  claim if min(divisor.number.size, dividend.size - divisor.number.size + 1) < fewest_in_floats {
    floats_were_right()
  }

  match method_for(dividend, divisor) {
    :copying => copy_dividend(wanted, edit quotient, edit remainder, dividend, divisor.number)
    :one_word => by_one_word(wanted, edit quotient, edit remainder, dividend, divisor, edit tally)
    :longhand => by_longhand(
      wanted,
      edit quotient,
      edit remainder,
      dividend,
      divisor,
      edit scratch,
      edit tally,
    )
    :blocks =>
      by_blocks(wanted, edit quotient, edit remainder, dividend, divisor, edit scratch, edit tally)
  }
}

type Method = copying | one_word | longhand | blocks

inline fn method_for(dividend: [u64], divisor: Divisor) -> Method {
  (m, n) = (dividend.size, divisor.number.size)
  if m < n or (m == n and words.is_less(dividend, divisor.number)) {
    :copying
  } else if n == 1 {
    :one_word
  } else if suits_blocks(m - n + 1, n, divisor.inverses is not none) {
    :blocks
  } else {
    :longhand
  }
}

// The sizes below are about where the two methods' times cross, and `bench/division.stet --all` has
// shapes on each side of them. They also decide the multiplications that a call reports.

// A block is no longer than the divisor, so one with fewer words than this makes blocks too short
// to pay for their two products.
const short_divisor = 4

// A quotient with fewer words than this is faster a word at a time, unless it's as long as a
// prepared divisor, and so fills a block.
const short_quotient = 12

// A divisor that wasn't prepared has to pay for its reciprocal too. That takes a quotient or a
// divisor of this many words.
const long_quotient = 32
const long_divisor = 24

// Whether blocks are faster than single words, for a quotient of `k` words and a divisor of `n`.
inline fn suits_blocks(k: Size, n: Size, is_prepared: Bool) -> Bool {
  if n < short_divisor { return false }
  if is_prepared { return k >= min(n, short_quotient) }
  k >= long_quotient or (k >= short_quotient and n >= long_divisor)
}

// A dividend that's less than the divisor is the remainder, and the quotient is zero.
inline fn copy_dividend(
  wanted: Wanted,
  edit quotient: [u64],
  edit remainder: [u64],
  dividend: [u64],
  divisor: [u64],
) {
  require words.is_trimmed(divisor), dividend.size <= divisor.size
  require are_outputs(wanted, quotient.size, remainder.size, dividend.size, divisor.size)
  claim if dividend.size < divisor.size or value(dividend) < value(divisor) {
    are_answers(wanted, quotient, remainder, dividend, divisor)
  }

  if quotient.size == 1 { quotient[0] = 0 }
  proof numbers.division_fits(dividend, divisor)

  if wanted is :quotient { return }
  remainder[..dividend.size].copy_from(dividend)
  remainder[dividend.size..].fill(0)
  proof {
    numbers.split_at(remainder, dividend.size)
    numbers.zeros(remainder[dividend.size..])
  }
}

inline fn by_one_word(
  wanted: Wanted,
  edit quotient: [u64],
  edit remainder: [u64],
  dividend: [u64],
  divisor: Divisor,
  edit tally: Tally,
) {
  require divisor.number.size == 1, divisor.number[0] != 0, dividend.size > 0
  require are_outputs(wanted, quotient.size, remainder.size, dividend.size, 1)
  claim if divisor.is_intact() {
    are_answers(wanted, quotient, remainder, dividend, divisor.number)
  }

  word = divisor.number[0]
  inverse = if divisor.inverses is some(known) { known.short[0] } else { one_word.invert(word) }
  rest = one_word.divide(edit quotient, dividend, word, inverse, edit tally)
  if wanted is not :quotient { remainder[0] = rest }
}

inline fn by_longhand(
  wanted: Wanted,
  edit quotient: [u64],
  edit remainder: [u64],
  dividend: [u64],
  divisor: Divisor,
  edit scratch: [u64],
  edit tally: Tally,
) {
  require words.is_trimmed(divisor.number),
    2 <= divisor.number.size <= min(dividend.size, scratch.size)
  require are_outputs(wanted, quotient.size, remainder.size, dividend.size, divisor.number.size)
  claim if divisor.is_intact() {
    are_answers(wanted, quotient, remainder, dividend, divisor.number)
  }

  d = divisor.number
  head = if divisor.inverses is some(known) {
    longhand.head_with(known.short, d)
  } else {
    longhand.head_of(d, edit tally)
  }

  if wanted is :quotient {
    longhand.quotient_alone(edit quotient, dividend, d, head, edit scratch[..d.size], edit tally)
  } else {
    longhand.divide(edit quotient, edit remainder, dividend, d, head, edit tally)
  }
}

// A divisor that wasn't prepared gets just as much of a reciprocal as its blocks need, at the end
// of the scratch space.
inline fn by_blocks(
  wanted: Wanted,
  edit quotient: [u64],
  edit remainder: [u64],
  dividend: [u64],
  divisor: Divisor,
  edit scratch: [u64],
  edit tally: Tally,
) {
  require words.is_trimmed(divisor.number), 2 <= divisor.number.size < dividend.size
  require are_outputs(wanted, quotient.size, remainder.size, dividend.size, divisor.number.size)
  require divisor.is_well_formed(), scratch.size >= scratch_size(divisor.number.size)
  claim if floats_were_right() and divisor.is_intact() {
    are_answers(wanted, quotient, remainder, dividend, divisor.number)
  }

  claim if divisor.number.size < fewest_in_floats { floats_were_right() }

  d = divisor.number
  if divisor.inverses is some(known) {
    by_reciprocal(
      wanted,
      edit quotient,
      edit remainder,
      dividend,
      d,
      known.reciprocal,
      edit scratch,
      edit tally,
    )
  } else {
    rest = scratch.size - blocks.reciprocal_size(block_size(dividend.size - d.size + 1, d.size))
    blocks.invert(edit scratch[rest..], d, edit scratch[..rest], edit tally)
    by_reciprocal(
      wanted,
      edit quotient,
      edit remainder,
      dividend,
      d,
      scratch[rest..],
      edit scratch[..rest],
      edit tally,
    )
  }
}

// Shorter blocks need less of the reciprocal, but more products with the whole divisor.
inline fn block_size(k: Size, n: Size) -> Size {
  require k >= 2, n >= 1
  claim 1 <= result <= n

  count = if 2 * k <= n { 1 } else { (k - 1).ceil_div(n) + 1 }
  (k - 1).ceil_div(count)
}

// Blocks keep a remainder as they go, so one that isn't wanted takes some of the scratch space.
inline fn by_reciprocal(
  wanted: Wanted,
  edit quotient: [u64],
  edit remainder: [u64],
  dividend: [u64],
  divisor: [u64],
  inverse: [u64],
  edit scratch: [u64],
  edit tally: Tally,
) {
  require divisor.size >= 2, divisor[divisor.size - 1] != 0
  require divisor.size < dividend.size, blocks.is_reciprocal_size(inverse.size, divisor.size)
  require are_outputs(wanted, quotient.size, remainder.size, dividend.size, divisor.size)
  require scratch.size >= blocks.scratch_size(divisor.size) + divisor.size
  claim if floats_were_right() and guesses.is_near_reciprocal(inverse, divisor) {
    are_answers(wanted, quotient, remainder, dividend, divisor)
  }

  claim if divisor.size < fewest_in_floats { floats_were_right() }

  if wanted is :quotient {
    rest = scratch.size - divisor.size
    blocks.divide(
      wanted,
      edit quotient,
      edit scratch[rest..],
      dividend,
      divisor,
      inverse,
      edit scratch[..rest],
      edit tally,
    )
  } else {
    blocks.divide(
      wanted,
      edit quotient,
      edit remainder,
      dividend,
      divisor,
      inverse,
      edit scratch,
      edit tally,
    )
  }
}
