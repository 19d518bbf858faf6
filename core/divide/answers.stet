// Which answers a division is asked for, and what it means to give them.

import ../lemmas/numbers { is_held, value }

pub type Wanted = both | quotient | remainder

// Whether an output of `size` words suits the quotient of m words by n. It may lack its top word,
// and has no words at all if it isn't wanted.
pub inline fn suits_quotient(wanted: Wanted, size: Size, m: Size, n: Size) -> Bool {
  if wanted is :remainder { size == 0 } else { m - n <= size <= max(m - n + 1, 0) }
}

// Whether each output that's wanted has its answer. Nothing is said of a quotient's output that's
// too short for it, since the package's calls refuse those.
pub spec fn are_answers(
  wanted: Wanted,
  quotient: [u64],
  remainder: [u64],
  dividend: [u64],
  divisor: [u64],
) -> Bool {
  value(divisor) > 0
    and (wanted is :remainder or is_held(quotient, value(dividend) / value(divisor)))
    and (wanted is :quotient or value(remainder) == value(dividend) % value(divisor))
}
