// Prepares divisors, and reads them back. Only this module knows how their words are laid out, and
// that mustn't change, since callers may have saved them. For a divisor of n words, they are:
//
//   1 word       `mark` plus n
//   n words      the divisor
//   2 words      the inverse for dividing a word at a time
//   n + 2 words  the reciprocal, for dividing in blocks

import ../floats/direct { floats_were_right }
import ../newton
import ../words { Tally }
import ./blocks
import ./guesses
import ./longhand
import ./one_word

// A divisor's words, and its inverses if it was prepared. Such a one has no zeros at the top.
pub data Divisor { number: [u64], inverses: Inverses? }

// What each method would otherwise have to work out. `short` is for `longhand`, or its first word
// is for `one_word`.
pub data Inverses { short: [u64; 2], reciprocal: [u64] }

pub inline fn plain(number: [u64]) -> Divisor { Divisor { number, inverses: none } }

// Whether it's safe to divide by, which even an altered one is.
pub inline fn Divisor.is_well_formed(self) -> Bool {
  some(inverses) = @inverses else return true
  words.is_trimmed(@number) and inverses.reciprocal.size == blocks.reciprocal_size(@number.size)
}

// Whether any inverses that it has are the right ones.
pub spec fn Divisor.is_intact(self) -> Bool {
  some(inverses) = @inverses else return true
  @number.size > 0
    and guesses.is_near_reciprocal(inverses.reciprocal, @number)
    and if @number.size == 1 {
      one_word.is_word_inverse(inverses.short[0], @number[0])
    } else {
      longhand.is_head_inverse(inverses.short, @number)
    }
}

// Tells a prepared divisor from a plain number. It's arbitrary, since a modulus may well hold a
// round number or a well-known constant. Sharing a word with the size costs no space.
const mark: u64 = 0x6d3b_a7c4_91e5_2f86

// Where each part starts, and where the last one ends.
const number_at = 1
inline fn short_at(n: Size) -> Int { number_at + n }
inline fn reciprocal_at(n: Size) -> Int { short_at(n) + 2 }
pub inline fn prepared_size(n: Size) -> Int { reciprocal_at(n) + blocks.reciprocal_size(n) }

pub fn prepare(edit prepared: [u64], divisor: [u64], edit scratch: [u64], edit tally: Tally) {
  require words.is_trimmed(divisor), prepared.size == prepared_size(divisor.size)
  require scratch.size >= newton.scratch_size(blocks.reciprocal_size(divisor.size))
  claim has_divisor(prepared) and divisor_in(prepared) == divisor
  claim if floats_were_right() { unpack(prepared).is_intact() }
  claim if divisor.size < blocks.fewest_in_floats { floats_were_right() }

  n = divisor.size
  short = if n == 1 {
    [one_word.invert(divisor[0]), 0]
  } else {
    longhand.head_of(divisor, edit tally).inverse
  }

  prepared[0] = mark + u64(n)
  prepared[number_at..short_at(n)].copy_from(divisor)
  prepared[short_at(n)..reciprocal_at(n)].copy_from(short)
  blocks.invert(edit prepared[reciprocal_at(n)..], divisor, edit scratch, edit tally)
}

// The longest divisor that `prepared` has room for.
inline fn width_of(prepared: [u64]) -> Size {
  require prepared.size >= prepared_size(0)

  (prepared.size - prepared_size(0)) / 2
}

// Whether these words have the mark, and are safe to divide by even if they've been altered.
pub inline fn has_divisor(prepared: [u64]) -> Bool {
  prepared.size >= prepared_size(1)
    and mark < prepared[0] <= mark + u64(width_of(prepared))
    and prepared[short_at(Int(prepared[0] - mark)) - 1] != 0
}

pub inline fn divisor_in(prepared: [u64]) -> [u64] {
  require has_divisor(prepared)

  prepared[number_at..short_at(Int(prepared[0] - mark))]
}

pub inline fn unpack(prepared: [u64]) -> Divisor {
  require has_divisor(prepared)

  number = divisor_in(prepared)
  n = number.size
  Divisor {
    number,
    inverses: Inverses {
      short: [prepared[short_at(n)], prepared[short_at(n) + 1]],
      reciprocal: prepared[reciprocal_at(n)..prepared_size(n)],
    },
  }
}
