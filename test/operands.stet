// The operands that the checks of the built package draw, and how they report a wrong answer.

import random { Rng }

pub const ones = u64.max_value()

pub data WrongAnswer { operation: Text, a_size: Int, b_size: Int }

pub fn wrong(operation: Str, a: [u64], b: [u64]) -> WrongAnswer {
  WrongAnswer { operation, a_size: a.size, b_size: b.size }
}

pub fn noise(edit rng: Rng, size: Size) -> List<u64> { List.filled_by(size, _ => rng.next()) }

// Long runs of zeros and of ones, with some noise between them, make for long runs of carries.
pub fn runs(edit rng: Rng, size: Size) -> List<u64> {
  var words = List<u64>()
  while words.size < size {
    words.grow_by(rng.below(size), if rng.below(2) == 0 { 0 } else { ones })
    words.append(noise(edit rng, rng.below(3)))
  }

  words.truncate(size)
  words
}
