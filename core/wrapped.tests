import big { Nat }
import random
import /tests/model { Pattern, junk, operand }

// Checks the bound that `estimate` documents, giving it just the scratch space that it asks for.
fn check(a: [u64], b: [u64], first: Size, guards: Size, width: Size, side: Side) {
  var out = List.filled(width, junk), scratch = List.filled(scratch_size(side), junk)
  estimate(edit out[guards..], edit out[..guards], a, b, first, side, edit scratch)
  exact = model.words_of(Nat.from_limbs(a).mul(Nat.from_limbs(b)).limbs, first, width)
  missing = model.shortfall(out, exact)
  expect missing.is_zero() or (first > 0 and missing.bit_length() <= 32)
  if first + width >= a.size + b.size { expect model.is_within(out, exact, 1 << 32) }
}

test "any band that fits is within its bound" (a_pattern: Pattern, b_pattern: Pattern, seed: u32) {
  var rng = random.new(seed)
  for side in [16, 32, 64, 128] {
    a = operand(edit rng, a_pattern, rng.between(shortest, 2 * side))
    b = operand(edit rng, b_pattern, rng.between(shortest, min(2 * side, 4 * side - 10 - a.size)))
    lowest = max(0, a.size + b.size - 2 * side)
    for first in [lowest, rng.between(lowest, 2 * side - 10)] {
      guards = rng.below(3)
      check(a, b, first, guards, 2 * side - first, side)
      check(a, b, first, guards, rng.between(10, 2 * side - first), side)
    }
  }
}

test "the largest digits come out exactly, in the longest operands that are allowed" {
  // These are the words whose digits are all -2^15 + 1, all 2^15 - 1, and -2^15 and 2^15 in turn.
  word = each(u64(0x8000_8000_8000_8000), 0x7fff_7fff_7fff_7fff, 0x7fff_8000_7fff_8000)
  (a_size, b_size) = each((most_side, most_side), (11_000, 5700), (2 * most_side, 2900))
  expect is_precise(a_size, b_size, most_side)
  first = a_size + b_size - 2 * most_side
  check(
    List.filled(a_size, word),
    List.filled(b_size, word),
    first,
    0,
    2 * most_side - first,
    most_side,
  )
}
