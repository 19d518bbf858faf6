import big { Nat }
import random
import /tests/model { Pattern, junk, operand }

// Checks the bound that `estimate` documents, giving it just the scratch space that it asks for.
fn check(a: [u64], b: [u64], first: Size, guards: Size, width: Size, side: Side) {
  var out = List.filled(width, junk), scratch = List.filled(scratch_size(side), junk)
  estimate(edit out[guards..], edit out[..guards], a, b, first, side, edit scratch)
  exact = model.words_of(Nat.from_limbs(a).mul(Nat.from_limbs(b)).limbs, first, width)
  missing = model.shortfall(out, exact)
  expect missing.is_zero() or (first > 0 and missing.bit_length() <= 32)
  if first + width >= a.size + b.size { expect model.is_within(out, exact, 1 << 32) }
}

test "any band that fits is within its bound" (a_pattern: Pattern, b_pattern: Pattern, seed: u32) {
  var rng = random.new(seed)
  for side in [16, 32, 64, 128] {
    a = operand(edit rng, a_pattern, rng.between(shortest, 2 * side))
    b = operand(edit rng, b_pattern, rng.between(shortest, min(2 * side, 4 * side - 10 - a.size)))
    lowest = max(0, a.size + b.size - 2 * side)
    for first in [lowest, rng.between(lowest, 2 * side - 10)] {
      guards = rng.below(3)
      check(a, b, first, guards, 2 * side - first, side)
      check(a, b, first, guards, rng.between(10, 2 * side - first), side)
    }
  }
}

test "the largest digits come out exactly, in the longest operands that are allowed" {
  // These are the words whose digits are all -2^15 + 1, all 2^15 - 1, and -2^15 and 2^15 in turn.
  word = each(u64(0x8000_8000_8000_8000), 0x7fff_7fff_7fff_7fff, 0x7fff_8000_7fff_8000)
  (a_size, b_size) = each((most_side, most_side), (11_000, 5700), (2 * most_side, 2900))
  expect is_precise(a_size, b_size, most_side)
  first = a_size + b_size - 2 * most_side
  check(
    List.filled(a_size, word),
    List.filled(b_size, word),
    first,
    0,
    2 * most_side - first,
    most_side,
  )
}

// Operands whose digits are all as large as they can be. Their signs follow a square wave, which
// puts most of their norm in a few of the transform's values, or else are random.
type Signs = same | alternating | slow_wave | fast_wave | random

fn loudest(edit rng: random.Rng, signs: Signs, size: Size) -> List<u64> {
  var words = List.filled(size, u64(0))
  for at in 0..4 * size {
    is_negative = match signs {
      :same => true
      :alternating => at % 2 == 0
      :slow_wave => at / 1021 % 2 == 0
      :fast_wave => at * 10 / 31 % 2 == 0
      :random => rng.below(2) == 0
    }

    // The top digit has no sign, and so can be twice as large.
    bits: u64 = if at == 4 * size - 1 { 0xffff } else if is_negative { 0x8000 } else { 0x7fff }
    words[at / 4] |= bits << (16 * (at % 4))
  }

  words
}

fn sum_of_squares(rows: [u64]) -> F64 {
  var sum = 0.0
  for bits in rows { sum += F64.from_bits(bits) * F64.from_bits(bits) }
  sum
}

// This follows `is_precise`, so that it tries any longer operands that a change lets through.
fn longest_partner(a_size: Size, side: Side) -> Size {
  var size = a_size
  while not is_precise(a_size, size, side) { size -= 1 }
  size
}

test "the longest operands keep to their norms, and round by under a sixth of the bound" {
  var rng = random.new(26)
  signs = each(Signs.all)
  side = each(least_side, 512, most_side / 2, most_side)
  a_size = each(side, side * 5 / 4, 2 * side)
  a = loudest(edit rng, signs, a_size)
  b = loudest(edit rng, signs, longest_partner(a_size, side))
  var xs = List.filled(4 * side, junk), ys = List.filled(4 * side, junk)
  for wrap in Wrap.all {
    spread(edit xs, a, wrap)
    spread(edit ys, b, wrap)
    expect sum_of_squares(xs) <= F64(square_norm(a.size, side) << 32)
    expect sum_of_squares(ys) <= F64(square_norm(b.size, side) << 32)

    norms = (sum_of_squares(xs) * sum_of_squares(ys)).sqrt()
    bound = norms * F64(rounding_error(side)) / 10.0 / F64(1 << 53)
    match wrap {
      :negacyclic => fourier.multiply_negacyclic(edit xs, edit ys)
      :cyclic => fourier.multiply_cyclic(edit xs, edit ys)
    }

    var worst = 0.0
    for bits in xs {
      column = F64.from_bits(bits) * F64(row_size) / F64(xs.size)
      worst = max(worst, (column - column.round()).abs())
    }

    // The most that has been measured is an eighth.
    expect worst <= bound / 6.0 and bound < 0.5
  }
}
