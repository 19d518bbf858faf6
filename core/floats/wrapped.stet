// Sums a band from two products that wrap around, by the fast Fourier transform.
//
// Each word is cut into four signed digits of 16 bits, which are a polynomial's coefficients. The
// product is found modulo x^n + 1 and modulo x^n - 1, where n digits are `side` words. Half of the
// sum of those is its first n columns, and half of their difference is the next n. Any further ones
// wrap around onto the lowest, which a band doesn't need. So the middle third of a 2n by n product
// costs no more than an n by n product does.
//
// Floats round, but by too little to change a column. By Percival's bound ("Rapid multiplication
// modulo the sum and difference of highly composite numbers", 2003), a column's error is at most
// the product of the polynomials' Euclidean norms, times the sum of the relative errors of the
// operations on the way to it. In units of 2^-53, a sum's is 1, and a product's with a root is 2.9.
// `rounding_error` adds those up, and `is_precise` is proved to keep the bound below 1/2. That the
// code rounds no more than this is measured, in fourier.tests and wrapped.tests.

import ../lemmas/estimates { is_close }
import ../words
import ./fourier { row_size }
import ./lanes {
  Lanes, are_within, in_radix, load_padded, move_up, shift_signed, signed_value, two_52,
}

// Each operand has to fill a vector beneath its top word.
const shortest = 9

// A side is a power of two.
const least_side = 16
pub const most_side = 4 * fourier.most_rows
pub type Side = Int where least_side <= it <= most_side

pub inline fn scratch_size(side: Side) -> Int { 8 * side }

// Whether the product of any operands of these sizes comes out exactly.
pub inline fn is_precise(a_size: Size, b_size: Size, side: Side) -> Bool {
  require a_size <= 2 * side, b_size <= 2 * side
  claim if result {
    square_norm(a_size, side) * square_norm(b_size, side) <= most_norm * most_norm
  }

  square_norm(a_size, side) * square_norm(b_size, side) <= most_norm * most_norm
}

// The most that the product of the two norms may be, in units of 2^32. No column is larger than
// that.
const most_norm = 9800
const most_column = most_norm << 32

// Percival's bound is below 1/2 for every side. For the longest, it's 0.474.
pub proof fn rounding_is_harmless(side: Side) {
  claim 2 * most_column * rounding_error(side) < 10 << 53
}

// `collect` rounds a column by adding `whole`, and moves half of it up 16 bits for `propagate`.
claim most_column < 1 << 51, (most_column / 2 + 1) * ((1 << 16) + 1) + half_mask <= most_half

// What the columns below a band carry or borrow is less than `estimate` allows for.
claim most_column / 0xffff + 2 < most_borrow, 2 * most_borrow <= 1 << 32

// A bound on a column's error, in tenths of 2^-53 of the norms' product. A path through each of the
// three transforms has a sum at each level, and a product with a root at every other. One more
// tenth covers the errors' products with each other.
inline fn rounding_error(side: Side) -> Int {
  levels = (4 * side / row_size).bit_width() - 1
  per_transform = levels * fourier.sum_error + (levels + 1) / 2 * fourier.root_product_error
  3 * per_transform + fourier.row_product_error + 1
}

// A bound on the sum of the digits' squares, in units of 2^32. A digit is at most 2^15, but the top
// one may be twice that, and so may those that another has wrapped around onto.
inline fn square_norm(size: Size, side: Side) -> Int { size + 2 * max(size - side, 0) + 2 }

const most_borrow: u64 = 1 << 31

// Sets `guards` and then `out` to the words of a * b from `first` on. Unless that's 0, they're too
// low by less than 2^32.
pub fn estimate(
  edit out: [u64],
  edit guards: [u64],
  a: [u64],
  b: [u64],
  first: Size,
  side: Side,
  edit scratch: [u64],
) {
  require shortest <= a.size <= 2 * side, shortest <= b.size <= 2 * side, out.size >= 8
  require guards.size <= 2,
    first + guards.size + out.size <= 2 * side,
    a.size + b.size - first <= 2 * side
  require side.is_power_of_two(), is_precise(a.size, b.size, side)
  require scratch.size >= scratch_size(side)
  tested claim is_close(guards + out, a, b, first)

  size = 4 * side
  spread(edit scratch[..size], a, :negacyclic)
  spread(edit scratch[size..2 * size], b, :negacyclic)
  fourier.multiply_negacyclic(edit scratch[..size], edit scratch[size..2 * size])
  collect(edit out, edit guards, scratch[..size], first, :negacyclic)

  spread(edit scratch[..size], a, :cyclic)
  spread(edit scratch[size..2 * size], b, :cyclic)
  fourier.multiply_cyclic(edit scratch[..size], edit scratch[size..2 * size])
  collect(edit out, edit guards, scratch[..size], first, :cyclic)

  // Digits have signs, so the columns below may have left out a borrow.
  if first == 0 { return }
  _ = words.subtract_word(edit out, words.subtract_word(edit guards, most_borrow))

  // That mustn't take a product's top words below zero. They're all ones only if its operands' are.
  is_at_top = first + guards.size + out.size >= a.size + b.size
  is_large = first < a.size + b.size and words.has_top_bit(a[a.size - 1] & b[b.size - 1])
  if is_at_top and not is_large and out[out.size - 1] == u64.max_value() {
    out.fill(0)
    guards.fill(0)
  }
}

// About how many floats `estimate` multiplies. For each coefficient of its two products, that's 3/4
// in each level of the three transforms, and 18 in a product of rows.
pub inline fn float_multiplications(side: Side) -> Int {
  side * (18 * (side.bit_width() - 3) + 144)
}

type Wrap = negacyclic | cyclic

// Eight words make a *group*, whose four vectors of digits go to the same place in four rows.
const group_size = 4 * row_size

// Where a group starts among the rows, given how many groups each half of the polynomial has.
inline fn place_of(group: Size, half: Size) -> Int {
  if group < half { group * group_size } else { (group - half) * group_size + 8 }
}

// Each lane has the first and third digits of a word, or the second and fourth, 32 bits apart.
type Pairs { even: Lanes = [0; 8], odd: Lanes = [0; 8] }

const in_both: u64 = 0x1_0000_0001

// What's added to a digit, so that it isn't negative even after another has wrapped around onto it.
const lift = 1 << 17

// Sets `rows` to the polynomial of x's digits.
simd fn spread(edit rows: [u64], x: [u64], wrap: Wrap) {
  require x.size >= shortest

  half = rows.size / group_size
  for group in 0..2 * half {
    at = place_of(group, half)
    var pairs = digits_of(x, 8 * group)
    if 16 * half + 8 * group < x.size {
      upper = digits_of(x, 16 * half + 8 * group)
      for k in 0..8 {
        pairs.even[k] = pairs.even[k] +% signed(upper.even[k], wrap)
        pairs.odd[k] = pairs.odd[k] +% signed(upper.odd[k], wrap)
      }
    }

    for k in 0..8 {
      pairs.even[k] = pairs.even[k] +% lift * in_both
      pairs.odd[k] = pairs.odd[k] +% lift * in_both
    }

    for row in 0..4 {
      var chosen: Lanes = [0; 8]
      for k in 0..8 {
        chosen[k] = if k % 2 == 0 {
          pairs.even[2 * row + k / 4]
        } else {
          pairs.odd[2 * row + k / 4]
        }
      }

      for k in 0..8 {
        digit = (chosen[k] >> bit_of_digit[k]) & half_mask
        float = F64.from_bits(digit | two_52.bits()) - (two_52 + F64(lift))
        rows[at + row * row_size + k] = float.bits()
      }
    }
  }
}

const bit_of_digit: [Int; 8] = [0, 0, 32, 32, 0, 0, 32, 32]
const half_mask: u64 = 0xffff_ffff

inline fn signed(x: u64, wrap: Wrap) -> u64 {
  if wrap is :cyclic { x } else { 0 -% x }
}

// The digits of the eight words from `at` on. One whose top bit is set is read as negative, and
// adds 1 to the next to make up for that. The top digit of all has no next, and so is left as it
// is.
inline fn digits_of(x: [u64], at: Size) -> Pairs {
  require x.size >= shortest

  these = load_padded(x, at)
  below = load_padded(x[..x.size - 1], at - 1)
  var pairs = Pairs {}
  for k in 0..8 {
    (pairs.even[k], pairs.odd[k]) = digits_of_word(these[k], below[k], at + k == x.size - 1)
  }

  pairs
}

// The lower (0) or the upper (1) digit of a pair.
spec fn digit_in(pair: u64, place: Int) -> Int {
  lifted = pair +% lift * in_both
  Int(if place == 0 { lifted & half_mask } else { lifted >> 32 }) - lift
}

spec fn is_digit(digit: Int) -> Bool { -(1 << 15) <= digit <= 1 << 15 }

inline fn digits_of_word(word: u64, below: u64, is_top: Bool) -> (u64, u64) {
  // The digits are as small as `square_norm` says.
  claim is_digit(digit_in(result.0, 0)),
    is_digit(digit_in(result.1, 0)),
    is_digit(digit_in(result.0, 1))
  claim if is_top { 0 <= digit_in(result.1, 1) <= 1 << 16 } else { is_digit(digit_in(result.1, 1)) }

  // They make the word, with the top bit that it takes from the one below and gives to the next.
  claim digit_in(result.0, 0)
      + digit_in(result.1, 0) * (1 << 16)
      + digit_in(result.0, 1) * (1 << 32)
      + digit_in(result.1, 1) * (1 << 48)
    == word + (below >> 63) - if is_top { 0 } else { (word >> 63) * (1 << 64) }

  tops = (word & (0x8000 * in_both), word & (0x8000_0000 * in_both))
  carried_in = ((word <<% 1) | (below >> 63)) & in_both
  carried_out = if is_top { tops.1 & half_mask } else { tops.1 }
  even = (word & (0xffff * in_both)) +% carried_in -% (tops.0 <<% 1)
  odd = ((word >> 16) & (0xffff * in_both)) +% (tops.0 >> 15) -% (carried_out >> 15)
  (even, odd)
}

// Sets `guards` and `out` to half of the negacyclic product's words from `first` on, or adds half
// of the cyclic one's. A column is odd in both or in neither, so one is rounded down and the other
// up.
simd fn collect(edit out: [u64], edit guards: [u64], rows: [u64], first: Size, wrap: Wrap) {
  require out.size >= 8, rows.size >= group_size
  require guards.size <= 2, first + guards.size + out.size <= rows.size / group_size * 32

  half = rows.size / group_size
  scale = F64(row_size) / F64(rows.size)
  rounder = if wrap is :cyclic { whole + 1.0 } else { whole }
  var carried: Lanes = [0; 8]
  for group in first / 8..(first + guards.size + out.size + 7) / 8 {
    is_upper = group >= 2 * half
    from = place_of(if is_upper { group - 2 * half } else { group }, half)
    factor = if is_upper and wrap is :negacyclic { -scale } else { scale }
    var columns = [[u64(0); 8]; 4]
    for row in 0..4 {
      for k in 0..8 {
        column = F64.from_bits(rows[from + row * row_size + k])
        columns[row][k] = column.mul_add(factor, rounder).bits() >> 1
      }
    }

    // Each word is summed as two halves, which have room for carries.
    (lower, upper) = (in_pairs(columns[0], columns[1]), in_pairs(columns[2], columns[3]))
    var low = every_other(lower, upper, 0), high = every_other(lower, upper, 1)
    at = 8 * group - first - guards.size
    if wrap is :cyclic {
      var so_far = load_padded(out, at)
      if at < 0 {
        for i, guard in guards {
          for k in 0..8 {
            so_far[k] = if at + k == i - guards.size { guard } else { so_far[k] }
          }
        }
      }

      for k in 0..8 {
        low[k] = low[k] +% (so_far[k] & half_mask)
        high[k] = high[k] +% (so_far[k] >> 32)
      }
    }

    lanes.store(edit out, edit guards, at, propagate(edit low, edit high, edit carried), 8)
  }
}

// Adding this rounds a float to a whole number, which is then the change in this one's bits.
const whole: F64 = 1.5 * two_52

// Adds each odd column, 16 bits up, to the even one below it. Takes off what's left of `whole`.
inline fn in_pairs(x: Lanes, y: Lanes) -> Lanes {
  var sums = every_other(x, y, 0)
  odd = every_other(x, y, 1)
  for k in 0..8 { sums[k] = sums[k] +% (odd[k] <<% 16) -% (whole.bits() >> 1) }

  sums
}

inline fn every_other(x: Lanes, y: Lanes, start: Int) -> Lanes {
  require 0 <= start <= 1

  var chosen: Lanes = [0; 8]
  for k in 0..8 {
    chosen[k] = if k < 4 { x[2 * k + start] } else { y[2 * k + start - 8] }
  }

  chosen
}

// What `propagate` can take in a half, and pass from one word to the next.
const most_half = 1 << 62
const most_carry = 1 << 31

// Eight words in signed halves, and what they carry to the next eight.
spec fn total_of(lows: Lanes, highs: Lanes, overflow: u64) -> Int {
  in_radix(lows, 1 << 64)
    + (1 << 32) * in_radix(highs, 1 << 64)
    + (1 << 512) * signed_value(overflow)
}

spec fn is_small(carry: u64) -> Bool { -most_carry <= signed_value(carry) <= most_carry }

// Makes words of signed halves. The last lane of `carried` is what one group passes to the next.
inline fn propagate(edit lows: Lanes, edit highs: Lanes, edit carried: Lanes) -> Lanes {
  carry_fully(edit lows, edit highs, edit carried)
  for k in 0..8 { lows[k] |= highs[k] <<% 32 }

  lows
}

// Brings each half into range, however far a carry or a borrow runs.
inline fn carry_fully(edit lows: Lanes, edit highs: Lanes, edit carried: Lanes) {
  spec total = total_of(old lows, old highs, 0) + signed_value((old carried)[7])
  spec fits = are_within(old lows, most_half)
    and are_within(old highs, most_half)
    and is_small((old carried)[7])
  claim if fits {
    total_of(lows, highs, carried[7]) == total and is_small(carried[7])
  }

  claim if fits {
    every k in 0..8 { lows[k] <= half_mask and highs[k] <= half_mask }
  }

  var overflows: Lanes = [0; 8]
  carry_halves(edit lows, edit highs)
  carry_words(edit lows, edit highs, edit overflows, carried)

  // On random words, a word almost never overflows again. Each pass settles at least one more.
  for _pass in 0..8 {
    invariant every k in 0..8 { lows[k] <= half_mask }
    invariant if fits {
      total_of(lows, highs, overflows[7]) == total and are_within(highs, 1 << 33)
    }

    invariant if fits {
      -(1 << 30) - 1 - 2 * _pass <= signed_value(overflows[7]) <= (1 << 30) + 2 * _pass
    }

    invariant if fits {
      every k in 0.._pass { highs[k] <= half_mask }
    }

    if not lanes.any_above(highs, half_mask) { break }
    carry_words(edit lows, edit highs, edit overflows, [0; 8])
  }

  carried = overflows
}

inline fn carry_halves(edit lows: Lanes, edit highs: Lanes) {
  spec fits = are_within(old highs, most_half)
  claim every k in 0..8 { lows[k] == (old lows)[k] & half_mask }
  claim if fits {
    every k in 0..8 {
      signed_value(highs[k]) == signed_value((old highs)[k]) + (signed_value((old lows)[k]) >> 32)
    }
  }

  claim if fits { total_of(lows, highs, 0) == total_of(old lows, old highs, 0) }

  for k in 0..8 {
    highs[k] = highs[k] +% shift_signed(lows[k], 32)
    lows[k] &= half_mask
  }

  prove if fits {
    every k in 0..8 {
      signed_value(lows[k]) + (1 << 32) * signed_value(highs[k])
        == signed_value((old lows)[k]) + (1 << 32) * signed_value((old highs)[k])
    }
  }
}

inline fn carry_words(edit lows: Lanes, edit highs: Lanes, edit overflows: Lanes, below: Lanes) {
  spec fits = is_small(below[7]) and is_small((old overflows)[7])
  proved require every k in 0..8 { lows[k] <= half_mask }
  claim every k in 0..8 { lows[k] <= half_mask }
  claim if fits {
    total_of(lows, highs, overflows[7])
      == total_of(old lows, old highs, (old overflows)[7]) + signed_value(below[7])
  }

  claim if fits {
    signed_value(overflows[7])
      == signed_value((old overflows)[7]) + (signed_value((old highs)[7]) >> 32)
  }

  claim if fits {
    are_within(highs, 1 << 33) and (below[7] != 0 or highs[0] <= half_mask)
  }

  claim if fits {
    every k in 1..8 { (old highs)[k - 1] > half_mask or highs[k] <= half_mask }
  }

  var excess: Lanes = [0; 8]
  for k in 0..8 { excess[k] = shift_signed(highs[k], 32) }
  prove every k in 0..8 {
    is_small(excess[k])
      and signed_value(highs[k]) == (highs[k] & half_mask) + (1 << 32) * signed_value(excess[k])
  }

  moved = move_up(excess, below)
  for k in 0..8 {
    lows[k] = lows[k] +% moved[k]
    highs[k] &= half_mask
    overflows[k] = overflows[k] +% excess[k]
  }

  prove if fits {
    every k in 0..8 {
      signed_value(lows[k]) == (old lows)[k] + signed_value(moved[k])
    }
  }

  prove if fits {
    total_of(lows, highs, overflows[7])
      == total_of(old lows, old highs, (old overflows)[7]) + signed_value(below[7])
  }

  prove are_within(highs, most_half)
  carry_halves(edit lows, edit highs)
}
