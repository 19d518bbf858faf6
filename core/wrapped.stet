// Sums a band from two products that wrap around, by the fast Fourier transform.
//
// Each word is cut into four signed digits of 16 bits, which are a polynomial's coefficients. The
// product is found modulo x^n + 1 and modulo x^n - 1, where n digits are `side` words. Half of the
// sum of those is its first n columns, and half of their difference is the next n. Any further ones
// wrap around onto the lowest, which a band doesn't need. So the middle third of a 2n by n product
// costs no more than an n by n product does.
//
// Floats round, but by too little to change a column. By Percival's bound ("Rapid multiplication
// modulo the sum and difference of highly composite numbers", 2003), a column's error is at most
// the product of the polynomials' Euclidean norms, times the sum of the relative errors of the
// operations on the way to it. In units of 2^-53, a sum's is 1, and a product's with a root is 2.9.
// Each of the three transforms has at most 11 sums and 6 such products on any path, and the product
// of two rows adds 16 more. That comes to 102, and `is_precise` keeps the bound below 1/2.

import ./estimates { is_close }
import ./fourier { row_size }
import ./lanes { Lanes, load_padded, move_up, shift_signed, two_52 }
import ./words

// Each operand has to fill a vector beneath its top word.
pub const shortest = 9

// A side is a power of two.
pub const least_side = 16
pub const most_side = 4 * fourier.most_rows
pub type Side = Int where least_side <= it <= most_side

pub inline fn scratch_size(side: Side) -> Int { 8 * side }

// Whether the product of any operands of these sizes comes out exactly.
pub inline fn is_precise(a_size: Size, b_size: Size, side: Side) -> Bool {
  require a_size <= 2 * side, b_size <= 2 * side

  // 2^32 * 9800 * 102 * 2^-53 is 0.477.
  square_norm(a_size, side) * square_norm(b_size, side) <= 9800 * 9800
}

// A bound on the sum of the digits' squares, in units of 2^32. A digit is at most 2^15, but the top
// one may be twice that, and so may those that another has wrapped around onto.
inline fn square_norm(size: Size, side: Side) -> Int { size + 2 * max(size - side, 0) + 2 }

// Sets `guards` and then `out` to the words of a * b from `first` on. Unless that's 0, they're too
// low by less than 2^32.
pub fn estimate(
  edit out: [u64],
  edit guards: [u64],
  a: [u64],
  b: [u64],
  first: Size,
  side: Side,
  edit scratch: [u64],
) {
  require shortest <= a.size <= 2 * side, shortest <= b.size <= 2 * side, out.size >= 8
  require guards.size <= 2,
    first + guards.size + out.size <= 2 * side,
    a.size + b.size - first <= 2 * side
  require side.is_power_of_two(), is_precise(a.size, b.size, side)
  require scratch.size >= scratch_size(side)
  tested claim is_close(guards + out, a, b, first)

  size = 4 * side
  spread(edit scratch[..size], a, :negacyclic)
  spread(edit scratch[size..2 * size], b, :negacyclic)
  fourier.multiply_negacyclic(edit scratch[..size], edit scratch[size..2 * size])
  collect(edit out, edit guards, scratch[..size], first, :negacyclic)

  spread(edit scratch[..size], a, :cyclic)
  spread(edit scratch[size..2 * size], b, :cyclic)
  fourier.multiply_cyclic(edit scratch[..size], edit scratch[size..2 * size])
  collect(edit out, edit guards, scratch[..size], first, :cyclic)

  // Digits have signs, so the columns below may have left out a borrow, of less than 2^31.
  if first == 0 { return }
  _ = words.subtract_word(edit out, words.subtract_word(edit guards, 1 << 31))

  // That mustn't take a product's top words below zero. They're all ones only if its operands' are.
  is_at_top = first + guards.size + out.size >= a.size + b.size
  is_large = first < a.size + b.size and words.has_top_bit(a[a.size - 1] & b[b.size - 1])
  if is_at_top and not is_large and out[out.size - 1] == u64.max_value() {
    out.fill(0)
    guards.fill(0)
  }
}

// About how many floats `estimate` multiplies. For each coefficient of its two products, that's 3/4
// in each level of the three transforms, and 18 in a product of rows.
pub inline fn float_multiplications(side: Side) -> Int {
  side * (18 * (side.bit_width() - 3) + 144)
}

type Wrap = negacyclic | cyclic

// Eight words make a *group*, whose four vectors of digits go to the same place in four rows.
const group_size = 4 * row_size

// Where a group starts among the rows, given how many groups each half of the polynomial has.
inline fn place_of(group: Size, half: Size) -> Int {
  if group < half { group * group_size } else { (group - half) * group_size + 8 }
}

// Each lane has the first and third digits of a word, or the second and fourth, 32 bits apart.
type Pairs { even: Lanes = [0; 8], odd: Lanes = [0; 8] }

const in_both: u64 = 0x1_0000_0001

// What's added to a digit, so that it isn't negative even after another has wrapped around onto it.
const lift = 1 << 17

// Sets `rows` to the polynomial of x's digits.
simd fn spread(edit rows: [u64], x: [u64], wrap: Wrap) {
  require x.size >= shortest

  half = rows.size / group_size
  for group in 0..2 * half {
    at = place_of(group, half)
    var pairs = digits_of(x, 8 * group)
    if 16 * half + 8 * group < x.size {
      upper = digits_of(x, 16 * half + 8 * group)
      for k in 0..8 {
        pairs.even[k] = pairs.even[k] +% signed(upper.even[k], wrap)
        pairs.odd[k] = pairs.odd[k] +% signed(upper.odd[k], wrap)
      }
    }

    for k in 0..8 {
      pairs.even[k] = pairs.even[k] +% lift * in_both
      pairs.odd[k] = pairs.odd[k] +% lift * in_both
    }

    for row in 0..4 {
      var chosen: Lanes = [0; 8]
      for k in 0..8 {
        chosen[k] = if k % 2 == 0 {
          pairs.even[2 * row + k / 4]
        } else {
          pairs.odd[2 * row + k / 4]
        }
      }

      for k in 0..8 {
        digit = (chosen[k] >> bit_of_digit[k]) & half_mask
        float = F64.from_bits(digit | two_52.bits()) - (two_52 + F64(lift))
        rows[at + row * row_size + k] = float.bits()
      }
    }
  }
}

const bit_of_digit: [Int; 8] = [0, 0, 32, 32, 0, 0, 32, 32]
const half_mask: u64 = 0xffff_ffff

inline fn signed(x: u64, wrap: Wrap) -> u64 {
  if wrap is :cyclic { x } else { 0 -% x }
}

// The digits of the eight words from `at` on. One whose top bit is set is read as negative, and
// adds 1 to the next to make up for that. The top digit of all has no next, and so is left as it
// is.
inline fn digits_of(x: [u64], at: Size) -> Pairs {
  require x.size >= shortest

  these = load_padded(x, at)
  below = load_padded(x[..x.size - 1], at - 1)
  var pairs = Pairs {}
  for k in 0..8 {
    tops = (these[k] & (0x8000 * in_both), these[k] & (0x8000_0000 * in_both))
    carried_in = ((these[k] <<% 1) | (below[k] >> 63)) & in_both
    carried_out = if at + k == x.size - 1 { tops.1 & half_mask } else { tops.1 }
    pairs.even[k] = (these[k] & (0xffff * in_both)) +% carried_in -% (tops.0 <<% 1)
    pairs.odd[k] = ((these[k] >> 16) & (0xffff * in_both)) +% (tops.0 >> 15) -% (carried_out >> 15)
  }

  pairs
}

// Sets `guards` and `out` to half of the negacyclic product's words from `first` on, or adds half
// of the cyclic one's. A column is odd in both or in neither, so one is rounded down and the other
// up.
simd fn collect(edit out: [u64], edit guards: [u64], rows: [u64], first: Size, wrap: Wrap) {
  require out.size >= 8, rows.size >= group_size
  require guards.size <= 2, first + guards.size + out.size <= rows.size / group_size * 32

  half = rows.size / group_size
  scale = F64(row_size) / F64(rows.size)
  rounder = if wrap is :cyclic { whole + 1.0 } else { whole }
  var carried: Lanes = [0; 8]
  for group in first / 8..(first + guards.size + out.size + 7) / 8 {
    is_upper = group >= 2 * half
    from = place_of(if is_upper { group - 2 * half } else { group }, half)
    factor = if is_upper and wrap is :negacyclic { -scale } else { scale }
    var columns = [[u64(0); 8]; 4]
    for row in 0..4 {
      for k in 0..8 {
        column = F64.from_bits(rows[from + row * row_size + k])
        columns[row][k] = column.mul_add(factor, rounder).bits() >> 1
      }
    }

    // Each word is summed as two halves, which have room for carries.
    (lower, upper) = (in_pairs(columns[0], columns[1]), in_pairs(columns[2], columns[3]))
    var low = every_other(lower, upper, 0), high = every_other(lower, upper, 1)
    at = 8 * group - first - guards.size
    if wrap is :cyclic {
      var so_far = load_padded(out, at)
      if at < 0 {
        for i, guard in guards {
          for k in 0..8 {
            so_far[k] = if at + k == i - guards.size { guard } else { so_far[k] }
          }
        }
      }

      for k in 0..8 {
        low[k] = low[k] +% (so_far[k] & half_mask)
        high[k] = high[k] +% (so_far[k] >> 32)
      }
    }

    lanes.store(edit out, edit guards, at, propagate(edit low, edit high, edit carried), 8)
  }
}

// Adding this rounds a float to a whole number, which is then the change in this one's bits.
const whole: F64 = 1.5 * two_52

// Adds each odd column, 16 bits up, to the even one below it. Takes off what's left of `whole`.
inline fn in_pairs(x: Lanes, y: Lanes) -> Lanes {
  var sums = every_other(x, y, 0)
  odd = every_other(x, y, 1)
  for k in 0..8 { sums[k] = sums[k] +% (odd[k] <<% 16) -% (whole.bits() >> 1) }

  sums
}

inline fn every_other(x: Lanes, y: Lanes, start: Int) -> Lanes {
  require 0 <= start <= 1

  var chosen: Lanes = [0; 8]
  for k in 0..8 {
    chosen[k] = if k < 4 { x[2 * k + start] } else { y[2 * k + start - 8] }
  }

  chosen
}

// Makes words of signed halves. The last lane of `carried` is what one group passes to the next.
inline fn propagate(edit lows: Lanes, edit highs: Lanes, edit carried: Lanes) -> Lanes {
  var overflows: Lanes = [0; 8]
  carry_halves(edit lows, edit highs)
  carry_words(edit lows, edit highs, edit overflows, carried)

  // On random words, a word almost never overflows again. Each pass settles at least one more.
  for _ in 0..8 {
    if not lanes.any_above(highs, half_mask) { break }
    carry_words(edit lows, edit highs, edit overflows, [0; 8])
  }

  carried = overflows
  for k in 0..8 { lows[k] |= highs[k] <<% 32 }

  lows
}

inline fn carry_halves(edit lows: Lanes, edit highs: Lanes) {
  for k in 0..8 {
    highs[k] = highs[k] +% shift_signed(lows[k], 32)
    lows[k] &= half_mask
  }
}

inline fn carry_words(edit lows: Lanes, edit highs: Lanes, edit overflows: Lanes, below: Lanes) {
  var excess: Lanes = [0; 8]
  for k in 0..8 { excess[k] = shift_signed(highs[k], 32) }
  moved = move_up(excess, below)
  for k in 0..8 {
    lows[k] = lows[k] +% moved[k]
    highs[k] &= half_mask
    overflows[k] = overflows[k] +% excess[k]
  }

  carry_halves(edit lows, edit highs)
}
