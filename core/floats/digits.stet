// The schoolbook method in vectors, which multiply floats several times faster than a processor
// multiplies words.
//
// Every three words are cut into four *digits* of 48 bits. A fused multiply-add gives the high part
// of two digits' product, if it's added to a float so large that the low part is rounded away. A
// second one gives exactly what was rounded away. Floats are kept in scratch space as their bits.

import ../lemmas/estimates { is_close }
import ./lanes { Lanes, are_within, in_radix, move_up, shift_signed, signed_value, two_52 }

const digit_bits = 48
const digit_mask: u64 = (1 << digit_bits) - 1

// A vector has eight digits, which are six words.
const vector_words = 6

// Each operand has to fill a vector. With the most rows, a column's sum still fits in 63 bits, as
// `Strip.sum` makes its callers prove.
const shortest = 8
pub const most_rows = 16_383

// Rounding to the nearest leaves a product's high and low parts within these.
const most_high = (1 << digit_bits) - 2
const most_low = 1 << (digit_bits - 1)

pub proof fn parts_are_bounded(x: u64, y: u64, high: Int, low: Int) {
  require x <= digit_mask, y <= digit_mask
  require x * y == high * (1 << digit_bits) + low, -(1 << digit_bits) <= 2 * low <= 1 << digit_bits
  claim 0 <= high <= most_high, -most_low <= low <= most_low
}

// What some columns carry into the next, given the sum of each one's products.
spec fn carry_from(sums: [Int]) -> Int {
  last = sums.last() else return 0
  (carry_from(sums[..sums.size - 1]) + last) / (1 << digit_bits)
}

// Leaving out any number of columns is within the bound that `estimate` gives, and `is_close`
// needs.
pub proof fn shortfall_is_small(sums: [Int], b_size: Int) {
  spec rows = 4 * ((b_size + 2) / 3)

  require shortest <= b_size <= most_rows,
    every sum in sums { 0 <= sum <= rows * digit_mask * digit_mask }

  claim 0 <= carry_from(sums) <= rows * digit_mask
  claim carry_from(sums) + 1 < (1 << 49) * b_size <= 1 << 63

  decreases sums.size

  if sums.size > 0 { shortfall_is_small(sums[..sums.size - 1], b_size) }
}

// Up to three vectors of columns are summed at a time. Their terms past either end of `a` are read
// from a margin of zeros.
const strip_digits = 24

// The scratch space that `estimate` needs.
pub inline fn scratch_size(a_size: Size, b_size: Size) -> Int {
  8 * ((a_size + 7) / vector_words + (b_size + 5) / vector_words) + 2 * strip_digits
}

// Sets `guards` and then `out` to the words of a * b from `first` on, but leaves out carries from
// the digits' columns below. In units of the first word, those come to less than 2^49 times b.size.
pub simd fn estimate(
  edit out: [u64],
  edit guards: [u64],
  a: [u64],
  b: [u64],
  first: Size,
  edit scratch: [u64],
) {
  require shortest <= a.size, shortest <= b.size <= most_rows
  require scratch.size >= scratch_size(a.size, b.size)
  tested claim is_close(guards + out, a, b, first)

  // `a` is shifted up by whole words, until a digit starts where the band does.
  first_triple = (first + 2) / 3
  shift = 3 * first_triple - first
  a_end = strip_digits + 8 * ((a.size + shift + 5) / vector_words)
  b_start = a_end + strip_digits
  for k in 0..strip_digits { scratch[k] = 0 }
  for k in 0..strip_digits { scratch[a_end + k] = 0 }
  cut(edit scratch[strip_digits..a_end], a, shift)
  cut(edit scratch[b_start..b_start + 8 * ((b.size + 5) / vector_words)], b, 0)
  xs = scratch[..4 * ((a.size + shift + 2) / 3) + 2 * strip_digits]
  ys = scratch[b_start..b_start + 4 * ((b.size + 2) / 3)]

  var carries = Carries {}, column = 4 * first_triple, done = -guards.size
  while done < out.size {
    // A single vector would spend its time waiting for its own sums, so four make two pairs.
    left = (out.size - done + 5) / vector_words
    vectors = if left == 4 { 2 } else { min(left, 3) }
    var strip = Strip {}
    match vectors {
      1 => strip.sum<1>(xs, ys, column)
      2 => strip.sum<2>(xs, ys, column)
      else => strip.sum<3>(xs, ys, column)
    }

    for v in 0..vectors {
      words = join(carries.propagate(strip.lows[v], strip.highs[v]))

      // The first vector of a window has its two guard words, and then the window's own.
      if done == -2 and guards.size == 2 and out.size >= 8 {
        for k in 0..2 { guards[k] = words[k] }
        for k in 0..8 { out[k] = words[(k + 2) % 8] }
      } else {
        lanes.store(edit out, edit guards, done, words, vector_words)
      }

      done += vector_words
    }

    column += 8 * vectors
  }
}

// Each digit is the top of one word, under the bottom of the next.
const word_of_digit: [Int; 8] = [0, 0, 1, 2, 3, 3, 4, 5]
const next_word_of_digit: [Int; 8] = [1, 1, 2, 3, 4, 4, 5, 6]
const bit_of_digit: [Int; 8] = [0, 48, 32, 16, 0, 48, 32, 16]
const bits_from_word: [Int; 8] = [48, 16, 32, 48, 48, 16, 32, 48]

// Fills `digits` with those of `words` times B^shift.
inline fn cut(edit digits: [u64], words: [u64], shift: Int) {
  require words.size >= 8, 0 <= shift < 3

  for vector in 0..digits.size / 8 {
    w = lanes.load_padded(words, vector_words * vector - shift)
    for k in 0..8 {
      low = w[word_of_digit[k]] >> bit_of_digit[k]
      digit = (low | (w[next_word_of_digit[k]] <<% bits_from_word[k])) & digit_mask
      digits[8 * vector + k] = (F64.from_bits(digit | two_52.bits()) - two_52).bits()
    }
  }
}

// A float that starts here counts in steps of 2^48, and has room for 16 products.
const high_start: F64 = two_52 * F64(1 << digit_bits)

// One that starts here counts in ones, and has room for 16 rounding errors of 2^47 either way.
const low_start: F64 = 1.5 * two_52

// Two floats take turns, so that neither has to wait for its last sum.
const batch_rows = 32

// Whether a float's bits count in steps of this size, as far as a batch's products can move it.
fn has_room(start: F64, step: Int, most_per_product: Int) -> Bool {
  require -(1 << 52) <= most_per_product <= 1 << 52

  count = batch_rows / 2 * most_per_product
  (start + F64(count) * F64(step)).bits() -% start.bits() == u64.wrap(count)
}

const batches_have_room: Bool = has_room(high_start, 1 << digit_bits, most_high)
  and has_room(low_start, 1, most_low)
  and has_room(low_start, 1, -most_low)

claim batches_have_room

// For each column, the sums of its products' low parts, which are signed, and high parts.
type Strip { lows: [Lanes; 3] = [[0; 8]; 3], highs: [Lanes; 3] = [[0; 8]; 3] }

// Adds up so many vectors of columns. `xs` has its margins, and both have whole fours of digits.
// It isn't inline, because its sums need all of the registers.
simd fn Strip.sum<vectors>(edit self, xs: [u64], ys: [u64], column: Int) {
  require 0 <= column <= 1 << 60, xs.size >= 2 * strip_digits
  proved require ys.size * (most_high + most_low) < 1 << 63

  start = column - (xs.size - 2 * strip_digits)
  end = min(ys.size, column + 8 * vectors)
  var row = max(0, start)
  while row + 4 <= end {
    decreases end - row

    var batch = Batch<vectors> { row, end: min(row + batch_rows, end) }

    // The first rows reach only the lower vectors, and the last ones only the upper.
    if vectors > 1 {
      add_rows<vectors, 0, 1>(edit batch, xs, ys, column, start + 8)
    }

    if vectors > 2 {
      add_rows<vectors, 0, 2>(edit batch, xs, ys, column, start + 16)
    }

    add_rows<vectors, 0, vectors>(edit batch, xs, ys, column, column + 8)
    if vectors > 1 {
      add_rows<vectors, 1, vectors>(edit batch, xs, ys, column, column + 16)
    }

    if vectors > 2 {
      add_rows<vectors, 2, vectors>(edit batch, xs, ys, column, column + 24)
    }

    row += batch_rows
    for v in 0..vectors {
      for k in 0..8 {
        low = steps(batch.low[2 * v][k], batch.low[2 * v + 1][k], low_start)
        high = steps(batch.high[2 * v][k], batch.high[2 * v + 1][k], high_start)
        (@lows[v][k], @highs[v][k]) = (@lows[v][k] +% low, @highs[v][k] +% high)
      }
    }
  }
}

// The rows that are summed in floats before those are full.
type Batch<vectors> {
  row: Int,
  end: Int,
  low: [[F64; 8]; 2 * vectors] = [[low_start; 8]; 2 * vectors],
  high: [[F64; 8]; 2 * vectors] = [[high_start; 8]; 2 * vectors],
}

// Adds the batch's next rows, up to `limit`, to the vectors from `from` up to `to`.
inline fn add_rows<vectors, from, to>(
  edit batch: Batch<vectors>,
  xs: [u64],
  ys: [u64],
  column: Int,
  limit: Int,
) {
  end = min(batch.end, limit)
  while batch.row + 4 <= end {
    for j in 0..4 {
      y = F64.from_bits(ys[batch.row + j])
      for v in from..to {
        turn = 2 * v + j % 2
        for k in 0..8 {
          x = F64.from_bits(xs[strip_digits + column - batch.row - j + 8 * v + k])
          rounded = x.mul_add(y, batch.high[turn][k])
          batch.low[turn][k] += x.mul_add(y, batch.high[turn][k] - rounded)
          batch.high[turn][k] = rounded
        }
      }
    }

    batch.row += 4
  }
}

// How many steps two floats have moved from their start in all, in two's complement.
inline fn steps(x: F64, y: F64, start: F64) -> u64 { x.bits() +% y.bits() -% (2 *% start.bits()) }

// What one vector of columns passes to the next, in its last lanes. Overflows are signed.
type Carries { highs: Lanes = [0; 8], overflows: Lanes = [0; 8] }

// Turns a vector of columns' sums into digits.
inline fn Carries.propagate(edit self, lows: Lanes, highs: Lanes) -> Lanes {
  proved require is_small(@overflows[7])
  claim is_small(@overflows[7])

  var digits = move_up(highs, @highs)
  for k in 0..8 { digits[k] = digits[k] +% lows[k] }
  @highs = highs
  carry_fully(edit digits, edit @overflows)
  digits
}

// Eight digits, and what they carry to the next eight.
spec fn total_of(digits: Lanes, overflow: u64) -> Int {
  in_radix(digits, 1 << digit_bits) + (1 << (8 * digit_bits)) * signed_value(overflow)
}

// Brings each digit into range, however far a carry or a borrow runs. The last lane of `carried` is
// what comes in, and then what goes out.
inline fn carry_fully(edit digits: Lanes, edit carried: Lanes) {
  spec total = in_radix(old digits, 1 << digit_bits) + signed_value((old carried)[7])
  proved require is_small(carried[7])
  claim total_of(digits, carried[7]) == total, is_small(carried[7])
  claim every k in 0..8 { digits[k] <= digit_mask }

  var overflows: Lanes = [0; 8]
  carry_once(edit digits, edit overflows, carried)

  // On random words, a digit almost never overflows again. Each pass settles at least one more.
  for _pass in 0..8 {
    invariant total_of(digits, overflows[7]) == total, are_within(digits, 2 << digit_bits)
    invariant -(1 << 15) - 2 * _pass <= signed_value(overflows[7]) <= (1 << 15) + 2 * _pass
    invariant every k in 0.._pass { digits[k] <= digit_mask }

    if not lanes.any_above(digits, digit_mask) { break }
    carry_once(edit digits, edit overflows, [0; 8])
  }

  carried = overflows
}

spec fn is_small(carry: u64) -> Bool { -(1 << 16) <= signed_value(carry) <= 1 << 16 }

// Moves what's too much for each digit to the next, and adds it to `overflows` too.
inline fn carry_once(edit digits: Lanes, edit overflows: Lanes, below: Lanes) {
  proved require is_small(below[7]), is_small(overflows[7])
  claim total_of(digits, overflows[7])
    == total_of(old digits, (old overflows)[7]) + signed_value(below[7])
  claim are_within(digits, 2 << digit_bits)
  claim signed_value(overflows[7]) - signed_value((old overflows)[7])
    == signed_value((old digits)[7]) >> digit_bits
  claim below[7] != 0 or digits[0] <= digit_mask
  claim every k in 1..8 { (old digits)[k - 1] > digit_mask or digits[k] <= digit_mask }

  var excess: Lanes = [0; 8]
  for k in 0..8 { excess[k] = shift_signed(digits[k], digit_bits) }
  prove every k in 0..8 {
    is_small(excess[k])
      and signed_value(digits[k])
        == (digits[k] & digit_mask) + (1 << digit_bits) * signed_value(excess[k])
  }

  moved = move_up(excess, below)
  for k in 0..8 {
    digits[k] = (digits[k] & digit_mask) +% moved[k]
    overflows[k] = overflows[k] +% excess[k]
  }

  prove every k in 0..8 {
    signed_value(digits[k]) == ((old digits)[k] & digit_mask) + signed_value(moved[k])
  }
}

// Each word is the top of one digit, under the bottom of the next. The last two lanes are unused.
const digit_of_word: [Int; 8] = [0, 1, 2, 4, 5, 6, 6, 6]
const next_digit_of_word: [Int; 8] = [1, 2, 3, 5, 6, 7, 7, 7]
const bit_of_word: [Int; 8] = [0, 16, 32, 0, 16, 32, 32, 32]
const bits_from_digit: [Int; 8] = [48, 32, 16, 48, 32, 16, 16, 16]

// Whether three words are the same number as four digits.
spec fn is_joined(words: Lanes, digits: Lanes, half: Int) -> Bool {
  require 0 <= half <= 1

  (w, d) = (words[3 * half..], digits[4 * half..])
  w[0] + (w[1] << 64) + (w[2] << 128) == d[0] + (d[1] << 48) + (d[2] << 96) + (d[3] << 144)
}

inline fn join(digits: Lanes) -> Lanes {
  claim if every k in 0..8 { digits[k] <= digit_mask } {
    is_joined(result, digits, 0) and is_joined(result, digits, 1)
  }

  var words: Lanes = [0; 8]
  for k in 0..8 {
    low = digits[digit_of_word[k]] >> bit_of_word[k]
    words[k] = low | (digits[next_digit_of_word[k]] <<% bits_from_digit[k])
  }

  words
}
