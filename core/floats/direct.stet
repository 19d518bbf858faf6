// Chooses among the methods that sum a band in one piece, with vectors.
//
// They need more scratch space than the methods that split do, so each is only tried. If it doesn't
// suit the band or the space, the caller splits the band, and tries again on the parts.

import ../lemmas/columns { column_sum }
import ../lemmas/estimates { is_close, is_estimate }
import ../lemmas/numbers { is_congruent, value, weight }
import ../multiply/schoolbook
import ../words { Cost, Tally }
import ./digits
import ./wrapped

// A band with fewer rows or columns than these is summed faster in words.
pub const fewest_rows = 12
pub const fewest_columns = 6

// Whether each call so far of the two methods in floats has kept to its bound. That's only tested,
// so it's the condition of every claim that rests on them.
pub spec fn floats_were_right() -> Bool {
  (every digits.estimate(out, guards, a, b, first) returned _ {
    is_close(guards + out, a, b, first)
  })
    and (every wrapped.estimate(out, guards, a, b, first) returned _ {
      is_close(guards + out, a, b, first)
    })
}

// Sets `out` as `band.estimate` does and returns true, or else leaves it alone. Digits are only
// tried if the band has fewer rows or columns than `limit`, since beyond that it's better to split
// it.
pub inline fn try_band(
  edit out: [u64],
  a: [u64],
  b: [u64],
  first: Size,
  limit: Size,
  edit scratch: [u64],
  edit tally: Tally,
) -> Bool {
  require b.size <= a.size <= first + out.size, first < b.size or b.is_empty()
  claim if result and floats_were_right() { is_estimate(value(out), out.size, a, b, first) }
  claim if b.size < fewest_rows { floats_were_right() }

  if b.size < fewest_rows { return false }
  var guards = [u64(0); 0]
  try_transform(edit out, edit guards, a, b, first, :loose, edit scratch, edit tally)
    or (min(b.size, out.size) < limit
      and try_digits(edit out, edit guards, a, b, first, edit scratch, edit tally))
}

// What `try_band` costs for an m by n product, or none if it would return false.
pub fn try_band_cost(m: Size, n: Size, first: Size, width: Size, limit: Size, room: Size) -> Cost? {
  require n <= m <= first + width, first < n or n == 0

  if n < fewest_rows { return none }
  if transform_for(m, n, first, 0, width, :loose, room) is some(transform) {
    return transform.cost(m)
  }

  if min(n, width) < limit and suits_digits(m, n, width, room) {
    cost_of_terms(m, n, first, width)
  } else {
    none
  }
}

// A shortcut for a band that needs no trimming or splitting, as most don't. Its lowest words go to
// `guards`, so that a window needs no copying and leaves all of the scratch space for a transform.
pub inline fn try_window(
  edit out: [u64],
  edit guards: [u64],
  a: [u64],
  b: [u64],
  first: Size,
  edit scratch: [u64],
  edit tally: Tally,
) -> Bool {
  require guards.size <= 2
  claim if result and floats_were_right() {
    is_estimate(value(guards + out), guards.size + out.size, a, b, first)
  }

  claim if min(a.size, b.size) < fewest_rows { floats_were_right() }

  if min(a.size, b.size) < fewest_rows { return false }

  // The methods take the longer operand first.
  (x, y) = if a.size >= b.size { (a, b) } else { (b, a) }
  end = first + guards.size + out.size
  if not first < y.size <= x.size <= end <= x.size + y.size { return false }
  is_done = try_transform(edit out, edit guards, x, y, first, :snug, edit scratch, edit tally)
    or (y.size <= most_shortcut_rows
      and try_digits(edit out, edit guards, x, y, first, edit scratch, edit tally))
  proof estimates.operands_swap(value(guards + out), guards.size + out.size, a, b, first)
  is_done
}

// What `try_window` costs, or none if it would return false.
pub fn try_window_cost(
  a_size: Size,
  b_size: Size,
  first: Size,
  guard_count: Size,
  count: Size,
  room: Size,
) -> Cost? {
  require guard_count <= 2

  (m, n) = (max(a_size, b_size), min(a_size, b_size))
  if not first < n <= m <= first + guard_count + count <= m + n { return none }
  if transform_for(m, n, first, guard_count, count, :snug, room) is some(transform) {
    return transform.cost(m)
  }

  if n <= most_shortcut_rows and suits_digits(m, n, count, room) {
    cost_of_terms(m, n, first, guard_count + count)
  } else {
    none
  }
}

// With more rows than this, `try_window` leaves digits to be weighed against the other methods.
pub const most_shortcut_rows = 2 * terms_per_side

inline fn try_digits(
  edit out: [u64],
  edit guards: [u64],
  a: [u64],
  b: [u64],
  first: Size,
  edit scratch: [u64],
  edit tally: Tally,
) -> Bool {
  require first < b.size <= a.size <= first + guards.size + out.size, guards.size <= 2
  claim if result and floats_were_right() {
    is_estimate(value(guards + out), guards.size + out.size, a, b, first)
  }

  if not suits_digits(a.size, b.size, out.size, scratch.size) { return false }
  digits.estimate(edit out, edit guards, a, b, first, edit scratch)
  proof estimates.close_is_estimate(guards + out, a, b, first)
  tally.count(terms(a.size, b.size, first, guards.size + out.size))
  true
}

inline fn suits_digits(m: Size, n: Size, width: Size, room: Size) -> Bool {
  fewest_rows <= n <= digits.most_rows
    and width >= fewest_columns
    and m <= most_words
    and room >= digits.scratch_size(m, n)
}

// A transform takes as long as digits do for this many terms, for each word of its side.
const terms_per_side = 120

// So a band with fewer rows or columns than this never has a transform.
pub const shortest_transformed = terms_per_side

// Transforms come only in powers of two, and a snug one is over three quarters full.
type Fit = snug | loose

// A transform of the longer operand's words from `from` up to `to`.
data Transform { side: wrapped.Side, from: Size, to: Size }

// The transform for a band of `guard_count` words and then `count` more, if it's worth making and
// fits in `room` words of scratch space.
inline fn transform_for(
  m: Size,
  n: Size,
  first: Size,
  guard_count: Size,
  count: Size,
  fit: Fit,
  room: Size,
) -> Transform? {
  require first < n <= m <= first + guard_count + count, guard_count <= 2

  if min(n, count) < shortest_transformed { return none }

  // Guard words would double the transform for a middle product whose size is a power of two. So
  // the words at either end of `a` are left over, if they have only a few terms in the band.
  end = first + guard_count + count
  from = Int(guard_count == 0 and first == n - 1)
  to = if first == 0 { m } else { min(m, end - 2) }
  span = max(end - from, to + n - first)
  if span > 2 * wrapped.most_side { return none }
  side = 1 << ((span - 1).bit_width() - 1)
  if fit is :snug and 2 * span <= 3 * side { return none }
  if room < wrapped.scratch_size(side)
      or terms(m, n, first, end - first) < terms_per_side * side
      or not wrapped.is_precise(to - from, n, side) {
    return none
  }

  Transform { side, from, to }
}

// Whether a band is one snug transform.
pub fn fills_transform(m: Size, n: Size, first: Size, width: Size, room: Size) -> Bool {
  require first < n <= m <= first + width

  transform_for(m, n, first, 0, width, :snug, room) is not none
}

// Two of its multiplications take about as long as one of words does in digits.
inline fn Transform.multiplications(self) -> Int { wrapped.float_multiplications(@side) / 2 }

// With the terms of the words that are left over, out of `m`.
inline fn Transform.cost(self, m: Size) -> Cost {
  F64(@multiplications() + @from + if @to < m { m - @to + 1 } else { 0 })
}

inline fn try_transform(
  edit out: [u64],
  edit guards: [u64],
  a: [u64],
  b: [u64],
  first: Size,
  fit: Fit,
  edit scratch: [u64],
  edit tally: Tally,
) -> Bool {
  require first < b.size <= a.size <= first + guards.size + out.size, guards.size <= 2

  min(b.size, out.size) >= shortest_transformed
    and try_long_transform(edit out, edit guards, a, b, first, fit, edit scratch, edit tally)
}

fn try_long_transform(
  edit out: [u64],
  edit guards: [u64],
  a: [u64],
  b: [u64],
  first: Size,
  fit: Fit,
  edit scratch: [u64],
  edit tally: Tally,
) -> Bool {
  require first < b.size <= a.size <= first + guards.size + out.size, guards.size <= 2
  claim if result and floats_were_right() {
    is_estimate(value(guards + out), guards.size + out.size, a, b, first)
  }

  transform =
    transform_for(a.size, b.size, first, guards.size, out.size, fit, scratch.size) else return false
  Transform { side, from, to } = transform
  wrapped.estimate(edit out, edit guards, a[from..to], b, first - from, side, edit scratch)
  spec inner = guards + out
  add_low_corner(edit out, a[..from], b, first, edit tally)
  spec between = out
  add_high_corner(edit out, a[to..], b, edit tally)
  proof {
    size = guards.size + out.size
    (low, high) = (column_sum(a[..from], b, first, size), column_sum(a[to..], b, first - to, size))
    estimates.close_is_estimate(inner, a[from..to], b, first - from)
    estimates.sum_is_estimate(size, a[..from], b, first)
    estimates.sum_is_estimate(size, a[to..], b, first - to)
    estimates.join_a(low, value(inner), size, a[..to], b, from, first)
    estimates.join_a(low + value(inner), high, size, a, b, to, first)

    numbers.joined(guards, inner[guards.size..])
    numbers.joined(guards, between)
    numbers.joined(guards, out)
    if from == 0 {
      columns.no_terms(a[..from], b, first, size)
      columns.no_terms(a[..from], b, first, out.size)
    }

    numbers.congruent_shifted(
      value(between),
      value(inner[guards.size..]) + low,
      out.size,
      guards.size,
    )
    prove is_congruent(value(guards + between), value(inner) + low, size)

    top = column_sum(a[to..], b, 0, 2)
    columns.shifted_up(a[to..], b, to - first, size)
    if to == a.size {
      columns.no_terms(a[to..], b, first - to, size)
      columns.no_terms(a[to..], b, 0, 2)
    }

    numbers.weights_multiply(guards.size, out.size - 2)
    prove high == top * weight(out.size - 2) * weight(guards.size)
    numbers.congruent_shifted(
      value(out),
      value(between) + top * weight(out.size - 2),
      out.size,
      guards.size,
    )
    prove is_congruent(value(guards + out), value(guards + between) + high, size)
    estimates.same_words(low + value(inner) + high, value(guards + out), size, a, b, first)
  }

  tally.count(transform.multiplications())
  true
}

// Adds the one term that a word has in the band, if there's such a word.
inline fn add_low_corner(edit out: [u64], word: [u64], b: [u64], first: Size, edit tally: Tally) {
  require out.size >= 2
  proved require word.size == 0 or (word.size == 1 and first == b.size - 1)
  claim is_congruent(value(out), value(old out) + column_sum(word, b, first, out.size), out.size)

  var corner = [u64(0); 2]
  _overflow = schoolbook.sum_columns(edit corner, b, word, first, edit tally)
  _carry = words.add(edit out, corner)
  proof {
    columns.operands_swap(word, b, first, out.size)
    columns.split_columns(b, word, first, 1, 1)
    columns.split_columns(b, word, first, 1, out.size - 1)
    columns.no_terms(b, word, first + 1, 1)
    columns.sum_is_bounded(b, word, first, 1)
  }
}

// Adds the lowest two columns of a * b to the top of `out`.
inline fn add_high_corner(edit out: [u64], a: [u64], b: [u64], edit tally: Tally) {
  require out.size >= 2
  claim is_congruent(
    value(out),
    value(old out) + column_sum(a, b, 0, 2) * weight(out.size - 2),
    out.size,
  )

  var corner = [u64(0); 2]
  _overflow = schoolbook.sum_columns(edit corner, b, a, 0, edit tally)
  _carry = words.add(edit out[out.size - 2..], corner)
  proof {
    columns.operands_swap(a, b, 0, 2)
    numbers.edit_within(old out, out, out.size - 2, out.size)
    sum = value(old out) + column_sum(a, b, 0, 2) * weight(out.size - 2)
    numbers.congruent_by(value(out), sum, out.size, -_carry - _overflow.value())
  }
}

// The side of the largest square that fits in `size` words, and whose product is one transform.
// It's 0 if that would be slower than digits.
pub inline fn square_within(size: Size, scratch_size: Size) -> Size {
  claim result <= size

  most = min(min(size, wrapped.most_side), scratch_size / 8)
  if most < 2 * terms_per_side { 0 } else { 1 << (most.bit_width() - 1) }
}

// The side of the largest transform that's too small for a product of `size` words, and fits in the
// scratch space beside its own product. It's 0 if that would be slower than digits.
pub inline fn tile_side(size: Size, scratch_size: Size) -> Size {
  require size > 0
  claim 10 * result <= scratch_size, 2 * result < size

  side = square_within(scratch_size / 10, scratch_size)
  if 2 * side < size { side } else { square_within((size - 1) / 2, scratch_size) }
}

// The most rows of a middle product with `width` columns that make one transform, or 0.
pub fn rows_within(width: Size, scratch_size: Size) -> Size {
  side = square_within(width, scratch_size)
  if side == 0 or width >= 2 * side { return 0 }

  // Only the longest transforms run short of precision.
  var rows = 2 * side - width
  while rows >= 8 and not wrapped.is_precise(width + rows, rows, side) { rows -= rows / 8 }
  rows
}

// No vector method is given a longer operand, so that its terms can be counted in an Int.
const most_words = 1 << 30

// The terms in a band, which are the rectangle's but for a triangle at each end.
inline fn terms(a_size: Size, b_size: Size, first: Size, width: Size) -> Int {
  require first < b_size <= a_size <= first + width, a_size <= most_words

  above = max(a_size + b_size - 1 - first - width, 0)
  a_size * b_size - (first * (first + 1) + above * (above + 1)) / 2
}

// The same for operands of any size.
pub inline fn cost_of_terms(m: Size, n: Size, first: Size, width: Size) -> Cost {
  (below, above) = (F64(first), F64(max(m + n - 1 - first - width, 0)))
  F64(m) * F64(n) - (below * (below + 1.0) + above * (above + 1.0)) / 2.0
}
