// Sums a band of a product's columns, by whichever method suits its shape.
//
// The terms a[i] * b[j] form a rectangle, and a band is what's left of it when two opposite corners
// are cut off: the columns below the band, and those above it. Terms above can't reach the band's
// words, so it's harmless to include them. Terms below reach them only by their carries, so
// including some just makes the result more exact. A fast method may therefore overlap either
// corner, and the choices between methods here affect speed but never the bound on the error.
//
// `plans` works out what each function here costs, so a change to one's steps belongs there too.

import ../floats/direct { floats_were_right }
import ../lemmas/columns
import ../lemmas/estimates { is_estimate }
import ../lemmas/numbers { value }
import ../words { Tally }
import ./karatsuba
import ./middle
import ./plans { Corner, Shape, digits_limit, mulders_threshold }
import ./schoolbook

// The scratch space that `estimate` needs for `width` words, if the shorter operand has `short`.
pub fn scratch_size(short: Size, width: Int) -> Int {
  require 0 <= width <= 1 << 58

  if short < direct.fewest_rows { 0 } else { 2 * width + 6 * short }
}

// Sets `out` to the words of a * b from `first` on, but may leave out carries from the columns
// below. In units of out[0], those come to less than B times the shorter operand's size. If `first`
// is 0 there are none.
pub fn estimate(
  edit out: [u64],
  a: [u64],
  b: [u64],
  first: Size,
  edit scratch: [u64],
  edit tally: Tally,
) {
  require scratch.size >= scratch_size(min(a.size, b.size), out.size)
  claim if floats_were_right() { is_estimate(value(out), out.size, a, b, first) }
  claim if min(a.size, b.size) < direct.fewest_rows { floats_were_right() }
  claim terminates
  decreases (a.size + b.size, 3)

  // For small operands, choosing a method would take a good part of the time.
  is_thin = b.size < direct.fewest_rows or (out.size < direct.fewest_columns and b.size < 64)
  if b.size <= a.size and is_thin {
    sum_by_schoolbook(edit out, a, b, first, edit tally)
    return
  }

  // Drop the words of each operand that have no term in the band.
  a_end = min(a.size, first + out.size)
  b_end = min(b.size, first + out.size)
  if out.is_empty() or a_end == 0 or b_end == 0 or first > a_end + b_end - 2 {
    out.fill(0)
    proof {
      numbers.zeros(out)
      estimates.empty_band(out.size, a, b, first)
    }

    return
  }

  a_start = max(0, first - (b_end - 1))
  b_start = max(0, first - (a_end - 1))
  x = a[a_start..a_end]
  y = b[b_start..b_end]
  (long, short) = if x.size >= y.size { (x, y) } else { (y, x) }
  width = min(out.size, a_end + b_end - first)
  out[width..].fill(0)

  // allow(deep-input): each level drops a good part of an operand
  estimate_trimmed(
    edit out[..width],
    long,
    short,
    first - a_start - b_start,
    edit scratch,
    edit tally,
  )
  proof estimates.operands_swap(value(out[..width]), width, x, y, first - a_start - b_start)
  proof estimates.trimmed(out, a, b, first)
}

inline fn sum_by_schoolbook(edit out: [u64], a: [u64], b: [u64], first: Size, edit tally: Tally) {
  claim is_estimate(value(out), out.size, a, b, first)

  _overflow = schoolbook.sum_columns(edit out, a, b, first, edit tally)
  proof estimates.summed(out, _overflow.value(), a, b, first)
}

// Does what `estimate` does and returns true, if the band suits one vector method as it is. That's
// quicker to find out than which way to split it.
pub inline fn try_shortcut(
  edit out: [u64],
  a: [u64],
  b: [u64],
  first: Size,
  edit scratch: [u64],
  edit tally: Tally,
) -> Bool {
  claim if result and floats_were_right() { is_estimate(value(out), out.size, a, b, first) }
  claim if min(a.size, b.size) < direct.fewest_rows { floats_were_right() }

  var guards = [u64(0); 0]
  direct.try_window(edit out, edit guards, a, b, first, edit scratch, edit tally)
}

fn estimate_trimmed(
  edit out: [u64],
  a: [u64],
  b: [u64],
  first: Size,
  edit scratch: [u64],
  edit tally: Tally,
) {
  require first < b.size <= a.size <= first + out.size <= a.size + b.size
  require scratch.size >= scratch_size(b.size, out.size)
  claim if floats_were_right() { is_estimate(value(out), out.size, a, b, first) }
  claim if min(a.size, b.size) < direct.fewest_rows { floats_were_right() }
  decreases (a.size + b.size, 2)

  shape = Shape { m: a.size, n: b.size, first, width: out.size }
  match plans.cheapest_cut(shape, scratch.size) {
    :uncut => sum_uncut(edit out, a, b, first, edit scratch, edit tally)
    :around_square(side) =>
      sum_around_square(edit out, a, b, first, side, shape.corner(), edit scratch, edit tally)
    :slabs(rows) => sum_in_slabs(edit out, a, b, first, rows, edit scratch, edit tally)
    :tiles(side) => sum_in_tiles(edit out, a, b, first, side, edit scratch, edit tally)
  }
}

// Uses a vector method if one suits the band, and otherwise the method that its shape calls for.
inline fn sum_uncut(
  edit out: [u64],
  a: [u64],
  b: [u64],
  first: Size,
  edit scratch: [u64],
  edit tally: Tally,
) {
  require first < b.size <= a.size <= first + out.size <= a.size + b.size
  require scratch.size >= scratch_size(b.size, out.size)
  claim if floats_were_right() { is_estimate(value(out), out.size, a, b, first) }
  claim if min(a.size, b.size) < direct.fewest_rows { floats_were_right() }
  decreases (a.size + b.size, 1)

  if direct.try_band(edit out, a, b, first, digits_limit, edit scratch, edit tally) { return }

  (m, n) = (a.size, b.size)
  shape = Shape { m, n, first, width: out.size }
  if shape.is_small() {
    sum_by_schoolbook(edit out, a, b, first, edit tally)
    return
  }

  if shape.is_narrow() {
    sum_as_middle(edit out, a, b, first, edit scratch, edit tally)
    return
  }

  corner = shape.corner()
  out.fill(0)
  proof numbers.zeros(out)
  if not shape.has_large_corner() {
    add_product(edit out, a, b, first, edit scratch, edit tally)
  } else if 2 * m <= 3 * n {
    add_by_mulders(edit out, a, b, first, corner, edit scratch, edit tally)
  } else if corner is :low {
    // Thin strips are slow for their area, so only the square that holds the corner is split.
    add_by_mulders(edit out, a[..n], b, first, corner, edit scratch, edit tally)
    spec square = value(out)
    add_product(edit out, a[n..], b, first - n, edit scratch, edit tally)
    proof estimates.join_a(square, value(out) - square, out.size, a, b, n, first)
  } else {
    add_product(edit out, a[..m - n], b, first, edit scratch, edit tally)
    spec rest = value(out)
    add_by_mulders(edit out, a[m - n..], b, first - (m - n), corner, edit scratch, edit tally)
    proof estimates.join_a(rest, value(out) - rest, out.size, a, b, m - n, first)
  }
}

// Cuts the rows into slabs, each of which is one transform.
fn sum_in_slabs(
  edit out: [u64],
  a: [u64],
  b: [u64],
  first: Size,
  slab: Size,
  edit scratch: [u64],
  edit tally: Tally,
) {
  require 0 < slab < b.size, scratch.size >= scratch_for_part(out.size, slab)
  claim if floats_were_right() { is_estimate(value(out), out.size, a, b, first) }
  claim if min(a.size, b.size) < direct.fewest_rows { floats_were_right() }
  decreases (a.size + b.size, 0)

  estimate(edit out, a, b[..slab], first, edit scratch, edit tally)
  for start in slab..b.size by slab {
    spec before = value(out)
    add_band(
      edit out,
      a,
      b[start..min(start + slab, b.size)],
      first - start,
      edit scratch,
      edit tally,
    )
    proof {
      done = b[..min(start + slab, b.size)]
      estimates.join_b(before, value(out) - before, out.size, a, done, start, first)
    }
  }
}

// How many rows of a band go in each slab of tiles. A square tile holds the most terms, so they're
// shared evenly among slabs of about a side.
pub inline fn tile_rows(n: Size, side: Size) -> Size {
  require n > 0, side > 0
  claim 0 < result < 2 * side

  n.ceil_div(n.ceil_div(side * 11 / 8))
}

// Cuts the band into *tiles*, which are rectangles whose products each fit a transform of this
// side.
fn sum_in_tiles(
  edit out: [u64],
  a: [u64],
  b: [u64],
  first: Size,
  side: Size,
  edit scratch: [u64],
  edit tally: Tally,
) {
  require side > 0, b.size > 0, a.size + b.size > 2 * side, scratch.size >= 10 * side
  claim if floats_were_right() { is_estimate(value(out), out.size, a, b, first) }
  decreases (a.size + b.size, 0)

  out.fill(0)
  proof {
    numbers.zeros(out)
    estimates.empty_band(out.size, a, b[..0], first)
  }

  rows = tile_rows(b.size, side)
  for start in 0..b.size by rows {
    // `out` is an estimate for the slabs so far.
    invariant if floats_were_right() {
      is_estimate(value(out), out.size, a, b[..min(start, b.size)], first)
    }

    spec before = value(out)
    end = min(start + rows, b.size)
    add_tiles(edit out, a, b[start..end], first - start, side, edit scratch, edit tally)
    proof estimates.join_b(before, value(out) - before, out.size, a, b[..end], start, first)
  }
}

// Adds one slab's tiles, over just the words of `a` that have a term in the band.
fn add_tiles(
  edit total: [u64],
  a: [u64],
  b: [u64],
  first: Int,
  side: Size,
  edit scratch: [u64],
  edit tally: Tally,
) {
  require -(1 << 57) <= first <= 1 << 57, 0 < b.size < 2 * side, scratch.size >= 10 * side
  claim if floats_were_right() {
    is_estimate(value(total) - value(old total), total.size, a, b, first)
  }

  decreases (2 * side, 5)

  from = (first - (b.size - 1)).clamp(0, a.size)
  to = (first + total.size).clamp(from, a.size)
  length = 2 * side - b.size

  // The words before `from` have all of their terms below the band.
  proof estimates.empty_band(total.size, a[..from], b, first)
  for start in from..to by length {
    invariant if floats_were_right() {
      is_estimate(value(total) - value(old total), total.size, a[..min(start, to)], b, first)
    }

    spec before = value(total) - value(old total)
    end = min(start + length, to)
    x = a[start..end]

    // A band can skip a tile's corners, but asks for more space than a product does.
    if scratch.size >= scratch_for_part(min(total.size, x.size + b.size), min(x.size, b.size)) {
      add_band(edit total, x, b, first - start, edit scratch, edit tally)
    } else {
      add_product(edit total, x, b, first - start, edit scratch, edit tally)
    }

    spec added = value(total) - value(old total) - before
    proof estimates.join_a(before, added, total.size, a[..end], b, start, first)
  }

  proof {
    estimates.empty_band(total.size, a[to..], b, first - to)
    estimates.join_a(value(total) - value(old total), 0, total.size, a, b, to, first)
  }
}

// Pads `a` with zeros until the band is a parallelogram. That's cheaper than splitting off its
// ends, which would leave smaller pieces.
fn sum_as_middle(
  edit out: [u64],
  a: [u64],
  b: [u64],
  first: Size,
  edit scratch: [u64],
  edit tally: Tally,
) {
  require first < b.size <= a.size <= first + out.size, middle.threshold <= b.size
  require scratch.size >= scratch_size(b.size, out.size)
  claim if floats_were_right() { is_estimate(value(out), out.size, a, b, first) }

  padded_size = out.size + b.size - 1
  sum_end = padded_size + out.size + 2
  a_start = b.size - 1 - first
  scratch[..a_start].fill(0)
  scratch[a_start..a_start + a.size].copy_from(a)
  scratch[a_start + a.size..padded_size].fill(0)
  proof columns.padded(scratch[..padded_size], b, a_start, a_start + a.size, b.size - 1, out.size)
  middle.multiply(
    edit scratch[padded_size..sum_end],
    scratch[..padded_size],
    b,
    edit scratch[sum_end..],
    edit tally,
  )
  out.copy_from(scratch[padded_size..padded_size + out.size])
  proof {
    numbers.split_slice(scratch, padded_size, padded_size + out.size, sum_end)
    estimates.summed(out, value(scratch[padded_size + out.size..sum_end]), a, b, first)
  }
}

// Under Karatsuba the best strips for Mulders' splitting are about 0.3 of the side, for about 0.8
// of a full product's multiplications.
pub inline fn mulders_strip(n: Size) -> Size { n * 3 / 10 }

// Mulders' splitting: one full product that overlaps the unwanted corner, and two strips along that
// corner's edges, which are mostly unwanted and so are smaller bands.
fn add_by_mulders(
  edit total: [u64],
  a: [u64],
  b: [u64],
  first: Int,
  corner: Corner,
  edit scratch: [u64],
  edit tally: Tally,
) {
  require mulders_threshold <= b.size <= a.size, 2 * a.size <= 3 * b.size
  require -total.size <= first <= b.size, scratch.size >= 29 * b.size / 4
  claim if floats_were_right() {
    is_estimate(value(total) - value(old total), total.size, a, b, first)
  }

  decreases (a.size + b.size, 0)

  strip = mulders_strip(b.size)
  match corner {
    :low => {
      add_product(edit total, a[strip..], b[strip..], first - 2 * strip, edit scratch, edit tally)
      spec one = value(total) - value(old total)
      add_band(edit total, a[..strip], b, first, edit scratch, edit tally)
      spec two = value(total) - value(old total)
      add_band(edit total, a[strip..], b[..strip], first - strip, edit scratch, edit tally)
      spec all = value(total) - value(old total)
      proof estimates.join_below(one, two - one, all - two, total.size, a, b, strip, strip, first)
    }
    :high => {
      a_end = a.size - strip
      b_end = b.size - strip
      add_product(edit total, a[..a_end], b[..b_end], first, edit scratch, edit tally)
      spec one = value(total) - value(old total)
      add_band(edit total, a[a_end..], b, first - a_end, edit scratch, edit tally)
      spec two = value(total) - value(old total)
      add_band(edit total, a[..a_end], b[b_end..], first - b_end, edit scratch, edit tally)
      spec all = value(total) - value(old total)
      proof estimates.join_above(one, two - one, all - two, total.size, a, b, a_end, b_end, first)
    }
  }
}

// Mulders' splitting around a square of the given side, which goes straight to `out`, to leave all
// of the scratch space for its transform.
fn sum_around_square(
  edit out: [u64],
  a: [u64],
  b: [u64],
  first: Size,
  side: Size,
  corner: Corner,
  edit scratch: [u64],
  edit tally: Tally,
) {
  require 0 < side <= b.size <= a.size, side < a.size
  require scratch.size >= scratch_size(side, out.size)
  require scratch.size >= scratch_for_part(out.size, a.size - side)
  claim if floats_were_right() { is_estimate(value(out), out.size, a, b, first) }
  decreases (a.size + b.size, 0)

  (m, n) = (a.size - side, b.size - side)
  match corner {
    :low => {
      start = first - m - n
      skipped = min(max(-start, 0), out.size)
      out[..skipped].fill(0)
      estimate(edit out[skipped..], a[m..], b[n..], max(start, 0), edit scratch, edit tally)
      proof estimates.shifted_up(out, a[m..], b[n..], start)
      spec one = value(out)
      add_band(edit out, a[..m], b, first, edit scratch, edit tally)
      spec two = value(out)
      add_band(edit out, a[m..], b[..n], first - m, edit scratch, edit tally)
      proof estimates.join_below(one, two - one, value(out) - two, out.size, a, b, m, n, first)
    }
    :high => {
      estimate(edit out, a[..side], b[..side], first, edit scratch, edit tally)
      spec one = value(out)
      add_band(edit out, a[side..], b, first - side, edit scratch, edit tally)
      spec two = value(out)
      add_band(edit out, a[..side], b[side..], first - side, edit scratch, edit tally)
      proof estimates.join_above(
        one,
        two - one,
        value(out) - two,
        out.size,
        a,
        b,
        side,
        side,
        first,
      )
    }
  }
}

// Adds the words of a * b from `first` on to `total`. A negative `first` shifts the product up.
fn add_product(
  edit total: [u64],
  a: [u64],
  b: [u64],
  first: Int,
  edit scratch: [u64],
  edit tally: Tally,
) {
  require -(1 << 58) <= first <= 1 << 58
  require scratch.size >= a.size + b.size + karatsuba.scratch_size(a.size, b.size)
  claim if floats_were_right() {
    is_estimate(value(total) - value(old total), total.size, a, b, first)
  }

  size = a.size + b.size
  start = max(first, 0)
  end = min(first + total.size, size)
  proof estimates.empty_band(total.size, a, b, first)
  if start >= end { return }
  karatsuba.multiply(edit scratch[..size], a, b, edit scratch[size..], edit tally)
  _carry = words.add(edit total[start - first..], scratch[start..end])
  proof {
    estimates.words_are_estimate(scratch[..size], a, b, start, end)
    estimates.added(old total, total, scratch[start..end], _carry, a, b, first)
  }
}

pub inline fn scratch_for_part(width: Size, short: Size) -> Int { 3 * width + 6 * short }

// Like `add_product`, but adds an estimate.
fn add_band(
  edit total: [u64],
  a: [u64],
  b: [u64],
  first: Int,
  edit scratch: [u64],
  edit tally: Tally,
) {
  require -(1 << 58) <= first <= 1 << 58
  require scratch.size >= scratch_for_part(min(total.size, a.size + b.size), min(a.size, b.size))
  claim if floats_were_right() {
    is_estimate(value(total) - value(old total), total.size, a, b, first)
  }

  claim if min(a.size, b.size) < direct.fewest_rows { floats_were_right() }
  decreases (a.size + b.size, 4)

  start = max(first, 0)
  width = min(first + total.size, a.size + b.size) - start
  proof estimates.empty_band(total.size, a, b, first)
  if width <= 0 { return }
  rest = scratch.size - width
  estimate(edit scratch[rest..], a, b, start, edit scratch[..rest], edit tally)
  _carry = words.add(edit total[start - first..], scratch[rest..])
  proof estimates.added(old total, total, scratch[rest..], _carry, a, b, first)
}
