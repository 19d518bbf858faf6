// The quadratic methods, in which all of the faster ones end.
//
// The term a[i] * b[j] belongs to *row* j and to *column* i + j. Both methods work on a strip of
// several rows or columns at a time, whose partial sums stay in registers. A full product has the
// same words of `a` in every row, so it goes by rows. A band goes by columns, which leaves no
// ragged edges where it's cut off.

import u128 { U128 }
import ./words { Tally, accumulate, mul_add }

// Sets `out` to a * b, for a `b` that's too short to split.
pub fn multiply(edit out: [u64], a: [u64], b: [u64], edit tally: Tally) {
  require out.size == a.size + b.size, b.size <= 64

  out[..a.size].fill(0)
  var row: Size = 0
  while row + 8 <= b.size {
    add_rows<8>(edit out[row..], a, b[row..])
    row += 8
  }

  if row + 4 <= b.size {
    add_rows<4>(edit out[row..], a, b[row..])
    row += 4
  }

  if row + 2 <= b.size {
    add_rows<2>(edit out[row..], a, b[row..])
    row += 2
  }

  if row < b.size { add_rows<1>(edit out[row..], a, b[row..]) }
  terms = a.size * b.size
  tally.multiplications += terms
}

// Adds a * b[..count] to the first a.size words of `out`, and overwrites the next `count`.
inline fn add_rows<count>(edit out: [u64], a: [u64], b: [u64]) {
  require count <= b.size, a.size + count <= out.size

  // Before the step for a[i], pending[r] has yet to be added to out[i + r].
  var pending = [u64(0); count]
  for i, x in a {
    var carry: u64 = 0
    (out[i], carry) = mul_add(x, b[0], out[i], pending[0])
    for r in 1..count {
      (pending[r - 1], carry) = mul_add(x, b[r], pending[r], carry)
    }

    pending[count - 1] = carry
  }

  for r in 0..count { out[a.size + r] = pending[r] }
}

// Sets `out` to the sum of the terms in `out.size` columns, starting with column `first`. No other
// term is multiplied. Returns what the sum carries past the end of `out`.
pub fn sum_columns(edit out: [u64], a: [u64], b: [u64], first: Size, edit tally: Tally) -> U128 {
  var carried = U128 {}, done: Size = 0
  if a.size >= 4 {
    while done + 4 <= out.size {
      carried = set_columns<4>(edit out[done..], a, b, first + done, carried, edit tally)
      done += 4
    }
  }

  if a.size >= 2 {
    while done + 2 <= out.size {
      carried = set_columns<2>(edit out[done..], a, b, first + done, carried, edit tally)
      done += 2
    }
  }

  for at in done..out.size {
    carried = set_columns<1>(edit out[at..], a, b, first + at, carried, edit tally)
  }

  carried
}

// Sets out[..count] to `carried` plus the columns from `first` on, and returns what they carry.
inline fn set_columns<count>(
  edit out: [u64],
  a: [u64],
  b: [u64],
  first: Int,
  carried: U128,
  edit tally: Tally,
) -> U128 {
  require count <= out.size, count - 1 <= a.size, 0 <= first <= 1 << 58

  var sum = [u64(0); count], overflow = U128 {}, terms = 0
  sum[0] = carried.low
  if count > 1 { sum[1] = carried.high } else { overflow.low = carried.high }

  // These rows run off the top of `a` within the strip.
  if first + count > a.size {
    for inside in 1..count {
      row = first + inside - a.size
      if 0 <= row < b.size {
        add_row(edit sum, edit overflow, a[a.size - inside..], b[row], 0, inside)
        terms += inside
      }
    }
  }

  start = max(0, first + count - a.size)
  end = min(b.size, first + 1)
  if start < end {
    terms += count * (end - start)
    xs = a[first + 1 - end..first - start + count]
    ys = b[start..end]
    var i = ys.size
    for y in ys {
      i -= 1
      add_row(edit sum, edit overflow, xs[i..], y, 0, count)
    }
  }

  // These rows start within it.
  for skipped in 1..count {
    if first + skipped < b.size {
      add_row(edit sum, edit overflow, a, b[first + skipped], skipped, count)
      terms += count - skipped
    }
  }

  tally.multiplications += terms
  for r in 0..count { out[r] = sum[r] }
  overflow
}

// Adds y times the first words of `a` to sum[from..to].
inline fn add_row<count>(
  edit sum: [u64; count],
  edit overflow: U128,
  a: [u64],
  y: u64,
  from: Size,
  to: Size,
) {
  require from <= to <= count, to - from <= a.size

  var carry: u64 = 0
  for r in from..to { (sum[r], carry) = mul_add(a[r - from], y, sum[r], carry) }
  for r in to..count {
    sum[r] = sum[r] +% carry
    carry = u64(sum[r] < carry)
  }

  accumulate(edit overflow, carry)
}
