// The quadratic method, in which all of the faster ones end.
//
// The term a[i] * b[j] belongs to *column* i + j. Columns are the unit of skipped work.

import u128 { U128 }
import ./words { Tally, accumulate, mul_add }

// Sets `out` to the sum of the terms in `out.size` columns, starting with column `first`. No other
// term is multiplied. Returns what the sum carries past the end of `out`.
pub fn sum_columns(edit out: [u64], a: [u64], b: [u64], first: Size, edit tally: Tally) -> U128 {
  require first < a.size, b.size <= first + out.size

  out.fill(0)
  var overflow = U128 {}, row: Size = 0
  if out.size >= 3 {
    while row + 4 <= b.size {
      rows = [b[row], b[row + 1], b[row + 2], b[row + 3]]
      add_strip(edit out, a, rows, first - row, edit overflow, edit tally)
      row += 4
    }
  }

  if out.size >= 1 {
    while row + 2 <= b.size {
      add_strip(edit out, a, [b[row], b[row + 1]], first - row, edit overflow, edit tally)
      row += 2
    }

    if row < b.size {
      add_strip(edit out, a, [b[row]], first - row, edit overflow, edit tally)
    }
  }

  overflow
}

// Adds several rows in one pass, so that each word of `out` is loaded and stored once for all of
// them. The term a[i] * rows[r] goes to out[i + r - shift], and is skipped if that's outside `out`.
// Strips have to be added from the lowest up, since the words past a strip's end are overwritten.
inline fn add_strip<height>(
  edit out: [u64],
  a: [u64],
  rows: [u64; height],
  shift: Int,
  edit overflow: U128,
  edit tally: Tally,
) {
  require height - out.size <= shift < a.size, height - 1 <= out.size

  // Before the step for a[i], pending[r] has yet to be added to out[i + r - shift].
  var pending = [u64(0); height], edge_terms = 0

  // At the low edge, only the upper rows are inside.
  for lowest in reverse 1..height {
    if shift >= lowest {
      x = a[shift - lowest]
      var carry: u64 = 0
      for r in lowest..height {
        (pending[r - 1], carry) = mul_add(x, rows[r], pending[r], carry)
      }

      pending[height - 1] = carry
      edge_terms += height - lowest
    }
  }

  start = max(shift, 0)
  var end = min(a.size, shift + out.size - (height - 1))
  tally.multiplications += height * (end - start)
  edit inside = out[start - shift..end - shift]
  for i, x in a[start..end] { step(edit inside[i], edit pending, x, rows, height) }

  // At the high edge, only the lower rows are.
  for count in reverse 1..height {
    if end < a.size {
      accumulate(edit overflow, replace(edit pending[count], 0))
      step(edit out[end - shift], edit pending, a[end], rows, count)
      end += 1
      edge_terms += count
    }
  }

  tally.multiplications += edge_terms
  for r in 0..height {
    at = end - shift + r
    if at < out.size { out[at] = pending[r] } else { accumulate(edit overflow, pending[r]) }
  }
}

// Adds x times the first `count` rows to `pending`, and moves its lowest word out into `word`.
inline fn step<height>(
  edit word: u64,
  edit pending: [u64; height],
  x: u64,
  rows: [u64; height],
  count: Size,
) {
  require 1 <= count <= height

  var carry: u64 = 0
  (word, carry) = mul_add(x, rows[0], word, pending[0])
  for r in 1..count {
    (pending[r - 1], carry) = mul_add(x, rows[r], pending[r], carry)
  }

  pending[count - 1] = carry
}
