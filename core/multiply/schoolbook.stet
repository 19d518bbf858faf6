// The quadratic methods, in which all of the faster ones end.
//
// The term a[i] * b[j] belongs to *row* j and to *column* i + j. Both methods work on a strip of
// several rows or columns at a time, whose partial sums stay in registers. A full product has the
// same words of `a` in every row, so it goes by rows. A band goes by columns, which leaves no
// ragged edges where it's cut off.

import u128 { U128 }
import ../lemmas/columns { below, column_sum, part }
import ../lemmas/numbers { base, value, weight }
import ../words { Tally, accumulate, mul_add }

// Sets `out` to a * b, for a `b` that's too short to split.
pub fn multiply(edit out: [u64], a: [u64], b: [u64], edit tally: Tally) {
  require out.size == a.size + b.size, b.size <= 64
  claim value(out) == value(a) * value(b)

  out[..a.size].fill(0)
  proof numbers.zeros(out[..a.size])

  var row: Size = 0
  while row + 8 <= b.size {
    invariant row <= b.size, value(out[..a.size + row]) == value(a) * value(b[..row])

    add_strip<8>(edit out, a, b, row)
    row += 8
  }

  if row + 4 <= b.size {
    add_strip<4>(edit out, a, b, row)
    row += 4
  }

  if row + 2 <= b.size {
    add_strip<2>(edit out, a, b, row)
    row += 2
  }

  if row < b.size { add_strip<1>(edit out, a, b, row) }
  terms = a.size * b.size
  tally.multiplications += terms
}

// Extends the product of `a` with the rows below `row` by `count` more.
inline fn add_strip<count>(edit out: [u64], a: [u64], b: [u64], row: Size) {
  require row + count <= b.size, out.size == a.size + b.size
  proved require value(out[..a.size + row]) == value(a) * value(b[..row])
  claim value(out[..a.size + row + count]) == value(a) * value(b[..row + count])

  add_rows<count>(edit out[row..], a, b[row..])
  proof {
    numbers.split_slice(old out, 0, row, a.size + row)
    numbers.split_slice(out, 0, row, a.size + row + count)
    numbers.split_slice(b, 0, row, row + count)
  }
}

// Adds a * b[..count] to the first a.size words of `out`, and overwrites the next `count`.
inline fn add_rows<count>(edit out: [u64], a: [u64], b: [u64]) {
  require count <= b.size, a.size + count <= out.size
  claim value(out[..a.size + count]) == value((old out)[..a.size]) + value(a) * value(b[..count])

  // Before the step for a[i], pending[r] has yet to be added to out[i + r].
  var pending = [u64(0); count]

  for i, x in a {
    invariant out[i..] == (old out)[i..]
    invariant value(out[..i]) + weight(i) * value(pending)
      == value((old out)[..i]) + value(a[..i]) * value(b[..count])

    out[i] = add_step<count>(edit pending, out[i], x, b)
    proof numbers.one_more_word_of_each(out, old out, a, i)
  }

  for r in 0..count { out[a.size + r] = pending[r] }
  prove out[a.size..a.size + count] == pending
  proof numbers.split_slice(out, 0, a.size, a.size + count)
}

// Adds `word` and x * b[..count] to `pending`, and shifts its lowest word out.
inline fn add_step<count>(edit pending: [u64; count], word: u64, x: u64, b: [u64]) -> u64 {
  require count <= b.size
  claim result + base() * value(pending) == value(old pending) + word + x * value(b[..count])

  var carry: u64 = 0, lowest: u64 = 0
  (lowest, carry) = mul_add(x, b[0], word, pending[0])
  proof numbers.short_values(pending[..0])

  for r in 1..count {
    invariant pending[r..] == (old pending)[r..]
    invariant lowest + base() * (value(pending[..r - 1]) + weight(r - 1) * carry)
      == value((old pending)[..r]) + word + x * value(b[..r])

    (pending[r - 1], carry) = mul_add(x, b[r], pending[r], carry)
    proof {
      numbers.one_more_word(pending, r - 1)
      numbers.one_more_word(old pending, r)
      numbers.one_more_word(b, r)
    }
  }

  pending[count - 1] = carry
  proof numbers.one_more_word(pending, count - 1)
  lowest
}

// Sets `out` to the sum of the terms in `out.size` columns, starting with column `first`. No other
// term is multiplied. Returns what the sum carries past the end of `out`.
pub fn sum_columns(edit out: [u64], a: [u64], b: [u64], first: Size, edit tally: Tally) -> U128 {
  claim value(out) + weight(out.size) * result.value() == column_sum(a, b, first, out.size)

  var carried = U128 {}, done: Size = 0

  if a.size >= 4 {
    while done + 4 <= out.size {
      carried = sum_strip<4>(edit out, done, a, b, first, carried, edit tally)
      done += 4
    }
  }

  if a.size >= 2 {
    while done + 2 <= out.size {
      carried = sum_strip<2>(edit out, done, a, b, first, carried, edit tally)
      done += 2
    }
  }

  for at in done..out.size {
    carried = sum_strip<1>(edit out, at, a, b, first, carried, edit tally)
  }

  carried
}

spec fn has_summed(out: [u64], done: Int, carried: U128, a: [u64], b: [u64], first: Int) -> Bool {
  0 <= done <= out.size
    and carried.high <= 1 << 60
    and value(out[..done]) + weight(done) * carried.value() == column_sum(a, b, first, done)
}

// Extends the sum of `done` columns by `count` more.
inline fn sum_strip<count>(
  edit out: [u64],
  done: Size,
  a: [u64],
  b: [u64],
  first: Size,
  carried: U128,
  edit tally: Tally,
) -> U128 {
  require done + count <= out.size, count - 1 <= a.size
  proved require has_summed(out, done, carried, a, b, first)
  claim has_summed(out, done + count, result, a, b, first)

  overflow = set_columns<count>(edit out[done..], a, b, first + done, carried, edit tally)
  proof {
    numbers.split_slice(out, 0, done, done + count)
    numbers.weights_multiply(done, count)
    columns.split_columns(a, b, first, done, count)
  }

  overflow
}

// Sets out[..count] to `carried` plus the columns from `first` on, and returns what they carry.
inline fn set_columns<count>(
  edit out: [u64],
  a: [u64],
  b: [u64],
  first: Int,
  carried: U128,
  edit tally: Tally,
) -> U128 {
  require count <= out.size, count - 1 <= a.size, 0 <= first <= 1 << 58
  claim value(out[..count]) + weight(count) * result.value()
    == carried.value() + column_sum(a, b, first, count)
  claim result.high <= 1 << 60

  var sum = [u64(0); count], overflow = U128 {}, terms = 0
  sum[0] = carried.low
  if count > 1 { sum[1] = carried.high } else { overflow.low = carried.high }
  proof {
    numbers.first_weights()
    numbers.split_at(sum, min(count, 2))
    numbers.short_values(sum[..min(count, 2)])
    numbers.zeros(sum[min(count, 2)..])
    columns.only_rows(a, b, first + 1 - a.size, first + count, first, count)
  }

  // These rows run off the top of `a` within the strip.
  if first + count > a.size {
    for inside in 1..count {
      invariant overflow.value() <= inside * base()
      invariant total_of(sum, overflow)
        == carried.value() + column_sum(a, below(b, first + inside - a.size), first, count)

      row = first + inside - a.size
      proof {
        columns.one_more_row(a, b, row, first, count)
        columns.part_is_slice(a, first - row, count, 0, inside)
      }

      if 0 <= row < b.size {
        add_row(edit sum, edit overflow, a[a.size - inside..], b[row], 0, inside)
        terms += inside
      }
    }
  }

  start = max(0, first + count - a.size)
  end = min(b.size, first + 1)
  if start < end {
    terms += count * (end - start)
    xs = a[first + 1 - end..first - start + count]
    ys = b[start..end]
    var i = ys.size
    for y in ys {
      invariant overflow.value() <= (count + ys.size - i) * base()
      invariant total_of(sum, overflow)
        == carried.value() + column_sum(a, below(b, end - i), first, count)

      proof columns.one_more_row(a, b, end - i, first, count)

      i -= 1
      add_row(edit sum, edit overflow, xs[i..], y, 0, count)
    }
  }

  // These rows start within it.
  for skipped in 1..count {
    invariant overflow.value() <= (count + b.size + skipped) * base()
    invariant total_of(sum, overflow)
      == carried.value() + column_sum(a, below(b, first + skipped), first, count)

    proof {
      columns.one_more_row(a, b, first + skipped, first, count)
      columns.part_is_slice(a, -skipped, count, skipped, count)
    }

    if first + skipped < b.size {
      add_row(edit sum, edit overflow, a, b[first + skipped], skipped, count)
      terms += count - skipped
    }
  }

  tally.multiplications += terms
  for r in 0..count { out[r] = sum[r] }
  overflow
}

spec fn total_of(sum: [u64], overflow: U128) -> Int {
  value(sum) + weight(sum.size) * overflow.value()
}

// Adds y times the first words of `a` to sum[from..to].
inline fn add_row<count>(
  edit sum: [u64; count],
  edit overflow: U128,
  a: [u64],
  y: u64,
  from: Size,
  to: Size,
) {
  require from <= to <= count, to - from <= a.size
  proved require overflow.high <= 1 << 60
  claim overflow.value() <= (old overflow).value() + base()
  claim total_of(sum, overflow)
    == total_of(old sum, old overflow) + y * weight(from) * value(a[..to - from])

  var carry: u64 = 0
  for r in from..to {
    invariant value(sum[..r]) + weight(r) * carry
      == value((old sum)[..r]) + y * weight(from) * value(a[..r - from])

    (sum[r], carry) = mul_add(a[r - from], y, sum[r], carry)
    proof {
      numbers.one_more_word(sum, r)
      numbers.one_more_word(old sum, r)
      numbers.one_more_word(a, r - from)
      numbers.weights_multiply(from, r - from)
    }
  }

  for r in to..count {
    invariant value(sum[..r]) + weight(r) * carry
      == value((old sum)[..r]) + y * weight(from) * value(a[..to - from])

    spec carried_in = carry
    sum[r] = sum[r] +% carry
    carry = u64(sum[r] < carry)
    prove sum[r] + base() * carry == (old sum)[r] + carried_in
    proof {
      numbers.one_more_word(sum, r)
      numbers.one_more_word(old sum, r)
    }
  }

  accumulate(edit overflow, carry)
}
