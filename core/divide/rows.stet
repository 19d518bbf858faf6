// Subtracts a row of long division, which is the divisor times one word.

import ../lemmas/numbers { base, is_congruent, value, weight }
import ../words { subtract_with_borrow }

// Puts `next` beneath `remainder`, subtracts word * divisor, and keeps all but the top word.
pub inline fn subtract(edit remainder: [u64], next: u64, divisor: [u64], word: u64) {
  require remainder.size == divisor.size
  spec left = next + base() * value(old remainder) - word * value(divisor)
  claim is_congruent(value(remainder), left, remainder.size)

  var row = Row { done: 0, next, owed: 0 }
  while row.done + 8 <= divisor.size {
    // What's done and what's still to come always make up the answer.
    invariant row.done <= divisor.size, row.outcome(remainder, divisor, word) == left
    decreases divisor.size - row.done

    subtract_strip<8>(edit remainder, edit row, divisor, word)
  }

  if row.done + 4 <= divisor.size { subtract_strip<4>(edit remainder, edit row, divisor, word) }
  if row.done + 2 <= divisor.size { subtract_strip<2>(edit remainder, edit row, divisor, word) }
  if row.done < divisor.size { subtract_strip<1>(edit remainder, edit row, divisor, word) }
  proof {
    numbers.short_values(remainder[row.done..])
    numbers.short_values(divisor[row.done..])

    // The word that's left over is worth a multiple of what `remainder` can hold.
    prove row.done == divisor.size, row.outcome(remainder, divisor, word) == left
    numbers.congruent_by(value(remainder), left, remainder.size, row.owed - row.next)
  }
}

// How many words of a row are done, the word that moves up next, and what has to be taken from it.
data Row { done: Size, next: u64, owed: u64 }

// What the row will leave in the end, which no strip changes.
spec fn Row.outcome(self, remainder: [u64], divisor: [u64], word: u64) -> Int {
  if @done > min(remainder.size, divisor.size) { return 0 }
  to_come = @next - @owed + base() * value(remainder[@done..]) - word * value(divisor[@done..])
  value(remainder[..@done]) + weight(@done) * to_come
}

// Does `count` more words. The processor has one carry flag, so their product is finished before
// it's subtracted.
inline fn subtract_strip<count>(edit remainder: [u64], edit row: Row, divisor: [u64], word: u64) {
  require row.done + count <= divisor.size, remainder.size == divisor.size
  claim row.done == old row.done + count
  claim row.outcome(remainder, divisor, word) == (old row).outcome(old remainder, divisor, word)

  (from, to) = (row.done, row.done + count)
  var product = [u64(0); count]
  high = words.set_product(edit product, divisor[from..to], word, row.owed)
  (next, borrow) = move_up(edit remainder[from..to], row.next, product)
  proof {
    numbers.fits(divisor[from..to])
    numbers.fits(remainder[from..to])
    mul_monotonic(value(divisor[from..to]), weight(count) - 1, word)
    prove if high == u64.max_value() { value(product) == 0 }
    numbers.split_slice(divisor, from, to, divisor.size)
    numbers.split_slice(old remainder, from, to, divisor.size)
    numbers.split_slice(remainder, 0, from, to)
    numbers.weights_multiply(from, count)
    prove remainder[..from] == (old remainder)[..from], remainder[to..] == (old remainder)[to..]
    prove high + borrow < base()
    above = base() * value(remainder[to..]) - word * value(divisor[to..])
    to_come =
      row.next - row.owed + base() * value((old remainder)[from..]) - word * value(divisor[from..])
    prove to_come == value(remainder[from..to]) + weight(count) * (next - high - borrow + above)
    prove weight(from) * to_come
      == weight(from) * value(remainder[from..to]) + weight(to) * (next - high - borrow + above)
  }

  row = Row { done: to, next, owed: high + borrow }
}

// Moves `x` up a word, with `lowest` beneath it, and subtracts `y`. Returns the word that's moved
// out, and what's borrowed from it.
inline fn move_up(edit x: [u64], lowest: u64, y: [u64]) -> (u64, u64) {
  require y.size == x.size
  claim value(x) + weight(x.size) * (result.0 - result.1)
    == lowest + base() * value(old x) - value(y)
  claim result.1 <= min(value(y), 1)

  var next = lowest, borrow: u64 = 0, difference: u64 = 0
  for c in 0..x.size {
    invariant borrow <= min(value(y[..c]), 1), x[c..] == (old x)[c..]
    invariant value(x[..c]) + weight(c) * (next - borrow)
      == lowest + base() * value((old x)[..c]) - value(y[..c])

    (difference, borrow) = subtract_with_borrow(next, y[c], borrow)
    next = replace(edit x[c], difference)
    proof numbers.one_more_word_of_each(x, old x, y, c)
  }

  (next, borrow)
}
