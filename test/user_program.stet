// A user's program that divides, which slow/release.sh has to be able to release.

must only panic explicitly

import mulwindow

fn main() {
  divide_known_numbers()

  var out = [u64(0); 2], scratch = [u64(0); 80]
  reduce(edit out, [7, 5, 3], [1, 1], edit scratch)
  expect_words(edit out, [5, 0])

  divide_at_a_width([7, 5, 3, 0], [1, 1, 0, 0])
  Console.print("all answers agree")
}

// Also spoils `out`, so that the next call has to set it.
fn expect_words(edit out: [u64], exact: [u64]) {
  if out != exact { panic("a wrong answer") }
  out.fill(9)
}

fn divide_known_numbers() {
  var q = [u64(0); 2], r = [u64(0); 2], scratch = [u64(0); 80]
  _ = mulwindow.divide(edit q, edit r, [7, 5, 3], [1, 1], edit scratch)
  expect_words(edit q, [2, 3])
  expect_words(edit r, [5, 0])
  _ = mulwindow.quotient(edit q, [7, 5, 3], [1, 1], edit scratch)
  _ = mulwindow.remainder(edit r, [7, 5, 3], [1, 1], edit scratch)
  expect_words(edit q, [2, 3])
  expect_words(edit r, [5, 0])

  var prepared = [u64(0); 9]
  _ = mulwindow.prepare(edit prepared, [1, 1], edit scratch)
  if not mulwindow.has_divisor(prepared) or mulwindow.divisor_in(prepared).size != 2 {
    panic("it was just prepared")
  }

  _ = mulwindow.divide_prepared(edit q, edit r, [7, 5, 3], prepared, edit scratch)
  expect_words(edit q, [2, 3])
  expect_words(edit r, [5, 0])
  _ = mulwindow.quotient_prepared(edit q, [7, 5, 3], prepared, edit scratch)
  _ = mulwindow.remainder_prepared(edit r, [7, 5, 3], prepared, edit scratch)
  expect_words(edit q, [2, 3])
  expect_words(edit r, [5, 0])
}

fn reduce(edit out: [u64], dividend: [u64], p: [u64], edit scratch: [u64]) {
  require p.size > 0, p[p.size - 1] != 0, out.size == p.size
  require scratch.size >= mulwindow.division_scratch_size(p.size)

  _ = mulwindow.remainder(edit out, dividend, p, edit scratch)
}

fn divide_at_a_width(dividend: [u64; 4], divisor: [u64; 4]) {
  if mulwindow.trimmed_size(divisor) == 0 { panic("the divisor is zero") }
  var q = [u64(0); 4], r = [u64(0); 4], scratch = [u64(0); 108]
  _ = mulwindow.divide(edit q, edit r, dividend, divisor, edit scratch)
  expect_words(edit q, [2, 3, 0, 0])
  expect_words(edit r, [5, 0, 0, 0])

  var prepared = [u64(0); 13]
  _ = mulwindow.prepare(edit prepared, divisor, edit scratch)
  if not mulwindow.has_divisor(prepared) { panic("it was just prepared") }
  _ = mulwindow.divide_prepared(edit q, edit r, dividend, prepared, edit scratch)
  expect_words(edit q, [2, 3, 0, 0])
  expect_words(edit r, [5, 0, 0, 0])
}
