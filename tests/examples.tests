// Small examples of each call, with buffers that are just large enough or a word too small.

import mulwindow { Approximation, Work }
import ./calls { Answer, Passing, Sizes, division_scratch, outputs, panics, prepare }
import ./model { Division, held_in, junk, ones }

const a: [u64; 3] = [7, 5, 3]
const b: [u64; 2] = [1, 1]

type Product = full | low | high | approximate_high | window | approximate_window

// What a call on a and b leaves in `size` words, or none if it panics. A window starts at word 1.
fn product(call: Product, size: Size, room: Size) -> List<u64>? {
  calls.attempt(() => {
    var out = List.filled(size, junk), scratch = List.filled(room, junk)
    _ = match call {
      :full => mulwindow.full(edit out, a, b, edit scratch)
      :low => mulwindow.low(edit out, a, b, edit scratch)
      :high => mulwindow.high(edit out, a, b, edit scratch)
      :approximate_high => mulwindow.approximate_high(edit out, a, b, edit scratch).work
      :window => mulwindow.window(edit out, a, b, 1, edit scratch)
      :approximate_window => mulwindow.approximate_window(edit out, a, b, 1, edit scratch).work
    }

    out
  })
}

test "a whole product takes exactly its own size, and only the low words can go past it" {
  for call in [Product.full, :high, :approximate_high] {
    expect product(call, 5, 100) == some([7, 12, 8, 3, 0])
    expect product(call, 6, 100) is none
  }

  expect product(:full, 4, 100) is none
  expect product(:low, 6, 100) == some([7, 12, 8, 3, 0, 0])
}

test "two words of a small product need 10 words of scratch space" {
  expect product(:low, 2, 10) == some([7, 12])
  for call in [Product.high, :approximate_high] { expect product(call, 2, 10) == some([3, 0]) }
  for call in [Product.window, :approximate_window] { expect product(call, 2, 10) == some([12, 8]) }
  for call in Product.all {
    expect product(call, if call is :full { 5 } else { 2 }, 9) is none
  }
}

test "a window far past the product's end is zeros, for no work" {
  filler = each(junk, ones, 0)
  work = Work { multiplications: 0, widenings: 0 }
  var out = [filler; 2], scratch = calls.scratch_for(a, b, out)
  expect mulwindow.window(edit out, a, b, 1 << 50, edit scratch) == work
  expect out == [0, 0]

  out.fill(filler)
  approximation = mulwindow.approximate_window(edit out, a, b, 1 << 50, edit scratch)
  expect approximation == Approximation { max_error: 0, work } and out == [0, 0]
}

type Reciprocal = exact | by_full_products | approximate

// Two words of a reciprocal, or none if the call panics.
fn reciprocal(call: Reciprocal, divisor: [u64], room: Size) -> [u64; 2]? {
  calls.attempt(() => {
    var out = [junk; 2], scratch = List.filled(room, junk)
    _ = match call {
      :exact => mulwindow.reciprocal(edit out, divisor, edit scratch)
      :by_full_products => mulwindow.reciprocal_by_full_products(edit out, divisor, edit scratch)
      :approximate => mulwindow.approximate_reciprocal(edit out, divisor, edit scratch).work
    }

    out
  })
}

test "two words of a reciprocal need 50 words of scratch space, and a divisor that isn't empty" {
  for call in [Reciprocal.exact, :by_full_products] {
    expect reciprocal(call, b, 50) == some([0, ones])
  }

  for call in Reciprocal.all {
    expect reciprocal(call, b, 49) is none and reciprocal(call, [], 50) is none
  }
}

test "a wide divisor needs its width's scratch space, unless it's prepared" {
  (passing, quote) = each((Passing.plain, 948), (:prepared_in(mulwindow.prepared_size(64)), 80))
  sizes = Sizes { quotient: 2, remainder: 2, scratch: quote }
  expect outputs(:both, a, held_in(64, b), passing, sizes)
    == Division { quotient: [2, 3], remainder: [5, 0] }
  expect outputs(:both, a, held_in(64, b), passing, Sizes { ..sizes, scratch: quote - 1 }) is none
}

fn prepared_b() -> List<u64> {
  var scratch = division_scratch(2)
  prepare(b, 9, edit scratch)
}

test "a prepared divisor whose top word has become zero is refused" {
  var altered = prepared_b()
  altered[2] = 0
  expect not mulwindow.has_divisor(altered)
  expect panics(() => mulwindow.divisor_in(altered).size)
  expect panics(() => mulwindow.holds_quotient_prepared(3, a, altered))
  sizes = Sizes { quotient: 3, remainder: 2 }
  for answer in Answer.all {
    expect outputs(answer, a, altered, :as_prepared, sizes) is none
  }
}

test "a prepared divisor that's passed as a plain one is read as a number" {
  var q = [junk; 2], r = [junk; 9], scratch = [junk; 178]
  _ = mulwindow.divide(edit q, edit r, a, prepared_b(), edit scratch)
  expect q == [0, 0] and r == [7, 5, 3, 0, 0, 0, 0, 0, 0]
}

test "one List can be both an output and an operand" {
  var x: List<u64> = [7, 5, 3], scratch = division_scratch(2)
  _ = mulwindow.remainder_prepared(edit x, x, prepared_b(), edit scratch)
  expect x == [5, 0, 0]

  x = [7, 5, 3]
  _ = mulwindow.low(edit x, x, x, edit scratch)
  expect x == [49, 70, 67]
}
