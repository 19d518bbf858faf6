// Division of numbers that are held in more words than they need.

import big { Nat }
import mulwindow
import random
import ./calls { Answer, Passing, Sizes, division_scratch, is_refused, outputs, prepare }
import ./model { Division, Pattern, held_in, junk, ones, operand }

fn expect_outputs(dividend: [u64], divisor: [u64], quotient: [u64], remainder: [u64]) {
  _ = calls.expect_outputs(dividend, divisor, Division { quotient, remainder }, ones)
}

test "the words above an answer are set to zero" {
  expect_outputs([7, 5, 3], [1, 1], [2, 3, 0, 0, 0], [5, 0, 0])
  expect_outputs([7, 5, 3], [1, 1], [2, 3, 0], [5, 0])
  expect_outputs([7, 5, 3], [1, 1], [2, 3], [5, 0, 0])
  expect_outputs([9], [0, 0, 4], [0, 0], [9, 0, 0, 0])
}

// These reach each method, and the dividends that are too short to need one.
const shapes = [(0, 1), (2, 3), (1, 1), (5, 1), (3, 3), (7, 2), (12, 6), (45, 5), (60, 30)]

test "longer outputs get the same answers for the same work" {
  var rng = random.new(53)
  pattern = each(Pattern.all)
  for (m, n) in shapes {
    (dividend, divisor) = (operand(edit rng, pattern, m), model.divisor(edit rng, pattern, n))
    exact = model.division(dividend, divisor)
    wide = Division {
      quotient: held_in(exact.quotient.size + rng.below(4), exact.quotient),
      remainder: held_in(n + rng.below(4), exact.remainder),
    }

    expect calls.expect_outputs(dividend, divisor, wide, ones)
      == calls.expect_outputs(dividend, divisor, exact, ones)
  }
}

test "zeros at the top of the dividend cost no multiplications" {
  var rng = random.new(54)
  pattern = each(Pattern.all)
  for (m, n) in shapes {
    (dividend, divisor) = (operand(edit rng, pattern, m), model.divisor(edit rng, pattern, n))
    wide = held_in(m + [1, 2, 40][rng.below(3)], dividend)
    expect calls.expect_outputs(wide, divisor, model.division(wide, divisor), ones)
      == calls.expect_outputs(dividend, divisor, model.division(dividend, divisor), ones)
  }
}

test "numbers of four words" {
  expect_outputs([7, 5, 3, 0], [1, 1, 0, 0], [2, 3, 0, 0], [5, 0, 0, 0])
  tenth: List<u64> = [0x9999_9999_9999_9999, 0x1999_9999_9999_9999, 0, 0]
  expect_outputs([0, 0, 1, 0], [10, 0, 0, 0], tenth, [6, 0, 0, 0])
  expect_outputs([9, 0, 0, 0], [0, 0, 4, 0], [0, 0, 0, 0], [9, 0, 0, 0])
  expect_outputs([ones; 4], [ones, ones, 0, 0], [1, 0, 1, 0], [0, 0, 0, 0])
}

test "operands and outputs of different widths" {
  expect_outputs([], [3, 0], [0, 0], [0, 0])
  expect_outputs([7, 5, 3, 0], [1, 1, 0], [2, 3], [5, 0, 0])
  expect_outputs([7, 5, 3, 0], [1, 1, 0], [2, 3], [5, 0])
}

// Holds each operand and each output in `width` words.
fn check_at_width(width: Size, dividend: [u64], divisor: [u64]) {
  exact = model.division(dividend, divisor)
  wide = Division {
    quotient: held_in(width, exact.quotient),
    remainder: held_in(width, exact.remainder),
  }

  expect calls.expect_outputs(held_in(width, dividend), held_in(width, divisor), wide, ones)
    == calls.expect_outputs(dividend, divisor, exact, ones)
}

test "a fixed width changes neither the answers nor the work" {
  var rng = random.new(55)
  pattern = each(Pattern.all)
  for (m, n) in shapes {
    divisor = model.divisor(edit rng, pattern, n)
    check_at_width(64, operand(edit rng, pattern, m), divisor)
    check_at_width(64, model.near_multiples(edit rng, pattern, m, divisor)[rng.below(5)], divisor)
  }
}

test "long numbers take the same work too, though a wider divisor's quote has more room" {
  var rng = random.new(56)
  (width, m, n) = each((1000, 20, 10), (4096, 2000, 700), (1000, 400, 117))
  check_at_width(width, operand(edit rng, :noise, m), operand(edit rng, :noise, n))
}

test "a wide divisor is prepared as its trimmed self, with zeros up to its quote" {
  var scratch = division_scratch(5)
  narrow = prepare([4, 7], mulwindow.prepared_size(2), edit scratch)
  wide = prepare([4, 7, 0, 0, 0], mulwindow.prepared_size(5) + 1, edit scratch)
  expect wide == held_in(mulwindow.prepared_size(5), narrow) + [junk]
  expect mulwindow.divisor_in(wide) == [4, 7]
}

test "a divisor of only zeros panics" {
  answer = each(Answer.all)
  expect is_refused(answer, [7, 5, 3], [0, 0, 0], 3, 3) and is_refused(answer, [], [0], 3, 3)
  expect not is_refused(answer, [7, 5, 3], [1, 0, 0], 3, 3)
}

test "an output that's too short panics, and an answer is never cut short" {
  answer = each(Answer.all)
  expect is_refused(answer, [7, 5, 3, 0], [1, 1, 0], 4, 1) == (answer is not :quotient)

  // Zeros at the top of a divisor don't shorten its quotient.
  expect is_refused(answer, [7, 5, 3, 1], [1, 1, 0], 2, 3) == (answer is not :remainder)
  expect is_refused(answer, [7, 5, 3, 0], [1, 1, 0, 0], 1, 4) == (answer is not :remainder)
  expect is_refused(answer, [9], [3, 0], 0, 2) == (answer is not :remainder)
}

test "a quotient whose top word is zero fits in a word less, for the same work" {
  expect_outputs([7, 5, 0, 1], [0, 2, 0], [2, 1 << 63], [7, 1, 0])
  expect_outputs([5], [6, 0], [], [5, 0])

  var rng = random.new(57)
  pattern = each(Pattern.all)
  for (size, n) in [(0, 3), (4, 1), (5, 2), (2, 12), (9, 5), (40, 5), (14, 30), (70, 30)] {
    divisor = model.divisor(edit rng, pattern, n)
    less = model.less_one(divisor)

    // The second has the largest quotient that fits.
    for low in [operand(edit rng, pattern, size), List.filled(size, ones)] {
      (dividend, wide) = (low + less, divisor + [0])
      expect mulwindow.quotient_size(dividend.size, wide.size) == size
      exact = model.division(dividend, divisor)
      short = Division { ..exact, quotient: exact.quotient[..size] }
      expect calls.expect_outputs(dividend, wide, short, ones)
        == calls.expect_outputs(dividend, divisor, exact, ones)
    }
  }
}

test "two words hold the largest quotient that fits in them, and the next one panics" {
  answer = each(Answer.both, :quotient)
  expect not is_refused(answer, [ones, ones, 0, 2], [1, 2, 0], 2, 3)
  expect is_refused(answer, [0, 0, 1, 2], [1, 2, 0], 2, 3)
  expect not is_refused(answer, [ones, ones, 0, 2], [1, 2], 2, 2)
}

// Expects these answers from both calls that give a quotient, or else that both panic.
fn expect_if_accepted(
  a: [u64],
  d: [u64],
  passing: Passing,
  quotient: Size,
  remainder: Size,
  exact: Division?,
) {
  expect outputs(:both, a, d, passing, Sizes { quotient, remainder }) == exact
  alone = outputs(:quotient, a, d, passing, Sizes { quotient, remainder: 0 })
  expect alone?.quotient == exact?.quotient
}

// The same, however much room the divisor is held or prepared in.
fn expect_in_any_room(a: [u64], d: [u64], q_size: Size, exact: Division?) {
  least = mulwindow.prepared_size(d.size)
  ways: List<(Size, Passing)> = [
    (0, :plain),
    (1, :plain),
    (0, :prepared_in(least)),
    (0, :prepared_in(200)),
  ]
  for (spare, passing) in ways {
    expect_if_accepted(a, held_in(d.size + spare, d), passing, q_size, d.size, exact)
  }
}

test "a quotient is accepted just if it fits, whatever room the divisor has" {
  expect_in_any_room([7, 0, 1], [1, 1], 1, Division { quotient: [ones], remainder: [8, 0] })
  expect_in_any_room([ones, 0, 1], [1, 1], 1, Division { quotient: [ones], remainder: [0, 1] })
  expect_in_any_room([7, 5, 3, 1], [1, 1], 3, Division { quotient: [3, 2, 1], remainder: [4, 0] })
  expect_in_any_room([3, 1], [4, 1], 0, Division { quotient: [], remainder: [3, 1] })

  expect_in_any_room([0, 1, 1], [1, 1], 1, none)
  expect_in_any_room([7, 5, 3, 1], [1, 1], 2, none)
  expect_in_any_room([4, 1], [4, 1], 0, none)
}

test "a remainder needs as many words as the divisor, even if its value would fit in fewer" {
  expect is_refused(each(Answer.both, :remainder), [7, 5, 3], [1, 1], 2, 1)
}

type Few = Int where 0 <= it <= 6

test "a quotient's output is accepted just if its value fits, and the helpers say so" (
  m: Few,
  more_words: Few,
  spare: (Few, Few, Few),
  pattern: Pattern,
  seed: u32,
) {
  var rng = random.new(seed)
  n = more_words + 1
  divisor = model.divisor(edit rng, pattern, n)

  // The last two have the largest quotient of m words, and the smallest of one more.
  dividends = [
    operand(edit rng, pattern, m + rng.below(n + 2)),
    List.filled(m, ones) + model.less_one(divisor),
    List.filled(m, u64(0)) + divisor,
  ]

  d = held_in(n + spare.0, divisor)
  var scratch = division_scratch(d.size)
  prepared = prepare(d, mulwindow.prepared_size(d.size) + spare.1, edit scratch)
  for dividend in dividends {
    (a, exact) = (held_in(dividend.size + spare.2, dividend), model.division(dividend, divisor))
    needed = Nat.from_limbs(exact.quotient).limbs.size
    for size in max(needed - 2, 0)..=needed + 1 {
      fits = size >= needed
      expect mulwindow.holds_quotient(size, a, d) == fits
      expect mulwindow.holds_quotient_prepared(size, a, prepared) == fits

      answers = Division { ..exact, quotient: model.words_of(exact.quotient, 0, size) }
      wanted = if fits { some(answers) } else { none }
      for passing in [Passing.plain, :prepared_in(prepared.size)] {
        expect_if_accepted(a, d, passing, size, n, wanted)
      }
    }
  }
}
