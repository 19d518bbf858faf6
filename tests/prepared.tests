import mulwindow
import random
import ./calls { Answer, Sizes, division_scratch, outputs, panics, prepare }
import ./model { Division, Pattern, junk, ones, operand }

test "a prepared divisor of 1,000 words divides 2,000 for about two full products" {
  var rng = random.new(49)
  var q = List.filled(1001, junk), r = List.filled(1000, junk), scratch = division_scratch(1000)
  prepared = prepare(operand(edit rng, :noise, 1000), mulwindow.prepared_size(1000), edit scratch)
  dividend = operand(edit rng, :noise, 2000)
  work = mulwindow.divide_prepared(edit q, edit r, dividend, prepared, edit scratch)
  expect work.multiplications <= 320_000
}

test "space for a longer divisor serves a shorter one, and what's past its quote is left alone" {
  var rng = random.new(50)
  n = each(1, 2, 9, 130)
  (divisor, dividend) = (model.divisor(edit rng, :noise, n), operand(edit rng, :noise, 3 * n))
  var scratch = division_scratch(200), r = List.filled(n, junk)
  prepared = prepare(divisor, mulwindow.prepared_size(200), edit scratch)
  _ = mulwindow.remainder_prepared(edit r, dividend, prepared, edit scratch)
  expect r == model.division(dividend, divisor).remainder
  expect mulwindow.divisor_in(prepared) == divisor
  expect prepared[mulwindow.prepared_size(n)..].all(word => word == junk)
  expect scratch[mulwindow.division_scratch_size(n)..].all(word => word == junk)
}

test "neither a prepared divisor nor a count depends on what the buffers held" {
  var rng = random.new(51)
  pattern = each(Pattern.all)
  n = each(1, 2, 9, 40, 300)
  (divisor, dividend) = (model.divisor(edit rng, pattern, n), operand(edit rng, pattern, 3 * n))

  // As floats, these are zero, a NaN and an infinity.
  results = [0, ones, 0x7ff0_0000_0000_0000].map(word => {
    var prepared = List.filled(mulwindow.prepared_size(n), word)
    var q = List.filled(2 * n + 1, word), r = List.filled(n, word)
    works = List.filled_by(3, call => {
      var scratch = List.filled(mulwindow.division_scratch_size(n), word)
      match call {
        0 => mulwindow.prepare(edit prepared, divisor, edit scratch)
        1 => mulwindow.quotient(edit q, dividend, divisor, edit scratch)
        else => mulwindow.remainder_prepared(edit r, dividend, prepared, edit scratch)
      }
    })

    (prepared, q, r, works)
  })

  expect results.all(result => result == results[0])
}

test "an altered divisor or reciprocal can't make a call hang or leave its quoted space" {
  var rng = random.new(52)
  pattern = each(Pattern.all)
  n = each(1, 2, 5, 30, 130)
  var scratch = division_scratch(n + 9)
  var prepared =
    prepare(model.divisor(edit rng, :noise, n), mulwindow.prepared_size(n), edit scratch)
  prepared[1..].copy_from(model.divisor(edit rng, pattern, n) + operand(edit rng, pattern, n + 4))
  for size in [1, 3, 3 * n] {
    dividend = operand(edit rng, each(Pattern.noise, :all_ones), n + size - 1)
    var q = List.filled(size, junk), r = List.filled(n, junk)
    _ = mulwindow.divide_prepared(edit q, edit r, dividend, prepared, edit scratch)
    _ = mulwindow.quotient_prepared(edit q, dividend, prepared, edit scratch)
  }

  expect scratch[mulwindow.division_scratch_size(n)..].all(word => word == junk)
}

fn is_preparing_refused(divisor: [u64], size: Size, room: Size) -> Bool {
  panics(() => {
    var scratch = List.filled(room, junk)
    prepare(divisor, size, edit scratch)
  })
}

test "a caller's mistake in preparing panics" {
  (size, quote) = (mulwindow.prepared_size(2), mulwindow.division_scratch_size(2))
  expect not is_preparing_refused([1, 1], size, quote)
  expect is_preparing_refused([0, 0], size, quote) and is_preparing_refused([], size, quote)
  expect is_preparing_refused([1, 1], size - 1, quote)
  expect is_preparing_refused([1, 1], size, quote - 1)
}

test "a prepared divisor that was cut short, or words that were never prepared, panic" {
  answer = each(Answer.all)
  var scratch = division_scratch(2)
  prepared = prepare([1, 1], mulwindow.prepared_size(2), edit scratch)
  sizes = Sizes { quotient: 2, remainder: 2, scratch: scratch.size }
  expect outputs(answer, [7, 5, 3], prepared, :as_prepared, sizes) is not none
  for size in [0, prepared.size - 1] {
    expect outputs(answer, [7, 5, 3], prepared[..size], :as_prepared, sizes) is none
  }

  for word in [0, ones] {
    expect outputs(answer, [7, 5, 3], List.filled(prepared.size, word), :as_prepared, sizes) is none
  }
}

// 2^224 - 2^96 + 1
const p224: [u64; 4] = [1, 0xffff_ffff_0000_0000, ones, 0xffff_ffff]

test "a plain divisor that's passed as a prepared one panics" {
  (answer, dividend) = (each(Answer.all), model.words_of([7, 5, 3], 0, 16))
  sizes = Sizes { quotient: 16, remainder: 16 }
  divisors: List<List<u64>> = [[1, 1], [5, 0, 0, 0, 0, 1], p224]
  for divisor in divisors {
    expect outputs(answer, dividend, model.words_of(divisor, 0, 16), :as_prepared, sizes) is none
  }
}

test "a modulus whose lowest word is 1 divides once it's prepared" {
  a = model.words_of([7, 5, 3], 0, 16)
  exact = Division { quotient: List.filled(16, 0), remainder: a }
  _ = calls.expect_outputs(a, model.words_of(p224, 0, 16), exact, junk)
}

test "no ordinary number is taken for a prepared divisor" {
  var rng = random.new(58)
  for size in 1..=64 {
    for word in [0, ones] { expect not mulwindow.has_divisor(List.filled(size, word)) }
    for lowest in 0..=100 {
      expect not mulwindow.has_divisor([u64(lowest)] + operand(edit rng, :noise, size - 1))
    }

    for pattern in Pattern.all {
      expect not mulwindow.has_divisor(operand(edit rng, pattern, size))
    }
  }
}

type Few = Int where 0 <= it <= 40

test "whatever was prepared is taken for it, and so is a copy in a longer buffer" (
  more_words: Few,
  zeros: Few,
  spare: Few,
  pattern: Pattern,
  seed: u32,
) {
  var rng = random.new(seed)
  n = more_words + 1
  (divisor, a) = (model.divisor(edit rng, pattern, n), operand(edit rng, pattern, 2 * n))
  var scratch = division_scratch(n + zeros)
  wide = model.words_of(divisor, 0, n + zeros)
  prepared = prepare(wide, mulwindow.prepared_size(wide.size), edit scratch)
  for held in [copy prepared, prepared + operand(edit rng, pattern, spare)] {
    expect mulwindow.has_divisor(held) and mulwindow.divisor_in(held) == divisor

    var q = List.filled(n + 1, junk), r = List.filled(n, junk)
    _ = mulwindow.divide_prepared(edit q, edit r, a, held, edit scratch)
    expect Division { quotient: q, remainder: r } == model.division(a, divisor)
  }
}

// Callers may have saved these words, so their layout mustn't change.
const saved: List<List<u64>> = [
  [
    0x6d3b_a7c4_91e5_2f87, 10, 0x9999_9999_9999_9999, 0, 0x9999_9999_9999_9999,
    0x9999_9999_9999_9999, 0x1999_9999_9999_9999,
  ],
  [0x6d3b_a7c4_91e5_2f88, 1, 1, ones - 13, ones - 1, 0, ones, 0, ones],
  [0x6d3b_a7c4_91e5_2f8a, 3, 1, 4, 1, 0, ones - 3, 3615, ones - 917, 232, ones - 58, 14, ones - 3],
]

test "divisors that an earlier version prepared still work, by each method" {
  var rng = random.new(59)
  divisors: List<List<u64>> = [[10], [1, 1], [3, 1, 4, 1]]
  for i, divisor in divisors {
    var scratch = division_scratch(divisor.size)
    expect prepare(divisor, saved[i].size, edit scratch) == saved[i]
    for size in [2, 20] {
      a = operand(edit rng, :noise, divisor.size + size - 1)
      var q = List.filled(size, junk), r = List.filled(divisor.size, junk)
      _ = mulwindow.divide_prepared(edit q, edit r, a, saved[i], edit scratch)
      expect Division { quotient: q, remainder: r } == model.division(a, divisor)
    }
  }
}
