import mulwindow { Work }
import random
import sim
import tasks
import ./calls
import ./model { Division, Pattern, junk, ones, operand }

fn scratch_for(n: Size) -> List<u64> { List.filled(mulwindow.division_scratch_size(n), junk) }

fn prepare(divisor: [u64], room: Size, edit scratch: [u64]) -> List<u64> {
  var prepared = List.filled(room, junk)
  _ = mulwindow.prepare(edit prepared, divisor, edit scratch)
  prepared
}

test "a prepared divisor of 1,000 words divides 2,000 for about two full products" {
  var rng = random.new(49)
  var q = List.filled(1001, junk), r = List.filled(1000, junk), scratch = scratch_for(1000)
  prepared = prepare(operand(edit rng, :noise, 1000), mulwindow.prepared_size(1000), edit scratch)
  dividend = operand(edit rng, :noise, 2000)
  work = mulwindow.divide_prepared(edit q, edit r, dividend, prepared, edit scratch)
  expect work.multiplications <= 320_000
}

// 3 to the power p - 1 modulo p, where p is 2^bits - 1.
type Power { bits: Size, prepared: List<u64>, so_far: List<u64> }

fn Power.new(bits: Size, edit scratch: [u64]) -> Power {
  p = List.filled(bits / 64, ones) + [ones >> (64 - bits % 64)]
  prepared = prepare(p, mulwindow.prepared_size(p.size), edit scratch)
  Power { bits, prepared, so_far: model.words_of([1], 0, p.size) }
}

// Every bit of the exponent is set, but for the lowest.
fn Power.take_bit(edit self, bit: Size, edit scratch: [u64]) {
  if bit >= @bits { return }
  @multiply(copy @so_far, edit scratch)
  if bit > 0 { @multiply([3], edit scratch) }
}

fn Power.multiply(edit self, factor: [u64], edit scratch: [u64]) {
  var product = List.filled(@so_far.size + factor.size, junk)
  _ = mulwindow.full(edit product, @so_far, factor, edit scratch)
  _ = mulwindow.remainder_prepared(edit @so_far, product, @prepared, edit scratch)
}

test "two modular powers take turns in one scratch space" {
  quote = max(mulwindow.division_scratch_size(20), mulwindow.scratch_size(20, 20, 40))
  var scratch = List.filled(quote, junk)
  var p = Power.new(521, edit scratch), r = Power.new(1279, edit scratch)
  before = [copy p.prepared, copy r.prepared]
  for bit in reverse 0..1279 {
    p.take_bit(bit, edit scratch)
    r.take_bit(bit, edit scratch)
  }

  expect p.so_far == model.words_of([1], 0, 9) and r.so_far == model.words_of([1], 0, 20)
  expect [p.prepared, r.prepared] == before
}

test "space for a longer divisor serves a shorter one, and what's past its quote is left alone" {
  var rng = random.new(50)
  n = each(1, 2, 9, 130)
  (divisor, dividend) = (model.divisor(edit rng, :noise, n), operand(edit rng, :noise, 3 * n))
  var scratch = scratch_for(200), r = List.filled(n, junk)
  prepared = prepare(divisor, mulwindow.prepared_size(200), edit scratch)
  _ = mulwindow.remainder_prepared(edit r, dividend, prepared, edit scratch)
  expect r == model.division(dividend, divisor).remainder
  expect mulwindow.divisor_in(prepared) == divisor
  expect prepared[mulwindow.prepared_size(n)..].all(word => word == junk)
  expect scratch[mulwindow.division_scratch_size(n)..].all(word => word == junk)
}

test "neither a prepared divisor nor a count depends on what the buffers held" {
  var rng = random.new(51)
  pattern = each(Pattern.all)
  n = each(1, 2, 9, 40, 300)
  (divisor, dividend) = (model.divisor(edit rng, pattern, n), operand(edit rng, pattern, 3 * n))

  // As floats, these are zero, a NaN and an infinity.
  results = [0, ones, 0x7ff0_0000_0000_0000].map(word => {
    var prepared = List.filled(mulwindow.prepared_size(n), word)
    var q = List.filled(2 * n + 1, word), r = List.filled(n, word)
    works = List.filled_by(3, call => {
      var scratch = List.filled(mulwindow.division_scratch_size(n), word)
      match call {
        0 => mulwindow.prepare(edit prepared, divisor, edit scratch)
        1 => mulwindow.quotient(edit q, dividend, divisor, edit scratch)
        else => mulwindow.remainder_prepared(edit r, dividend, prepared, edit scratch)
      }
    })

    (prepared, q, r, works)
  })

  expect results.all(result => result == results[0])
}

test "an altered divisor or reciprocal can't make a call hang or leave its quoted space" {
  var rng = random.new(52)
  pattern = each(Pattern.all)
  n = each(1, 2, 5, 30, 130)
  var scratch = scratch_for(n + 9)
  var prepared =
    prepare(model.divisor(edit rng, :noise, n), mulwindow.prepared_size(n), edit scratch)
  prepared[1..].copy_from(model.divisor(edit rng, pattern, n) + operand(edit rng, pattern, n + 4))
  for size in [1, 3, 3 * n] {
    dividend = operand(edit rng, each(Pattern.noise, :all_ones), n + size - 1)
    var q = List.filled(size, junk), r = List.filled(n, junk)
    _ = mulwindow.divide_prepared(edit q, edit r, dividend, prepared, edit scratch)
    _ = mulwindow.quotient_prepared(edit q, dividend, prepared, edit scratch)
  }

  expect scratch[mulwindow.division_scratch_size(n)..].all(word => word == junk)
}

fn panics(call: concurrent fn() -> Work) -> Bool {
  sim.allow_panics(1)
  _ = tasks.isolated(() => call()) catch _ { return true }
  false
}

fn is_preparing_refused(divisor: [u64], size: Size, room: Size) -> Bool {
  panics(() => {
    var prepared = List.filled(size, junk), scratch = List.filled(room, junk)
    mulwindow.prepare(edit prepared, divisor, edit scratch)
  })
}

test "a caller's mistake in preparing panics" {
  (size, quote) = (mulwindow.prepared_size(2), mulwindow.division_scratch_size(2))
  expect not is_preparing_refused([1, 1], size, quote)
  expect is_preparing_refused([0, 0], size, quote) and is_preparing_refused([], size, quote)
  expect is_preparing_refused([1, 1], size - 1, quote)
  expect is_preparing_refused([1, 1], size, quote - 1)
}

type Answer = both | quotient | remainder

// Whether dividing `a` panics, given outputs and scratch space of these sizes.
fn is_refused(
  answer: Answer,
  prepared: [u64],
  q_size: Size,
  r_size: Size,
  room: Size,
  a: [u64] = [7, 5, 3],
) -> Bool {
  panics(() => {
    var q = List.filled(q_size, junk)
    var r = List.filled(r_size, junk)
    var scratch = List.filled(room, junk)
    match answer {
      :both => mulwindow.divide_prepared(edit q, edit r, a, prepared, edit scratch)
      :quotient => mulwindow.quotient_prepared(edit q, a, prepared, edit scratch)
      :remainder => mulwindow.remainder_prepared(edit r, a, prepared, edit scratch)
    }
  })
}

test "a caller's mistake with a prepared divisor panics" {
  answer = each(Answer.all)
  var scratch = scratch_for(2)
  (prepared, quote) = (prepare([1, 1], mulwindow.prepared_size(2), edit scratch), scratch.size)
  expect not is_refused(answer, prepared, 2, 2, quote)
  expect is_refused(answer, prepared, 2, 2, quote - 1)
  for size in [0, 1] {
    expect is_refused(answer, prepared, size, 2, quote) == (answer is not :remainder)
    expect is_refused(answer, prepared, 2, size, quote) == (answer is not :quotient)
  }

  // These were cut short, or never prepared.
  for size in [0, prepared.size - 1] { expect is_refused(answer, prepared[..size], 2, 2, quote) }
  for word in [0, ones] {
    expect is_refused(answer, List.filled(prepared.size, word), 2, 2, quote)
  }
}

// 2^224 - 2^96 + 1
const p224: [u64; 4] = [1, 0xffff_ffff_0000_0000, ones, 0xffff_ffff]

test "a plain divisor that's passed as a prepared one panics" {
  (answer, dividend) = (each(Answer.all), model.words_of([7, 5, 3], 0, 16))
  quote = mulwindow.division_scratch_size(16)
  divisors: List<List<u64>> = [[1, 1], [5, 0, 0, 0, 0, 1], p224]
  for divisor in divisors {
    expect is_refused(answer, model.words_of(divisor, 0, 16), 16, 16, quote, dividend)
  }
}

test "that modulus divides once it's prepared" {
  a = model.words_of([7, 5, 3], 0, 16)
  exact = Division { quotient: List.filled(16, 0), remainder: a }
  _ = calls.expect_outputs(a, model.words_of(p224, 0, 16), exact, junk)
}

test "no ordinary number is taken for a prepared divisor" {
  var rng = random.new(58)
  for size in 1..=64 {
    for word in [0, ones] { expect not mulwindow.has_divisor(List.filled(size, word)) }
    for lowest in 0..=100 {
      expect not mulwindow.has_divisor([u64(lowest)] + operand(edit rng, :noise, size - 1))
    }

    for pattern in Pattern.all {
      expect not mulwindow.has_divisor(operand(edit rng, pattern, size))
    }
  }
}

type Few = Int where 0 <= it <= 40

test "whatever was prepared is taken for it, and so is a copy in a longer buffer" (
  more_words: Few,
  zeros: Few,
  spare: Few,
  pattern: Pattern,
  seed: u32,
) {
  var rng = random.new(seed)
  n = more_words + 1
  (divisor, a) = (model.divisor(edit rng, pattern, n), operand(edit rng, pattern, 2 * n))
  var scratch = scratch_for(n + zeros)
  wide = model.words_of(divisor, 0, n + zeros)
  prepared = prepare(wide, mulwindow.prepared_size(wide.size), edit scratch)
  for held in [copy prepared, prepared + operand(edit rng, pattern, spare)] {
    expect mulwindow.has_divisor(held) and mulwindow.divisor_in(held) == divisor

    var q = List.filled(n + 1, junk), r = List.filled(n, junk)
    _ = mulwindow.divide_prepared(edit q, edit r, a, held, edit scratch)
    expect Division { quotient: q, remainder: r } == model.division(a, divisor)
  }
}
