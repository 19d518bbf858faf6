// The tests' shared ways to call the package.

import mulwindow { Work }
import sim
import tasks
import ./model { Division, junk, ones }

pub fn scratch_for(a: [u64], b: [u64], out: [u64]) -> List<u64> {
  List.filled(mulwindow.scratch_size(a.size, b.size, out.size), junk)
}

pub fn division_scratch(divisor_size: Size) -> List<u64> {
  List.filled(mulwindow.division_scratch_size(divisor_size), junk)
}

pub fn full_cost(a: [u64], b: [u64]) -> i128 {
  var out = List.filled(a.size + b.size, junk), scratch = scratch_for(a, b, out)
  mulwindow.full(edit out, a, b, edit scratch).multiplications
}

// The divisor, prepared in `size` words.
pub fn prepare(divisor: [u64], size: Size, edit scratch: [u64]) -> List<u64> {
  var prepared = List.filled(size, junk)
  _ = mulwindow.prepare(edit prepared, divisor, edit scratch)
  prepared
}

// Makes all of the calls that divide, with outputs of the sizes of `exact`'s. Each call starts with
// `filler` in them, and in just its quoted space. Returns what each cost, including `prepare`.
pub fn expect_outputs(dividend: [u64], divisor: [u64], exact: Division, filler: u64) -> List<Work> {
  var quotient = List.filled(exact.quotient.size, filler)
  var remainder = List.filled(exact.remainder.size, filler)
  var scratch = List.filled(mulwindow.division_scratch_size(divisor.size), filler)
  var works = List<Work>()
  works.push(mulwindow.divide(edit quotient, edit remainder, dividend, divisor, edit scratch))
  expect Division { quotient, remainder } == exact

  quotient.fill(filler)
  scratch.fill(filler)
  works.push(mulwindow.quotient(edit quotient, dividend, divisor, edit scratch))
  remainder.fill(filler)
  scratch.fill(filler)
  works.push(mulwindow.remainder(edit remainder, dividend, divisor, edit scratch))
  expect Division { quotient, remainder } == exact

  var prepared = List.filled(mulwindow.prepared_size(divisor.size), filler)
  scratch.fill(filler)
  works.push(mulwindow.prepare(edit prepared, divisor, edit scratch))
  quotient.fill(filler)
  remainder.fill(filler)
  scratch.fill(filler)
  works.push(
    mulwindow.divide_prepared(edit quotient, edit remainder, dividend, prepared, edit scratch)
  )
  expect Division { quotient, remainder } == exact

  quotient.fill(filler)
  scratch.fill(filler)
  works.push(mulwindow.quotient_prepared(edit quotient, dividend, prepared, edit scratch))
  remainder.fill(filler)
  scratch.fill(filler)
  works.push(mulwindow.remainder_prepared(edit remainder, dividend, prepared, edit scratch))
  expect Division { quotient, remainder } == exact
  works
}

// What `call` returns, or none if it panics.
pub fn attempt<T: Owned + Copy>(call: concurrent fn() -> T) -> T? {
  sim.allow_panics(1)
  tasks.isolated(() => call()) catch _ { return none }
}

pub fn panics<T: Owned + Copy>(call: concurrent fn() -> T) -> Bool { attempt(call) is none }

pub type Answer = both | quotient | remainder

// How a divisor's words reach a call. They may be prepared first, in a buffer of some size, or be
// passed to a prepared call as they are.
pub type Passing = plain | prepared_in(Size) | as_prepared

// The sizes of a division's buffers. The scratch space is the divisor's quote, unless it's given.
pub data Sizes { quotient: Size, remainder: Size, scratch: Size? = none }

// What dividing `a` by `d` leaves in its outputs, or none if it panics.
pub fn outputs(answer: Answer, a: [u64], d: [u64], passing: Passing, sizes: Sizes) -> Division? {
  attempt(() => {
    var q = List.filled(sizes.quotient, ones), r = List.filled(sizes.remainder, ones)
    var scratch = List.filled(sizes.scratch else mulwindow.division_scratch_size(d.size), ones)
    var by = copy d, space = division_scratch(d.size)
    if passing is :prepared_in(size) { by = prepare(d, size, edit space) }
    _ = match (answer, passing is :plain) {
      (:both, true) => mulwindow.divide(edit q, edit r, a, by, edit scratch)
      (:quotient, true) => mulwindow.quotient(edit q, a, by, edit scratch)
      (:remainder, true) => mulwindow.remainder(edit r, a, by, edit scratch)
      (:both, false) => mulwindow.divide_prepared(edit q, edit r, a, by, edit scratch)
      (:quotient, false) => mulwindow.quotient_prepared(edit q, a, by, edit scratch)
      (:remainder, false) => mulwindow.remainder_prepared(edit r, a, by, edit scratch)
    }

    Division { quotient: q, remainder: r }
  })
}

// Whether a division panics, given buffers of these sizes. It has to do the same prepared and not.
pub fn is_refused(
  answer: Answer,
  a: [u64],
  d: [u64],
  quotient: Size,
  remainder: Size,
  scratch: Size? = none,
) -> Bool {
  sizes = Sizes { quotient, remainder, scratch }
  plain = outputs(answer, a, d, :plain, sizes)
  expect outputs(answer, a, d, :prepared_in(mulwindow.prepared_size(d.size)), sizes) == plain
  plain is none
}
