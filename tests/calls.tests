// Makes all of the calls that divide, on one pair of operands.

import mulwindow { Work }
import ./model { Division }

// The outputs have the sizes of `exact`'s. Each call starts with `filler` in them, and in just its
// quoted space. Returns what each call cost, including the one that prepares.
pub fn expect_outputs(dividend: [u64], divisor: [u64], exact: Division, filler: u64) -> List<Work> {
  var quotient = List.filled(exact.quotient.size, filler)
  var remainder = List.filled(exact.remainder.size, filler)
  var scratch = List.filled(mulwindow.division_scratch_size(divisor.size), filler)
  var works = List<Work>()
  works.push(mulwindow.divide(edit quotient, edit remainder, dividend, divisor, edit scratch))
  expect Division { quotient, remainder } == exact

  quotient.fill(filler)
  scratch.fill(filler)
  works.push(mulwindow.quotient(edit quotient, dividend, divisor, edit scratch))
  remainder.fill(filler)
  scratch.fill(filler)
  works.push(mulwindow.remainder(edit remainder, dividend, divisor, edit scratch))
  expect Division { quotient, remainder } == exact

  var prepared = List.filled(mulwindow.prepared_size(divisor.size), filler)
  scratch.fill(filler)
  works.push(mulwindow.prepare(edit prepared, divisor, edit scratch))
  quotient.fill(filler)
  remainder.fill(filler)
  scratch.fill(filler)
  works.push(
    mulwindow.divide_prepared(edit quotient, edit remainder, dividend, prepared, edit scratch)
  )
  expect Division { quotient, remainder } == exact

  quotient.fill(filler)
  scratch.fill(filler)
  works.push(mulwindow.quotient_prepared(edit quotient, dividend, prepared, edit scratch))
  remainder.fill(filler)
  scratch.fill(filler)
  works.push(mulwindow.remainder_prepared(edit remainder, dividend, prepared, edit scratch))
  expect Division { quotient, remainder } == exact
  works
}
