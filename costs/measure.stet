// What the checks of cost share: their shapes, their calls, and how they report a broken limit.

import mulwindow { Work }
import random { Rng }

// `count` words of an a_size by b_size product, from `start` on.
pub data Shape { a_size: Size, b_size: Size, start: Size, count: Size }

// Every word of the same product.
pub fn Shape.whole(self) -> Shape { Shape { ..self, start: 0, count: @a_size + @b_size } }

// A size below `end`, which is a power of two. Each doubling is as likely.
pub fn any_size(edit rng: Rng, end: Size) -> Size {
  least = 1 << rng.below(end.trailing_zeros())
  least + rng.below(least)
}

pub type Call = low | high | window | approximate_high | approximate_window

// The work for `count` words, in just the quoted scratch space. A call takes `start` only if it has
// such a parameter.
pub fn work_of(call: Call, a: [u64], b: [u64], start: Size, count: Size) -> Work {
  var out = List.filled(count, u64(0)), scratch = scratch_for(a, b, count)
  match call {
    :low => mulwindow.low(edit out, a, b, edit scratch)
    :high => mulwindow.high(edit out, a, b, edit scratch)
    :window => mulwindow.window(edit out, a, b, start, edit scratch)
    :approximate_high => mulwindow.approximate_high(edit out, a, b, edit scratch).work
    :approximate_window => mulwindow.approximate_window(edit out, a, b, start, edit scratch).work
  }
}

pub fn full_cost(a: [u64], b: [u64]) -> F64 {
  var out = List.filled(a.size + b.size, u64(0)), scratch = scratch_for(a, b, out.size)
  F64(mulwindow.full(edit out, a, b, edit scratch).multiplications)
}

fn scratch_for(a: [u64], b: [u64], count: Size) -> List<u64> {
  List.filled(mulwindow.scratch_size(a.size, b.size, count), 0)
}

// A call's multiplications break a rule, when they're compared with `baseline`.
pub data WrongCost { problem: Text, cost: F64, baseline: F64 }

// No part of a product may cost over a tenth more than the whole.
pub fn check_part(call: Str, shape: Shape, cost: F64, full: F64) {
  if is_over_a_tenth_more(cost, full) {
    fail WrongCost { problem: "{call} of {shape} is too costly", cost, baseline: full }
  }
}

// Nor may `full` cost that much more than another call does for every word.
pub fn check_full(call: Str, whole: Shape, cost: F64, full: F64) {
  if is_over_a_tenth_more(full, cost) {
    fail WrongCost { problem: "full costs more than {call} of {whole}", cost: full, baseline: cost }
  }
}

fn is_over_a_tenth_more(cost: F64, baseline: F64) -> Bool { 10.0 * cost > 11.0 * baseline }
