import random
import /tests/model { junk, ones, operand }

fn scratch_for(a: [u64], b: [u64], out: [u64]) -> List<u64> {
  List.filled(scratch_size(a.size, b.size, out.size), junk)
}

fn full_cost(a: [u64], b: [u64]) -> i128 {
  var out = List.filled(a.size + b.size, junk), scratch = scratch_for(a, b, out)
  full(edit out, a, b, edit scratch).multiplications
}

test "a full product of two words by two" {
  var out = [junk; 4], scratch = List.filled(scratch_size(2, 2, 4), junk)
  work = full(edit out, [ones, ones], [ones, ones], edit scratch)
  expect out == [1, 0, ones - 1, ones]
  expect work.multiplications == 4
}

test "the low half is exact, for less than the full product's multiplications" {
  var rng = random.new(4)
  (n, percent) = each((4, 63), (16, 54), (100, 90), (500, 90))
  a = operand(edit rng, :noise, n)
  b = operand(edit rng, :noise, n)
  var out = List.filled(n, junk), scratch = scratch_for(a, b, out)
  work = low(edit out, a, b, edit scratch)
  expect out == model.product(a, b)[..n]
  expect 100 * work.multiplications <= percent * full_cost(a, b)
}
