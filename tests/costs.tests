import mulwindow
import random
import ./model { junk, operand }

fn window_cost(a: [u64], b: [u64], start: Size, count: Size) -> i128 {
  var out = List.filled(count, junk)
  var scratch = List.filled(mulwindow.scratch_size(a.size, b.size, count), junk)
  mulwindow.window(edit out, a, b, start, edit scratch).multiplications
}

test "a window costs no more if its shorter operand comes first" {
  var rng = random.new(32)
  long = operand(edit rng, :noise, 1490)
  short = operand(edit rng, :noise, 956)
  expect window_cost(short, long, 894, 1066) == window_cost(long, short, 894, 1066)
}

fn full_cost(a: [u64], b: [u64]) -> i128 {
  var out = List.filled(a.size + b.size, junk)
  var scratch = List.filled(mulwindow.scratch_size(a.size, b.size, out.size), junk)
  mulwindow.full(edit out, a, b, edit scratch).multiplications
}

test "a wide window isn't much dearer for lacking the scratch space for one transform" {
  var rng = random.new(33)
  (a_size, b_size, start, count) = each((11_116, 4534, 2244, 8799), (2181, 1715, 1206, 1620))
  a = operand(edit rng, :noise, a_size)
  b = operand(edit rng, :noise, b_size)
  expect window_cost(a, b, start, count) <= 2 * full_cost(a, b)
}
