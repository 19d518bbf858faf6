import mulwindow
import random
import ./model { junk, operand }

fn window_cost(a: [u64], b: [u64], start: Size, count: Size) -> i128 {
  var out = List.filled(count, junk)
  var scratch = List.filled(mulwindow.scratch_size(a.size, b.size, count), junk)
  mulwindow.window(edit out, a, b, start, edit scratch).multiplications
}

test "a window costs no more if its shorter operand comes first" {
  var rng = random.new(32)
  long = operand(edit rng, :noise, 1490)
  short = operand(edit rng, :noise, 956)
  expect window_cost(short, long, 894, 1066) == window_cost(long, short, 894, 1066)
}
