import mulwindow
import random
import ./calls { full_cost, scratch_for }
import ./model { junk, operand }

fn window_cost(a: [u64], b: [u64], start: Size, count: Size) -> i128 {
  var out = List.filled(count, junk), scratch = scratch_for(a, b, out)
  mulwindow.window(edit out, a, b, start, edit scratch).multiplications
}

test "a window costs no more if its shorter operand comes first" {
  var rng = random.new(32)
  long = operand(edit rng, :noise, 1490)
  short = operand(edit rng, :noise, 956)
  expect window_cost(short, long, 894, 1066) == window_cost(long, short, 894, 1066)
}

test "a window that's too wide for one transform takes at most a tenth more than the product" {
  var rng = random.new(33)
  (a_size, b_size, start, count) = each((11_116, 4534, 2244, 8799), (2181, 1715, 1206, 1620))
  a = operand(edit rng, :noise, a_size)
  b = operand(edit rng, :noise, b_size)
  expect 10 * window_cost(a, b, start, count) <= 11 * full_cost(a, b)
}

test "a window takes at most a tenth more than the full product, in either order" {
  var rng = random.new(37)
  (a_size, b_size, start, count, most) =
    each((784, 240, 80, 878, 76_032), (3018, 951, 951, 2190, 344_678))
  a = operand(edit rng, :noise, a_size)
  b = operand(edit rng, :noise, b_size)
  cost = window_cost(a, b, start, count)
  expect cost <= most and window_cost(b, a, start, count) == cost
}

test "the high words, exact or approximate, take at most a tenth more than the full product" {
  var rng = random.new(38)
  a = operand(edit rng, :noise, 2000)
  b = operand(edit rng, :noise, 1000)
  var out = List.filled(2000, junk), scratch = scratch_for(a, b, out)
  expect mulwindow.high(edit out, a, b, edit scratch).multiplications <= 324_403
  expect mulwindow.approximate_high(edit out, a, b, edit scratch).work.multiplications <= 324_403
}

test "a half that's far too long for one transform takes at most a tenth more than the product" {
  var rng = random.new(39)
  a = operand(edit rng, :noise, 50_000)
  b = operand(edit rng, :noise, 50_000)
  expect window_cost(a, b, 50_000, 50_000) <= 41_604_710
  expect mulwindow.scratch_size(50_000, 50_000, 50_000) <= 900_012
}

test "halves and middle thirds that suit their methods stay cheap" {
  var rng = random.new(40)
  (a_size, n, most) = each((100, 100, 5149), (2000, 1000, 147_459), (10_000, 10_000, 2_027_522))
  a = operand(edit rng, :noise, a_size)
  expect window_cost(a, operand(edit rng, :noise, n), n, n) <= most
}

test "a full product of very unequal operands is about as cheap as a window of every word" {
  var rng = random.new(44)
  long = operand(edit rng, :noise, 20_000)
  short = operand(edit rng, :noise, 1000)
  expect full_cost(long, short) <= 2_189_721 and full_cost(short, long) <= 2_189_721
}

test "a window takes at most a tenth more even than an unusually cheap full product" {
  var rng = random.new(46)

  // Each product is just past a change of method, or just fills its transforms or its squares.
  (a_size, b_size, start, count) = each(
    (129, 128, 3, 252),
    (1025, 1025, 332, 582),
    (10_937, 5448, 5357, 2625),
    (11_330, 5057, 9018, 7114),
    (32_767, 16_383, 2, 23_270),
  )
  a = operand(edit rng, :noise, a_size)
  b = operand(edit rng, :noise, b_size)
  expect 10 * window_cost(a, b, start, count) <= 11 * full_cost(a, b)
}
