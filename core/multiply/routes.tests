import mulwindow
import random
import /tests/model { Pattern, junk, operand }

test "a long window costs what was planned" {
  var rng = random.new(42)
  for _ in 0..100 {
    b = operand(edit rng, :noise, rng.between(120, rng.between(120, 900)))
    a = operand(edit rng, :noise, rng.between(b.size, 4 * b.size))
    start = [0, 1, 2, b.size, rng.below(a.size + b.size + 2)][min(rng.below(8), 4)]
    var out = List.filled(rng.between(120, a.size + b.size), junk)
    var scratch = List.filled(scratch_size(a.size, b.size, out.size), junk)
    work = mulwindow.window(edit out, a, b, start, edit scratch)
    expect plan(:exact, a.size, b.size, start, out.size).cost == F64(work.multiplications)

    low_work = mulwindow.low(edit out, a, b, edit scratch)
    expect plan(:low, a.size, b.size, 0, out.size).cost == F64(low_work.multiplications)
  }
}

test "each of planning's shortcuts keeps within 1.1 times the cheapest product" {
  for (n, per_word, cheap) in [(130, 48.75, cheap_in_digits), (256, 63.0, cheap_by_transforms)] {
    expect products.plan(n, n, scratch_size(n, n, 2 * n)).cost == per_word * F64(2 * n)
    expect cheap <= 1.1 * per_word
  }

  expect tolerance_if_short <= 1.1 and tolerance_if_long <= 1.1
}

test "words that are taken from the product are exact, with zeros past its end" {
  var rng = random.new(43)
  pattern = each(Pattern.all)
  a = operand(edit rng, pattern, 140)
  b = operand(edit rng, pattern, 130)
  product = model.product(a, b)
  for (start, count) in [(0, 250), (0, 270), (0, 300), (3, 260), (20, 250), (20, 290)] {
    expect plan(:exact, a.size, b.size, start, count).route == :product
    var out = List.filled(count, junk)
    var scratch = List.filled(scratch_size(a.size, b.size, count), junk)
    _ = mulwindow.window(edit out, a, b, start, edit scratch)
    expect out == model.words_of(product, start, count)

    out.fill(junk)
    expect mulwindow.approximate_window(edit out, a, b, start, edit scratch).max_error == 0
    expect out == model.words_of(product, start, count)
  }
}
