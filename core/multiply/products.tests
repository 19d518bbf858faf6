import big { Nat }
import mulwindow
import random
import /tests/model { Pattern, junk, operand }

test "a long product is exact and costs what was planned, by either method" {
  var rng = random.new(45), bands = 0
  pattern = each(Pattern.all)
  for _ in 0..20 {
    b = operand(edit rng, pattern, rng.between(120, rng.between(120, 700)))
    a = operand(edit rng, pattern, rng.between(b.size, 5 * b.size))
    var out = List.filled(a.size + b.size, junk)
    var scratch = List.filled(mulwindow.scratch_size(a.size, b.size, out.size), junk)
    work = mulwindow.full(edit out, b, a, edit scratch)
    expect Nat.from_limbs(out) == Nat.from_limbs(a).mul(Nat.from_limbs(b))

    planned = plan(a.size, b.size, scratch.size)
    expect planned.cost == F64(work.multiplications)
    bands += Int(planned.method is :band(_))
  }

  expect 0 < bands < 20
}
