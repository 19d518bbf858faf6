import big { Nat }
import random
import /tests/model { Length, Pattern, junk, operand }

// Gives `multiply` just the scratch space that it asks for.
fn product_of(a: [u64], b: [u64]) -> List<u64> {
  var out = List.filled(a.size + b.size, junk), tally = Tally {}
  var scratch = List.filled(scratch_size(a.size, b.size), junk)
  multiply(edit out, a, b, edit scratch, edit tally)
  out
}

test "products agree with the model" (
  a_size: Length,
  b_size: Length,
  a_pattern: Pattern,
  b_pattern: Pattern,
  seed: u32,
) {
  var rng = random.new(seed)
  a = operand(edit rng, a_pattern, a_size)
  b = operand(edit rng, b_pattern, b_size)
  expect product_of(a, b) == model.product(a, b)
}

test "products agree with the standard library's at every shape near the threshold" {
  var rng = random.new(2)
  pattern = each(Pattern.all)
  for b_size in threshold - 1..threshold + 4 {
    for a_size in 0..=4 * threshold {
      a = operand(edit rng, pattern, a_size)
      b = operand(edit rng, pattern, b_size)
      expect Nat.from_limbs(product_of(a, b)) == Nat.from_limbs(a).mul(Nat.from_limbs(b))
    }
  }
}

test "each doubling takes three times the multiplications" {
  a = List.filled(8 * (threshold - 1), model.ones)
  var out = List.filled(2 * a.size, junk), tally = Tally {}
  var scratch = List.filled(scratch_size(a.size, a.size), junk)
  multiply(edit out, a, a, edit scratch, edit tally)
  expect tally.multiplications == 27 * (threshold - 1) * (threshold - 1)
}

test "a product's cost is known beforehand, whatever room it has" {
  var rng = random.new(35)
  for _ in 0..60 {
    a = operand(edit rng, :noise, rng.below(1 + rng.below(900)))
    b = operand(edit rng, :noise, rng.below(1 + rng.below(900)))
    var out = List.filled(a.size + b.size, junk), tally = Tally {}
    var scratch = List.filled(scratch_size(a.size, b.size) + rng.below(8 * out.size + 1), junk)
    multiply(edit out, a, b, edit scratch, edit tally)
    expect cost(a.size, b.size, scratch.size) == F64(tally.multiplications)
  }
}
