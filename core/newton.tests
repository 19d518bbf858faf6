import random
import /tests/model { Pattern, junk }

test "each estimate is below the reciprocal, by as little as the comment on error_bound says" {
  var rng = random.new(12)
  pattern = each(Pattern.all)
  products = each(Products.all)
  for _ in 0..200 {
    divisor = model.divisor(edit rng, pattern, 1 + rng.below(8))
    for size in 2..=8 {
      var x = List.filled(size, junk), tally = Tally {}
      var scratch = List.filled(step_scratch_size(size), junk)
      estimate(edit x, divisor, products, edit scratch, edit tally)
      bound = if size == 2 { 20 } else if size == 3 { 404 } else { 5 }
      expect model.is_within(x, model.reciprocal(divisor, size), bound - 1)
      expect bound <= error_bound
    }
  }
}
