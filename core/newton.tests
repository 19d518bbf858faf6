import big { Nat }
import random
import /tests/model { Pattern, junk }

// 1/D to `size` words, rounded down, where D is 1 and a fraction.
fn true_reciprocal(fraction: [u64], size: Size) -> Nat {
  one = Nat.from_u64(1).shl(64 * (fraction.size + size))
  (one.long_div_rem(Nat.from_limbs(fraction + [1])) else panic("D isn't zero")).quotient
}

test "each estimate is below the reciprocal, by as little as the comment on error_bound says" {
  var rng = random.new(12)
  pattern = each(Pattern.all)
  products = each(Products.all)
  for size in 1..=2 * longest_unrolled + 4 {
    for _ in 0..if size <= 8 { 200 } else { 10 } {
      fraction = model.operand(edit rng, pattern, size + 2)
      var y = List.filled(size + 2, junk), tally = Tally {}
      var scratch = List.filled(step_scratch_size(size), junk)
      estimate(edit y, fraction[2..], products, edit scratch, edit tally)
      bound = match size {
        1 => 4
        2 => 41
        4 => 3373
        else => 2 * known_size(size) + 8
      }

      error = true_reciprocal(fraction, size).checked_sub(Nat.from_limbs(y[2..]))
      expect error is some(units) and 1 <= (units.to_u64() else 0) <= u64(bound)
      expect bound <= error_bound(size)
    }
  }
}

test "the unrolled steps make the same estimates as the loops, and count the same terms" {
  var rng = random.new(19)
  pattern = each(Pattern.all)
  for size in 2..=12 {
    fraction = model.operand(edit rng, pattern, size)
    gained = size - known_size(size)
    var y = List.filled(size + 2, junk), by_loops = List.filled(size + 2, junk)
    var scratch = List.filled(step_scratch_size(size), junk)
    var tally = Tally {}, loops_tally = Tally {}
    estimate(edit y, fraction, :windows, edit scratch, edit tally)
    estimate(edit by_loops[gained..], fraction[gained..], :windows, edit scratch, edit loops_tally)
    refine(edit by_loops, gained, fraction, :windows, edit scratch, edit loops_tally)
    expect y[2..] == by_loops[2..] and tally == loops_tally
  }
}

test "every step has enough words to spare for the square of its error" (size: Size) {
  if size <= 4 { return }
  known = known_size(size)
  spare = 2 * known - size
  expect known < size and 2 * error_bound(known).bit_width() + 1 <= 64 * spare
}
