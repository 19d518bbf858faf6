import random
import /tests/model { junk, operand }
import ../words { Tally }

test "a band's cost is known beforehand, however it's cut" {
  var rng = random.new(41)
  for _ in 0..150 {
    a = operand(edit rng, :noise, rng.below(1500))
    b = operand(edit rng, :noise, rng.below(1 + rng.below(1200)))
    first = [0, b.size, rng.below(a.size + b.size + 2)][rng.below(3)]
    width = [a.size, b.size, rng.below(a.size + b.size + 2)][rng.below(3)]
    least = band.scratch_size(min(a.size, b.size), width)
    var out = List.filled(width, junk), tally = Tally {}
    var scratch = List.filled(least + rng.below(2) * rng.below(2 * least + 1), junk)
    band.estimate(edit out, a, b, first, edit scratch, edit tally)
    expect band_cost(a.size, b.size, first, width, scratch.size) == F64(tally.multiplications)
  }
}

test "a band is cut in whichever way is cheapest" {
  // One transform is better than a smaller one and two wide strips, but not two thin ones.
  expect cheapest_cut(Shape { m: 914, n: 914, first: 330, width: 584 }, 10_000) == :uncut
  expect cheapest_cut(Shape { m: 530, n: 530, first: 0, width: 530 }, 10_000) == :around_square(512)

  expect cheapest_cut(Shape { m: 1299, n: 700, first: 699, width: 600 }, 6000) == :slabs(424)
  expect cheapest_cut(Shape { m: 710, n: 315, first: 0, width: 1025 }, 10_000) == :tiles(512)
}
