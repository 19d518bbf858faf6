import random
import /tests/model { Pattern, junk, operand }
import ./schoolbook

test "each copy sums the same terms as the loops do, and counts them" {
  var rng = random.new(18)
  pattern = each(Pattern.all)
  for n in 1..=longest_half {
    a = operand(edit rng, pattern, 2 * n)
    b = operand(edit rng, pattern, n)
    var out = List.filled(n, junk), tally = Tally {}, expected_tally = Tally {}
    low_half(edit out, a[..n], b, edit tally)
    expect out == columns(a[..n], b, 0, n, edit expected_tally)

    guards = min(n, 2)
    _ = high_half(edit out, a[..n], b, edit tally)
    expect out == columns(a[..n], b, n - guards, n + guards, edit expected_tally)[guards..]
    if n <= longest_middle {
      _ = middle_third(edit out, a, b, edit tally)
      expect out == columns(a, b, n - guards, n + guards, edit expected_tally)[guards..]
    }

    expect tally == expected_tally
  }
}

fn columns(a: [u64], b: [u64], first: Size, width: Size, edit tally: Tally) -> List<u64> {
  var sum = List.filled(width, junk)
  _ = schoolbook.sum_columns(edit sum, a, b, first, edit tally)
  sum
}
