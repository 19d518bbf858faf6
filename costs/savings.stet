// Counts the multiplications that windows save on random words, at sizes about 2.5% apart and on
// each side of every power of two. It prints PERFORMANCE.md's table, which test/savings.sh compares
// with it.

import mulwindow
import random { Rng }
import /test/operands { noise }
import ./measure { Shape, full_cost }

// Each column of the table is for the sizes above the last of these, up to the next.
const limits = [7, 120, 1024, 8192, 65_536]

table Row       | title: Str {
  low_half      | "Low half of n × n"
  high_half     | "High half of n × n"
  middle_half   | "Middle half of n × n"
  high_quarter  | "High quarter of n × n"
  low_most      | "Low three quarters of n × n"
  middle_third  | "Middle third of 2n × n"
  high_third    | "High third of 2n × n"
  high_most     | "High two thirds of 2n × n"
  random_window | "A random window of n to 3n × n"
  reciprocal    | "Reciprocal"
}

// Random words shouldn't make a close call.
data Widened { shape: Shape }

fn main() {
  var rng = random.new(1)
  pool = noise(edit rng, 4 * limits[limits.size - 1])
  columns = List.filled_by(limits.size - 1, i => sizes_in(limits[i] + 1, limits[i + 1]))
  print_row(
    "n",
    columns.map(sizes => "{sizes[0].with_commas()} to {sizes[sizes.size - 1].with_commas()}"),
  )
  Console.print("|-|{"-:|".repeat(columns.size)}")
  for row in Row.all {
    print_row(
      row.title,
      columns.map(sizes => summary(sizes.map(n => share(edit rng, row, n, pool)))),
    )
  }

  // The shares would look better if full products got worse.
  for (parts, title) in [(1, "n × n"), (2, "2n × n")] {
    print_row("`full` of {title}, against the schoolbook method", columns.map(sizes => {
      summary(sizes.map(n => full_cost(pool[..parts * n], pool[..n]) / F64(parts * n * n)))
    }))
  }
}

fn sizes_in(least: Size, most: Size) -> List<Size> {
  var sizes = List<Size>(), next = least
  for n in least..=most {
    is_edge = n == most or any near in n - 1..=n + 1 { near.is_power_of_two() }
    if n == next { next += 1 + n / 40 } else if not is_edge { continue }
    sizes.push(n)
  }

  sizes
}

// A call's multiplications, over those that it would take with full products.
fn share(edit rng: Rng, row: Row, n: Size, pool: [u64]) -> F64 {
  (a_size, start, count) = match row {
    :low_half => (n, 0, n)
    :high_half => (n, n, n)
    :middle_half => (n, n / 2, n)
    :high_quarter => (n, 2 * n - n / 2, n / 2)
    :low_most => (n, 0, 3 * n / 2)
    :middle_third => (2 * n, n, n)
    :high_third => (2 * n, 2 * n, n)
    :high_most => (2 * n, n, 2 * n)
    :random_window => any_window(edit rng, n)
    :reciprocal => return reciprocal_share(pool[..n])
  }

  (a, b) = (pool[n..n + a_size], pool[..n])
  work = measure.work_of(if start == 0 { :low } else { :window }, a, b, start, count)
  if work.widenings > 0 {
    fail Widened { shape: Shape { a_size, b_size: n, start, count } }
  }

  F64(work.multiplications) / full_cost(a, b)
}

fn any_window(edit rng: Rng, n: Size) -> (Int, Int, Int) {
  a_size = rng.between(n, 3 * n)
  (one_end, other_end) = (rng.below(a_size + n + 1), rng.below(a_size + n + 1))
  (a_size, min(one_end, other_end), (one_end - other_end).abs())
}

fn reciprocal_share(divisor: [u64]) -> F64 {
  var out = List.filled(divisor.size, u64(0))
  var scratch = List.filled(mulwindow.reciprocal_scratch_size(out.size), u64(0))
  baseline = mulwindow.reciprocal_by_full_products(edit out, divisor, edit scratch)
  F64(mulwindow.reciprocal(edit out, divisor, edit scratch).multiplications)
    / F64(baseline.multiplications)
}

// The mean, and then the worst.
fn summary(shares: [F64]) -> Text {
  var total = 0.0, worst = 0.0
  for part in shares { (total, worst) = (total + part, max(worst, part)) }
  "{(100.0 * total / F64(shares.size)).to_fixed(1)}% ({(100.0 * worst).to_fixed(0)}%)"
}

fn print_row(title: Str, cells: [Text]) { Console.print("| {title} | {cells.join(" | ")} |") }
