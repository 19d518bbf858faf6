// Takes some words of a product, and then counts the multiplications that windows save.

import mulwindow
import random

const ones = u64.max_value()

fn main() {
  show_a_long_carry()
  Console.print("\nMultiplications, as a share of those with full products:")
  print_row([
    "words", "low half", "high half", "middle third", "reciprocal", "in full", "by windows",
  ])
  for size in [8, 32, 128, 512, 2048] { show_savings(size) }
}

// The high half of this square depends on a carry that starts in its lowest word.
fn show_a_long_carry() {
  a = [ones; 4]
  var out = [u64(0); 4], scratch = List.filled(mulwindow.scratch_size(4, 4, 4), u64(0))
  Console.print("The high half of (2^256 - 1)^2:")

  approximation = mulwindow.approximate_high(edit out, a, a, edit scratch)
  Console.print("  about    {hex(out)}, low by at most {approximation.max_error}")

  work = mulwindow.high(edit out, a, a, edit scratch)
  Console.print("  exactly  {hex(out)}, after {work.widenings.with_noun("widening", "widenings")}")
}

fn show_savings(n: Size) {
  var rng = random.new(n)
  a = List.filled_by(n, _ => rng.next())
  b = List.filled_by(n, _ => rng.next() | 1)
  long = a + b

  // One buffer, quoted for the largest call, serves them all.
  quote = max(mulwindow.scratch_size(2 * n, n, 3 * n), mulwindow.reciprocal_scratch_size(n))
  var scratch = List.filled(quote, u64(0)), out = List.filled(3 * n, u64(0))

  square = mulwindow.full(edit out[..2 * n], a, b, edit scratch)
  oblong = mulwindow.full(edit out, long, b, edit scratch)
  by_full_products = mulwindow.reciprocal_by_full_products(edit out[..n], b, edit scratch)
  by_windows = mulwindow.reciprocal(edit out[..n], b, edit scratch)
  print_row([
    "{n}",
    share(mulwindow.low(edit out[..n], a, b, edit scratch), square),
    share(mulwindow.high(edit out[..n], a, b, edit scratch), square),
    share(mulwindow.window(edit out[..n], long, b, n, edit scratch), oblong),
    share(by_windows, by_full_products),
    "{by_full_products.multiplications}",
    "{by_windows.multiplications}",
  ])
}

fn share(work: mulwindow.Work, baseline: mulwindow.Work) -> Text {
  "{(100.0 * F64(work.multiplications) / F64(baseline.multiplications)).to_fixed(0)}%"
}

fn hex(words: [u64]) -> Text { words.reversed().map(word => word.hex(16)).join(" ") }

fn print_row(cells: [Text]) {
  Console.print(cells.map(cell => cell.pad_start(13)).join(""))
}
