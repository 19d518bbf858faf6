// Keeps a part of a product from costing more than all of it.
//
// A window can be summed as a band, or its words can be taken from the whole product. Transforms
// come in only a few sizes, so either may be much the cheaper, and both costs are worked out first.
// A long window's quote is twice what its band needs. That leaves room for the product, beside the
// scratch space that the product needs, unless the window is too small a part for that to pay.

import ../floats/direct { floats_were_right }
import ../lemmas/carries { is_exact, words_from }
import ../lemmas/numbers { value, weight }
import ../words { Cost, Tally }
import ./karatsuba
import ./products
import ./windows

// Only a long window is planned. Any other has too few terms to cost more than the product does.
inline fn is_long(m: Size, n: Size, count: Size) -> Bool {
  count >= direct.shortest_transformed and min(m, n) >= direct.shortest_transformed
}

// The scratch space that any route may use, for a window of `count` words.
pub inline fn scratch_size(m: Size, n: Size, count: Size) -> Int {
  least = windows.scratch_size(m, n, count)
  if is_long(m, n, count) { 2 * least } else { least }
}

// A function in `windows`.
pub type Call = low | exact | approximate

// Does what that function does, by the cheaper route, and returns true if it's sure that `out` is
// exact. It uses just the quoted scratch space.
pub inline fn compute(
  call: Call,
  edit out: [u64],
  a: [u64],
  b: [u64],
  start: Size,
  edit scratch: [u64],
  edit tally: Tally,
) -> Bool {
  spec quote = scratch_size(a.size, b.size, out.size)

  require scratch.size >= scratch_size(a.size, b.size, out.size), call is not :low or start == 0

  claim result or call is :approximate
  claim if floats_were_right() { is_within(Int(not result), out, a, b, start) }
  claim if min(a.size, b.size) < direct.fewest_rows { floats_were_right() }
  claim if call is :approximate and start + out.size >= a.size + b.size {
    tally.widenings == old tally.widenings
  }

  claim scratch[quote..] == (old scratch)[quote..]

  quoted = scratch_size(a.size, b.size, out.size)
  if is_long(a.size, b.size, out.size) {
    compute_long(call, edit out, a, b, start, edit scratch[..quoted], edit tally)
  } else {
    take_from_band(call, edit out, a, b, start, edit scratch[..quoted], edit tally)
  }
}

// Whether `out` is the words of a * b from `start` on, or at most `error` less.
spec fn is_within(error: Int, out: [u64], a: [u64], b: [u64], start: Int) -> Bool {
  0 <= words_from(a, b, start) % weight(out.size) - value(out) <= error
}

// This isn't inline, since a copy of it in each caller would slow the calls on a few words.
fn compute_long(
  call: Call,
  edit out: [u64],
  a: [u64],
  b: [u64],
  start: Size,
  edit scratch: [u64],
  edit tally: Tally,
) -> Bool {
  require is_long(a.size, b.size, out.size), scratch.size == scratch_size(a.size, b.size, out.size)
  require call is not :low or start == 0
  claim result or call is :approximate
  claim if floats_were_right() { is_within(Int(not result), out, a, b, start) }
  claim if call is :approximate and start + out.size >= a.size + b.size {
    tally.widenings == old tally.widenings
  }

  :band(room) = plan(call, a.size, b.size, start, out.size).route else {
    take_from_product(edit out, a, b, start, edit scratch, edit tally)
    return true
  }

  take_from_band(call, edit out, a, b, start, edit scratch[..room], edit tally)
}

inline fn take_from_band(
  call: Call,
  edit out: [u64],
  a: [u64],
  b: [u64],
  start: Size,
  edit scratch: [u64],
  edit tally: Tally,
) -> Bool {
  require scratch.size >= windows.scratch_size(a.size, b.size, out.size)

  match call {
    :low => windows.low(edit out, a, b, edit scratch, edit tally)
    :exact => windows.exact(edit out, a, b, start, edit scratch, edit tally)
    :approximate => return windows.approximate(edit out, a, b, start, edit scratch, edit tally)
  }

  true
}

// A band, with the words of scratch space to give it, or the whole product.
pub type Route = band(Size) | product

spec fn is_possible(route: Route, m: Size, n: Size, start: Size, count: Size) -> Bool {
  match route {
    :band(room) => windows.scratch_size(m, n, count) <= room <= scratch_size(m, n, count)
    :product => has_product(m, n, start, scratch_size(m, n, count))
  }
}

// Whether a window starts within the product, and there's room to compute that.
inline fn has_product(m: Size, n: Size, start: Size, room: Int) -> Bool {
  start < m + n and room >= m + n + karatsuba.scratch_size(m, n)
}

pub data Plan { route: Route, cost: Cost }

// A window mustn't cost over 1.1 times the whole product. `plan` spends that tenth in two ways, but
// never both on one window, so each of these figures only has to keep within it by itself.
//
// First, planning takes time too, so it takes a band at once if that's within the limit of even the
// cheapest product. For each of their words, the cheapest take 48.75 multiplications in digits, at
// 130 by 130, and 63 by transforms, at 256 by 256. These are a little under 1.1 times those.
const cheap_in_digits = 53.0
const cheap_by_transforms = 68.0

// Second, the product has more words to gather and carry, so a band may cost this many times as
// much and still be taken. A short product has to save more, since Karatsuba's additions may take a
// good part of its time.
const tolerance_if_short = 1.0625
const tolerance_if_long = 1.01

// The route to `count` words of a product from `start` on, and what it costs.
pub fn plan(call: Call, a_size: Size, b_size: Size, start: Size, count: Size) -> Plan {
  require is_long(a_size, b_size, count), a_size + b_size <= 1 << 56
  require scratch_size(a_size, b_size, count) <= 1 << 56
  claim is_possible(result.route, a_size, b_size, start, count)

  (m, n) = (max(a_size, b_size), min(a_size, b_size))

  // A method takes any transform that fits, even a half-empty one. So a band is sometimes cheaper
  // with less room, and is tried with both amounts.
  (least, quoted) = (windows.scratch_size(m, n, count), scratch_size(m, n, count))
  var best = Plan { route: :band(least), cost: call_cost(call, m, n, start, count, least) }

  is_in_digits = n <= direct.most_shortcut_rows
  if best.cost <= F64(m + n) * if is_in_digits { cheap_in_digits } else { cheap_by_transforms } {
    return best
  }

  // No product is much cheaper than one snug transform, which the commonest long calls are.
  guard_count = min(start, windows.guard_size)
  if not is_in_digits
      and direct.try_window_cost(m, n, start - guard_count, guard_count, count, least)
        == best.cost {
    return best
  }

  roomy_cost = call_cost(call, m, n, start, count, quoted)
  if roomy_cost < best.cost { best = Plan { route: :band(quoted), cost: roomy_cost } }
  if not has_product(m, n, start, quoted) { return best }

  is_short = n <= 2 * direct.most_shortcut_rows
  tolerance = if is_short { tolerance_if_short } else { tolerance_if_long }
  product_cost = products.plan(m, n, quoted - m - n).cost
  if best.cost > tolerance * product_cost {
    Plan { route: :product, cost: product_cost }
  } else {
    best
  }
}

inline fn call_cost(call: Call, m: Size, n: Size, start: Size, count: Size, room: Size) -> Cost {
  require m + n <= 1 << 56, room >= windows.scratch_size(m, n, count)

  match call {
    :low => windows.low_cost(m, n, count, room)
    :exact | :approximate => windows.estimate_cost(m, n, start, count, room)
  }
}

// Sets `out` to exactly the words of a * b from `start` on, by computing all of them.
fn take_from_product(
  edit out: [u64],
  a: [u64],
  b: [u64],
  start: Size,
  edit scratch: [u64],
  edit tally: Tally,
) {
  require has_product(a.size, b.size, start, scratch.size)
  claim if floats_were_right() { is_exact(out, a, b, start) }

  // The product goes at the end of the scratch space, since vectors are faster where it's aligned.
  rest = scratch.size - a.size - b.size
  products.multiply(edit scratch[rest..], a, b, edit scratch[..rest], edit tally)
  product = scratch[rest..]
  count = min(out.size, product.size - start)
  out[..count].copy_from(product[start..start + count])
  out[count..].fill(0)
  proof carries.copied_is_exact(out, product, a, b, start)
}
