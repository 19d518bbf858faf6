// Bounds the carries that a band leaves out, and settles them when they matter.
//
// If the shorter operand has t words, a column is at most t (B - 1)^2. So all the columns below a
// band carry less than t (B - 1) into it, which fits in two words. A window is therefore estimated
// with two *guard words* beneath it. What's missing can only get past them, as a single carry, if
// the upper one is within t of overflowing.

import ../floats/direct { floats_were_right }
import ../lemmas/carries {
  has_carried, is_close_call, is_exact, is_guarded, lacks_only_carry, words_from,
}
import ../lemmas/columns { column_sum }
import ../lemmas/estimates
import ../lemmas/numbers { base, value, weight }
import ../words { Cost, Tally }
import ./band
import ./plans
import ./schoolbook
import ./unrolled

pub const guard_size = 2

// The search for a carry looks at this many more columns first, and then at `growth` times as many
// on each pass. Growing quickly keeps the passes before the last one cheap.
const first_step = 2
const growth = 8

// The scratch space that this module's functions need for a window of `count` words.
pub fn scratch_size(a_size: Size, b_size: Size, count: Size) -> Int {
  short = min(a_size, b_size)
  width = max(count, widest_step(short)) + guard_size
  width + band.scratch_size(short, width)
}

// A band that's wider than the shorter operand would take more space, and be no cheaper per column.
fn widest_step(short: Size) -> Size { max(short, growth) }

// Whether the carries that a band leaves out could overflow its guard words.
fn could_carry(upper_guard: u64, terms_per_column: Size) -> Bool {
  claim result or every lower_guard: u64 {
    upper_guard * base() + lower_guard + terms_per_column * (base() - 1) < base() * base()
  }

  claim if result { upper_guard + terms_per_column >= base() }

  upper_guard > u64.max_value() - u64(terms_per_column)
}

// Sets `out` to the lowest words of a * b, which need no guards.
pub inline fn low(edit out: [u64], a: [u64], b: [u64], edit scratch: [u64], edit tally: Tally) {
  require scratch.size >= scratch_size(a.size, b.size, out.size)
  claim if floats_were_right() { is_exact(out, a, b, 0) }
  claim if min(a.size, b.size) < direct.fewest_rows { floats_were_right() }

  if a.size == out.size and b.size == out.size and 1 <= out.size <= unrolled.longest_half {
    unrolled.low_half(edit out, a, b, edit tally)
    proof {
      estimates.sum_is_estimate(out.size, a, b, 0)
      estimates.same_words(column_sum(a, b, 0, out.size), value(out), out.size, a, b, 0)
    }
  } else if not band.try_shortcut(edit out, a, b, 0, edit scratch, edit tally) {
    band.estimate(edit out, a, b, 0, edit scratch, edit tally)
  }

  proof carries.needs_no_guards(out, a, b, 0)
}

// What `low` costs.
pub fn low_cost(m: Size, n: Size, count: Size, room: Size) -> Cost {
  require m + n <= 1 << 56, room >= scratch_size(m, n, count)

  direct.try_window_cost(m, n, 0, 0, count, room) else plans.band_cost(m, n, 0, count, room)
}

// Sets `out` to the words of a * b from `start` on, or to one less, modulo B^out.size. Returns true
// if it's sure that they're exact.
inline fn estimate(
  edit out: [u64],
  a: [u64],
  b: [u64],
  start: Size,
  edit scratch: [u64],
  edit tally: Tally,
) -> Bool {
  require scratch.size >= scratch_size(a.size, b.size, out.size)
  claim result or (guard_size < start < a.size + b.size and not out.is_empty())
  claim if floats_were_right() {
    if result { is_exact(out, a, b, start) } else { lacks_only_carry(out, a, b, start) }
  }

  claim if min(a.size, b.size) < direct.fewest_rows { floats_were_right() }

  n = out.size
  if b.size == n and start == n and n > 0 {
    if a.size == n and n <= unrolled.longest_half {
      upper_guard = unrolled.high_half(edit out, a, b, edit tally)
      proof unrolled_is_guarded(out, upper_guard, a, b, n)
      return not could_carry(upper_guard, n)
    }

    if a.size == 2 * n and n <= unrolled.longest_middle {
      upper_guard = unrolled.middle_third(edit out, a, b, edit tally)
      proof unrolled_is_guarded(out, upper_guard, a, b, n)
      return not could_carry(upper_guard, n)
    }
  }

  estimate_any(edit out, a, b, start, edit scratch, edit tally)
}

// What `estimate` costs, unless it's a close call.
pub fn estimate_cost(m: Size, n: Size, start: Size, count: Size, room: Size) -> Cost {
  require m + n <= 1 << 56, room >= scratch_size(m, n, count)

  if start == 0 or start >= m + n or count == 0 { return plans.band_cost(m, n, start, count, room) }

  first = max(start - guard_size, 0)
  if start >= guard_size
      and direct.try_window_cost(m, n, first, guard_size, count, room) is some(cost) {
    return cost
  }

  width = count + start - first
  plans.band_cost(m, n, first, width, room - width)
}

proof fn unrolled_is_guarded(out: [u64], upper_guard: u64, a: [u64], b: [u64], start: Int) {
  require start >= 0, b.size <= 1 << 60, unrolled.is_window(out, upper_guard, a, b, start)
  claim is_guarded(out, upper_guard, a, b, start), start > guard_size or upper_guard == 0

  count = min(start, guard_size)
  (first, size) = (start - count, count + out.size)
  sum = column_sum(a, b, first, size)
  words = sum % weight(size)
  estimates.sum_is_estimate(size, a, b, first)
  estimates.same_words(sum, words, size, a, b, first)
  numbers.first_weights()
  guards = words % weight(count)
  if start > guard_size { prove upper_guard == guards / base() }
  carries.guards_decide(u64(guards % base()), u64(guards / base()), out, a, b, start)
}

fn estimate_any(
  edit out: [u64],
  a: [u64],
  b: [u64],
  start: Size,
  edit scratch: [u64],
  edit tally: Tally,
) -> Bool {
  require scratch.size >= scratch_size(a.size, b.size, out.size)
  claim result or (guard_size < start < a.size + b.size and not out.is_empty())
  claim if floats_were_right() {
    if result { is_exact(out, a, b, start) } else { lacks_only_carry(out, a, b, start) }
  }

  claim if min(a.size, b.size) < direct.fewest_rows { floats_were_right() }

  // Nothing is carried into the first word, or past the last.
  if start == 0 or start >= a.size + b.size or out.is_empty() {
    band.estimate(edit out, a, b, start, edit scratch, edit tally)
    proof carries.needs_no_guards(out, a, b, start)
    return true
  }

  first = max(start - guard_size, 0)
  var guards = [u64(0); guard_size]
  is_done = start >= guard_size
    and direct.try_window(edit out, edit guards, a, b, first, edit scratch, edit tally)
  if not is_done {
    // The band goes at the end of the scratch space, since vectors are faster where it's aligned.
    rest = scratch.size - out.size - (start - first)
    band.estimate(edit scratch[rest..], a, b, first, edit scratch[..rest], edit tally)
    out.copy_from(scratch[scratch.size - out.size..])
    guards[1] = scratch[rest + 1]
    proof {
      beneath = scratch[rest..rest + start - first]
      numbers.split_slice(scratch, rest, rest + start - first, scratch.size)
      numbers.short_values(beneath)
      carries.guards_decide(beneath[0], if start > 1 { guards[1] } else { 0 }, out, a, b, start)
    }
  }

  proof if is_done {
    numbers.joined(guards, out)
    numbers.short_values(guards)
    carries.guards_decide(guards[0], guards[1], out, a, b, start)
  }

  prove if floats_were_right() { is_guarded(out, guards[1], a, b, start) }

  if start <= guard_size or not could_carry(guards[1], min(a.size, b.size)) { return true }
  min(a.size, b.size) >= direct.fewest_rows and restore_borrow(edit out, a, b, start, edit tally)
}

// A vector method's estimate can be too low even if no column below carries anything, and then
// guard words that are really zeros borrow from the window. Summing those two in words shows if
// they have.
fn restore_borrow(edit out: [u64], a: [u64], b: [u64], start: Size, edit tally: Tally) -> Bool {
  require start >= guard_size
  claim if lacks_only_carry(old out, a, b, start) {
    if result { is_exact(out, a, b, start) } else { lacks_only_carry(out, a, b, start) }
  }

  var guards = [u64(0); guard_size]
  _overflow = schoolbook.sum_columns(edit guards, a, b, start - guard_size, edit tally)
  proof carries.columns_have_carried(guards, _overflow.value(), a, b, start - guard_size)
  if words.has_top_bit(guards[1]) { return false }
  _carry = words.add_word(edit out, 1)
  proof carries.with_carry(old out, out, _carry, a, b, start)
  true
}

// Sets `out` to exactly the words of a * b from `start` on.
pub inline fn exact(
  edit out: [u64],
  a: [u64],
  b: [u64],
  start: Size,
  edit scratch: [u64],
  edit tally: Tally,
) {
  require scratch.size >= scratch_size(a.size, b.size, out.size)
  claim if floats_were_right() { is_exact(out, a, b, start) }
  claim if min(a.size, b.size) < direct.fewest_rows { floats_were_right() }

  if not estimate(edit out, a, b, start, edit scratch, edit tally) {
    settle(edit out, a, b, start, edit scratch, edit tally)
  }
}

// Like `estimate`, but `out` is within one as a plain number, and not just modulo B^out.size.
pub inline fn approximate(
  edit out: [u64],
  a: [u64],
  b: [u64],
  start: Size,
  edit scratch: [u64],
  edit tally: Tally,
) -> Bool {
  require scratch.size >= scratch_size(a.size, b.size, out.size)
  claim if floats_were_right() {
    0 <= words_from(a, b, start) % weight(out.size) - value(out) <= Int(not result)
  }

  claim if min(a.size, b.size) < direct.fewest_rows { floats_were_right() }
  claim if start + out.size >= a.size + b.size { tally.widenings == old tally.widenings }

  if estimate(edit out, a, b, start, edit scratch, edit tally) { return true }
  proof carries.without_carry(out, a, b, start)
  if not words.is_all_ones(out) { return false }

  // A carry would wrap these words around to zero, which can't happen at the top of the product.
  if start + out.size < a.size + b.size { settle(edit out, a, b, start, edit scratch, edit tally) }
  true
}

// Makes `out` exact, after `estimate` has said that it isn't sure.
fn settle(
  edit out: [u64],
  a: [u64],
  b: [u64],
  start: Size,
  edit scratch: [u64],
  edit tally: Tally,
) {
  require start > guard_size, scratch.size >= scratch_size(a.size, b.size, 0)
  claim if floats_were_right() and lacks_only_carry(old out, a, b, start) {
    is_exact(out, a, b, start)
  }

  claim if min(a.size, b.size) < direct.fewest_rows { floats_were_right() }

  proof carries.with_carry(out, out, 0, a, b, start)
  if find_carry(a, b, start - guard_size, edit scratch, edit tally) {
    _carry = words.add_word(edit out, 1)
  }
}

// Decides whether the columns below `guards_at` overflow the guard words there, given that it's a
// close call. The product's words below the window are then a number that's just below zero in
// two's complement, or just above it, and that sign is the answer. Each pass estimates the guard
// words again, along with some columns beneath them. If that's still too close to call, its two
// lowest words become the guard words, so the window and the columns above are never recomputed.
fn find_carry(a: [u64], b: [u64], guards_at: Size, edit scratch: [u64], edit tally: Tally) -> Bool {
  require guards_at > 0, scratch.size >= scratch_size(a.size, b.size, 0)
  claim if floats_were_right() and is_close_call(a, b, guards_at) {
    result == has_carried(a, b, guards_at)
  }

  claim if min(a.size, b.size) < direct.fewest_rows { floats_were_right() }

  short = min(a.size, b.size)
  widest = widest_step(short)
  var remaining = guards_at, step = first_step
  loop {
    invariant if floats_were_right() and is_close_call(a, b, guards_at) {
      is_close_call(a, b, remaining)
        and has_carried(a, b, remaining) == has_carried(a, b, guards_at)
    }

    decreases remaining

    taken = if remaining <= min(growth * step, widest) { remaining } else { step }
    remaining -= taken
    width = taken + guard_size
    band.estimate(edit scratch[..width], a, b, remaining, edit scratch[width..], edit tally)
    tally.widenings += 1
    proof carries.look_lower(scratch[..width], a, b, remaining)
    if not words.has_top_bit(scratch[width - 1]) { return true }

    is_close = words.is_all_ones(scratch[guard_size..width]) and could_carry(scratch[1], short)
    if remaining == 0 or not is_close { return false }
    step = min(growth * step, widest)
  }
}
