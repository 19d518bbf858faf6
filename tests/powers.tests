// Modular powers, which multiply and reduce as a library would. By Fermat's little theorem, 3 to
// the power p - 1 is 1 modulo a prime p.

import mulwindow
import ./calls
import ./model { held_in, junk, ones }

// That power, where p is 2^bits - 1. The base, 3, is held in `base_width` words.
type Power { bits: Size, base_width: Size, prepared: List<u64>, so_far: List<u64> }

// Both p and the power are held in `width` words.
fn Power.new(bits: Size, width: Size, base_width: Size, edit scratch: [u64]) -> Power {
  p = held_in(width, List.filled(bits / 64, ones) + [ones >> (64 - bits % 64)])
  prepared = calls.prepare(p, mulwindow.prepared_size(width), edit scratch)
  Power { bits, base_width, prepared, so_far: held_in(width, [1]) }
}

// Every bit of the exponent is set, but for the lowest.
fn Power.take_bit(edit self, bit: Size, edit scratch: [u64]) {
  if bit >= @bits { return }
  @multiply(copy @so_far, edit scratch)
  @multiply(held_in(@base_width, [if bit > 0 { 3 } else { 1 }]), edit scratch)
}

fn Power.multiply(edit self, factor: [u64], edit scratch: [u64]) {
  var product = List.filled(@so_far.size + factor.size, junk)
  _ = mulwindow.full(edit product, @so_far, factor, edit scratch)
  @so_far.fill(ones)
  _ = mulwindow.remainder_prepared(edit @so_far, product, @prepared, edit scratch)
}

fn quote(width: Size) -> Size {
  max(mulwindow.division_scratch_size(width), mulwindow.scratch_size(width, width, 2 * width))
}

test "two modular powers take turns in one scratch space" {
  var scratch = List.filled(quote(20), junk)
  var p = Power.new(521, 9, 1, edit scratch), r = Power.new(1279, 20, 1, edit scratch)
  before = [copy p.prepared, copy r.prepared]
  for bit in reverse 0..1279 {
    p.take_bit(bit, edit scratch)
    r.take_bit(bit, edit scratch)
  }

  expect p.so_far == held_in(9, [1]) and r.so_far == held_in(20, [1])
  expect [p.prepared, r.prepared] == before
}

test "a modular power at a width of 16 words" {
  var scratch = List.filled(quote(16), ones)
  var power = Power.new(521, 16, 16, edit scratch)
  for bit in reverse 0..521 { power.take_bit(bit, edit scratch) }
  expect power.so_far == held_in(16, [1])
}
