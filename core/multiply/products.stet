// Whole products, by Karatsuba's method or as a band of every column, whichever is cheaper. A band
// can be cut into tiles, which suit unequal operands and sizes just beyond a transform's.

import ../floats/direct { floats_were_right }
import ../lemmas/estimates
import ../lemmas/numbers { value }
import ../words { Cost, Tally }
import ./band
import ./karatsuba
import ./plans
import ./windows

// Sets `out` to a * b.
pub inline fn multiply(
  edit out: [u64],
  a: [u64],
  b: [u64],
  edit scratch: [u64],
  edit tally: Tally,
) {
  require out.size == a.size + b.size, scratch.size >= karatsuba.scratch_size(a.size, b.size)
  claim if floats_were_right() { value(out) == value(a) * value(b) }
  claim if min(a.size, b.size) < direct.fewest_rows { floats_were_right() }

  method: Method = if min(a.size, b.size) < direct.shortest_transformed {
    :karatsuba(scratch.size)
  } else {
    plan(max(a.size, b.size), min(a.size, b.size), scratch.size).method
  }

  match method {
    :karatsuba(room) => karatsuba.multiply(edit out, a, b, edit scratch[..room], edit tally)
    :band(room) => {
      band.estimate(edit out, a, b, 0, edit scratch[..room], edit tally)
      proof estimates.lowest_words(out, a, b)
    }
  }
}

// Each has the words of scratch space to give it.
pub type Method = karatsuba(Size) | band(Size)

pub data Plan { method: Method, cost: Cost }

inline fn Plan.or_cheaper(self, method: Method, cost: Cost) -> Plan {
  if cost < @cost { Plan { method, cost } } else { self }
}

// How `multiply` goes about long operands, and what that costs.
pub fn plan(m: Size, n: Size, room: Size) -> Plan {
  require direct.shortest_transformed <= n <= m, m + n <= 1 << 56
  require room >= karatsuba.scratch_size(m, n)
  claim match result.method {
    :karatsuba(given) => karatsuba.scratch_size(m, n) <= given <= room
    :band(given) => band.scratch_size(n, m + n) <= given <= room
  }

  // A method takes any transform that fits, even a half-empty one. So Karatsuba's is given only
  // what a window of every word needs, and a band is tried both with that and with all there is.
  least = min(room, windows.scratch_size(m, n, m + n))
  var best = Plan { method: :karatsuba(least), cost: karatsuba.cost(m, n, least) }
  if least < band.scratch_size(n, m + n) or direct.fills_transform(m, n, 0, m + n, least) {
    return best
  }

  best = best.or_cheaper(:band(least), plans.band_cost(m, n, 0, m + n, least))
  best.or_cheaper(:band(room), plans.band_cost(m, n, 0, m + n, room))
}
