// Chooses how `band` cuts up a band, by working out what each way would cost.
//
// Each cost here follows the steps of the function in `band` that its comment names, on sizes
// instead of words. A wrong one could make a call slower, but couldn't change its answer.

import ../floats/direct
import ../words { Cost }
import ./band { scratch_for_part }
import ./karatsuba
import ./middle

// Below this, half of a schoolbook product is faster than Mulders' splitting.
pub const mulders_threshold = 64

// A band with fewer rows or columns than this is summed faster in digits than by splitting.
pub const digits_limit = 320

// More slabs than this would be too thin to fill their transforms.
const most_slabs = 8

// With this many tiles' sides in its rows, a band needs fewer transforms by Karatsuba's methods.
const tiles_limit = 3

// A cut leaves ends that are summed in digits, which take longer for their count than a transform
// does. So it's only faster than one transform if it costs at most this share of that.
const worth_cutting = 0.8

// The `width` columns from `first` on of an m by n product, whose words all have a term there.
pub data Shape { m: Size, n: Size, first: Size, width: Size }
  where first < n <= m <= first + width <= m + n <= 1 << 56

pub type Corner = low | high

inline fn Shape.columns_above(self) -> Int { @m + @n - 1 - @first - @width }

// The larger of the corners that are cut off.
pub inline fn Shape.corner(self) -> Corner {
  if @first > @columns_above() { :low } else { :high }
}

// Unless a corner is nearly as large as it can be, splitting it off costs more than it saves.
pub inline fn Shape.has_large_corner(self) -> Bool { 8 * max(@first, @columns_above()) >= 7 * @n }

// A middle product costs about as much as a full product with `width` in place of `m`.
pub inline fn Shape.is_narrow(self) -> Bool { 8 * (@m - @width) >= 3 * @n }

// Whether the schoolbook method is faster than the split that would suit this shape.
pub inline fn Shape.is_small(self) -> Bool {
  if @is_narrow() {
    min(@n, @width) < middle.threshold
  } else {
    @n < if @has_large_corner() { mulders_threshold } else { karatsuba.threshold }
  }
}

// Transforms come in only a few sizes, so a band is often better cut into pieces that fill them.
pub type Cut = uncut | around_square(Size) | slabs(Size) | tiles(Size)

// What `band` needs in order to cut a shape in this way.
spec fn is_possible(cut: Cut, shape: Shape, room: Int) -> Bool {
  match cut {
    :uncut => true
    :around_square(side) => 0 < side <= shape.n
      and side < shape.m
      and room >= scratch_for_part(shape.width, shape.m - side)
    :slabs(rows) => 0 < rows < shape.n and room >= scratch_for_part(shape.width, rows)
    :tiles(side) => side > 0 and shape.m + shape.n > 2 * side and room >= 10 * side
  }
}

pub inline fn cheapest_cut(shape: Shape, room: Size) -> Cut {
  require room >= band.scratch_size(shape.n, shape.width)
  claim is_possible(result, shape, room)
  claim if shape.n < direct.fewest_rows { result is :uncut }

  // For short operands, planning would take a good part of the time.
  if shape.n < direct.shortest_transformed { :uncut } else { plan(shape, room).cut }
}

data Plan { cut: Cut, cost: Cost }

inline fn Plan.or_cheaper(self, cut: Cut, cost: Cost) -> Plan {
  if cost < @cost { Plan { cut, cost } } else { self }
}

fn plan(shape: Shape, room: Size) -> Plan {
  require room >= band.scratch_size(shape.n, shape.width)
  claim is_possible(result.cut, shape, room)
  claim terminates
  decreases (shape.m + shape.n, 2)

  Shape { m, n, first, width } = shape
  if min(n, width) < direct.shortest_transformed
      or direct.fills_transform(m, n, first, width, room) {
    return Plan { cut: :uncut, cost: uncut_cost(shape, room) }
  }

  // A band with a large corner suits a square so well that only one larger transform competes.
  loose = direct.try_band_cost(m, n, first, width, 0, room)
  is_half = shape.has_large_corner() and not shape.is_narrow()
  side = if is_half { direct.square_within(n, room) } else { 0 }
  if side < m < 2 * side and room >= scratch_for_part(width, m - side) {
    square = Plan { cut: :around_square(side), cost: square_cost(shape, side, room) }
    return if loose is some(cost) { square.or_cheaper(:uncut, cost) } else { square }
  }

  // A wide band is faster in tiles than by Karatsuba's methods, even if it counts a little more.
  tile = direct.tile_side(m + n, room)
  has_tiles = n < tiles_limit * tile
  needs_cut = has_tiles
    and width > tile
    and direct.try_band_cost(m, n, first, width, digits_limit, room) is none
  var best = Plan {
    cut: :uncut,
    cost: if needs_cut { F64.infinity() } else { uncut_cost(shape, room) },
  }

  rows = if shape.is_narrow() { direct.rows_within(width, max(room - width, 0)) } else { 0 }
  if rows < n <= most_slabs * rows and room >= scratch_for_part(width, rows) {
    best = best.or_cheaper(:slabs(rows), slabs_cost(shape, rows, room))
  }

  if has_tiles {
    best = best.or_cheaper(:tiles(tile), tiles_cost(shape, tile, room))
  }

  if loose is some(cost) and best.cost > worth_cutting * cost {
    Plan { cut: :uncut, cost }
  } else {
    best
  }
}

// What `band.estimate` costs.
pub fn band_cost(m: Size, n: Size, first: Size, width: Size, room: Size) -> Cost {
  require m + n <= 1 << 56, room >= band.scratch_size(min(m, n), width)
  claim terminates
  decreases (m + n, 3)

  (m_end, n_end) = (min(m, first + width), min(n, first + width))
  if width == 0 or m_end == 0 or n_end == 0 or first > m_end + n_end - 2 { return 0.0 }

  (m_start, n_start) = (max(0, first - (n_end - 1)), max(0, first - (m_end - 1)))
  shape = Shape {
    m: max(m_end - m_start, n_end - n_start),
    n: min(m_end - m_start, n_end - n_start),
    first: first - m_start - n_start,
    width: min(width, m_end + n_end - first),
  }

  // allow(deep-input): each level drops a good part of an operand
  plan(shape, room).cost
}

// `sum_uncut`
fn uncut_cost(shape: Shape, room: Size) -> Cost {
  require room >= band.scratch_size(shape.n, shape.width)
  decreases (shape.m + shape.n, 1)

  Shape { m, n, first, width } = shape
  if direct.try_band_cost(m, n, first, width, digits_limit, room) is some(in_one) { return in_one }
  if shape.is_small() { return direct.cost_of_terms(m, n, first, width) }
  if shape.is_narrow() { return middle.cost(n, width, room - (2 * width + n + 1)) }

  corner = shape.corner()
  if not shape.has_large_corner() {
    added_product_cost(width, m, n, first, room)
  } else if 2 * m <= 3 * n {
    mulders_cost(width, m, n, first, corner, room)
  } else if corner is :low {
    mulders_cost(width, n, n, first, corner, room)
      + added_product_cost(width, m - n, n, first - n, room)
  } else {
    added_product_cost(width, m - n, n, first, room)
      + mulders_cost(width, n, n, first - (m - n), corner, room)
  }
}

// `sum_in_slabs`
fn slabs_cost(shape: Shape, rows: Size, room: Size) -> Cost {
  require 0 < rows < shape.n, room >= scratch_for_part(shape.width, rows)
  decreases (shape.m + shape.n, 0)

  Shape { m, n, first, width } = shape
  var cost = band_cost(m, rows, first, width, room)
  for start in rows..n by rows {
    cost += added_band_cost(width, m, min(rows, n - start), first - start, room)
  }

  cost
}

// `sum_in_tiles`
fn tiles_cost(shape: Shape, side: Size, room: Size) -> Cost {
  require side > 0, shape.m + shape.n > 2 * side, room >= 10 * side
  decreases (shape.m + shape.n, 0)

  Shape { m, n, first, width } = shape
  rows = band.tile_rows(n, side)
  var cost = 0.0
  for start in 0..n by rows {
    cost += slab_of_tiles_cost(width, m, min(rows, n - start), first - start, side, room)
  }

  cost
}

// `add_tiles`
fn slab_of_tiles_cost(width: Size, m: Size, n: Size, first: Int, side: Size, room: Size) -> Cost {
  require -(1 << 57) <= first <= 1 << 57, 0 < n < 2 * side, room >= 10 * side
  decreases (2 * side, 5)

  from = (first - (n - 1)).clamp(0, m)
  to = (first + width).clamp(from, m)
  length = 2 * side - n
  var cost = 0.0
  for start in from..to by length {
    size = min(length, to - start)
    cost += if room >= scratch_for_part(min(width, size + n), min(size, n)) {
      added_band_cost(width, size, n, first - start, room)
    } else {
      added_product_cost(width, size, n, first - start, room)
    }
  }

  cost
}

// `add_by_mulders`
fn mulders_cost(width: Size, m: Size, n: Size, first: Int, corner: Corner, room: Size) -> Cost {
  require mulders_threshold <= n <= m, 2 * m <= 3 * n, -width <= first <= n, room >= 29 * n / 4
  decreases (m + n, 0)

  strip = band.mulders_strip(n)
  (m_rest, n_rest) = (m - strip, n - strip)
  match corner {
    :low => added_product_cost(width, m_rest, n_rest, first - 2 * strip, room)
      + added_band_cost(width, strip, n, first, room)
      + added_band_cost(width, m_rest, strip, first - strip, room)
    :high => added_product_cost(width, m_rest, n_rest, first, room)
      + added_band_cost(width, strip, n, first - m_rest, room)
      + added_band_cost(width, m_rest, strip, first - n_rest, room)
  }
}

// `sum_around_square`
fn square_cost(shape: Shape, side: Size, room: Size) -> Cost {
  require 0 < side <= shape.n, side < shape.m, room >= band.scratch_size(side, shape.width)
  require room >= scratch_for_part(shape.width, shape.m - side)
  decreases (shape.m + shape.n, 0)

  Shape { m, n, first, width } = shape
  (m_rest, n_rest) = (m - side, n - side)
  match shape.corner() {
    :low => {
      start = first - m_rest - n_rest
      band_cost(side, side, max(start, 0), width - min(max(-start, 0), width), room)
        + added_band_cost(width, m_rest, n, first, room)
        + added_band_cost(width, side, n_rest, first - m_rest, room)
    }
    :high => band_cost(side, side, first, width, room)
      + added_band_cost(width, m_rest, n, first - side, room)
      + added_band_cost(width, side, n_rest, first - side, room)
  }
}

// `add_product`
fn added_product_cost(width: Size, m: Size, n: Size, first: Int, room: Size) -> Cost {
  require -(1 << 58) <= first <= 1 << 58, room >= m + n + karatsuba.scratch_size(m, n)

  if max(first, 0) >= min(first + width, m + n) { 0.0 } else { karatsuba.cost(m, n, room - m - n) }
}

// `add_band`
fn added_band_cost(width: Size, m: Size, n: Size, first: Int, room: Size) -> Cost {
  require -(1 << 58) <= first <= 1 << 58, m + n <= 1 << 56
  require room >= scratch_for_part(min(width, m + n), min(m, n))
  decreases (m + n, 4)

  start = max(first, 0)
  count = min(first + width, m + n) - start
  if count <= 0 { 0.0 } else { band_cost(m, n, start, count, room - count) }
}
