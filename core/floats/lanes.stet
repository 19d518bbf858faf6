// What the vector methods share.

pub type Lanes = [u64; 8]

// The eight words from `at` on, with zeros for those that lie outside `words`.
pub inline fn load_padded(words: [u64], at: Int) -> Lanes {
  require words.size >= 8, -(1 << 60) <= at <= 1 << 60

  var nearest: Lanes = [0; 8], loaded: Lanes = [0; 8]
  if 0 <= at <= words.size - 8 {
    for k in 0..8 { loaded[k] = words[at + k] }
    return loaded
  }

  // The nearest eight words are moved into place.
  from = at.clamp(0, words.size - 8)
  for k in 0..8 { nearest[k] = words[from + k] }
  for k in 0..8 {
    lane = k + at - from
    loaded[k] = if u64.wrap(lane) < 8 { nearest[lane & 7] } else { 0 }
  }

  loaded
}

// Moves each lane up by one. The first comes from the last lane of `below`.
pub inline fn move_up(lanes: Lanes, below: Lanes) -> Lanes {
  claim result[0] == below[7], every k in 1..8 { result[k] == lanes[k - 1] }

  var moved: Lanes = [0; 8]
  for k in 0..8 {
    moved[k] = if k == 0 { below[7] } else { lanes[k - 1] }
  }

  moved
}

pub inline fn any_above(lanes: Lanes, limit: u64) -> Bool {
  claim result == any k in 0..8 { lanes[k] > limit }

  var found: u8 = 0
  for k in 0..8 {
    found |= if lanes[k] > limit { u8(1) << k } else { 0 }
  }

  found != 0
}

pub spec fn signed_value(x: u64) -> Int {
  if x < 1 << 63 { x } else { x - (1 << 64) }
}

// Whether no lane is further from zero than `limit`, in two's complement.
pub spec fn are_within(lanes: Lanes, limit: Int) -> Bool {
  every k in 0..8 { -limit <= signed_value(lanes[k]) <= limit }
}

// The number that the lanes are the digits of, in two's complement.
pub spec fn in_radix(lanes: Lanes, radix: Int) -> Int {
  upper = in_fours(lanes[4], lanes[5], lanes[6], lanes[7], radix)
  in_fours(lanes[0], lanes[1], lanes[2], lanes[3], radix) + radix * radix * radix * radix * upper
}

spec fn in_fours(w: u64, x: u64, y: u64, z: u64, radix: Int) -> Int {
  signed_value(w) + radix * (signed_value(x) + radix * (signed_value(y) + radix * signed_value(z)))
}

// Divides a number in two's complement by 2^count, rounding down.
pub inline fn shift_signed(x: u64, count: Int) -> u64 {
  require 0 <= count < 64
  claim signed_value(result) == signed_value(x) >> count

  u64.wrap(Int.wrap(x) >> count)
}

// The floats from here to twice this are the whole numbers, and so their bits count in ones.
pub const two_52: F64 = 4_503_599_627_370_496.0

// Words that are wanted, and the guard words just beneath them, make one number in two slices. This
// writes the first `count` lanes to it, from `at` on, counting from out[0]. It may write the
// others.
pub inline fn store(edit out: [u64], edit guards: [u64], at: Int, lanes: Lanes, count: Int) {
  require -(1 << 60) <= at <= 1 << 60, 0 <= count <= 8

  if 0 <= at <= out.size - 8 {
    for k in 0..8 { out[at + k] = lanes[k] }
  } else {
    var k = 0
    while k < count and at + k < out.size {
      if at + k >= 0 {
        out[at + k] = lanes[k]
      } else if at + k >= -guards.size {
        guards[guards.size + at + k] = lanes[k]
      }

      k += 1
    }
  }
}
