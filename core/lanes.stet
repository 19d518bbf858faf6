// What the vector methods share.

pub type Lanes = [u64; 8]

// The eight words from `at` on, with zeros for those that lie outside `words`.
pub inline fn load_padded(words: [u64], at: Int) -> Lanes {
  require words.size >= 8, -(1 << 60) <= at <= 1 << 60

  var nearest: Lanes = [0; 8], loaded: Lanes = [0; 8]
  if 0 <= at <= words.size - 8 {
    for k in 0..8 { loaded[k] = words[at + k] }
    return loaded
  }

  // The nearest eight words are moved into place.
  from = at.clamp(0, words.size - 8)
  for k in 0..8 { nearest[k] = words[from + k] }
  for k in 0..8 {
    lane = k + at - from
    loaded[k] = if u64.wrap(lane) < 8 { nearest[lane & 7] } else { 0 }
  }

  loaded
}

// Moves each lane up by one. The first comes from the last lane of `below`.
pub inline fn move_up(lanes: Lanes, below: Lanes) -> Lanes {
  var moved: Lanes = [0; 8]
  for k in 0..8 {
    moved[k] = if k == 0 { below[7] } else { lanes[k - 1] }
  }

  moved
}

pub inline fn any_above(lanes: Lanes, limit: u64) -> Bool {
  var found: u8 = 0
  for k in 0..8 {
    found |= if lanes[k] > limit { u8(1) << k } else { 0 }
  }

  found != 0
}

// Divides a number in two's complement by 2^count, rounding down.
pub inline fn shift_signed(x: u64, count: Int) -> u64 {
  require 0 <= count < 64

  u64.wrap(Int.wrap(x) >> count)
}

// The floats from here to twice this are the whole numbers, and so their bits count in ones.
pub const two_52: F64 = 4_503_599_627_370_496.0

// Words that are wanted, and the guard words just beneath them, make one number in two slices. This
// writes the first `count` lanes to it, from `at` on, counting from out[0]. It may write the
// others.
pub inline fn store(edit out: [u64], edit guards: [u64], at: Int, lanes: Lanes, count: Int) {
  require -(1 << 60) <= at <= 1 << 60, 0 <= count <= 8

  if 0 <= at <= out.size - 8 {
    for k in 0..8 { out[at + k] = lanes[k] }
  } else {
    var k = 0
    while k < count and at + k < out.size {
      if at + k >= 0 {
        out[at + k] = lanes[k]
      } else if at + k >= -guards.size {
        guards[guards.size + at + k] = lanes[k]
      }

      k += 1
    }
  }
}
