// The roots of unity that a transform multiplies by, worked out when the package is built.
//
// Block 1 is a polynomial modulo x^n - i. If block h is one modulo x^n - r^2, then it splits into
// block 2 h, modulo x^(n/2) - r, and block 2 h + 1, modulo x^(n/2) + r. That r is block h's *root*.

pub data Complex { re: F64, im: F64 }

// What splits a block in four: the root of its first half, and that one's square and cube. The
// square is the block's own root.
pub data Roots { first: Complex, square: Complex, cube: Complex }

pub const block_count = 1024
pub const of_block: List<Roots> = List.filled_by(block_count, block => roots_of(max(block, 1)))

// Angles are in whole parts of a turn.
const turn = 1 << 16

fn roots_of(block: Size) -> Roots {
  require 1 <= block < block_count

  angle = angle_of(2 * block)
  Roots { first: point(angle), square: point(2 * angle), cube: point(3 * angle) }
}

fn angle_of(block: Size) -> u16 {
  var angle: u16 = turn / 8
  for level in reverse 0..block.bit_width() - 1 {
    angle = angle / 2 + if (block >> level) & 1 == 1 { turn / 4 } else { 0 }
  }

  angle
}

// The point on the unit circle at an angle. The transform's bound on its error needs each part to
// be within 2^-54 + 2^-57, so they're summed from their series in integers, and only then rounded.
fn point(angle: Size) -> Complex {
  radians = (pi * (angle % (turn / 4))) / (turn / 2)
  var parts = [i128(0); 4], term = one
  for n in 0..28 {
    parts[n % 4] = parts[n % 4] + term
    term = term * radians / one / (n + 1)
  }

  cos = F64(Int(parts[0] - parts[2])) / F64(Int(one))
  sin = F64(Int(parts[1] - parts[3])) / F64(Int(one))
  match angle / (turn / 4) % 4 {
    0 => Complex { re: cos, im: sin }
    1 => Complex { re: -sin, im: cos }
    2 => Complex { re: -cos, im: -sin }
    else => Complex { re: sin, im: -cos }
  }
}

const one: i128 = 1 << 62
const pi: i128 = 0xc90f_daa2_2168_c235
