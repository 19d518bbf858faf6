// The roots of unity that a transform multiplies by, worked out when the package is built.
//
// Block 1 is a polynomial modulo x^n - i. If block h is one modulo x^n - r^2, then it splits into
// block 2 h, modulo x^(n/2) - r, and block 2 h + 1, modulo x^(n/2) + r. That r is block h's *root*.

pub data Complex { re: F64, im: F64 }

// What splits a block in four: the root of its first half, and that one's square and cube. The
// square is the block's own root.
pub data Roots { first: Complex, square: Complex, cube: Complex }

pub const block_count = 1024
pub const of_block: List<Roots> = List.filled_by(block_count, block => roots_of(max(block, 1)))

// Angles are in whole parts of a turn.
const turn = 1 << 16

fn roots_of(block: Size) -> Roots {
  require 1 <= block < block_count

  angle = angle_of(2 * block)
  Roots { first: point(angle), square: point(2 * angle), cube: point(3 * angle) }
}

fn angle_of(block: Size) -> u16 {
  var angle: u16 = turn / 8
  for level in reverse 0..block.bit_width() - 1 {
    angle = angle / 2 + if (block >> level) & 1 == 1 { turn / 4 } else { 0 }
  }

  angle
}

// The point on the unit circle at an angle.
fn point(angle: Size) -> Complex {
  within = angle % (turn / 4)
  (cos, sin) = if within <= turn / 8 {
    cos_and_sin(within)
  } else {
    mirrored = cos_and_sin(turn / 4 - within)
    (mirrored.1, mirrored.0)
  }

  match angle / (turn / 4) % 4 {
    0 => Complex { re: cos, im: sin }
    1 => Complex { re: -sin, im: cos }
    2 => Complex { re: -cos, im: -sin }
    else => Complex { re: sin, im: -cos }
  }
}

const one: u64 = 1 << 62

// An eighth of a turn, in units of 2^-64 radians.
const eighth: i128 = 0xc90f_daa2_2168_c235

// The bound on a transform's error needs each of these to be within 2^-54 + 2^-57. So their series
// are summed in integers, and only then rounded.
fn cos_and_sin(angle: Size) -> (F64, F64) {
  require angle <= turn / 8

  x = u64(eighth * angle / (turn / 8))
  square = x.mul_high(x)
  var cos = one, sin_over_x = one
  for n in reverse 1..12 {
    cos = one - cos.mul_high(square) / u64(2 * n * (2 * n - 1))
    sin_over_x = one - sin_over_x.mul_high(square) / u64(2 * n * (2 * n + 1))
  }

  (F64(cos) / F64(one), F64(sin_over_x.mul_high(x)) / F64(one))
}
