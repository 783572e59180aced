// Random numbers by a 32-bit xorshift. The standard generator has 64 bits, which are slow in
// JavaScript, and the birds roll several hundred thousand times a second.
import shading { Vec2, vec2 }

pub type Dice { state: u32 }

// A state of 0 would never change, so the lowest bit is set.
pub fn Dice.new(seed: u32) -> Dice { Dice { state: (seed *% 0x9e3779b9) | 1 } }

// A number that's at least 0 and less than 1.
pub fn Dice.roll(edit self) -> F32 {
  @state ^= @state <<% 13
  @state ^= @state >> 17
  @state ^= @state <<% 5
  F32(@state >> 8) / 16_777_216
}

pub fn Dice.chance(edit self, probability: F32) -> Bool { @roll() < probability }

// A point in the square from (0, 0) to (1, 1).
pub fn Dice.in_square(edit self) -> Vec2 {
  x = @roll()
  vec2(x, @roll())
}

// A point that's within this distance of the origin.
pub fn Dice.within(edit self, radius: F32) -> Vec2 {
  loop {
    point = @in_square() * 2 - 1
    if point.length_squared() <= 1 { return point * radius }
  }
}
