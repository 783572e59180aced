// Places, figures and steps that the simulation's tests share.
import shading { Vec2, vec2 }
import ./brush { Stroke, paint_bloom }
import ./census { Census }
import ./ticks { ticks_per_second }
import ./world { World }

// The pigment of a new lake: 144,066 units in its one bloom, and 100,000 in its birds.
pub const starting_units = 244_066

pub const east_shallows = vec2(1_340, 620)
pub const deep_water = vec2(520, 520)

// Places in the shallows that are all out of reach of each other's flags.
pub const far_apart = [
  east_shallows,
  vec2(420, 800),
  vec2(900, 390),
  vec2(200, 400),
  vec2(1_200, 200),
  vec2(900, 820),
  vec2(700, 130),
]

pub fn run_for(edit world: World, seconds: Int) {
  for _ in 0..seconds * ticks_per_second { world.step() }
}

// A stroke that ends as soon as it begins, with the brush at its widest.
pub fn dab(edit world: World, at: Vec2) { _ = Stroke.begin(at, 56, edit world) }

pub fn paint_three_blooms(edit world: World) {
  for at in far_apart[..3] { paint_bloom(edit world, at, 56, 2_600) }
}

pub fn world_with_six_grounds() -> World {
  var world = World(1)
  for at in far_apart[..6] { dab(edit world, at) }
  world
}

// The numbers on the flags, oldest first. It also checks that the census has a row for each of
// them, after Unmarked's.
pub fn flag_numbers(world: World) -> List<Int> {
  numbers = world.habitat.grounds.flags.map(flag => Int(flag.number))
  expect Census(world).grounds.map(row => Int(row.number)) == [0] + numbers
  numbers
}
