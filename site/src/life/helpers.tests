import shading { vec2 }
import ./brush
import ./ticks { ticks_per_second }
import ./world { World }

pub const east_shallows = vec2(1_340, 620)
pub const deep_water = vec2(520, 520)

pub fn run_for(edit world: World, seconds: Int) {
  for _ in 0..seconds * ticks_per_second { world.step() }
}

pub fn paint_three_blooms(edit world: World) {
  for at in far_apart[..3] { brush.dab(at, 56, 2_600, edit world) }
}

// Places in the shallows that are all out of reach of each other's flags.
pub const far_apart = [
  east_shallows,
  vec2(420, 800),
  vec2(900, 390),
  vec2(200, 400),
  vec2(1_200, 200),
  vec2(900, 820),
  vec2(700, 130),
]
