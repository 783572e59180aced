import ./ticks { ticks_per_second }
import ./world { World }

pub fn run_for(edit world: World, seconds: Int) {
  for _ in 0..seconds * ticks_per_second { world.step() }
}
