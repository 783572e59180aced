import ./brush { paint_bloom }
import ./helpers { east_shallows, run_for }
import ./world { World }

fn world_after_meal(thickness: F32, seconds: Int = 25) -> World {
  var world = World(1)
  paint_bloom(edit world, east_shallows, 50, thickness)
  run_for(edit world, seconds)
  world
}

// The lake's own first bloom is far to the west.
fn is_east(at: Vec2) -> Bool { at.x > 900 }

fn eastern_shades(world: World) -> List<Int> {
  world.birds.filter(bird => is_east(bird.at())).map(bird => bird.shade(world.habitat))
}

test "only birds that come to the bloom gain color" {
  world = world_after_meal(2_000)
  colored = world.birds.filter(bird => is_east(bird.at()) and bird.shade(world.habitat) > 4)
  expect colored.size > 800
  expect colored.all(bird => (bird.at() - east_shallows).length() < 200)
}

test "a thick bloom makes coral birds, and a thin one doesn't" {
  expect eastern_shades(world_after_meal(2_000, seconds: 35)).count(shade => shade >= 70) > 300
  thin = eastern_shades(world_after_meal(400, seconds: 35))
  expect thin.all(shade => shade < 70) and thin.count(shade => shade >= 20) > 100
}

test "a bloom is eaten down to crumbs, and then its diners leave" {
  var world = world_after_meal(2_000)
  run_for(edit world, 75)
  ledger = world.habitat.ledger
  expect lake.cells_around(east_shallows, 50).sum(cell => ledger.algae[cell]) < ledger.painted / 20
  expect world.habitat.diners.sum(count => Int(count))
    == world.birds.count(bird => bird.activity is :feeding(_))
}
