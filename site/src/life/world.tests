import ./helpers { run_for }

test "fifty thousand pale birds wade about, and keep to the shallows" {
  var world = World(1)
  starts = world.birds.map(bird => bird.at())
  expect starts.size == 50_000
  expect world.habitat.ledger.birds.all(shade => shade < 5)

  run_for(edit world, 10)
  expect world.birds.all(bird => world.habitat.shallows.has(bird.at()))
  expect world.birds.count(bird => bird.at() != starts[bird.id]) > 30_000
}
