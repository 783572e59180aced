import ./helpers { run_for }
import ./world { World, give_pigment }

// Gives every eastern bird this shade, and waits. They're far from the lake's first bloom.
fn eastern_birds_after(shade: Int, seconds: Int) -> (World, List<Int>) {
  var world = World(1)
  ids = world.birds.filter(bird => bird.at().x > 1_200).map(bird => Int(bird.id))
  for id in ids {
    give_pigment(edit world, id, shade - world.habitat.ledger.birds[id])
  }

  run_for(edit world, seconds)
  (world, ids)
}

test "a resting bird slowly fades, a fifth at a time" {
  (world, ids) = eastern_birds_after(30, 20)
  shades = ids.map(id => world.habitat.ledger.birds[id])
  expect shades.count(shade => shade == 30) > ids.size / 2
  expect shades.count(shade => shade == 24) > ids.size / 5
}

test "birds that have kept their color parade again in large parties, with no meal first" {
  (world, ids) = eastern_birds_after(90, 50)
  expect ids.count(id => world.birds[id].activity is :marching(_)) > ids.size / 2
  expect world.habitat.parades.all.any(parade => parade.size > 1_000)
}

test "even a bird's last few units are shed" {
  (world, ids) = eastern_birds_after(4, 20)
  expect ids.count(id => world.habitat.ledger.birds[id] == 3) > ids.size / 5
}
