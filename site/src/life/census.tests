import ./helpers { run_for }

test "the census agrees with a count of the birds themselves" {
  var world = World(1)
  run_for(edit world, 80)
  census = Census(world)
  shades = world.habitat.ledger.birds
  (white, coral) = (shades.count(shade => shade < 20), shades.count(shade => shade >= 65))
  expect coral > 0 and census.by_hue == [white, 50_000 - white - coral, coral]
  expect census.by_band[19] == shades.count(shade => shade >= 95)
  expect census.by_band[10] == shades.count(shade => 50 <= shade < 55)
  expect census.feeding == world.birds.count(bird => bird.activity is :feeding(_))

  var parades = Set<Size>()
  for bird in world.birds {
    if bird.activity is :marching(member) { _ = parades.add(member.parade) }
  }

  expect census.parades == parades.size and 0 < parades.size < world.habitat.parades.all.size

  housed = world.birds.count(bird => world.habitat.colony.home_of(bird.id) is not none)
  expect housed > 0 and census.pairs * 2 == housed
  expect census.fledged == 0

  run_for(edit world, 85)
  expect Census(world).fledged >= census.pairs
}
