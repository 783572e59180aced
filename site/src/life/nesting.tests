import ./brush
import ./helpers { east_shallows, run_for }
import ./lake
import ./world { World, give_pigment, pair_off, send_to_parade }

test "a bright pair fades as its chick gains color, and parts when the chick has grown" {
  var world = World(1)
  brush.dab(east_shallows, 56, 2_000, edit world)
  run_for(edit world, 66)
  found = world.birds.first_where(
    bird => bird.activity is :nesting(_) and bird.shade(world.habitat) > 80 and bird.seconds == 0
  )
  parent = found?.id else panic("no bright bird has paired")
  mate = world.habitat.colony.mates.mate_of(parent) else panic("it has no mate")
  nest = world.habitat.colony.home_of(parent) else panic("it has no nest")
  before = copy world.habitat.ledger.birds
  expect (before[parent] - before[mate]).abs() <= 22

  while world.habitat.colony.nests[nest].stage != :fledgling { world.step() }
  after = copy world.habitat.ledger.birds
  expect after[parent] < before[parent] * 2 / 3 and after[mate] < before[mate] * 2 / 3
  given = before[parent] - after[parent] + before[mate] - after[mate]
  expect world.habitat.ledger.chicks[nest] == given
  expect (world.birds[parent].at() - world.birds[mate].at()).length().is_near(1.56, 0.01)

  run_for(edit world, 10)
  expect world.habitat.colony.mates.mate_of(parent) is none
  expect world.habitat.ledger.chicks[nest] == 0
  expect world.habitat.colony.nests[nest].chick.now.altitude > 0

  // The parent is on its way back to where it fed.
  landing = world.birds[parent].destination else world.birds[parent].at()
  expect (landing - world.birds[parent].haunt).length() < 50
}

test "every nest is on an island" {
  for nest in Habitat(1).colony.nests {
    expect lake.depth_at(nest.site) < 0 and lake.distance_from_shore(nest.site) > 30
  }
}

// Has two birds of this shade parade together, after others have taken this many of the nests.
fn would_pair(shade: Int, nests_taken: Int) -> Bool {
  var world = World(1)
  for pair in 1..=nests_taken { pair_off(edit world, pair * 2 + 10, pair * 2 + 11) }

  for id in [0, 5] {
    give_pigment(edit world, id, shade)
    send_to_parade(edit world, id, east_shallows)
  }

  run_for(edit world, 60)
  world.habitat.colony.mates.mate_of(0) == 5
}

test "a pale bird finds no mate, and it takes more color as the islands fill" {
  expect not would_pair(24, 0) and would_pair(25, 0)
  expect not would_pair(59, 4_000) and would_pair(60, 4_000)
  expect not would_pair(100, 5_000)
}
