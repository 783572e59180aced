import ../rules/counts { nest_count }
import ./brush { paint_bloom }
import ./helpers { east_shallows, run_for }
import ./lake
import ./world { World, give_pigment, pair_off, send_to_parade }

test "a bright pair fades as its chick gains color, and parts when the chick has grown" {
  var world = World(1)
  paint_bloom(edit world, east_shallows, 56, 2_000)
  run_for(edit world, 66)
  found = world.birds.first_where(
    bird => bird.activity is :nesting(_) and bird.shade(world.habitat) > 80 and bird.seconds == 0
  )
  parent = found?.id else panic("no bright bird has paired")
  mate = world.habitat.colony.mates.mate_of(parent) else panic("it has no mate")
  nest = world.habitat.colony.home_of(parent) else panic("it has no nest")
  before = copy world.habitat.ledger.birds
  expect (before[parent] - before[mate]).abs() <= 22

  while world.habitat.colony.nests[nest].stage != :fledgling { world.step() }
  after = copy world.habitat.ledger.birds
  expect after[parent] < before[parent] * 2 / 3 and after[mate] < before[mate] * 2 / 3
  given = before[parent] - after[parent] + before[mate] - after[mate]
  expect world.habitat.ledger.chicks[nest] == given
  expect (world.birds[parent].at() - world.birds[mate].at()).length().is_near(1.56, 0.01)

  run_for(edit world, 10)
  expect world.habitat.colony.mates.mate_of(parent) is none
  expect world.habitat.ledger.chicks[nest] == 0
  expect world.habitat.colony.nests[nest].chick.now.altitude > 0

  // The parent is on its way back to where it fed.
  landing = world.birds[parent].destination else world.birds[parent].at()
  expect (landing - world.birds[parent].haunt).length() < 50
}

// Two birds have paired within the last second.
fn check_new_pair(one: BirdId, other: BirdId, earlier: [Bird], habitat: Habitat) {
  expect (earlier[one].activity, earlier[other].activity) is (:marching(first), :marching(second))
    and first.parade == second.parade
  expect habitat.ledger.birds[one] >= 25
}

// The birds that stand at each nest.
fn attendants(world: World) -> Map<NestId, List<BirdId>> {
  var found = Map<NestId, List<BirdId>>()
  for bird in world.birds {
    if bird.activity is :nesting(id) and bird.destination is none {
      expect (bird.at() - world.habitat.colony.nests[id].site).length() < 1
      found.get_or_insert(id, []).push(bird.id)
    }
  }

  found
}

test "over several seasons, every chick has its two parents beside it, and nobody else" {
  set_time_limit(5m)
  var world = World(3), broods = List.filled(nest_count, 0)
  for second in 0..300 {
    if second % 50 == 0 { paint_bloom(edit world, east_shallows, 56, 2_000) }
    (earlier, mates) = (copy world.birds, copy world.habitat.colony.mates)
    run_for(edit world, 1)
    colony = world.habitat.colony
    for bird in world.birds {
      if colony.mates.mate_of(bird.id) is some(mate) and mates.mate_of(bird.id) != mate {
        check_new_pair(bird.id, mate, earlier, world.habitat)
      }
    }

    standing = attendants(world)
    for id, nest in colony.nests {
      if nest.stage == :chick {
        some([one, other]) = standing.get(id) else panic("a chick should have two birds beside it")
        expect colony.mates.mate_of(one) == other and colony.home_of(one) == id
        expect (world.birds[one].at() - world.birds[other].at()).length() > 1.5
        if nest.seconds == 35 {
          expect world.habitat.ledger.chicks[id] > 0
          broods[id] += 1
        }
      } else if nest.stage == :vacant or (nest.stage == :fledgling and nest.seconds > 2) {
        expect not standing.has(id) and nest.parents is none
      }
    }
  }

  expect broods.count(count => count >= 2) > 100
}

test "every nest is on an island" {
  for nest in Habitat(1).colony.nests {
    expect lake.depth_at(nest.site) < 0 and lake.distance_from_shore(nest.site) > 30
  }
}

// Has two birds of these shades parade together, after others have taken this many of the nests.
fn would_pair(shades: (Int, Int), nests_taken: Int) -> Bool {
  var world = World(1)
  for pair in 1..=nests_taken { pair_off(edit world, pair * 2 + 10, pair * 2 + 11) }

  for (id, shade) in [(0, shades.0), (5, shades.1)] {
    give_pigment(edit world, id, shade)
    send_to_parade(edit world, id, east_shallows)
  }

  run_for(edit world, 60)
  world.habitat.colony.mates.mate_of(0) == 5
}

test "a pale bird finds no mate, and it takes more color as the islands fill" {
  expect not would_pair((24, 24), 0) and would_pair((25, 25), 0)
  expect not would_pair((59, 59), 4_000) and would_pair((60, 60), 4_000)
  expect not would_pair((100, 100), 5_000)
}

test "a bright partner doesn't make up for a pale bird, whichever of them is waiting" {
  expect not would_pair((24, 30), 0) and not would_pair((30, 24), 0)
}
