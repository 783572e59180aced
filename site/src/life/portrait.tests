import ./helpers { dab, far_apart, world_with_six_grounds }
import ./ticks { ticks_per_second }
import ./world { World, give_pigment }

test "the first bird that the page follows goes through its whole story, in order" {
  var world = World(1), story = List<Text>()
  nearest = world.birds.min_by(bird => (bird.at() - habitat.first_bloom).length())
  id = nearest?.id else panic("there are birds")
  for _ in 0..150 * ticks_per_second {
    doing = Portrait(world.birds[id], world.habitat).doing
    words = doing.split(' ').list().filter(word => not word[0].is_digit()).join(" ")
    if story.last() != words { story.push(words) }
    world.step()
  }

  expect story[..10] == [
    "Wading with the flock",
    "Flying to a bloom",
    "Feeding on algae",
    "Flying to a parade",
    "Marching in a parade of",
    "Flying to a nest",
    "Tending an egg",
    "Feeding a chick, which has",
    "Seeing its chick off",
    "Flying back to the flock",
  ]
}

fn shares_in(world: World, id: BirdId) -> List<(Int, Int)> {
  Portrait(world.birds[id], world.habitat).shares
    .map(share => (Int(share.ground), Int(share.units)))
}

test "a bird's units are listed by ground, with the largest first, and then the oldest" {
  expect shares_in(World(1), 0) == []

  var world = world_with_six_grounds()
  for rank, units in [7, 9, 0, 12, 0, 9] { give_pigment(edit world, 0, units, ground: rank) }
  expect shares_in(world, 0) == [(3, 12), (1, 9), (5, 9), (0, 7)]

  dab(edit world, far_apart[6])
  expect shares_in(world, 0) == [(0, 16), (3, 12), (5, 9)]
}
