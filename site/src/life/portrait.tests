import ./ticks { ticks_per_second }
import ./world { World }

test "the first bird that the page follows goes through its whole story, in order" {
  var world = World(1), story = List<Text>()
  nearest = world.birds.min_by(bird => (bird.at() - habitat.first_bloom).length())
  id = nearest?.id else panic("there are birds")
  for _ in 0..150 * ticks_per_second {
    doing = Portrait(world.birds[id], world.habitat).doing
    words = doing.split(' ').list().filter(word => not word[0].is_digit()).join(" ")
    if story.last() != words { story.push(words) }
    world.step()
  }

  expect story[..10] == [
    "Wading with the flock",
    "Flying to a bloom",
    "Feeding on algae",
    "Flying to a parade",
    "Marching in a parade of",
    "Flying to a nest",
    "Tending an egg",
    "Feeding a chick, which has",
    "Seeing its chick off",
    "Flying back to the flock",
  ]
}
