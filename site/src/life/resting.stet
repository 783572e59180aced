// Life in the flock, between one meal and the next.
import ./bird { Bird }
import ./feeding
import ./habitat { Habitat }

// The paler a bird is the hungrier it is, and one as bright as this doesn't look for food.
const sated_shade = 70

pub fn rest(edit bird: Bird, edit habitat: Habitat) {
  // Looking a little to one side keeps the cells' edges from showing in the flock.
  glance = bird.at() + habitat.dice.within(5)
  bird.wade(habitat.shallows.drift_at(glance, bird.lane), edit habitat)

  hunger = 1 - F32(bird.shade(habitat)) / sated_shade
  if habitat.dice.chance(hunger) { feeding.look_for_food(edit bird, edit habitat) }
}
