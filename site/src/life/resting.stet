// Life in the flock, between one meal and the next.
import shading { Vec2, sin }
import ../rules/counts { BirdId }
import ./bird { Bird }
import ./books
import ./feeding
import ./marching
import ./ticks { seconds_at }
import ./habitat { Habitat }

// The paler a bird is the hungrier it is, and one as bright as this doesn't look for food.
const sated_shade = 70
const seconds_per_feather = 50

pub fn rest(edit bird: Bird, edit habitat: Habitat) {
  proved require bird.activity is :resting, books.agree(bird, habitat)
  claim books.keeps_parades(old bird, old habitat, bird, habitat)
  claim books.keeps_pairs(old bird, old habitat, bird, habitat)
  claim books.keeps_chicks(old habitat, habitat)

  if not habitat.crowd.is_calm(bird.at(), habitat.tick) {
    settle_near(bird.at(), 45, edit bird, edit habitat)
    return
  }

  // Looking a little to one side keeps the cells' edges from showing in the flock.
  glance = bird.at() + habitat.dice.within(5)
  bird.wade(habitat.shallows.drift_at(glance, bird.lane), edit habitat)

  if habitat.dice.chance(1 / F32(seconds_per_feather)) { shed_feather(bird, edit habitat) }

  hunger = 1 - F32(bird.shade(habitat)) / sated_shade
  if habitat.dice.chance(hunger) {
    feeding.look_for_food(edit bird, edit habitat)
  } else if is_ready_to_court(bird, habitat) and habitat.dice.chance(0.25) {
    marching.join_parade(edit bird, edit habitat)
  }
}

// A feather takes a fifth of the bird's pigment. That's rounded up, or the last few units of every
// bird would be stuck there for good.
fn shed_feather(bird: Bird, edit habitat: Habitat) {
  claim habitat.ledger.chicks == old habitat.ledger.chicks
  claim every other: BirdId {
    other == bird.id or habitat.ledger.birds[other] == (old habitat).ledger.birds[other]
  }

  units = bird.shade(habitat).ceil_div(5)
  habitat.feathers.shed(:bird(bird.id), units, bird.at(), edit habitat.ledger)
}

// A bird that still has its color tries again, after a rest. The mood crosses the lake in waves, so
// that whole flocks catch it together and the parades are large.
fn is_ready_to_court(bird: Bird, habitat: Habitat) -> Bool {
  if bird.seconds < 30 or bird.shade(habitat) < marching.breeding_shade + 10 { return false }
  sin(seconds_at(habitat.tick) * 0.07 + bird.at().x / 260) > 0.95
}

// Birds rest near where they last fed, so the flocks there keep the color of that feeding ground.
pub fn go_home(edit bird: Bird, edit habitat: Habitat) {
  bird.begin(:resting)
  settle_near(bird.haunt, 40, edit bird, edit habitat)
}

// Flies to calm shallows near a place, or to the place itself if it doesn't soon find any.
fn settle_near(place: Vec2, reach: F32, edit bird: Bird, edit habitat: Habitat) {
  bird.destination = place
  for _ in 0..12 {
    spot = place + habitat.dice.within(reach)
    if habitat.shallows.has(spot) and habitat.crowd.is_calm(spot, habitat.tick) {
      bird.destination = spot
      return
    }
  }
}
