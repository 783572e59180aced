// A parent's time at the nest, where it fades as it feeds its chick.
import shading { Vec2 }
import ../rules/counts { BirdId, NestId }
import ./bird { Bird }
import ./books
import ./habitat { Habitat }
import ./resting

// Each second, a parent passes on this share of its pigment.
const share_per_second = 0.016

pub fn go_to_nest(edit bird: Bird, nest: NestId, habitat: Habitat) {
  bird.begin(:nesting(nest))
  bird.destination = place_beside(nest, bird.id, habitat)
}

// Mates stand on opposite sides of the nest.
fn place_beside(id: NestId, bird: BirdId, habitat: Habitat) -> Vec2 {
  nest = habitat.colony.nests[id]
  is_on_left = habitat.colony.mates.mate_of(bird) is some(mate) and bird < mate
  nest.site + nest.chick.now.facing.perpendicular() * (if is_on_left { -0.78 } else { 0.78 })
}

pub fn tend(edit bird: Bird, id: NestId, edit habitat: Habitat) {
  proved require bird.activity == :nesting(id), books.agree(bird, habitat)
  claim books.keeps_parades(old bird, old habitat, bird, habitat)
  claim books.keeps_pairs(old bird, old habitat, bird, habitat)
  claim books.keeps_chicks(old habitat, habitat)

  if habitat.colony.home_of(bird.id) != id {
    resting.go_home(edit bird, edit habitat)
    return
  }

  nest = habitat.colony.nests[id]

  // Each has the nest on its right, and curls its neck that way.
  bird.track.now.turn_toward((bird.at() - nest.site).perpendicular(), 3)
  match nest.stage {
    :claimed => habitat.colony.enter(id, :egg)
    :egg => {}
    :chick => feed_chick(bird, id, edit habitat)
    :fledgling | :vacant => habitat.colony.part(id)
  }
}

// The share is rounded up or down by chance, since pigment comes in whole units.
fn feed_chick(parent: Bird, nest: NestId, edit habitat: Habitat) {
  proved require habitat.colony.nests[nest].has_parent(parent.id)

  share = F32(parent.shade(habitat)) * share_per_second + habitat.dice.roll()
  habitat.ledger.move(:bird(parent.id), :chick(nest), share.to_int_clamped(0, 100))
}
