// A chick's life, from the egg until it leaves for another lake.
import shading { Vec2, vec2 }
import ../rules/counts { BirdId, NestId }
import ./habitat { Habitat }
import ./lake

const egg_seconds = 8
pub const chick_seconds = 36

// A fledgling sheds its down in tufts of this many units.
const tuft = 16

pub fn grow(id: NestId, edit habitat: Habitat) {
  claim habitat.ledger.birds == old habitat.ledger.birds
  claim every other: NestId {
    other == id
      or (identical(habitat.colony.nests[other], (old habitat).colony.nests[other])
        and habitat.ledger.chicks[other] == (old habitat).ledger.chicks[other])
  }

  claim every bird: BirdId {
    if habitat.colony.home_of(bird) is some(home) { (old habitat).colony.home_of(bird) == home }
  }

  habitat.colony.count_second(id)
  nest = habitat.colony.nests[id]
  match nest.stage {
    :vacant | :claimed => {}
    :egg => if nest.seconds >= egg_seconds { habitat.colony.enter(id, :chick) }
    :chick => if nest.seconds >= chick_seconds {
      habitat.colony.enter(id, :fledgling)
      habitat.grounds.note_grown(id, habitat.ledger.origins.ground_of(:chick(id)))
    }
    :fledgling => fledge(id, edit habitat)
  }
}

// It sheds all of its pigment before it flies, so none leaves the lake with it.
fn fledge(id: NestId, edit habitat: Habitat) {
  proved require habitat.colony.nests[id].stage == :fledgling

  site = habitat.colony.nests[id].site
  if habitat.ledger.chicks[id] > 0 {
    habitat.feathers.shed(:chick(id), tuft, site, edit habitat.ledger)
    return
  }

  edit chick = habitat.colony.chick_of(id)
  chick.begin_turn()
  if chick.now.fly_toward(way_out(site)) {
    habitat.colony.vacate(id)
    habitat.grounds.count_fledged(id)
  }
}

// Fledglings leave by one of two passes, to the north and the south.
fn way_out(from: Vec2) -> Vec2 {
  if from.y < lake.middle.y { vec2(1_000, -150) } else { vec2(620, 1_150) }
}
