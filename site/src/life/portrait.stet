// What the page says about one bird.
import ../rules/counts { BirdId, NestId }
import ../rules/pigment { Shade }
import ./bird { Bird }
import ./grounds { GroundNumber }
import ./habitat { Habitat }

// A bird's units of one feeding ground.
pub data Share { key ground: GroundNumber, units: Size }

pub data Portrait { id: BirdId, shade: Shade, shares: List<Share>, mate: BirdId?, doing: Text }

pub fn Portrait.new(bird: Bird, habitat: Habitat) -> Portrait {
  claim result.id == bird.id and result.shade == habitat.ledger.birds[bird.id]
  claim result.mate == habitat.colony.mates.mate_of(bird.id)
  claim result.shares.sum(share => share.units) == result.shade

  Portrait {
    id: bird.id,
    shade: bird.shade(habitat),
    shares: shares_of(bird.id, habitat),
    mate: habitat.colony.mates.mate_of(bird.id),
    doing: if bird.destination is none { on_the_ground(bird, habitat) } else { in_the_air(bird) },
  }
}

// The largest comes first, and the older ground where two are equal.
fn shares_of(bird: BirdId, habitat: Habitat) -> List<Share> {
  claim result.sum(share => share.units) == habitat.ledger.birds[bird]
  claim every later in 1..result.size { result[later - 1].units >= result[later].units }

  held = habitat.ledger.origins.held_by(:bird(bird))
  var shares = List<Share>()
  for rank, units in held.of {
    invariant shares.sum(share => share.units) == held.of[..rank].sum()

    if units > 0 {
      shares.push(Share { ground: habitat.grounds.number_of(rank), units })
    }
  }

  shares.sorted_by(share => -share.units)
}

fn in_the_air(bird: Bird) -> Text {
  match bird.activity {
    :resting => "Flying back to the flock"
    :feeding(_) => "Flying to a bloom"
    :marching(_) => "Flying to a parade"
    :nesting(_) => "Flying to a nest"
  }
}

fn on_the_ground(bird: Bird, habitat: Habitat) -> Text {
  match bird.activity {
    :resting => "Wading with the flock"
    :feeding(_) => "Feeding on algae"
    :marching(member) =>
      "Marching in a parade of {habitat.parades.all[member.parade].size.with_commas()}"
    :nesting(nest) => at_the_nest(nest, habitat)
  }
}

fn at_the_nest(nest: NestId, habitat: Habitat) -> Text {
  match habitat.colony.nests[nest].stage {
    :claimed | :egg => "Tending an egg"
    :chick => "Feeding a chick, which has {habitat.ledger.chicks[nest]}"
    :fledgling | :vacant => "Seeing its chick off"
  }
}
