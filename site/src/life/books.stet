// Words for the claims that each bird's idea of what it's doing agrees with the habitat's. None of
// this runs.
import ../rules/counts { BirdId }
import ./bird { Bird }
import ./habitat { Habitat }

pub spec fn marches_in(bird: Bird, parade: Size) -> Bool {
  bird.activity is :marching(member) and member.parade == parade
}

pub spec fn shade_brought(bird: Bird, parade: Size) -> Int {
  if bird.activity is :marching(member) and member.parade == parade { member.shade } else { 0 }
}

// A marcher still has the shade that it brought to its parade.
pub spec fn has_true_shade(bird: Bird, habitat: Habitat) -> Bool {
  if bird.activity is :marching(member) { member.shade == habitat.ledger.birds[bird.id] }
}

// A turn changes no other bird's shade, and a parade's figures change only as this bird comes or
// goes. `was` and `before` are the bird and the habitat as the turn began.
pub spec fn keeps_parades(was: Bird, before: Habitat, bird: Bird, habitat: Habitat) -> Bool {
  leaves_others = every other: BirdId {
    other == bird.id or habitat.ledger.birds[other] == before.ledger.birds[other]
  }

  keeps_sizes = every index: Size {
    habitat.parades.size_of(index) - Int(marches_in(bird, index))
      == before.parades.size_of(index) - Int(marches_in(was, index))
  }

  keeps_shades = every index: Size {
    habitat.parades.total_shade_of(index) - shade_brought(bird, index)
      == before.parades.total_shade_of(index) - shade_brought(was, index)
  }

  bird.id == was.id
    and has_true_shade(bird, habitat)
    and leaves_others
    and keeps_sizes
    and keeps_shades
}
