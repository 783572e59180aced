// Words for the world's claims about its birds: that each one's idea of what it's doing agrees with
// the habitat's, and that they keep the rules for parades, mates and chicks. None of this runs.
// Those for the brush and Undo are in stroke_books.stet.
import ../rules/counts { BirdId, NestId }
import ./bird { Bird }
import ./habitat { Habitat }

pub spec fn marches_in(bird: Bird, parade: Size) -> Bool {
  bird.activity is :marching(member) and member.parade == parade
}

pub spec fn shade_brought(bird: Bird, parade: Size) -> Int {
  if bird.activity is :marching(member) and member.parade == parade { member.shade } else { 0 }
}

// A marcher still has the shade that it brought to its parade.
pub spec fn has_true_shade(bird: Bird, habitat: Habitat) -> Bool {
  if bird.activity is :marching(member) { member.shade == habitat.ledger.birds[bird.id] }
}

// If a bird has just joined a parade, it chose by its own shade, from where it stands, and it's
// setting off by air for somewhere on its own line of march. `was` and `before` are the bird and
// the habitat as its turn began.
pub spec fn joins_rightly(was: Bird, before: Habitat, bird: Bird, habitat: Habitat) -> Bool {
  if bird.activity is :marching(member) and not marches_in(was, member.parade) {
    before.parades.is_right_choice(member.parade, bird.track.now.at, habitat.ledger.birds[bird.id])
      and member.parade < habitat.parades.all.size
      and bird.destination is some(landing)
      and any after: F32 { identical(landing, habitat.parades.place_of(member, after)) }
  }
}

// A bird leaves its parade only once that has stopped taking members.
pub spec fn leaves_rightly(was: Bird, before: Habitat, bird: Bird) -> Bool {
  if was.activity is :marching(member) and not marches_in(bird, member.parade) {
    before.parades.has_closed(member.parade)
  }
}

// A turn keeps both rules, and changes no other bird's shade. A parade's figures change only as
// this bird comes or goes.
pub spec fn keeps_parades(was: Bird, before: Habitat, bird: Bird, habitat: Habitat) -> Bool {
  leaves_others = every other: BirdId {
    other == bird.id or habitat.ledger.birds[other] == before.ledger.birds[other]
  }

  keeps_sizes = every index: Size {
    habitat.parades.size_of(index) - Int(marches_in(bird, index))
      == before.parades.size_of(index) - Int(marches_in(was, index))
  }

  keeps_shades = every index: Size {
    habitat.parades.total_shade_of(index) - shade_brought(bird, index)
      == before.parades.total_shade_of(index) - shade_brought(was, index)
  }

  bird.id == was.id
    and has_true_shade(bird, habitat)
    and joins_rightly(was, before, bird, habitat)
    and leaves_rightly(was, before, bird)
    and leaves_others
    and keeps_sizes
    and keeps_shades
}

// A marcher stands in the shallows, or will land there if it's still flying in.
pub spec fn marches_in_shallows(bird: Bird, habitat: Habitat) -> Bool {
  if bird.activity is :marching(_) {
    habitat.shallows.has(bird.destination else bird.track.now.at)
  }
}

// A bird that has a nest is at it or flying there, unless it has yet to leave its parade.
pub spec fn is_faithful(bird: Bird, habitat: Habitat) -> Bool {
  if habitat.colony.home_of(bird.id) is some(nest) {
    bird.activity is :marching(_) or bird.activity == :nesting(nest)
  }
}

// A turn gives a nest to no other bird but one that was waiting for a partner, and leaves none
// waiting that isn't in the parade. Only a single bird joins a parade.
pub spec fn keeps_pairs(was: Bird, before: Habitat, bird: Bird, habitat: Habitat) -> Bool {
  houses_only_suitors = every other: BirdId {
    home = habitat.colony.home_of(other)
    other == bird.id
      or home is none
      or home == before.colony.home_of(other)
      or (was.activity is :marching(member) and before.parades.suitor_of(member.parade) == other)
  }

  keeps_suitors = every index: Size {
    if habitat.parades.suitor_of(index) is some(suitor) {
      if suitor == bird.id {
        marches_in(bird, index)
      } else {
        before.parades.suitor_of(index) == suitor
      }
    }
  }

  joins_single = if bird.activity is :marching(member) and not marches_in(was, member.parade) {
    before.colony.home_of(bird.id) is none
  }

  is_faithful(bird, habitat) and houses_only_suitors and keeps_suitors and joins_single
}

// What a bird's turn can take for granted.
pub spec fn agree(bird: Bird, habitat: Habitat) -> Bool {
  waits_where_it_marches = every index: Size {
    if habitat.parades.suitor_of(index) == bird.id { marches_in(bird, index) }
  }

  has_true_shade(bird, habitat)
    and is_faithful(bird, habitat)
    and waits_where_it_marches
    and habitat.parades.has_no_stray_shade()
}

// Between two moments, each chick has gained just what its own two parents have lost.
pub spec fn only_parents_feed(before: Habitat, habitat: Habitat) -> Bool {
  every id: NestId {
    nest = before.colony.nests[id]
    gained = habitat.ledger.chicks[id] - before.ledger.chicks[id]
    if nest.stage == :chick and nest.parents is some((one, other)) {
      from_one = before.ledger.birds[one] - habitat.ledger.birds[one]
      from_other = before.ledger.birds[other] - habitat.ledger.birds[other]
      from_one >= 0 and from_other >= 0 and gained == from_one + from_other
    } else {
      gained <= 0
    }
  }
}

// A pair whose chick had yet to grow up is still together, at the same nest.
pub spec fn parents_stay(before: Habitat, habitat: Habitat) -> Bool {
  every id: NestId {
    if before.colony.nests[id].stage is :claimed | :egg | :chick {
      habitat.colony.nests[id].parents == before.colony.nests[id].parents
    }
  }
}

// A bird's turn keeps both of those rules, and no chick hatches or grows up during it.
pub spec fn keeps_chicks(before: Habitat, habitat: Habitat) -> Bool {
  keeps_stages = every id: NestId {
    (was, stage) = (before.colony.nests[id].stage, habitat.colony.nests[id].stage)
    stage == was or (was, stage) is (:vacant, :claimed | :egg) | (:claimed, :egg)
  }

  only_parents_feed(before, habitat) and parents_stay(before, habitat) and keeps_stages
}
