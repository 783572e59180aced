// Who is paired with whom.
import ./counts { BirdId, bird_count }

pub type Mates { mates: List<BirdId?> } where mates.size == bird_count
  // A bond is between two different birds, and each of them knows of it.
  claim every bird in 0..bird_count {
    if @mates[bird] is some(mate) { mate != bird and @mates[mate] == bird }
  }

pub fn Mates.new() -> Mates {
  claim every bird: BirdId { result.mate_of(bird) is none }

  Mates { mates: List.filled(bird_count, none) }
}

pub fn Mates.mate_of(self, bird: BirdId) -> BirdId? { @mates[bird] }
pub fn Mates.pair_count(self) -> Int { @mates.count(mate => mate is not none) / 2 }

// Returns false, and changes nothing, unless these are two birds that are both single.
pub fn Mates.pair(edit self, one: BirdId, other: BirdId) -> Bool {
  claim result == (one != other and old @mate_of(one) is none and old @mate_of(other) is none)
  claim if result { @mate_of(one) == other } else { identical(self, old self) }
  claim every bird: BirdId {
    bird == one or bird == other or @mate_of(bird) == (old self).mate_of(bird)
  }

  if one == other or @mates[one] is not none or @mates[other] is not none { return false }
  @mates[one] = other
  @mates[other] = one
  true
}

// Leaves a bird single, and its mate too.
pub fn Mates.part(edit self, one: BirdId) {
  claim @mate_of(one) is none
  claim every bird: BirdId {
    bird == one or old @mate_of(one) == bird or @mate_of(bird) == (old self).mate_of(bird)
  }

  other = @mates[one] else return
  @mates[one] = none
  @mates[other] = none
}

// However the birds have paired and parted, two of them never have the same mate.
pub proof fn nobody_is_shared(mates: Mates, one: BirdId, other: BirdId, mate: BirdId) {
  claim if mates.mate_of(one) == mate and mates.mate_of(other) == mate { one == other }
}
