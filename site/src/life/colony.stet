// The nests on the islands, and which pair has each of them.
import shading { Vec2, direction, vec2 }
import ../rules/counts { BirdId, NestId, bird_count, nest_count }
import ../rules/mates { Mates }
import ./dice { Dice }
import ./lake
import ./shallows { Shallows }
import ./track { Track, Waypoint }

// Where a nest is in its round. A fledgling has been left by its parents, and is about to go too.
pub type Stage = vacant | claimed | egg | chick | fledgling

// `seconds` is the time spent at this stage, and `chick` is where the chick is, if there is one.
pub data Nest {
  site: Vec2,
  parents: (BirdId, BirdId)? = none,
  stage: Stage = :vacant,
  seconds: u32 = 0,
  chick: Track,
}

fn Nest.enter(edit self, stage: Stage) { (@stage, @seconds) = (stage, 0) }

pub spec fn Nest.has_parent(self, bird: BirdId) -> Bool {
  @parents is some((one, other)) and (bird == one or bird == other)
}

pub type Colony {
  pub readonly nests: List<Nest>,
  pub readonly mates: Mates,
  pub readonly fledged: Size = 0,
  homes: List<NestId?>,
  vacant: List<NestId>,
} where nests.size == nest_count and homes.size == bird_count
  // A nest's parents are each other's mates, and it's the home of both.
  claim every id: NestId {
    if @nests[id].parents is some((one, other)) {
      @mates.mate_of(one) == other and @homes[one] == id and @homes[other] == id
    }
  }
  // It's nobody else's home, and a bird with no home has no mate.
  claim every bird: BirdId {
    if @homes[bird] is some(id) {
      @nests[id].has_parent(bird)
    } else {
      @mates.mate_of(bird) is none
    }
  }
  // No egg or chick is ever without its parents.
  claim every id: NestId {
    if @nests[id].parents is none { @nests[id].stage is :vacant | :fledgling }
  }
  // A nest that's in use is never on offer.
  claim every id in @vacant { @nests[id].stage == :vacant and @nests[id].parents is none }

pub fn Colony.new(shallows: Shallows, edit dice: Dice) -> Colony {
  claim every bird: BirdId { result.home_of(bird) is none }

  Colony {
    nests: find_sites(shallows, edit dice).map(empty_nest),
    mates: Mates(),
    homes: List.filled(bird_count, none),
    vacant: List.filled_by(nest_count, id => id),
  }
}

fn empty_nest(site: Vec2) -> Nest {
  Nest { site, chick: Track(Waypoint { at: site, facing: direction(site.x * 7 + site.y * 3) }) }
}

// Nests are a neck's reach apart, in a rough honeycomb, on the highest ground of the islands.
fn find_sites(shallows: Shallows, edit dice: Dice) -> List<Vec2> {
  var sites = List<(F32, Vec2)>()
  for row in 0..385 {
    for column in 0..533 {
      at = vec2(F32(column) + F32(row % 2) / 2, F32(row)) * vec2(3, 2.6)
      if shallows.depth_at(at) < 0.05 and lake.nearest_island(at).distance_to(at) < 30 {
        site = at + lake.noise_2d(at / 26) * 7 + dice.within(0.4)
        sites.push((lake.depth_at(site), site))
      }
    }
  }

  sites.sort_by(site => site.0)
  sites[..nest_count].map(site => site.1)
}

pub fn Colony.home_of(self, bird: BirdId) -> NestId? {
  claim every id: NestId { (result == id) == @nests[id].has_parent(bird) }

  @homes[bird]
}

pub fn Colony.percent_taken(self) -> Int { 100 - @vacant.size * 100 / nest_count }
pub fn Colony.is_full(self) -> Bool { @vacant.is_empty() }

// Pairs two single birds, and gives them the vacant nest that's nearest to a place. It does nothing
// if there's no nest for them.
pub fn Colony.pair_off(edit self, one: BirdId, other: BirdId, near: Vec2) {
  spec are_single = old @mates.mate_of(one) is none and old @mates.mate_of(other) is none
  claim if one != other and are_single and not old @is_full() {
    @mates.mate_of(one) == other
  } else {
    identical(self, old self)
  }

  // No pair is put out of its nest, and no chick gets new parents.
  claim every id: NestId {
    (old @nests)[id].stage == :vacant or identical(@nests[id], (old @nests)[id])
  }

  id = @vacant.min_by(nest => (@nests[nest].site - near).length_squared()) else return
  if not @mates.pair(one, other) { return }
  @vacant.retain(nest => nest != id)
  @nests[id].enter(:claimed)
  @nests[id].parents = (one, other)
  @homes[one] = id
  @homes[other] = id
}

pub fn Colony.count_second(edit self, id: NestId) { @nests[id].seconds += 1 }
pub fn Colony.chick_of(self, id: NestId) -> edit Track { @nests[id].chick }

// Takes a nest that has parents on to its next stage.
pub fn Colony.enter(edit self, id: NestId, stage: Stage) {
  proved require (@nests[id].stage, stage) is (:claimed, :egg)
    | (:egg, :chick)
    | (:chick, :fledgling)

  @nests[id].enter(stage)
}

// Ends the season of a fledgling's parents, if they're still together.
pub fn Colony.part(edit self, id: NestId) {
  proved require @nests[id].stage is :fledgling | :vacant
  claim @nests[id].parents is none

  (one, other) = @nests[id].parents.take() else return
  @homes[one] = none
  @homes[other] = none
  @mates.part(one)
}

// Frees the nest of a chick that has flown. Its parents have long since seen it off, but parting
// them here too keeps the rules from resting on how long its flight takes.
pub fn Colony.vacate(edit self, id: NestId) {
  proved require @nests[id].stage == :fledgling

  @part(id)
  @nests[id] = empty_nest(@nests[id].site)
  @vacant.push(id)
  @fledged += 1
}
