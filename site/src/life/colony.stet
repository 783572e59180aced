// The nests on the islands, and which pair has each of them.
import shading { Vec2, direction, vec2 }
import ../rules/counts { BirdId, NestId, bird_count, nest_count }
import ../rules/mates { Mates }
import ./dice { Dice }
import ./lake
import ./shallows { Shallows }
import ./track { Track, Waypoint }

// Where a nest is in its round. A fledgling has been left by its parents, and is about to go too.
pub type Stage = vacant | claimed | egg | chick | fledgling

// `seconds` is the time spent at this stage, and `chick` is where the chick is, if there is one.
pub data Nest { site: Vec2, stage: Stage = :vacant, seconds: u32 = 0, chick: Track }

pub fn Nest.enter(edit self, stage: Stage) { (@stage, @seconds) = (stage, 0) }

pub type Colony {
  pub nests: List<Nest>,
  pub readonly mates: Mates,
  pub readonly fledged: Size = 0,
  homes: List<NestId?>,
  vacant: List<NestId>,
}

pub fn Colony.new(shallows: Shallows, edit dice: Dice) -> Colony {
  Colony {
    nests: find_sites(shallows, edit dice).map(empty_nest),
    mates: Mates(),
    homes: List.filled(bird_count, none),
    vacant: List.filled_by(nest_count, id => id),
  }
}

fn empty_nest(site: Vec2) -> Nest {
  Nest { site, chick: Track(Waypoint { at: site, facing: direction(site.x * 7 + site.y * 3) }) }
}

// Nests are a neck's reach apart, in a rough honeycomb, on the highest ground of the islands.
fn find_sites(shallows: Shallows, edit dice: Dice) -> List<Vec2> {
  var sites = List<(F32, Vec2)>()
  for row in 0..385 {
    for column in 0..533 {
      at = vec2(F32(column) + F32(row % 2) / 2, F32(row)) * vec2(3, 2.6)
      if shallows.depth_at(at) < 0.05 and lake.nearest_island(at).distance_to(at) < 30 {
        site = at + lake.noise_2d(at / 26) * 7 + dice.within(0.4)
        sites.push((lake.depth_at(site), site))
      }
    }
  }

  sites.sort_by(site => site.0)
  sites[..nest_count].map(site => site.1)
}

pub fn Colony.home_of(self, bird: BirdId) -> NestId? { @homes[bird] }
pub fn Colony.percent_taken(self) -> Int { 100 - @vacant.size * 100 / nest_count }
pub fn Colony.is_full(self) -> Bool { @vacant.is_empty() }

// Pairs two single birds, and gives them the vacant nest that's nearest to a place. It does nothing
// if there's no nest for them.
pub fn Colony.pair_off(edit self, one: BirdId, other: BirdId, near: Vec2) {
  id = @vacant.min_by(nest => (@nests[nest].site - near).length_squared()) else return
  if not @mates.pair(one, other) { return }
  @vacant.retain(nest => nest != id)
  @nests[id].enter(:claimed)
  @homes[one] = id
  @homes[other] = id
}

// Ends a bird's season, and its mate's.
pub fn Colony.part(edit self, bird: BirdId) {
  if @mates.mate_of(bird) is some(mate) { @homes[mate] = none }
  @homes[bird] = none
  @mates.part(bird)
}

// Frees the nest of a chick that has flown.
pub fn Colony.vacate(edit self, id: NestId) {
  @nests[id] = empty_nest(@nests[id].site)
  @vacant.push(id)
  @fledged += 1
}
