// A flamingo, and how it gets about.
import shading { Vec2 }
import ../rules/counts { BirdId, Cell, NestId }
import ../rules/pigment { Shade }
import ./parades { Membership }
import ./track { Track }
import ./habitat { Habitat }

const stride = 1.9

pub type Activity = resting | feeding(Cell) | marching(Membership) | nesting(NestId)

// `lane` is how far from the middle of a flock the bird likes to walk, and `haunt` is where it last
// fed. A bird with a `destination` flies there before it goes on with its activity, and `seconds`
// doesn't count the flight.
pub data Bird {
  id: BirdId,
  lane: F32,
  haunt: Vec2,
  track: Track,
  destination: Vec2? = none,
  activity: Activity = :resting,
  seconds: u32 = 0,
}

pub fn Bird.at(self) -> Vec2 { @track.now.at }
pub fn Bird.shade(self, habitat: Habitat) -> Shade { habitat.ledger.birds[@id] }
pub fn Bird.begin(edit self, activity: Activity) { (@activity, @seconds) = (activity, 0) }

// Takes a step roughly the way that it wishes to go, unless the place is taken or is no place to
// wade. The weaker the wish, the likelier it is to stand still.
pub fn Bird.wade(edit self, wish: Vec2, edit habitat: Habitat) {
  claim identical(self, Bird { ..old self, track: @track })
  claim identical(habitat, Habitat { ..old habitat, dice: habitat.dice, crowd: habitat.crowd })

  edit now = @track.now
  now.turn_toward(wish, 0.4)
  if habitat.dice.chance(0.15 + wish.length()) {
    step = (wish + habitat.dice.within(0.6)).normalize_or_zero() * stride
    target = now.at + step
    is_firm = habitat.shallows.has(target) or not habitat.shallows.has(now.at)
    if is_firm and habitat.crowd.has_room(target, habitat.tick) {
      now.at = target
      now.turn_toward(step, 1.5)
    }
  }

  habitat.crowd.stand(now.at, habitat.tick)
}
