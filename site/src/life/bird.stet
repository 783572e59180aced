// A flamingo, and how it gets about.
import shading { Vec2 }
import ../rules/counts { BirdId }
import ./habitat { Habitat }

const stride = 1.9

// `facing` has a length of 1.
pub data Waypoint { at: Vec2, facing: Vec2, altitude: F32 = 0 }

// Where a creature has been at its last three turns. The picture draws a curve through them.
pub data Track { earlier: Waypoint, last: Waypoint, now: Waypoint }

pub fn Track.new(start: Waypoint) -> Track { Track { earlier: start, last: start, now: start } }

pub fn Track.begin_turn(edit self) {
  @earlier = @last
  @last = @now
}

pub fn Waypoint.turn_toward(edit self, direction: Vec2, eagerness: F32) {
  @facing = (@facing + direction.normalize_or_zero() * eagerness).normalize() else @facing
}

// `lane` is how far from the middle of a flock the bird likes to walk.
pub data Bird { id: BirdId, lane: F32, track: Track }

pub fn Bird.at(self) -> Vec2 { @track.now.at }

// Takes a step roughly the way that it wishes to go, unless the place is taken or is no place to
// wade. The weaker the wish, the likelier it is to stand still.
pub fn Bird.wade(edit self, wish: Vec2, edit habitat: Habitat) {
  edit now = @track.now
  now.turn_toward(wish, 0.4)
  if habitat.dice.chance(0.15 + wish.length()) {
    step = (wish + habitat.dice.within(0.6)).normalize_or_zero() * stride
    target = now.at + step
    is_firm = habitat.shallows.has(target) or not habitat.shallows.has(now.at)
    if is_firm and habitat.crowd.has_room(target, habitat.tick) {
      now.at = target
      now.turn_toward(step, 1.5)
    }
  }

  habitat.crowd.stand(now.at, habitat.tick)
}
