// How a test finds a creature in the picture, and tells what color it is.
import shading { Vec2 }
import test_tabs { TestColor }
import ./life/bird { Bird }
import ./life/track { Track }
import ./life/world { World }
import ./rules/counts { bird_count }
import ./rules/pigment { Holder }
import ./rules/tally { Rank }
import ./visit { Visit }

pub fn is_deep_water(color: TestColor) -> Bool { color.b > color.r + 20 and color.g < 50 }
pub fn is_shallows(color: TestColor) -> Bool { color.b > color.r + 30 and color.b > color.g > 60 }
pub fn is_mud(color: TestColor) -> Bool { (color.r - color.b).abs() < 12 and color.r < 80 }
pub fn is_green(color: TestColor) -> Bool { color.g > color.b + 20 and color.g > color.r + 20 }
pub fn is_white(color: TestColor) -> Bool { color.r > 170 and color.g > 170 and color.b > 170 }
pub fn is_coral(color: TestColor) -> Bool { color.r > color.g + 90 and color.b < color.g }
pub fn is_rose(color: TestColor) -> Bool { color.r > color.g + 60 and color.b > color.g + 25 }
pub fn is_gray(color: TestColor) -> Bool { 90 < color.r <= color.g <= color.b < color.r + 30 }
pub fn is_dim(color: TestColor) -> Bool { max(color.r, max(color.g, color.b)) < 125 }

// Where a creature should be drawn at a whole second. The later its turn comes in each second, the
// less far it has got since. This is worked out apart from the shaders, which it checks.
pub fn place_on(track: Track, index: Int, count: Int) -> Vec2 {
  progress = F32((50 - index * 50 / count) % 50) / 50
  (from, to) = (track.earlier.at.mix(track.last.at, 0.5), track.last.at.mix(track.now.at, 0.5))
  from.mix(track.last.at, progress).mix(track.last.at.mix(to, progress), progress)
}

pub fn place_of(bird: Bird) -> Vec2 { place_on(bird.track, bird.id, bird_count) }

pub fn ground_of(world: World, holder: Holder) -> Rank {
  world.habitat.ledger.origins.ground_of(holder)
}

// Finds a bird of this kind, and zooms in on it.
pub fn look_for(edit visit: Visit, is_wanted: fn(Bird, Int) -> Bool) -> Bird {
  found = visit.twin.birds.last_where(bird => is_wanted(bird, bird.shade(visit.twin.habitat)))
  bird = copy (found else panic("there's no such bird"))
  visit.look_at(place_of(bird))
  bird
}

// The founder's place, in the largest parade whose founder's shade is in this range, and who
// belongs to this ground if one is given.
pub fn heart_of_parade(world: World, palest: Int, deepest: Int, ground: Rank? = none) -> Vec2 {
  var largest = 0, heart = Vec2.zero()
  for bird in world.birds {
    :marching(member) = bird.activity else continue
    if ground is some(rank) and ground_of(world, :bird(bird.id)) != rank { continue }
    parade = world.habitat.parades.all[member.parade]
    is_founder = (world.habitat.parades.place_of(member) - parade.middle_after(0)).length() < 0.5
    if is_founder and palest <= bird.shade(world.habitat) <= deepest and parade.size > largest {
      (largest, heart) = (parade.size, place_of(bird))
    }
  }

  heart
}
