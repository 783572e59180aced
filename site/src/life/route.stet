// The path that a parade marches along.
import shading { Vec2, direction, saturate, sin, vec2 }
import ./shallows { Shallows }

// That's long enough for a parade of every bird on the lake.
const stride = 6
const strides_behind = 160
const strides_ahead = 100
const point_count = strides_behind + 1 + strides_ahead

// Parades like the water between the two lines that the resting flocks keep to.
const best_depth = 0.42

// A route starts to shy from land and deep water at the first distance, and never comes within the
// second.
const easy_clearance = 40
const least_clearance = 16

// How many times a route may back out of a dead end, before it's given up.
const most_setbacks = 12

// It reaches back behind its start too, since a long parade's tail has to stand somewhere.
pub type Route { points: List<Vec2> } where points.size == point_count

// It's none if no way through the shallows was found from there.
pub fn Route.find(start: Vec2, heading: Vec2, shallows: Shallows) -> Route? {
  first_step = [start + heading * stride, start]
  if not first_step.all(at => is_clear(at, shallows)) { return none }
  behind = try wander(first_step, strides_behind, shallows)
  Route { points: try wander(behind.reversed(), strides_ahead - 1, shallows) }
}

// Adds this many strides to the end of a trail.
fn wander(given: [Vec2], strides: Size, shallows: Shallows) -> List<Vec2>? {
  require given.size >= 2

  var trail: List<Vec2> = given, mood = given[given.size - 1].x, bend: F32 = 0, setbacks = 0
  while trail.size < given.size + strides {
    at = trail[trail.size - 1]
    heading = (at - trail[trail.size - 2]).normalize_or_zero()
    left = footing(at + heading.rotate(vec2(42, -22)), shallows)
    right = footing(at + heading.rotate(vec2(42, 22)), shallows)
    whim = sin(F32(trail.size - given.size) * 0.26 + mood) * 0.17
    bend += (((right - left) * 0.6 + whim).clamp(-0.17, 0.17) - bend) * 0.4
    next = at + heading.rotate(direction(bend)) * stride
    if is_clear(next, shallows) and not closes_ring(trail, next) {
      trail.push(next)
    } else {
      // Each time it goes farther back, and sets out again on other whims.
      setbacks += 1
      if setbacks > most_setbacks { return none }
      trail.truncate(max(given.size, trail.size - 8 - setbacks * 2))
      (mood, bend) = (mood + 2.4, 0)
    }
  }

  trail
}

fn is_clear(at: Vec2, shallows: Shallows) -> Bool { shallows.clearance_at(at) >= least_clearance }

// A ring would march a long parade into its own tail. The tightest is 37 strides round.
fn closes_ring(trail: [Vec2], next: Vec2) -> Bool {
  [30, 40, 50].any(back => back <= trail.size and (trail[trail.size - back] - next).length() < 55)
}

// It's 0 at best, and lower toward the land and toward deep water.
pub fn footing(at: Vec2, shallows: Shallows) -> F32 {
  cramp = saturate(1 - shallows.clearance_at(at) / easy_clearance)
  -(shallows.depth_at(at) - best_depth).powi(2) - cramp.powi(2) * 2
}

// The place that's `offset.x` along the route from its start, and `offset.y` to the right of it.
// The way is known to be clear only as far as the route's ends, so it stops there.
pub fn Route.place(self, offset: Vec2) -> Vec2 {
  strides = (offset.x / stride + strides_behind).clamp(0, point_count - 2)
  index = strides.to_int_clamped(0, point_count - 3)
  beyond = strides - F32(index)
  (step, next_step) = (@points[index + 1] - @points[index], @points[index + 2] - @points[index + 1])
  sideways = step.mix(next_step, beyond).perpendicular() / stride
  @points[index] + step * beyond + sideways * offset.y
}
