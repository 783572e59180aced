// The path that a parade marches along.
import shading { Vec2, direction, sin, vec2 }
import ./shallows { Shallows }

const stride = 6
const strides_behind = 35
const strides_ahead = 75

// Parades like the water between the two lines that the resting flocks keep to.
const best_depth = 0.42

// It reaches back behind its start too, since a long parade's tail has to stand somewhere.
pub type Route { points: List<Vec2> } where points.size == strides_behind + 1 + strides_ahead

pub fn Route.new(start: Vec2, heading: Vec2, shallows: Shallows) -> Route {
  behind = wander(start, -heading, strides_behind, shallows)
  Route { points: behind.reversed() + [start] + wander(start, heading, strides_ahead, shallows) }
}

fn wander(start: Vec2, first_heading: Vec2, strides: Size, shallows: Shallows) -> List<Vec2> {
  var points = List<Vec2>(), at = start, heading = first_heading, bend: F32 = 0
  for count in 0..strides {
    left = footing(at + heading.rotate(vec2(42, -22)), shallows)
    right = footing(at + heading.rotate(vec2(42, 22)), shallows)
    whim = sin(F32(count) * 0.26 + start.x) * 0.17
    bend += (((right - left) * 0.6 + whim).clamp(-0.17, 0.17) - bend) * 0.4
    heading = heading.rotate(direction(bend))
    at += heading * stride
    points.push(at)
  }

  points
}

// It's 0 at best, and lower toward the land and toward deep water.
pub fn footing(at: Vec2, shallows: Shallows) -> F32 {
  -(shallows.depth_at(at) - best_depth).powi(2)
}

// The place that's `offset.x` along the route from its start, and `offset.y` to the right of it.
// Beyond its ends, the route goes straight on.
pub fn Route.place(self, offset: Vec2) -> Vec2 {
  strides = offset.x / stride + strides_behind
  index = strides.to_int_clamped(0, @points.size - 3)
  beyond = strides - F32(index)
  (step, next_step) = (@points[index + 1] - @points[index], @points[index + 2] - @points[index + 1])
  sideways = step.mix(next_step, beyond.clamp(0, 1)).perpendicular() / stride
  @points[index] + step * beyond + sideways * offset.y
}
