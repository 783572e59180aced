// The path that a parade marches along, and the room that there is on each side of it.
import shading { Vec2, direction, mix, saturate, sin, vec2 }
import ./shallows { Shallows }

const stride = 6

// These are enough for a parade of every bird on the lake.
const strides_behind = 160
const strides_ahead = 100
const point_count = strides_behind + 1 + strides_ahead

// Parades like the water between the two lines that the resting flocks keep to.
const best_depth = 0.42

// A route starts to shy from land and deep water at the first distance, and never comes within the
// second.
const easy_clearance = 40
const least_clearance = 16

// How many times a route may back out of a dead end, before it's given up.
const most_setbacks = 12

// On a bend, a flank reaches no more than these shares of the radius. Any farther, and its birds
// would bunch up on the inside, or have to run on the outside.
const inner_reach = 0.75
const outer_reach = 1.5

// The room changes by no more than this in a stride, so a flank draws in early and nobody jumps.
const taper = 2

// It reaches back behind its start too, since a long parade's tail has to stand somewhere. `left`
// and `right` are how far from each point a marcher may stand.
pub type Route { points: List<Vec2>, left: List<F32>, right: List<F32> }
  where points.size == point_count and left.size == point_count and right.size == point_count

// It's none if no way through the shallows was found from there.
pub fn Route.find(start: Vec2, heading: Vec2, shallows: Shallows) -> Route? {
  first_step = [start + heading * stride, start]
  if not first_step.all(at => is_clear(at, shallows)) { return none }
  behind = try wander(first_step, strides_behind, shallows)
  points = try wander(behind.reversed(), strides_ahead - 1, shallows)
  Route { points, left: room_beside(points, -1, shallows), right: room_beside(points, 1, shallows) }
}

// Adds this many strides to the end of a trail.
fn wander(given: [Vec2], strides: Size, shallows: Shallows) -> List<Vec2>? {
  require given.size >= 2

  var trail: List<Vec2> = given, mood = given[given.size - 1].x, bend: F32 = 0, setbacks = 0
  while trail.size < given.size + strides {
    at = trail[trail.size - 1]
    heading = (at - trail[trail.size - 2]).normalize_or_zero()
    left = footing(at + heading.rotate(vec2(42, -22)), shallows)
    right = footing(at + heading.rotate(vec2(42, 22)), shallows)
    whim = sin(F32(trail.size - given.size) * 0.26 + mood) * 0.17
    bend += (((right - left) * 0.6 + whim).clamp(-0.17, 0.17) - bend) * 0.4
    next = at + heading.rotate(direction(bend)) * stride
    if is_clear(next, shallows) and not closes_ring(trail, next) {
      trail.push(next)
    } else {
      // Each time it goes farther back, and sets out again on other whims.
      setbacks += 1
      if setbacks > most_setbacks { return none }
      trail.truncate(max(given.size, trail.size - 8 - setbacks * 2))
      (mood, bend) = (mood + 2.4, 0)
    }
  }

  trail
}

fn is_clear(at: Vec2, shallows: Shallows) -> Bool { shallows.clearance_at(at) >= least_clearance }

// A ring would march a long parade into its own tail. The tightest is 37 strides round.
fn closes_ring(trail: [Vec2], next: Vec2) -> Bool {
  [30, 40, 50].any(back => back <= trail.size and (trail[trail.size - back] - next).length() < 55)
}

// It's 0 at best, and lower toward the land and toward deep water.
pub fn footing(at: Vec2, shallows: Shallows) -> F32 {
  cramp = saturate(1 - shallows.clearance_at(at) / easy_clearance)
  -(shallows.depth_at(at) - best_depth).powi(2) - cramp.powi(2) * 2
}

// `side` is -1 for the left, and 1 for the right.
fn room_beside(points: [Vec2], side: F32, shallows: Shallows) -> List<F32> {
  // Between two points there may be half a stride less, and a pace is left to spare.
  var room = points.map(at => shallows.clearance_at(at) - stride / 2 - 1)
  for index in 0..points.size - 2 {
    (step, next_step) = (points[index + 1] - points[index], points[index + 2] - points[index + 1])
    bend = step.perpendicular().dot(next_step) * side / (stride * stride)
    reach: F32 = if bend > 0 { inner_reach } else { outer_reach }
    if bend != 0 { room[index] = min(room[index], reach * stride / bend.abs()) }
  }

  for index in 1..room.size { room[index] = min(room[index], room[index - 1] + taper) }
  for index in reverse 1..room.size { room[index - 1] = min(room[index - 1], room[index] + taper) }
  room
}

pub fn Route.point_at(self, along: F32) -> Vec2 { @place(vec2(along, 0), 0) }

// The place that's `offset.x` along the route from its start, and `offset.y` to the right of it, in
// a parade that reaches as far as `flank` to each side. Where there's less room than that, all of
// the flank draws in evenly. The way beyond the route's ends is unknown, so it stops there.
pub fn Route.place(self, offset: Vec2, flank: F32) -> Vec2 {
  strides = (offset.x / stride + strides_behind).clamp(0, point_count - 2)
  index = strides.to_int_clamped(0, point_count - 3)
  beyond = strides - F32(index)
  (step, next_step) = (@points[index + 1] - @points[index], @points[index + 2] - @points[index + 1])
  sideways = step.mix(next_step, beyond).perpendicular() / stride
  side = if offset.y < 0 { @left[..] } else { @right[..] }
  room = mix(side[index], side[index + 1], beyond)
  @points[index] + step * beyond + sideways * offset.y * (room / max(flank, room))
}
