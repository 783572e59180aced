// Where a creature is, and how it flies from there.
import shading { Vec2, sin }

const cruising_altitude = 12

// `facing` has a length of 1.
pub data Waypoint { at: Vec2, facing: Vec2, altitude: F32 = 0 }

// Where a creature has been at its last three turns. The picture draws a curve through them.
pub data Track { earlier: Waypoint, last: Waypoint, now: Waypoint }

pub fn Track.new(start: Waypoint) -> Track { Track { earlier: start, last: start, now: start } }

pub fn Track.begin_turn(edit self) {
  @earlier = @last
  @last = @now
}

pub fn Waypoint.turn_toward(edit self, direction: Vec2, eagerness: F32) {
  @facing = (@facing + direction.normalize_or_zero() * eagerness).normalize() else @facing
}

// Flies for a second, and returns true on landing. A bird gathers speed as it climbs, and glides
// down at the end.
pub fn Waypoint.fly_toward(edit self, destination: Vec2) -> Bool {
  way = destination - @at
  distance = way.length()
  speed = min(9 + @altitude * 2.6, distance * 0.6 + 3)
  if distance <= speed {
    (@at, @altitude) = (destination, 0)
    return true
  }

  // Birds in the same air swerve together, which braids them into streams.
  swerve = (sin(@at.x / 47) + sin(@at.y / 39)) * min(distance / 400, 0.36)
  @facing = (way + way.perpendicular() * swerve).normalize_or_zero()
  @at += @facing * speed
  @altitude = min(min(@altitude + 5, cruising_altitude), 1 + (distance - speed) * 0.3)
  false
}
