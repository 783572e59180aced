// A fish eagle, which patrols the lake and flushes the resting flocks. It never catches anything.
// It has no state, since the time alone says where it is.
import shading { Vec2, direction, sin, vec2 }
import ./crowd { Crowd }
import ./lake
import ./ticks { Tick, seconds_at }

const alarm_radius = 20

// It circles the lake, and swings between the deep water and the hills as it goes.
pub fn place_at(time: F32) -> Vec2 {
  reach = 0.92 + 0.55 * sin(time * 0.057 - 1.3)
  lake.middle + direction(time * 0.026 + 1.2) * vec2(720, 440) * reach
}

// Birds see it coming, so the alarm runs a few seconds ahead of it.
pub fn frighten(edit crowd: Crowd, tick: Tick) {
  center = place_at(seconds_at(tick) + 1.5)
  for cell in lake.cells_around(center, alarm_radius) {
    at = lake.center_of(cell)
    if (at - center).length() < alarm_radius { crowd.stir(at, tick) }
  }
}
