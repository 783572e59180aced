// Carries the pointer's strokes to the world. Events come between frames, so they wait in a queue.
import shading { Vec2, clamp, srgb }
import ../life/brush { Stroke }
import ../life/habitat { Habitat }
import ../life/world { World }
import ../picture/rings { Ring }
import ./camera

const brush_pixels = 42.0
const fertile = srgb(0xc6f27a)
const barren = srgb(0x7c8590)

// Points are in the window's pixels.
type Point = (F64, F64)
type Touch = press(Point) | drag(Point) | lift

var touches: List<Touch> = []
var stroke: Stroke? = none
var seconds_held_back: F32 = 0
var cursor: Point? = none

// A finger may be the first of two that are about to pinch, so its paint is held back a moment.
pub fn press(x: F64, y: F64, is_finger: Bool) {
  @touches.push(:press((x, y)))
  @seconds_held_back = if is_finger { 0.15 } else { 0 }
}

// Ends the stroke, and forgets whatever hasn't reached the water yet.
pub fn cancel() { @touches = [:lift] }

pub fn touch(x: F64, y: F64) { @touches.extend([:press((x, y)), :lift]) }
pub fn drag(x: F64, y: F64) { @touches.push(:drag((x, y))) }
pub fn lift() { @touches.push(:lift) }
pub fn leave() { @cursor = none }
pub fn hover(x: F64, y: F64) { @cursor = (x, y) }

// The brush stays the same size in the window, so it's finer when the view is closer.
fn radius() -> F32 { clamp(camera.paces_across(brush_pixels), 12, 56) }

pub fn paint(edit world: World, seconds: F32) {
  if @seconds_held_back > 0 {
    @seconds_held_back -= seconds
    return
  }

  for touch in replace(edit @touches, []) {
    match touch {
      :press((x, y)) => @stroke = Stroke.begin(camera.place_under(x, y), radius(), edit world)
      :drag((x, y)) => if edit @stroke is some(stroke) {
        stroke.drag_to(camera.place_under(x, y), edit world)
      }
      :lift => @stroke = none
    }
  }

  if @stroke is some(stroke) { stroke.hold(seconds, edit world) }
}

// The brush's outline, which is green where algae would grow.
pub fn outline(habitat: Habitat) -> Ring? {
  (x, y) = try @cursor
  center = camera.place_under(x, y)
  Ring {
    center,
    radius: radius(),
    color: if habitat.shallows.has(center) { fertile } else { barren },
  }
}
