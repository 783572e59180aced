// Carries the pointer's strokes to the world. Events come between frames, so they wait in a queue.
import shading { Vec2, clamp, srgb }
import ../life/brush { Stroke }
import ../life/habitat { Habitat }
import ../life/world { World }
import ../picture/rings { Ring }
import ./camera

const brush_pixels = 42.0
const fertile = srgb(0xc6f27a)
const barren = srgb(0x7c8590)

// Points are in the window's pixels.
type Point = (F64, F64)

// The queue holds places on the lake, since the view may move before the next frame.
data Tip { at: Vec2, radius: F32 }
type Touch = dab(Tip) | press(Tip) | drag(Tip) | jump(Tip) | lift | undo

var touches: List<Touch> = []
var stroke: Stroke? = none
var seconds_held_back: F32 = 0
var cursor: Point? = none

// Where the brush is being held, and what was under it when it was last looked at.
var grip: (Point, Tip)? = none

// Nothing is painted or undone unless the viewer can see the lake.
var is_lake_shown = false

var has_stroke_to_undo = false
pub live can_undo = @has_stroke_to_undo and @is_lake_shown and @grip is none

pub fn note_lake_shown() { @is_lake_shown = true }

pub fn note_lake_gone() {
  @is_lake_shown = false
  lift()
}

// A finger may be the first of two that are about to pinch, so its paint is held back a moment.
pub fn press(x: F64, y: F64, is_finger: Bool) {
  if not @is_lake_shown { return }
  @touches.push(:press(grip_at(x, y)))
  @seconds_held_back = if is_finger { 0.15 } else { 0 }
}

pub fn drag(x: F64, y: F64) {
  if @grip is none { return }
  follow_view()
  @touches.push(:drag(grip_at(x, y)))
}

pub fn lift() {
  @grip = none
  @touches.push(:lift)
}

// Ends the stroke, and forgets it if it hasn't reached the water yet.
pub fn cancel() {
  if @grip is not none and @touches.find_last_where(touch => touch is :press(_)) is some(start) {
    @touches.truncate(start)
  }

  lift()
}

// This doesn't go by `can_undo`, since the latest stroke may still be in the queue.
pub fn undo() {
  if @is_lake_shown and @grip is none { @touches.push(:undo) }
}

pub fn dab(x: F64, y: F64) {
  if @is_lake_shown { @touches.push(:dab(tip_at(x, y))) }
}

pub fn leave() { @cursor = none }
pub fn hover(x: F64, y: F64) { @cursor = (x, y) }

// The brush stays the same size in the window, so it's finer when the view is closer.
fn tip_at(x: F64, y: F64) -> Tip {
  Tip { at: camera.place_under(x, y), radius: clamp(camera.paces_across(brush_pixels), 12, 56) }
}

fn grip_at(x: F64, y: F64) -> Tip {
  tip = tip_at(x, y)
  @grip = ((x, y), tip)
  tip
}

// When the view moves under a held brush, the stroke goes on from whatever is under it now.
fn follow_view() {
  ((x, y), tip) = @grip else return
  if tip_at(x, y) != tip { @touches.push(:jump(grip_at(x, y))) }
}

// Returns true if it ended a stroke or undid one.
pub fn paint(edit world: World, seconds: F32) -> Bool {
  follow_view()
  if @seconds_held_back > 0 {
    @seconds_held_back -= seconds
    return false
  }

  var has_settled = false
  for touch in replace(edit @touches, []) {
    match touch {
      :dab(tip) => if @stroke is some(stroke) {
        stroke.dab_aside(tip.at, tip.radius, edit world)
      } else {
        _ = Stroke.begin(tip.at, tip.radius, edit world)
      }
      :press(tip) => @stroke = Stroke.begin(tip.at, tip.radius, edit world)
      :drag(tip) => if edit @stroke is some(stroke) { stroke.drag_to(tip.at, edit world) }
      :jump(tip) => if edit @stroke is some(stroke) { stroke.jump_to(tip.at, tip.radius) }
      :lift => if @stroke.take() is not none { has_settled = true }
      :undo => if world.can_undo() {
        world.undo()
        has_settled = true
      }
    }
  }

  if edit @stroke is some(stroke) { stroke.hold(seconds, edit world) }
  @has_stroke_to_undo = world.can_undo()
  has_settled
}

// The brush's outline, which is green where algae would grow.
pub fn outline(habitat: Habitat) -> Ring? {
  (x, y) = try @cursor
  Tip { at, radius } = tip_at(x, y)
  Ring { center: at, radius, color: if habitat.shallows.has(at) { fertile } else { barren } }
}
