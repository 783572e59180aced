// A stroke of the brush, from its press to its end. surface.stet says which pointer's events to
// pass here. They come between frames, so `press`, `drag` and `end_stroke` only keep track of the
// brush and queue orders. At the next frame, `carry_out_orders` paints the world.
import shading { Vec2, clamp, srgb }
import ../life/brush { Stroke }
import ../life/habitat { Habitat }
import ../life/world { World }
import ../picture/rings { Ring }
import ./camera
import ./display

const brush_pixels = 42.0
const fertile = srgb(0xc6f27a)
const barren = srgb(0x7c8590)

// A finger may be the first of two that are about to pinch, so its paint is held back this long.
const pinch_seconds = 0.15

// Points are in the window's pixels.
type Point = (F64, F64)

// What the brush covers on the lake. Orders hold this, since the view may move before they're
// carried out.
data Tip { at: Vec2, radius: F32 }

// Who has the brush now, by the pointer's id. It's `down` during a stroke, where `tip` is what was
// under `point` when that was last looked at. It's `raised` if the pointer that has it can't paint,
// because it was pressed on a panel or the lake wasn't shown, or because the lake has gone since.
type Brush = free | raised(holder: Int) | down(holder: Int, point: Point, tip: Tip)

// A stroke is `released` when its button is up or the tab is hidden, and `interrupted` by another
// pointer's press or a canceled touch.
pub type Ending = released | interrupted | lake_gone

type Order = begin(Tip) | drag(Tip) | jump(Tip) | end | dab(Tip) | undo

var brush = Brush.free
var orders: List<Order> = []
var seconds_held_back: F32 = 0

// These two are what the orders have done so far, so they lag behind `brush`.
var stroke_in_world: Stroke? = none
var has_stroke_to_undo = false

// Where the brush's outline is drawn.
var cursor: Point? = none

pub live holder: Int? = match @brush {
  :free => none
  :raised(pointer) | :down(pointer, _, _) => pointer
}

// Nothing is painted or undone unless the viewer can see the lake.
live can_paint = display.status == :showing_lake
live takes_undo = @can_paint and @brush is not :down(_, _, _)
pub live can_undo = @takes_undo and @has_stroke_to_undo

// The pointer takes the brush, and begins a stroke if it can.
pub fn press(pointer: Int, point: Point, is_on_lake: Bool, is_finger: Bool) {
  if is_on_lake and @can_paint {
    @orders.push(:begin(put_down(pointer, point)))
    @seconds_held_back = if is_finger { pinch_seconds } else { 0 }
  } else {
    @brush = :raised(pointer)
  }
}

pub fn drag(point: Point) {
  :down(pointer, _, _) = @brush else return
  follow_view()
  @orders.push(:drag(put_down(pointer, point)))
}

// When the view moves under the brush, the stroke goes on from whatever is under it now.
fn follow_view() {
  :down(pointer, point, tip) = @brush else return
  if tip_at(point) != tip { @orders.push(:jump(put_down(pointer, point))) }
}

fn put_down(pointer: Int, point: Point) -> Tip {
  tip = tip_at(point)
  @brush = :down(pointer, point, tip)
  tip
}

// Every stroke ends here.
pub fn end_stroke(ending: Ending) {
  if @brush is :down(_, _, _) {
    // One that's interrupted before it has reached the water is forgotten.
    unbegun = @orders.find_last_where(order => order is :begin(_))
    if ending == :interrupted and unbegun is some(start) { @orders.truncate(start) }
    @orders.push(:end)
  }

  // When the lake goes, the pointer is still pressed, so it keeps the brush until it's released.
  @brush = if ending == :lake_gone and @holder is some(pointer) { :raised(pointer) } else { :free }
}

// A stroke of its own, from the keyboard, which leaves the brush as it is.
pub fn dab(point: Point) {
  if @can_paint { @orders.push(:dab(tip_at(point))) }
}

// This doesn't go by `can_undo`, since the latest stroke may still be among the orders.
pub fn undo() {
  if @takes_undo { @orders.push(:undo) }
}

// Runs at each frame, and returns true if it ended a stroke or undid one.
pub fn carry_out_orders(edit world: World, seconds: F32) -> Bool {
  follow_view()
  if @seconds_held_back > 0 {
    @seconds_held_back -= seconds
    return false
  }

  var has_ended_or_undone = false
  for order in replace(edit @orders, []) {
    match order {
      :begin(tip) => @stroke_in_world = Stroke.begin(tip.at, tip.radius, edit world)
      :drag(tip) => if edit @stroke_in_world is some(stroke) { stroke.drag_to(tip.at, edit world) }
      :jump(tip) => if edit @stroke_in_world is some(stroke) { stroke.jump_to(tip.at, tip.radius) }
      :end => if @stroke_in_world.take() is not none { has_ended_or_undone = true }
      :dab(tip) => if @stroke_in_world is some(stroke) {
        stroke.dab_aside(tip.at, tip.radius, edit world)
      } else {
        _ = Stroke.begin(tip.at, tip.radius, edit world)
      }
      :undo => if world.can_undo() {
        world.undo()
        has_ended_or_undone = true
      }
    }
  }

  if edit @stroke_in_world is some(stroke) { stroke.hold(seconds, edit world) }
  @has_stroke_to_undo = world.can_undo()
  has_ended_or_undone
}

// The brush stays the same size in the window, so it's finer when the view is closer.
fn tip_at(point: Point) -> Tip {
  (x, y) = point
  Tip { at: camera.place_under(x, y), radius: clamp(camera.paces_across(brush_pixels), 12, 56) }
}

pub fn hover(point: Point) { @cursor = point }
pub fn leave() { @cursor = none }

// The brush's outline, which is green where algae would grow.
pub fn outline(habitat: Habitat) -> Ring? {
  Tip { at, radius } = tip_at(try @cursor)
  Ring { center: at, radius, color: if habitat.shallows.has(at) { fertile } else { barren } }
}
