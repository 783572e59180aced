// Painting algae, which is the only way that pigment enters the world.
import shading { Vec2, saturate }
import ../rules/pigment
import ./lake
import ./last_stroke { Progress }
import ./world { World }

// These are the units that go to the cell under the middle of the brush.
const units_at_press = 600
const units_per_drag_stamp = 150
const units_per_second = 1_300

// A stroke that's under way. `at` is where its last stamp was.
pub type Stroke { at: Vec2, radius: F32, progress: Progress = :fresh }

// A dab, as from the keyboard, is a stroke that goes no further than this.
pub fn Stroke.begin(at: Vec2, radius: F32, edit world: World) -> Stroke {
  var stroke = Stroke { at, radius }
  stroke.stamp(units_at_press, edit world)
  stroke
}

// Dabs another place while this stroke is under way. That's a stroke of its own, but this one
// ends later, so if it has added any algae, it stays the last stroke.
pub fn Stroke.dab_aside(self, at: Vec2, radius: F32, edit world: World) {
  var aside = Stroke { at, radius, progress: if @progress is :begun(_) { :aside } else { :fresh } }
  aside.stamp(units_at_press, edit world)
}

// Moves the brush without painting on the way.
pub fn Stroke.jump_to(edit self, at: Vec2, radius: F32) { (@at, @radius) = (at, radius) }

// Stamps are evenly spaced, so a stroke has no gaps however quickly it's made.
pub fn Stroke.drag_to(edit self, end: Vec2, edit world: World) {
  spacing = @radius / 4
  while (end - @at).length() > spacing {
    @at += (end - @at).normalize_or_zero() * spacing
    @stamp(units_per_drag_stamp, edit world)
  }
}

// The bloom thickens for as long as the brush is held on it.
pub fn Stroke.hold(edit self, seconds: F32, edit world: World) {
  @stamp(units_per_second * seconds, edit world)
}

// Adds one disc of algae, which is thickest in the middle.
fn Stroke.stamp(edit self, units: F32, edit world: World) {
  for cell in lake.cells_around(@at, @radius) {
    at = lake.center_of(cell)
    share = saturate(1 - (at - @at).length_squared() / (@radius * @radius)).powi(2)
    added = (units * share + 0.5).to_int_clamped(0, pigment.thickest_algae)
    world.paint(cell, added, @at, edit @progress)
  }
}
