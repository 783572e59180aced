// Painting algae, which is the only way that pigment enters the world.
import shading { Vec2, saturate }
import ../rules/pigment
import ./lake
import ./world { World }

// These are the units that go to the cell under the middle of the brush.
const units_at_touch = 600
const units_per_dab = 150
const units_per_second = 1_300

// A stroke that's under way. `at` is where its last dab was.
pub type Stroke { at: Vec2, radius: F32 }

pub fn Stroke.begin(at: Vec2, radius: F32, edit world: World) -> Stroke {
  dab(at, radius, units_at_touch, edit world)
  Stroke { at, radius }
}

// Moves the brush without painting on the way.
pub fn Stroke.jump_to(edit self, at: Vec2, radius: F32) { (@at, @radius) = (at, radius) }

// Dabs are evenly spaced, so a stroke has no gaps however quickly it's made.
pub fn Stroke.drag_to(edit self, end: Vec2, edit world: World) {
  spacing = @radius / 4
  while (end - @at).length() > spacing {
    @at += (end - @at).normalize_or_zero() * spacing
    dab(@at, @radius, units_per_dab, edit world)
  }
}

// The bloom thickens for as long as the brush is held on it.
pub fn Stroke.hold(self, seconds: F32, edit world: World) {
  dab(@at, @radius, units_per_second * seconds, edit world)
}

pub fn dab(center: Vec2, radius: F32, units: F32, edit world: World) {
  for cell in lake.cells_around(center, radius) {
    at = lake.center_of(cell)
    share = saturate(1 - (at - center).length_squared() / (radius * radius)).powi(2)
    world.paint(cell, (units * share + 0.5).to_int_clamped(0, pigment.thickest_algae))
  }
}
