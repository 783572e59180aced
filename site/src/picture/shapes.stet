// Each shape is a function that says how far a point is outside it.
import shading { Rgb, Rgba, Vec2, saturate, transparent }

pub fn oval(point: Vec2, radii: Vec2) -> F32 {
  scaled = (point / radii).length() + 0.001
  (scaled - 1) * scaled / ((point / radii / radii).length() + 0.001 / radii.y)
}

pub fn stroke(point: Vec2, from: Vec2, to: Vec2, radius: F32) -> F32 {
  span = to - from
  along = saturate((point - from).dot(span) / max(span.length_squared(), 0.0001))
  (point - from - span * along).length() - radius
}

// One pixel of a drawing that's built up in layers. `pixel` is its width in the drawing's units,
// and its color is premultiplied.
pub data Sketch { pixel: F32, color: Rgba = transparent }

pub fn Sketch.add(edit self, distance: F32, paint: Rgb, opacity: F32 = 1) {
  @color = @color.mix(paint.opaque(), saturate(0.5 - distance / @pixel) * opacity)
}
