// The sun is low, so a wading bird's shadow shows what can't be seen from above: its long legs and
// the curve of its neck.
import shading { Rgba, Vec2, abs, sin, srgb, vec2 }
import ./figures { Pose }
import ./lens { Lens, away_from_sun }
import ./shapes { Sketch, oval, stroke }

const shade = srgb(0x030c1c)

// In `point`, x runs from the bird's feet up to its head.
pub fn color_at(point: Vec2, pose: Pose, lens: Lens) -> Rgba {
  var sketch = Sketch { pixel: lens.pixel + 0.05 }
  sketch.add(profile(point, pose, lens.time), shade, opacity: 0.5)
  sketch.color
}

fn profile(point: Vec2, pose: Pose, time: F32) -> F32 {
  // A bird that faces the sun has no profile to show.
  side = vec2(1, pose.facing.dot(away_from_sun.perpendicular()))
  body = oval(point - vec2(1.5, 0), vec2(0.32, 0.32 + abs(side.y) * 0.36))
  step = vec2(0, sin(time * 2.5 + pose.quirk * 30) * 0.28) * side
  legs =
    min(stroke(point, step, vec2(1.3, 0.06), 0.025), stroke(point, -step, vec2(1.3, -0.06), 0.025))

  (throat, nape, head) = (vec2(1.9, 0.8) * side, vec2(2.45, 0.55) * side, vec2(2.75, 0.72) * side)
  neck =
    min(stroke(point, vec2(1.55, 0.55) * side, throat, 0.07), stroke(point, throat, nape, 0.06))
  face = min(stroke(point, nape, head, 0.07), stroke(point, head, vec2(2.6, 1) * side, 0.08))
  min(min(body, legs), min(neck, face))
}
