// The sun is low, so a wading bird's shadow shows what can't be seen from above: its long legs and
// the curve of its neck.
import shading { Rgba, Vec2, abs, fract, sin, srgb, vec2 }
import ./cards { Card }
import ./figures { Pose }
import ./flamingo { wing_length }
import ./lens { Lens, away_from_sun }
import ./shapes { Sketch, oval, stroke }

const shade = srgb(0x030c1c)
const ripple = srgb(0xa8d4e0)

pub fn card(pose: Pose) -> Card {
  if pose.flight() < 0.5 {
    return Card {
      origin: pose.at,
      facing: away_from_sun,
      from: vec2(-1.3, -1.3),
      to: vec2(2.9, 1.3),
    }
  }

  origin = pose.at + away_from_sun * (1.5 + pose.altitude * 0.8)
  Card { origin, facing: pose.facing, from: vec2(-2, -2), to: vec2(2, 2) }
}

pub fn color_at(point: Vec2, pose: Pose, lens: Lens) -> Rgba {
  var sketch = Sketch { pixel: lens.pixel + 0.05 + pose.altitude * 0.02 }
  outline = if pose.flight() < 0.5 {
    profile(point, pose, lens.time)
  } else {
    cross(point, pose, lens.time)
  }

  sketch.add(outline, shade, opacity: abs(pose.flight() - 0.5))
  if pose.altitude == 0 and pose.posture != :nesting { add_ripple(edit sketch, point, pose, lens) }
  sketch.color
}

// Each step sends out a ring.
fn add_ripple(edit sketch: Sketch, point: Vec2, pose: Pose, lens: Lens) {
  age = fract(lens.time * 0.5 + pose.quirk * 7)
  ring = abs(point.length() - 0.3 - age * 0.95) - 0.02
  sketch.add(ring, ripple, opacity: age * (1 - age) * 0.6 * lens.detail())
}

// A flier's shadow, which faces along x.
fn cross(point: Vec2, pose: Pose, time: F32) -> F32 {
  wings = oval(point + vec2(point.y * point.y * 0.08, 0), vec2(0.36, wing_length(pose, time)))
  min(wings, oval(point, vec2(1.9, 0.12)))
}

// A wader's shadow, in which x runs from its feet up to its head.
fn profile(point: Vec2, pose: Pose, time: F32) -> F32 {
  // A bird that faces the sun has no profile to show.
  side = vec2(1, pose.facing.dot(away_from_sun.perpendicular()))
  body = oval(point - vec2(1.5, 0), vec2(0.32, 0.32 + abs(side.y) * 0.36))
  step = vec2(0, sin(time * 2.5 + pose.quirk * 30) * 0.28) * side
  legs =
    min(stroke(point, step, vec2(1.3, 0.06), 0.025), stroke(point, -step, vec2(1.3, -0.06), 0.025))

  neck = if pose.posture == :feeding {
    chain(point, side, [
      vec2(1.6, 0.5), vec2(1.55, 0.9), vec2(0.9, 1.15), vec2(0.2, 1.15), vec2(0.05, 0.9),
    ])
  } else {
    chain(point, side, [
      vec2(1.55, 0.55), vec2(1.9, 0.8), vec2(2.45, 0.55), vec2(2.75, 0.72), vec2(2.6, 1),
    ])
  }

  min(min(body, legs), neck)
}

fn chain(point: Vec2, scale: Vec2, joints: [Vec2; 5]) -> F32 {
  var nearest: F32 = 9
  for k in 0..4 {
    nearest = min(nearest, stroke(point, joints[k] * scale, joints[k + 1] * scale, 0.07))
  }

  nearest
}
