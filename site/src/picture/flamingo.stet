// What a flamingo looks like from above. It faces along x, with the middle of its body at (0, 0).
import shading { Rgb, Rgba, Vec2, abs, direction, sin, smoothstep, srgb, vec2 }
import ./figures { Pose }
import ./lens { Lens, away_from_sun }
import ./plumage { plumage }
import ./shapes { Sketch, oval, stroke }

const ink = srgb(0x17121a)
const bill = srgb(0x8c2438)

pub fn color_at(point: Vec2, pose: Pose, lens: Lens) -> Rgba {
  far = speck(point, pose, lens)
  if lens.detail() <= 0 { return far }
  var sketch = Sketch { pixel: lens.pixel }
  add_body(edit sketch, point, pose)
  add_neck(edit sketch, point, pose, lens.time)
  far.mix(sketch.color, lens.detail())
}

// From far off a bird is a grain of color, which is kept large enough not to flicker.
fn speck(point: Vec2, pose: Pose, lens: Lens) -> Rgba {
  var sketch = Sketch { pixel: lens.pixel }
  sketch.add(oval(point, vec2(0.95, 0.4) + lens.pixel * 0.08), plumage(pose.shade))
  sketch.color
}

fn add_body(edit sketch: Sketch, point: Vec2, pose: Pose) {
  width = 0.4 * (0.35 + 0.65 * smoothstep(-1.1, 0.1, point.x))
  sunlit = 0.86 - (point * vec2(0.3, 0.8)).rotate(pose.facing).dot(away_from_sun)

  // The folded wings deepen in color toward the tail, where their black tips cross.
  streaks = sin(abs(point.y) / width * 10 + point.x * 3) * smoothstep(0.3, -0.5, point.x)
  shade = pose.shade * (0.92 + smoothstep(0.1, -0.8, point.x) * 0.35 + streaks * 0.1)
  sketch.add(stroke(vec2(point.x, abs(point.y)), vec2(-0.6, 0.12), vec2(-0.98, 0.02), 0.04), ink)
  sketch.add(
    oval(point + vec2(0.1, 0), vec2(0.8, width)),
    plumage(shade) * (sunlit + streaks * 0.04),
  )
}

fn add_neck(edit sketch: Sketch, point: Vec2, pose: Pose, time: F32) {
  (head, gaze) = head_of(pose, time)
  feathers = plumage(pose.shade * 1.1)
  bend = vec2(head.x * 0.5 + 0.35, head.y * 0.15)
  neck = min(stroke(point, vec2(0.5, 0), bend, 0.085), stroke(point, bend, head, 0.07))
  sketch.add(neck, feathers * 0.85)
  sketch.add(stroke(point, head, head + gaze * 0.34, 0.045), ink)
  sketch.add(stroke(point, head, head + gaze * 0.22, 0.065), bill)
  sketch.add(stroke(point, head, head + gaze * 0.06, 0.125), feathers)
}

// Where the head is, and which way the bill points.
fn head_of(pose: Pose, time: F32) -> (Vec2, Vec2) {
  idle = sin(time * (0.4 + pose.quirk * 0.5) + pose.quirk * 40)
  match pose.posture {
    :standing => (vec2(0.98, idle * 0.1), direction(idle * 0.7))
  }
}
