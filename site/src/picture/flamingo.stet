// What a flamingo looks like from above. It faces along x, with the middle of its body at (0, 0).
import shading { Rgb, Rgba, Vec2, abs, direction, saturate, sin, smoothstep, srgb, tanh, vec2 }
import ./cards { Card }
import ./figures { Pose }
import ./lens { Lens, away_from_sun }
import ./plumage { plumage }
import ./shapes { Sketch, oval, stroke }

const ink = srgb(0x17121a)
const legs = srgb(0xd9536a)
const bill = srgb(0x8c2438)

pub fn card(pose: Pose, lens: Lens) -> Card {
  side = max(wing_length(pose, lens.time) + 0.05, 0.85)
  Card {
    origin: pose.at,
    facing: pose.facing * (1 + pose.altitude * 0.012),
    from: vec2(-1.1 - pose.flight(), -side),
    to: vec2(1.8 + pose.flight() * 0.4, side),
  }
}

pub fn color_at(point: Vec2, pose: Pose, lens: Lens) -> Rgba {
  far = speck(point, pose, lens)
  if lens.detail() <= 0 { return far }
  var sketch = Sketch { pixel: lens.pixel }
  if pose.altitude > 0 { add_legs(edit sketch, point, pose) }
  add_wings(edit sketch, point, pose, lens.time)
  add_body(edit sketch, point, pose)
  add_neck(edit sketch, point, pose, lens.time)
  far.mix(sketch.color, lens.detail())
}

// From far off a bird is a grain of color, which is kept large enough not to flicker.
fn speck(point: Vec2, pose: Pose, lens: Lens) -> Rgba {
  var sketch = Sketch { pixel: lens.pixel }
  sketch.add(oval(point, vec2(0.95, 0.4) + lens.pixel * 0.08), plumage(pose.shade))
  span = wing_length(pose, lens.time)
  wings = stroke(point, vec2(0, -span * 0.7), vec2(0, span * 0.7), 0.12)
  sketch.add(wings, plumage(pose.shade * 1.2), opacity: saturate(span))
  sketch.color
}

// How far each wing reaches to the side. It looks shorter at the top and the bottom of a beat.
pub fn wing_length(pose: Pose, time: F32) -> F32 {
  beat = 1.45 + 0.4 * sin(time * (11 + pose.quirk * 3) + pose.quirk * 90)
  max(pose.flight() * beat, salute(pose, time) * 1.5)
}

// Marchers flash their wings open, in waves that run through the parade.
fn salute(pose: Pose, time: F32) -> F32 {
  if pose.posture != :marching or pose.quirk > 0.45 { return 0 }
  smoothstep(0.86, 0.98, sin(pose.at.dot(vec2(0.05, 0.04)) - time * 0.9 + pose.quirk))
}

// The flight feathers are black on every bird, and the rest of the wing is its deepest color.
fn add_wings(edit sketch: Sketch, point: Vec2, pose: Pose, time: F32) {
  span = wing_length(pose, time)
  if span < 0.1 { return }
  out = abs(point.y) / span
  forward = point.x - out * 0.55 + out * out * 0.75
  outline = oval(vec2(forward, point.y), vec2(0.38, span))
  sketch.add(outline + sin(out * 55) * 0.015, ink)
  coverts = oval(vec2(forward - 0.1, point.y), vec2(0.3, span * 0.8))
  sketch.add(coverts, plumage(pose.shade * 1.2 + 4) * (0.85 + forward * 0.4))
}

fn add_legs(edit sketch: Sketch, point: Vec2, pose: Pose) {
  toes = vec2(-0.6 - pose.flight() * 1.35, 0.05)
  sketch.add(stroke(vec2(point.x, abs(point.y)), vec2(-0.5, 0.08), toes, 0.022), legs)
}

fn add_body(edit sketch: Sketch, point: Vec2, pose: Pose) {
  width = 0.37 * (0.35 + 0.65 * smoothstep(-1.1, 0.1, point.x))
  sunlit = 0.86 - (point * vec2(0.3, 0.8)).rotate(pose.facing).dot(away_from_sun)

  // The folded wings deepen in color toward the tail, where their black tips cross.
  streaks = sin(abs(point.y) / width * 10 + point.x * 3) * smoothstep(0.3, -0.5, point.x)
  shade = pose.shade * (0.92 + smoothstep(0.1, -0.8, point.x) * 0.35 + streaks * 0.1)
  sketch.add(stroke(vec2(point.x, abs(point.y)), vec2(-0.6, 0.12), vec2(-0.98, 0.02), 0.04), ink)
  body = oval(point + vec2(0.18, 0), vec2(0.72, width))
  sketch.add(body - 0.04, ink, opacity: 0.25)
  sketch.add(body, plumage(shade) * (sunlit + streaks * 0.06))
}

fn add_neck(edit sketch: Sketch, point: Vec2, pose: Pose, time: F32) {
  (held, turned) = head_of(pose, time)
  (head, gaze) = (held.mix(vec2(1.75, 0), pose.flight()), direction(turned * (1 - pose.flight())))
  feathers = plumage(pose.shade * 1.1)
  bend = vec2(head.x * 0.5 + 0.3, head.y * 0.3 - gaze.y * 0.12)
  neck = min(stroke(point, vec2(0.45, 0), bend, 0.065), stroke(point, bend, head, 0.052))
  sketch.add(neck, feathers * 0.85)
  sketch.add(stroke(point, head, head + gaze * 0.33, 0.04), ink)
  sketch.add(stroke(point, head, head + gaze * 0.22, 0.058), bill)
  sketch.add(stroke(point, head, head + gaze * 0.06, 0.1), feathers)
}

// Where the head is, and the angle of the bill. A feeding bird sweeps it through the water, and
// marchers snap it from side to side in unison.
fn head_of(pose: Pose, time: F32) -> (Vec2, F32) {
  idle = sin(time * (0.4 + pose.quirk * 0.5) + pose.quirk * 40)
  sweep = sin(time * 3.5 + pose.quirk * 40)
  match pose.posture {
    :standing | :in_egg | :begging => (vec2(1.08, idle * 0.14), idle * 0.9)
    :feeding => (vec2(1.4, sweep * 0.4), sweep * 1.1)
    :nesting => (vec2(0.98, 0.36 + idle * 0.08), 1.9 + idle * 0.4)
    :marching => (vec2(0.92, 0), tanh(sin(time * 4 + pose.quirk * 0.6) * 4) * 1.2)
  }
}
