// The fish eagle. It flies far above the flamingos, so it looks several times their size.
import gpu
import graphics as g
import shading { Quad, Rgba, Vec2, abs, rgba, sin, smoothstep, srgb, vec2 }
import ../life/eagle
import ./lens { Lens, away_from_sun }
import ./shapes { Sketch, oval, stroke }

const half_span = 9

const flight_feathers = srgb(0x1c1512)
const chestnut = srgb(0xa3552a)
const hood = srgb(0xf6f1e6)
const beak = srgb(0xf0c030)

pub fn draw(edit pass: g.RenderPass, lens: Lens) {
  at = eagle.place_at(lens.time)
  forward = (eagle.place_at(lens.time + 1) - at).normalize_or_zero() * half_span

  // The first layer is its shadow.
  layers = [(away_from_sun * 22, rgba(0, 0, 0, 0.3)), (Vec2.zero(), rgba(1, 1, 1, 1))]
  pass.draw_quads(
    gpu.Buffer.of(layers),
    :premultiplied,
    ((offset, _)) => Quad { center: at + offset, across: forward, down: forward.perpendicular() },
    (pixel, (_, tint)) => color_at(vec2(pixel.uv.x * 2 - 1, abs(pixel.uv.y * 2 - 1)), lens) * tint,
  )
}

// Both halves are alike, so this draws one. The wing's tip is at a y of 1.
fn color_at(point: Vec2, lens: Lens) -> Rgba {
  var sketch = Sketch { pixel: lens.pixel / half_span }
  wing = vec2(point.x - point.y * 0.35 + point.y * point.y * 0.36, point.y)
  fingers = abs(sin((wing.x / (wing.y + 0.1)) * 42)) * smoothstep(0.6, 0.95, wing.y) * 0.05
  sketch.add(oval(point + vec2(0.33, 0), vec2(0.15, 0.11)), hood)
  sketch.add(stroke(wing, Vec2.zero(), vec2(0, 0.8), 0.17) + fingers, flight_feathers)
  sketch.add(oval(wing - vec2(0.08, 0), vec2(0.1, 0.62)), chestnut)
  sketch.add(oval(point, vec2(0.28, 0.1)), chestnut * 0.7)
  sketch.add(oval(point - vec2(0.38, 0), vec2(0.06, 0.025)), beak)
  sketch.add(oval(point - vec2(0.21, 0), vec2(0.16, 0.075)), hood)
  sketch.color
}
