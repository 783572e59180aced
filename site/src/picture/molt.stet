// Shed feathers: those that float, and the pink stain that they leave where they wash up.
import graphics as g
import shading { Rgba, Vec2, noise, saturate, smoothstep, transparent, vec2, white }
import ../life/feathers { seconds_afloat }
import ../life/habitat { Habitat }
import ../life/lake
import ../rules/counts { FeatherId }
import ./cards { Card }
import ./figures { Figure, Mirror, Pose }
import ./lens { Lens }
import ./plumage { plumage }
import ./shapes { Sketch, oval, stroke }

// A feather takes a fifth of its bird's pigment, so this gives it the bird's color.
pub fn figure_of(habitat: Habitat, id: FeatherId) -> Figure {
  (feather, units) = (habitat.feathers.all[id], habitat.ledger.feathers[id])
  size = if units == 0 { 0 } else { saturate((seconds_afloat - F32(feather.seconds)) / 10) }
  Figure { track: feather.track, shade: F32(units) * 5, size }
}

pub fn draw_afloat(edit pass: g.RenderPass, afloat: Mirror<Figure>, lens: Lens, opacity: F32) {
  cards.draw(
    edit pass,
    afloat,
    lens,
    pose => Card {
      origin: pose.at,
      facing: pose.facing,
      from: vec2(-0.5, -0.2),
      to: vec2(0.4, 0.2),
    },
    (point, pose) => feather_color(point, pose, lens) * opacity,
  )
}

fn feather_color(point: Vec2, pose: Pose, lens: Lens) -> Rgba {
  var sketch = Sketch { pixel: lens.pixel }
  curled = vec2(point.x, point.y + point.x * point.x * 0.6)
  sketch.add(
    oval(curled, vec2(0.33, 0.11)),
    plumage(pose.shade),
    opacity: 0.3 + lens.detail() * 0.6,
  )
  sketch.add(
    stroke(curled, vec2(-0.45, 0), vec2(0.2, 0), 0.005),
    white,
    opacity: lens.detail() * 0.3,
  )
  sketch.color
}

// Litter shows only on land, since what's in the water has sunk.
pub fn draw_litter(edit pass: g.RenderPass, map: g.Texture, relief: g.Texture, opacity: F32) {
  pass.fill_with_alpha(:alpha, pixel => {
    at = pixel.position_2d()
    ashore = smoothstep(0.01, -0.01, relief.sample(at / lake.size).r)
    litter = map.sample(at / lake.size).g * ashore
    if litter < 0.002 { return transparent }
    flecks = smoothstep(0.95, 1.15, noise(at.rotate(vec2(2.4, 1.8))) + litter.sqrt() * 0.45)
    plumage(35).with_alpha(flecks * 0.55 * opacity)
  })
}
