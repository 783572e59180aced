// The nests, and the eggs and chicks in them.
import gpu
import graphics as g
import shading { Quad, Rgba, Vec2, direction, noise, rgba, sin, smoothstep, srgb, vec2 }
import ../life/chicks { chick_seconds }
import ../life/habitat { Habitat }
import ../rules/counts { NestId, nest_count }
import ./cards
import ./figures { Figure, Mirror, Pose }
import ./flamingo
import ./lens { Lens, away_from_sun }
import ./plumage { plumage }
import ./shapes { Sketch, oval, stroke }
import ./spotlight { Spotlight, shine_on }

const clay = srgb(0x5a514e)
const shell = srgb(0xf0e6c8)
const down = srgb(0x9a9aa2)
const beak = srgb(0x222026)

// A young bird's first feathers are a dusky version of an adult's.
const juvenile_tint = rgba(0.36, 0.35, 0.36, 1)

pub type Nursery { sites: gpu.Buffer<Vec2>, young: Mirror<Figure> }

pub fn Nursery.new(habitat: Habitat) -> Nursery {
  Nursery {
    sites: gpu.Buffer.of(habitat.colony.nests.map(nest => nest.site)),
    young: Mirror(nest_count, habitat.tick, id => figure_of(habitat, id)),
  }
}

// A chick is fed in its parents' turns, so its ground can change between its own.
pub fn Nursery.refresh(
  edit self,
  habitat: Habitat,
  spotlight: Spotlight,
  last_spotlight: Spotlight,
) {
  if spotlight is :off and last_spotlight is :off {
    @young.refresh(habitat.tick, id => figure_of(habitat, id))
  } else {
    @young.refresh_all(habitat.tick, id => Figure {
      ..figure_of(habitat, id),
      is_dimmed: spotlight.dims(:chick(id), habitat),
    })
  }
}

fn figure_of(habitat: Habitat, id: NestId) -> Figure {
  nest = habitat.colony.nests[id]
  (track, shade) = (nest.chick, F32(habitat.ledger.chicks[id]))
  growth = F32(nest.seconds) / chick_seconds
  match nest.stage {
    :vacant | :claimed => Figure { track, shade, size: 0 }
    :egg => Figure { track, shade, posture: :in_egg }
    :chick => Figure { track, shade, posture: :begging, size: 0.7 + growth * 0.5 }
    :fledgling => Figure { track, shade, size: 0.8 }
  }
}

pub fn Nursery.draw_nests(self, edit pass: g.RenderPass, lens: Lens) {
  if lens.pixel > 1 { return }
  pass.draw_quads(
    @sites,
    :alpha,
    site => Quad.square(site, 1),
    (pixel, site) => mound(pixel.uv * 2 - 1, site, lens),
  )
}

// A cone of mud with a hollow top, so its slope turns over at the rim. Many have worn away.
fn mound(point: Vec2, site: Vec2, lens: Lens) -> Rgba {
  height = smoothstep(0.25, 0.8, noise(site / 14) * 0.55 + noise(site * 3) * 0.45)
  slope = smoothstep(0.4, 0.6, point.length()) * 2 - 1
  color = clay * (0.9 - point.dot(away_from_sun) * slope * 0.9)
  color.with_alpha(smoothstep(1, 0.8, point.length()) * smoothstep(1, 0.3, lens.pixel) * height)
}

pub fn Nursery.draw_young(self, edit pass: g.RenderPass, lens: Lens) {
  cards.draw(
    edit pass,
    @young,
    lens,
    pose => flamingo.card(pose, lens),
    (point, pose) => shine_on(color_at(point, pose, lens), pose, lens),
  )
}

fn color_at(point: Vec2, pose: Pose, lens: Lens) -> Rgba {
  match pose.posture {
    :in_egg => egg(point, lens)
    :begging => chick(point, pose, lens)
    else => flamingo.color_at(point, pose, lens) * juvenile_tint
  }
}

fn egg(point: Vec2, lens: Lens) -> Rgba {
  var sketch = Sketch { pixel: lens.pixel }
  sketch.add(oval(point, vec2(0.27, 0.19)), shell * (0.9 + point.y))
  sketch.color
}

// Its gray down blushes as it's fed.
fn chick(point: Vec2, pose: Pose, lens: Lens) -> Rgba {
  var sketch = Sketch { pixel: lens.pixel }
  color = down.mix(plumage(60), pose.shade / 160)
  fluff = noise(point * 14 + pose.quirk * 50)
  (head, gaze) = (vec2(0.3, 0), direction(sin(lens.time * 2 + pose.quirk * 40) * 1.1))
  sketch.add(oval(point, vec2(0.36, 0.27)) - fluff * 0.06, color * (0.75 + fluff * 0.25))
  sketch.add(stroke(point, head, head + gaze * 0.27, 0.035), beak)
  sketch.add((point - head).length() - 0.15, color * 1.25)
  sketch.color
}
