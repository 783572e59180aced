// Draws every bird.
import graphics as g
import shading { Rgba, Vec2, vec2 }
import ../life/world { World }
import ../rules/counts { BirdId, bird_count }
import ./figures { Figure, Mirror, Pose }
import ./flamingo
import ./lens { Lens, away_from_sun }
import ./shadow

pub type Flock { birds: Mirror<Figure> }

pub fn Flock.new(world: World) -> Flock {
  Flock { birds: Mirror(bird_count, world.habitat.tick, id => figure_of(world, id)) }
}

pub fn Flock.refresh(edit self, world: World) {
  @birds.refresh(world.habitat.tick, id => figure_of(world, id))
}

fn figure_of(world: World, id: BirdId) -> Figure {
  Figure {
    track: world.birds[id].track,
    shade: F32(world.habitat.ledger.birds[id]),
    posture: :standing,
  }
}

pub fn Flock.draw(self, edit pass: g.RenderPass, lens: Lens) {
  draw_layer(
    edit pass,
    @birds,
    lens,
    pose => Card { origin: pose.at, facing: away_from_sun, from: vec2(0, -1.2), to: vec2(3, 1.2) },
    (point, pose) => shadow.color_at(point, pose, lens),
  )
  draw_layer(
    edit pass,
    @birds,
    lens,
    pose => Card {
      origin: pose.at,
      facing: pose.facing,
      from: vec2(-1.1, -0.7),
      to: vec2(1.5, 0.7),
    },
    (point, pose) => flamingo.color_at(point, pose, lens),
  )
}

// The rectangle that a drawing fits in, in the drawing's own units, and where that lies on the map.
data Card { origin: Vec2, facing: Vec2, from: Vec2, to: Vec2 }

// `place` gives none for a figure that isn't in this layer. The cards are one long list of
// triangles, since many tiny instances are slow, and very slow on a GPU that's run in software.
fn draw_layer(
  edit pass: g.RenderPass,
  figures: Mirror<Figure>,
  lens: Lens,
  place: pure fn(Pose) -> Card?,
  paint: pure fn(Vec2, Pose) -> Rgba,
) {
  pass.draw(
    :triangles,
    figures.items.size * 6,
    1,
    :premultiplied,
    (vertex, _) => {
      index = Int(u32.wrap(vertex) / 6)
      pose =
        (try figures.items.items().get(index)).pose(index, figures.progress(index, lens.since_tick))
      card = try place(pose)
      (from, to) = (card.from - lens.pixel, card.to + lens.pixel)
      point = from + (to - from) * corner_of(u32.wrap(vertex) % 6)
      (lens.camera.project(card.origin + point.rotate(card.facing)), (point, pose))
    },
    (_, (point, pose), _) => paint(point, pose),
  )
}

// The corners of the two triangles that make up a square.
fn corner_of(vertex: u32) -> Vec2 {
  corner = if vertex < 3 { vertex } else { vertex - 2 }
  vec2(F32(corner & 1), F32(corner >> 1))
}
