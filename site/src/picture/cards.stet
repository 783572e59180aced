// Draws a small picture for each figure, on a card that's laid on the map.
import graphics as g
import shading { Rgba, Vec2, vec2 }
import ./figures { Figure, Mirror, Pose }
import ./lens { Lens }

// The rectangle that a drawing fits in, in the drawing's own units, and where that lies on the map.
// A `facing` that's longer than 1 enlarges it.
pub data Card { origin: Vec2, facing: Vec2, from: Vec2, to: Vec2 }

// `place` gives none for a figure that isn't in this layer. The cards are one long list of
// triangles, since many tiny instances are slow, and very slow on a GPU that's run in software.
pub fn draw(
  edit pass: g.RenderPass,
  figures: Mirror<Figure>,
  lens: Lens,
  place: pure fn(Pose) -> Card?,
  paint: pure fn(Vec2, Pose) -> Rgba,
) {
  pass.draw(
    :triangles,
    figures.items.size * 6,
    1,
    :premultiplied,
    (vertex, _) => {
      index = Int(u32.wrap(vertex) / 6)
      figure = try figures.items.items().get(index)
      if figure.size == 0 { return none }
      pose = figure.pose(index, figures.progress(index, lens.since_tick))
      card = try place(pose)
      (from, to) = (card.from - lens.pixel, card.to + lens.pixel)
      point = from + (to - from) * corner_of(u32.wrap(vertex) % 6)
      (lens.camera.project(card.origin + point.rotate(card.facing) * figure.size), (point, pose))
    },
    (_, (point, pose), _) => paint(point, pose),
  )
}

// The corners of the two triangles that make up a square.
fn corner_of(vertex: u32) -> Vec2 {
  corner = if vertex < 3 { vertex } else { vertex - 2 }
  vec2(F32(corner & 1), F32(corner >> 1))
}
