// The shape of the lake. Distances are in paces, and a flamingo is about two paces long.
import shading { Vec2, direction, exp, ln, noise, vec2 }
import ../rules/counts { Cell, columns, rows }

pub const cell_width = 8
pub const size = vec2(columns * cell_width, rows * cell_width)
pub const middle = size / 2

// Depth is 0 at the waterline and negative on land. Beyond this, a flamingo can't stand.
pub const wading_depth = 1

// A mudflat where the birds nest. It's an oval with these two radii, turned by an angle.
pub data Island { center: Vec2, radii: Vec2, turn: F32 }

pub const islands = [
  Island { center: vec2(290, 560), radii: vec2(92, 33), turn: 1.25 },
  Island { center: vec2(610, 250), radii: vec2(84, 27), turn: 2.8 },
  Island { center: vec2(830, 510), radii: vec2(125, 42), turn: 2.45 },
  Island { center: vec2(1130, 730), radii: vec2(62, 27), turn: 2.6 },
  Island { center: vec2(1310, 330), radii: vec2(88, 34), turn: 0.9 },
]

// Roughly how far a place is from the island's shore. It's negative on the island.
pub fn Island.distance_to(self, at: Vec2) -> F32 {
  offset = (at - @center).rotate(direction(-@turn))
  scaled = (offset / @radii).length()
  (scaled - 1) * (scaled + 0.001) / ((offset / @radii / @radii).length() + 0.001 / @radii.y)
}

pub fn nearest_island(at: Vec2) -> Island {
  islands.min_by(island => (island.center - at).length_squared()) else panic("there are islands")
}

pub fn depth_at(at: Vec2) -> F32 {
  shelf_width = 80 + 190 * noise(at / 330 + vec2(7.3, 2.1))
  ragged = at + noise_2d(at / 75) * 42 + noise_2d(at / 24) * 15 + noise_2d(at / 9) * 4

  // Adding up exponentials finds the nearest land, and joins close shores by a gentle bar.
  var nearness = exp(-3 * max(distance_from_shore(at) / shelf_width, -4))
  for island in islands { nearness += exp(-3 * island.distance_to(ragged) / 85) }
  ln(nearness) / -3
}

// The shore is an oval with two headlands, which noise has bent into bays and spits.
pub fn distance_from_shore(at: Vec2) -> F32 {
  bent = at + noise_2d(at / 170 + 5.5) * 85 + noise_2d(at / 52) * 30 + noise_2d(at / 17) * 8
  oval = ((bent - middle).rotate(direction(0.12)) / vec2(755, 455)).length()
  headlands = bump(bent - vec2(950, 30), 110) * 150 + bump(bent - vec2(640, 960), 130) * 150
  (1 - oval) * 500 - headlands
}

fn bump(offset: Vec2, radius: F32) -> F32 { exp(-offset.length_squared() / (radius * radius)) }

// Smooth noise from -0.5 to 0.5 in each direction.
pub fn noise_2d(at: Vec2) -> Vec2 { vec2(noise(at), noise(at + vec2(31.7, 17.3))) - 0.5 }

pub fn is_shallow(depth: F32) -> Bool { 0 < depth < wading_depth }

// A place beyond the map counts as being in the nearest cell.
pub fn cell_at(at: Vec2) -> Cell {
  column = (at.x / cell_width).to_int_clamped(0, columns - 1)
  row = (at.y / cell_width).to_int_clamped(0, rows - 1)
  row * columns + column
}

pub fn center_of(cell: Cell) -> Vec2 {
  vec2(F32(cell % columns) + 0.5, F32(cell / columns) + 0.5) * cell_width
}

// The cells of the square around a circle.
pub fn cells_around(center: Vec2, radius: F32) -> List<Cell> {
  (first, last) = (cell_at(center - radius), cell_at(center + radius))
  var cells = List<Cell>()
  for row in first / columns..=last / columns {
    for column in first % columns..=last % columns { cells.push(row * columns + column) }
  }

  cells
}
