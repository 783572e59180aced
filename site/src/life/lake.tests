import ../rules/counts { cell_count }

test "a cell's center is in that cell" (cell: Cell) { expect cell_at(center_of(cell)) == cell }

test "the lake has wide shallows and deep water, and the map's edge is dry" {
  depths = List.filled_by(cell_count, cell => depth_at(center_of(cell)))
  expect depths.count(is_shallow) > cell_count / 3
  expect depths.count(depth => depth > wading_depth) > cell_count / 12
  for cell, depth in depths {
    if cell % columns is 0 | 199 or cell / columns is 0 | 124 { expect depth < 0 }
  }
}

test "each island is dry, and has water on both sides" {
  for island in islands {
    side = direction(island.turn).perpendicular() * (island.radii.y + 30)
    expect depth_at(island.center) < 0
    expect depth_at(island.center + side) > 0 and depth_at(island.center - side) > 0
  }
}
