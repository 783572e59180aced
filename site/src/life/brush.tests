import shading { vec2 }
import ./helpers { deep_water, east_shallows }

// Sets a scene for a test, in one stroke that may be wider or thicker than a viewer could make it.
pub fn paint_bloom(edit world: World, at: Vec2, radius: F32, units: F32) {
  var stroke = Stroke { at, radius }
  stroke.stamp(units, edit world)
}

fn algae_at(world: World, at: Vec2) -> Int { world.habitat.ledger.algae[lake.cell_at(at)] }

test "a touch leaves a bloom under the brush, and holding it there thickens it" {
  var world = World(1)
  var stroke = Stroke.begin(east_shallows, 40, edit world)
  expect 550 < algae_at(world, east_shallows) <= 600
  expect algae_at(world, east_shallows + vec2(48, 0)) == 0

  stroke.hold(2, edit world)
  expect algae_at(world, east_shallows) == 2_000
}

test "a quick stroke has no gaps" {
  var world = World(1)
  var stroke = Stroke.begin(east_shallows, 16, edit world)
  stroke.drag_to(east_shallows - vec2(100, 0), edit world)
  for paces in 0..90 {
    expect algae_at(world, east_shallows - vec2(F32(paces), 0)) > 300
  }
}

test "nothing grows in deep water, on land or off the map" {
  var world = World(1)
  for at in [deep_water, vec2(30, 30), vec2(830, 510), vec2(-900, 5_000)] {
    paint_bloom(edit world, at, 16, 2_000)
  }

  expect world.habitat.ledger.painted == 0
}

test "a brush as wide as the map paints all of the shallows, and not one cell more" {
  var world = World(1)
  paint_bloom(edit world, lake.middle, 2_000, 2_000)
  for cell, algae in world.habitat.ledger.algae {
    expect (algae > 0) == (0 < lake.depth_at(lake.center_of(cell)) < 1)
  }
}
