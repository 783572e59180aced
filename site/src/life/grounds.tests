import shading { vec2 }
import ../rules/tally { tally_of }
import ./brush { Stroke, paint_bloom }
import ./helpers {
  dab, deep_water, east_shallows, far_apart, flag_numbers, starting_units, world_with_six_grounds,
}
import ./world { World }

fn given(world: World, rank: Rank) -> Int { world.habitat.ledger.origins.given.of[rank] }

test "a dab within 60 paces of a flag adds to the nearest one's ground, and any other founds one" {
  var world = World(1)
  dab(edit world, deep_water)
  expect flag_numbers(world) == []

  for y in [620, 680, 681, 660] { dab(edit world, vec2(1_340, F32(y))) }
  expect flag_numbers(world) == [1, 2]
  expect world.habitat.grounds.flags.map(flag => flag.at) == [east_shallows, vec2(1_340, 681)]
  expect world.habitat.ledger.origins.given == tally_of([starting_units, 61_582, 61_575])
}

test "a dab midway between two flags is of the older ground" {
  var world = World(1)
  for y in [700, 620] { dab(edit world, vec2(1_340, F32(y))) }
  before = copy world
  dab(edit world, vec2(1_340, 660))
  expect given(world, 1) > given(before, 1) and given(world, 2) == given(before, 2)
}

test "a stroke gets its ground where it first adds algae, and keeps it past another flag" {
  var world = World(1)
  dab(edit world, vec2(420, 800))
  before = given(world, 1)
  var stroke = Stroke.begin(deep_water, 16, edit world)
  expect flag_numbers(world) == [1]

  stroke.drag_to(vec2(420, 800), edit world)
  stroke.hold(1, edit world)
  expect flag_numbers(world) == [1, 2] and given(world, 1) == before
  expect given(world, 2) == world.habitat.ledger.painted - before

  // The flag is at the edge of the deep water.
  flag = world.habitat.grounds.flags[1].at
  expect not world.habitat.shallows.has(flag)
  expect world.habitat.shallows.has(flag + (vec2(420, 800) - flag).normalize_or_zero() * 24)
}

test "a stroke on algae that are as thick as can be changes nothing" {
  var world = world_with_six_grounds()
  var stroke = Stroke.begin(east_shallows, 120, edit world)
  stroke.hold(100, edit world)
  for at in far_apart[1..6] { dab(edit world, at) }

  before = copy world
  for at in [east_shallows, east_shallows + vec2(0, 70)] { paint_bloom(edit world, at, 12, 600) }
  expect world == before
}

test "a seventh flag retires the ground that has gone longest without paint, even in a pause" {
  var world = world_with_six_grounds()
  dab(edit world, far_apart[0])
  before = copy world
  dab(edit world, far_apart[6])
  expect flag_numbers(world) == [1, 3, 4, 5, 6, 7]
  expect given(world, unmarked) == starting_units + given(before, 2)
  expect given(world, 1) == given(before, 1) and given(world, 2) == given(before, 3)

  // Its flag has gone, and its number isn't used again.
  dab(edit world, far_apart[1])
  expect flag_numbers(world) == [1, 4, 5, 6, 7, 8]
}

test "a stroke that's under way keeps its ground when an older one retires" {
  var world = world_with_six_grounds()
  var stroke = Stroke.begin(far_apart[3], 56, edit world)
  dab(edit world, far_apart[6])
  before = copy world
  stroke.hold(1, edit world)
  rank = world.habitat.grounds.rank_of(4)
  expect given(world, rank) - given(before, rank)
    == world.habitat.ledger.painted - before.habitat.ledger.painted
}

test "the rest of a stroke is Unmarked once its own ground has retired" {
  var world = World(1)
  var stroke = Stroke.begin(far_apart[0], 56, edit world)
  for at in far_apart[1..] { dab(edit world, at) }
  before = copy world
  stroke.hold(1, edit world)
  expect world.habitat.grounds.flags == before.habitat.grounds.flags
  expect given(world, unmarked) > given(before, unmarked)
}
