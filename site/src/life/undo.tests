import random
import shading { vec2 }
import ../rules/counts { cell_count }
import ../rules/pigment { Totals }
import ./brush { Stroke, paint_bloom }
import ./census { Census }
import ./habitat { Habitat, first_bloom }
import ./helpers {
  dab, deep_water, east_shallows, far_apart, flag_numbers, paint_three_blooms, run_for,
  starting_units, world_with_six_grounds,
}
import ./world { World }
import ./lake

fn painted(world: World) -> Int { world.habitat.ledger.painted }

// Each row's number, and what its ground has been given.
fn rows(world: World) -> List<(Int, Int)> {
  Census(world).grounds.map(row => (Int(row.number), row.given))
}

fn has_same_algae(world: World, other: World) -> Bool {
  (one, two) = (world.habitat.ledger, other.habitat.ledger)
  one.algae == two.algae
    and List
      .filled_by(cell_count, cell => cell)
      .all(cell => one.origins.held_by(:algae(cell)) == two.origins.held_by(:algae(cell)))
}

fn has_same_life(world: World, other: World) -> Bool {
  (one, two) = (world.habitat, other.habitat)
  world.birds == other.birds
    and one.ledger.birds == two.ledger.birds
    and one.ledger.chicks == two.ledger.chicks
    and one == Habitat { ..two, ledger: one.ledger, grounds: one.grounds }
}

test "an undone dab takes its flag with it, and the lake goes on as if nothing were painted" {
  set_time_limit(5m)
  var world = World(1), untouched = World(1)
  world.undo()
  expect not world.can_undo() and world == untouched

  dab(edit world, east_shallows)
  expect world.can_undo() and painted(world) == 30_792 and flag_numbers(world) == [1]
  world.undo()
  census = Census(world)
  expect census.painted == 0 and census.pigment.algae == 144_066
  expect census.flags == [] and rows(world) == [(0, starting_units)] and not world.can_undo()

  run_for(edit world, 300)
  run_for(edit untouched, 300)
  expect Census(world).fledged == 2_088 and has_same_life(world, untouched)
}

test "only the second of two dabs on a ground can be undone, and its flag stands" {
  var world = World(1)
  for y in [620, 680] { dab(edit world, vec2(1_340, F32(y))) }
  expect rows(world)[1] == (1, 61_582)

  world.undo()
  expect rows(world) == [(0, starting_units), (1, 30_792)]
  expect Census(world).grounds[1].pigment
    == Totals { algae: 30_792, birds: 0, chicks: 0, feathers: 0 }
  expect Census(world).flags.map(flag => flag.at) == [east_shallows]

  before = copy world
  world.undo()
  expect world == before
}

test "a dab on a bloom that has little room is undone down to the bloom" {
  var world = World(1)
  dab(edit world, first_bloom)
  expect painted(world) == 22_975
  world.undo()
  expect painted(world) == 0 and has_same_algae(world, World(1))
}

test "a dab that adds nothing isn't the one that's undone, and doesn't allow another undo" {
  var world = World(1)
  for at in [east_shallows, deep_water] { dab(edit world, at) }
  world.undo()
  dab(edit world, deep_water)
  expect painted(world) == 0 and not world.can_undo()
}

test "an undone dab doesn't save its ground from being the next to retire" {
  var world = world_with_six_grounds()
  dab(edit world, far_apart[0])
  world.undo()
  dab(edit world, far_apart[6])
  expect flag_numbers(world) == [2, 3, 4, 5, 6, 7]
    and rows(world)[0] == (0, starting_units + 30_792)
}

test "a ground's earlier strokes still count after its latest is undone" {
  var world = world_with_six_grounds()
  for _ in 0..2 { dab(edit world, far_apart[0]) }
  world.undo()
  dab(edit world, far_apart[6])
  expect flag_numbers(world) == [1, 3, 4, 5, 6, 7]
}

test "a dab that's undone after a minute leaves three blooms to do just what they would have" {
  set_time_limit(5m)
  var world = World(1)
  paint_three_blooms(edit world)
  run_for(edit world, 60)
  dab(edit world, far_apart[3])
  world.undo()
  run_for(edit world, 240)
  expect flag_numbers(world) == [1, 2, 3] and painted(world) == 382_280
  expect Census(world).grounds.map(row => row.fledged) == [1_422, 871, 1_094, 1_516]
}

test "an undone ground's number isn't used again, and a ground that it retired stays retired" {
  var world = World(1)
  for at in far_apart { dab(edit world, at) }
  world.undo()
  expect flag_numbers(world) == [2, 3, 4, 5, 6] and rows(world)[0] == (0, starting_units + 30_792)
  dab(edit world, far_apart[6])
  expect flag_numbers(world) == [2, 3, 4, 5, 6, 8]
}

test "when a ground's only stroke is undone late, what was eaten and its figures become Unmarked" {
  set_time_limit(5m)
  var world = World(1)
  paint_bloom(edit world, east_shallows, 56, 2_600)
  run_for(edit world, each(12, 150))
  before = copy world
  [wild, founded] = Census(before).grounds else panic("there are two rows")
  world.undo()

  taken = painted(before) - painted(world)
  [row] = Census(world).grounds else panic("there's one row")
  expect 0 < taken <= founded.pigment.algae < founded.given
  expect row.given == wild.given + founded.given - taken
  expect row.pigment.algae == wild.pigment.algae + founded.pigment.algae - taken
  expect (row.mated, row.fledged) == (wild.mated + founded.mated, wild.fledged + founded.fledged)
  expect has_same_life(world, before)

  // Chicks that grew up on the ground go on leaving.
  run_for(edit world, 60)
  expect Census(world).grounds[0].fledged == Census(world).fledged
}

test "a stroke that's held while birds feed is undone down to the older algae of its own ground" {
  var world = World(1)
  dab(edit world, east_shallows)
  before = copy world.habitat.ledger.algae
  var stroke = Stroke.begin(east_shallows, 56, edit world)
  for _ in 0..20 {
    run_for(edit world, 1)
    stroke.hold(1, edit world)
  }

  world.undo()
  for cell in lake.cells_around(east_shallows, 24) {
    expect world.habitat.ledger.algae[cell] == before[cell]
  }

  expect flag_numbers(world) == [1] and Census(world).grounds[1].pigment.birds > 10_000
}

test "a stroke is undone whole, and a dab that was made during it stays, and counts as paint" {
  var world = world_with_six_grounds()
  var twin = copy world, stroke = Stroke.begin(far_apart[0], 56, edit world)
  stroke.dab_aside(far_apart[0], 56, edit world)
  stroke.hold(each(0, 1), edit world)
  world.undo()
  dab(edit twin, far_apart[0])
  expect has_same_algae(world, twin) and not world.can_undo()

  dab(edit world, far_apart[6])
  expect flag_numbers(world) == [1, 3, 4, 5, 6, 7]
}

test "a dab that's made during a stroke is Unmarked if its ground goes with that stroke" {
  var world = World(1), stroke = Stroke.begin(east_shallows, 56, edit world)
  stroke.dab_aside(east_shallows + 20, 56, edit world)
  world.undo()
  expect painted(world) == 30_784 and rows(world) == [(0, starting_units + 30_784)]
}

test "a dab that's made during a stroke is the one to undo if the stroke adds nothing" {
  var world = World(1), stroke = Stroke.begin(deep_water, 16, edit world)
  stroke.dab_aside(east_shallows, 56, edit world)
  stroke.hold(1, edit world)
  var carried_on = copy world
  world.undo()
  expect rows(world) == [(0, starting_units)]

  stroke.drag_to(far_apart[1], edit carried_on)
  carried_on.undo()
  expect rows(carried_on) == [(0, starting_units), (1, 30_792)]
}

test "a stroke whose ground retired under it is undone from Unmarked, and takes no other's flag" {
  var world = World(1), stroke = Stroke.begin(first_bloom, 56, edit world)
  for at in far_apart[..6] { stroke.dab_aside(at, 56, edit world) }
  stroke.hold(1, edit world)
  world.undo()

  twin = world_with_six_grounds()
  expect flag_numbers(world) == [2, 3, 4, 5, 6, 7] and has_same_algae(world, twin)
}

// What the brush is seen to add to each cell.
fn watch(edit put: List<Int>, edit world: World, paint: fn(edit World)) {
  before = copy world.habitat.ledger.algae
  paint(edit world)
  for cell, units in world.habitat.ledger.algae { put[cell] += units - before[cell] }
}

test "among any strokes, dabs and steps, Undo takes no more than was put, and touches no bird" {
  set_time_limit(5m)
  var world = World(1), dice = random.new(each(1, 2, 3))
  places = far_apart.map(at => at) + [first_bloom, east_shallows + 30]
  for _ in 0..40 {
    (at, other) = (places[dice.below(places.size)], places[dice.below(places.size)])
    seconds = [0, 0, 2, 9][dice.below(4)]
    var put = List.filled(cell_count, 0), stroke = Stroke.begin(deep_water, 40, edit world)
    stroke.jump_to(at, 40)
    watch(edit put, edit world, (edit it) => stroke.hold(0.3, edit it))
    if put.sum() == 0 { continue }
    if dice.below(2) == 0 { stroke.dab_aside(other, 56, edit world) }
    run_for(edit world, seconds)
    watch(edit put, edit world, (edit it) => stroke.drag_to(at + 50, edit it))
    run_for(edit world, seconds)
    if dice.below(3) == 0 { continue }

    before = copy world
    world.undo()
    taken = List.filled_by(
      cell_count,
      cell => before.habitat.ledger.algae[cell] - world.habitat.ledger.algae[cell],
    )
    for cell, units in taken { expect 0 <= units <= put[cell] }
    expect seconds > 0 or taken == put
    expect painted(world) == painted(before) - taken.sum() and has_same_life(world, before)
    expect rows(world).sum(row => row.1) == starting_units + painted(world)
  }
}
