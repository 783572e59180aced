import ./brush { paint_bloom }
import ./helpers { dab, east_shallows, far_apart, paint_three_blooms, run_for, starting_units }

test "the census agrees with a count of the birds themselves" {
  var world = World(1)
  run_for(edit world, 80)
  census = Census(world)
  shades = world.habitat.ledger.birds
  (white, coral) = (shades.count(shade => shade < 20), shades.count(shade => shade >= 65))
  expect coral > 0 and census.by_hue == [white, 50_000 - white - coral, coral]
  expect census.by_band[19] == shades.count(shade => shade >= 95)
  expect census.by_band[10] == shades.count(shade => 50 <= shade < 55)
  expect census.feeding == world.birds.count(bird => bird.activity is :feeding(_))

  var parades = Set<Size>()
  for bird in world.birds {
    if bird.activity is :marching(member) { _ = parades.add(member.parade) }
  }

  expect census.parades == parades.size and 0 < parades.size < world.habitat.parades.all.size

  housed = world.birds.count(bird => world.habitat.colony.home_of(bird.id) is not none)
  expect housed > 0 and census.pairs * 2 == housed
  expect census.fledged == 0

  run_for(edit world, 85)
  expect Census(world).fledged >= census.pairs
}

// Each ground's number, given, algae, birds, chicks, feathers, flock, mated and fledged.
fn rows_of(world: World) -> List<List<Int>> {
  Census(world).grounds.map(row => {
    Totals { algae, birds, chicks, feathers } = row.pigment
    [row.number, row.given, algae, birds, chicks, feathers, row.flock, row.mated, row.fledged]
  })
}

test "with nothing painted, everything is Unmarked" {
  set_time_limit(5m)
  var world = World(1)
  expect rows_of(world) == [[0, starting_units, 144_066, 100_000, 0, 0, 50_000, 0, 0]]

  run_for(edit world, 300)
  census = Census(world)
  [row] = census.grounds else panic("there's one row")
  expect row.given == starting_units and row.pigment == census.pigment and row.flock == 50_000
  expect row.fledged == 2_088 and census.fledged == 2_088
}

test "after five minutes, the census says what each of three blooms did" {
  set_time_limit(5m)
  var world = World(1)
  paint_three_blooms(edit world)
  run_for(edit world, 300)
  expect rows_of(world) == [
    [0, starting_units, 22_071, 124_313, 3_208, 94_474, 40_855, 3_860, 1_422],
    [1, 127_764, 2_773, 80_208, 5_729, 39_054, 3_148, 2_386, 871],
    [2, 127_902, 826, 49_983, 8_957, 68_136, 2_819, 2_830, 1_094],
    [3, 126_614, 3_426, 63_515, 634, 59_039, 3_178, 3_298, 1_516],
  ]

  census = Census(world)
  expect census.pigment
    == Totals { algae: 29_096, birds: 318_019, chicks: 18_528, feathers: 260_703 }
  expect census.fledged == 4_903
}

test "README.md's example: after five minutes, the census says what one bloom did" {
  set_time_limit(5m)
  var world = World(1)
  paint_bloom(edit world, east_shallows, 56, 2_600)
  run_for(edit world, 300)
  expect rows_of(world)[1] == [1, 127_764, 5_355, 79_817, 13_247, 29_345, 3_537, 3_184, 1_051]
}

test "a retired ground's figures pass to Unmarked, and so do its chicks that have yet to leave" {
  set_time_limit(5m)
  var world = World(1), now = 0
  paint_three_blooms(edit world)
  for (second, place) in [(60, 0), (100, 3), (110, 4), (120, 5), (130, 6)] {
    run_for(edit world, second - now)
    now = second
    dab(edit world, far_apart[place])
  }

  run_for(edit world, 240 - now)
  census = Census(world)
  figures = census.grounds.map(row => (row.given, row.flock, row.mated, row.fledged))
  expect census.grounds.map(row => Int(row.number)) == [0, 1, 3, 4, 5, 6, 7]
  expect figures[0] == (371_968, 40_264, 5_071, 1_900)
  expect figures[1] == (158_556, 3_006, 1_724, 848)
  expect figures[6] == (30_798, 872, 617, 0)
  expect census.at_start == starting_units
}

// The lake's figures come from other lists than the grounds' do.
fn check_columns(census: Census) {
  rows = census.grounds
  expect census.pigment == Totals {
    algae: rows.sum(row => row.pigment.algae),
    birds: rows.sum(row => row.pigment.birds),
    chicks: rows.sum(row => row.pigment.chicks),
    feathers: rows.sum(row => row.pigment.feathers),
  }

  expect rows.sum(row => row.given) == census.at_start + census.painted
  expect rows.sum(row => row.flock) == 50_000 and rows.sum(row => row.fledged) == census.fledged
}

test "while ground after ground is founded and retired, the columns add up to the lake's figures" {
  set_time_limit(5m)
  var world = World(2)
  for round in 0..40 {
    paint_bloom(edit world, far_apart[round % 7], 200, 600)
    check_columns(Census(world))
    run_for(edit world, 5)
    check_columns(Census(world))
  }

  census = Census(world)
  expect census.grounds.last()?.number == 40 and census.fledged > 1_000

  // Every pair so far has a nest now, or its chick has left.
  nests_in_use = world.habitat.colony.nests.count(nest => nest.stage != :vacant)
  expect census.grounds.sum(row => row.mated) == 2 * (nests_in_use + census.fledged)
}
