import ./helpers { run_for }
import ./world { World }

test "a lake that nobody paints still has blooms and chicks after ten minutes, and no new pigment" {
  set_time_limit(5m)
  var world = World(1), most_algae = 0, most_in_chicks = 0
  run_for(edit world, 600)
  for _ in 0..20 {
    run_for(edit world, 5)
    totals = world.habitat.ledger.totals()
    (most_algae, most_in_chicks) =
      (max(most_algae, totals.algae), max(most_in_chicks, totals.chicks))
  }

  expect most_algae > 15_000 and most_in_chicks > 2_000
  expect world.habitat.ledger.painted == 0
  for cell, algae in world.habitat.ledger.algae {
    expect algae == 0 or world.habitat.shallows.has(lake.center_of(cell))
  }
}
