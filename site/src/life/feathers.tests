import ../rules/counts { bird_count, cell_count }
import ./helpers { deep_water }

fn bright_birds() -> Ledger {
  Ledger(List.filled(cell_count, 0), List.filled(bird_count, 50))
}

test "a feather carries its pigment downwind, and sinks there" {
  var feathers = Feathers(), ledger = bright_birds()
  shallows = Shallows()
  feathers.shed(:bird(3), 9, deep_water, edit ledger)
  expect ledger.birds[3] == 41 and ledger.feathers[0] == 9

  for tick in 1..=2_000 { feathers.step(Tick(tick), shallows, edit ledger) }
  grave = ledger.litter.find(9) else panic("it hasn't sunk")
  expect ledger.feathers[0] == 0 and lake.center_of(grave).x < deep_water.x - 50
}

test "one feather too many sinks the oldest" {
  var feathers = Feathers(), ledger = bright_birds()
  for bird in 0..=feather_count { feathers.shed(:bird(bird), 2, deep_water, edit ledger) }
  expect ledger.feathers.all(units => units == 2)
  expect ledger.litter[lake.cell_at(deep_water)] == 2
}
