pub fn empty_ledger() -> Ledger {
  Ledger(List.filled(cell_count, 0), List.filled(bird_count, 0))
}

test "pigment goes from the brush to algae, a bird, its chick and a feather" {
  var ledger = empty_ledger()
  ledger.paint(7, 500, unmarked)
  ledger.move(:algae(7), :bird(3), 80)
  ledger.move(:bird(3), :chick(1), 30)
  ledger.move(:chick(1), :feather(9), 12)
  ledger.move(:feather(9), :litter(8), 5)
  expect ledger.totals() == Totals { algae: 420, birds: 50, chicks: 18, feathers: 12 }
}

test "paint that a cell has no room for isn't counted" {
  var ledger = empty_ledger()
  ledger.paint(7, 1_500, unmarked)
  ledger.paint(7, 1_500, unmarked)
  expect ledger.painted == 2_000
}

test "a bird takes no more than there is, and no more than it can hold" {
  var ledger = empty_ledger()
  ledger.paint(7, 130, unmarked)
  ledger.move(:algae(7), :bird(0), 999)
  ledger.move(:algae(7), :bird(1), 999)
  expect ledger.birds[..3] == [100, 30, 0]
}
