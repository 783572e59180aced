import ./pigment { Ledger, empty_ledger }
import ./tally { tally_of }

// Cell 7 has 100 Unmarked units and 100 of ground 2, under a coat of 200 more of ground 2.
fn coated_ledger() -> Ledger {
  var ledger = empty_ledger()
  ledger.paint(7, 100, unmarked)
  ledger.paint(7, 100, 2)
  ledger.begin_coat(2)
  ledger.paint_coat(7, 200)
  ledger
}

test "unpainting takes the coat, and leaves what's under it and what was painted beside it" {
  var ledger = coated_ledger()
  ledger.paint(7, 5, 2)
  for _ in 0..2 {
    ledger.unpaint()
    expect ledger.origins.held_by(:algae(7)) == tally_of([100, 0, 105])
    expect ledger.algae[7] == 205 and ledger.painted == 205
    expect ledger.origins.given == tally_of([100, 0, 105])
  }
}

test "paint that a cell had no room for isn't taken back" {
  var ledger = coated_ledger()
  ledger.begin_coat(1)
  ledger.paint_coat(7, 2_000)
  ledger.unpaint()
  expect ledger.origins.held_by(:algae(7)) == tally_of([100, 0, 300])
}

test "what a bird has eaten of the coat stays in the bird, and still counts as painted" {
  var ledger = coated_ledger()
  ledger.move(:algae(7), :bird(0), 80)
  ledger.unpaint()
  expect ledger.origins.held_by(:bird(0)) == tally_of([20, 0, 60])
  expect ledger.origins.held_by(:algae(7)) == tally_of([80, 0, 100])
  expect ledger.painted == 260
}

test "algae that grow where the coat has been eaten aren't taken for it" {
  var ledger = coated_ledger()
  for bird in 0..3 { ledger.move(:algae(7), :bird(bird), 100) }
  ledger.move(:bird(0), :litter(7), 100)
  ledger.move(:litter(7), :algae(7), 100)
  ledger.unpaint()
  expect ledger.origins.held_by(:algae(7)) == tally_of([50, 0, 150]) and ledger.painted == 400
}

test "the coat can still be taken back after its own ground or any other has retired" {
  (retired, left) =
    each((1, tally_of([100, 100])), (2, tally_of([200])), (3, tally_of([100, 0, 100])))
  var ledger = coated_ledger()
  ledger.retire(retired)
  ledger.unpaint()
  expect ledger.origins.held_by(:algae(7)) == left
}
