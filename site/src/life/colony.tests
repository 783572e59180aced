fn empty_colony() -> Colony {
  var dice = Dice(1)
  Colony(Shallows(), edit dice)
}

fn raise_chick(edit colony: Colony, id: NestId) {
  for stage in [Stage.egg, :chick, :fledgling] { colony.enter(id, stage) }
}

test "a pair gets the nearest nest that's free, and a bird with a mate gets no second one" {
  var colony = empty_colony()
  site = colony.nests[700].site
  colony.pair_off(1, 2, site)
  expect colony.home_of(1) == 700 and colony.home_of(2) == 700

  colony.pair_off(3, 2, site)
  expect colony.home_of(3) is none and colony.home_of(2) == 700

  colony.pair_off(3, 4, site)
  neighbor = colony.home_of(3) else panic("they have no nest")
  expect neighbor != 700 and (colony.nests[neighbor].site - site).length() < 4
}

test "a nest isn't free until its fledgling has gone, and then its old parents have no part in it" {
  var colony = empty_colony()
  site = colony.nests[700].site
  colony.pair_off(1, 2, site)
  raise_chick(edit colony, 700)
  if each(true, false) { colony.part(700) }
  colony.pair_off(3, 4, site)
  expect colony.home_of(3) != 700

  colony.vacate(700)
  colony.pair_off(5, 6, site)
  expect colony.nests[700].parents == some((5, 6))
  expect colony.home_of(1) is none and colony.mates.mate_of(2) is none
}
