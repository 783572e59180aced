// Feathers rot, and their pigment feeds wild blooms. So a lake that's left alone goes on changing,
// though it never gains a unit.
import shading { Vec2 }
import ./habitat { Habitat }
import ./lake { cell_at }
import ./ticks { ticks_per_second }

const seconds_between_blooms = 24
const seconds_of_growth = 6
const catchment = 260

// The limit keeps the wild blooms modest, however much has been painted and shed.
const most_units_per_tick = 300

pub type Regrowth { center: Vec2? = none }

pub fn Regrowth.new() -> Regrowth { Regrowth {} }

pub fn Regrowth.step(edit self, edit habitat: Habitat) {
  claim habitat.ledger.birds == old habitat.ledger.birds
  claim habitat.ledger.chicks == old habitat.ledger.chicks

  age = habitat.tick % (seconds_between_blooms * ticks_per_second)
  if age == 0 { @center = richest_shallows(edit habitat) }
  if @center is some(center) and age < seconds_of_growth * ticks_per_second {
    grow(center, edit habitat)
  }
}

// Of a few places in the shallows, this is the one with the most litter around it.
fn richest_shallows(edit habitat: Habitat) -> Vec2? {
  var places = List<Vec2>()
  for _ in 0..4 {
    places.push(habitat.shallows.place_in_flock(0, edit habitat.dice))
  }

  places.max_by(
    place => lake.cells_around(place, catchment).sum(cell => habitat.ledger.litter[cell])
  )
}

fn grow(center: Vec2, edit habitat: Habitat) {
  var allowance = most_units_per_tick
  for _ in 0..30 {
    source = cell_at(center + habitat.dice.within(catchment))
    spot = center + habitat.dice.within(20) + habitat.dice.within(16)
    if not habitat.shallows.has(spot) { continue }
    units = min(habitat.ledger.litter[source], allowance)
    habitat.ledger.move(:litter(source), :algae(cell_at(spot)), units)
    allowance -= units
  }
}
