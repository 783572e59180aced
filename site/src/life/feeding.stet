// Finding a bloom, and turning it into color.
import shading { Vec2 }
import ../rules/counts { Cell }
import ../rules/pigment { deepest_shade }
import ./bird { Bird }
import ./books
import ./habitat { Habitat }
import ./lake
import ./marching

const meal_seconds = 14
const near_glance = 60
const far_glance = 600

// A few birds notice a bloom for themselves, and the rest follow a neighbor who has left for it. So
// the news runs along a flock, which peels away in a stream.
pub fn look_for_food(edit bird: Bird, edit habitat: Habitat) {
  spot = place_to_try(bird, edit habitat) else return
  here = lake.cell_at(bird.at())
  if not has_a_portion_spare(spot, habitat) {
    habitat.rumors[here] = none
    return
  }

  cell = lake.cell_at(spot)
  habitat.rumors[here] = spot
  habitat.diners[cell] += 1
  bird.begin(:feeding(cell))
  (bird.destination, bird.haunt) = (spot, spot)
}

fn place_to_try(bird: Bird, edit habitat: Habitat) -> Vec2? {
  edit dice = habitat.dice
  if habitat.rumors[lake.cell_at(bird.at() + dice.within(7))] is some(rumor) {
    return rumor + dice.within(22)
  }

  luck = dice.roll()
  if luck < 0.01 { return bird.at() + dice.within(far_glance) }
  if luck < 0.2 { bird.at() + dice.within(near_glance) } else { none }
}

// Portions are larger where the algae are thick. A thin wash makes many birds a little pink, and a
// thick bloom makes its birds coral.
fn has_a_portion_spare(spot: Vec2, habitat: Habitat) -> Bool {
  cell = lake.cell_at(spot)
  algae = habitat.ledger.algae[cell]
  algae >= (Int(habitat.diners[cell]) + 1) * (20 + algae / 22)
}

pub fn feed(edit bird: Bird, cell: Cell, edit habitat: Habitat) {
  proved require bird.activity is :feeding(_), books.agree(bird, habitat)
  claim books.keeps_parades(old bird, old habitat, bird, habitat)
  claim books.keeps_pairs(old bird, old habitat, bird, habitat)
  claim books.keeps_chicks(old habitat, habitat)

  bird.wade((lake.center_of(cell) - bird.at()) * 0.05, edit habitat)
  here = lake.cell_at(bird.at())
  mouthful = min(2 + habitat.ledger.algae[here] / 160, 8)
  habitat.ledger.move(:algae(here), :bird(bird.id), mouthful)

  if bird.seconds >= meal_seconds or bird.shade(habitat) == deepest_shade {
    habitat.diners[cell] -= 1
    marching.join_parade(edit bird, edit habitat)
  }
}
