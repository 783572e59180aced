// Finding a bloom, and turning it into color.
import shading { Vec2 }
import ../rules/counts { Cell }
import ../rules/pigment { deepest_shade }
import ./bird { Bird }
import ./habitat { Habitat }
import ./lake

const meal_seconds = 14
const near_glance = 140
const far_glance = 650

// Each turn, a hungry bird glances at one place nearby and one far off. So a large bloom is noticed
// sooner than a small one, and the neighbors come first.
pub fn look_for_food(edit bird: Bird, edit habitat: Habitat) {
  for reach in [near_glance, far_glance] {
    spot = bird.at() + habitat.dice.within(F32(reach))
    if has_a_portion_spare(spot, habitat) {
      cell = lake.cell_at(spot)
      habitat.diners[cell] += 1
      bird.begin(:feeding(cell))
      bird.destination = spot
      return
    }
  }
}

// Portions are larger where the algae are thick. A thin wash makes many birds a little pink, and a
// thick bloom makes its birds coral.
fn has_a_portion_spare(spot: Vec2, habitat: Habitat) -> Bool {
  cell = lake.cell_at(spot)
  algae = habitat.ledger.algae[cell]
  algae >= (Int(habitat.diners[cell]) + 1) * (20 + algae / 22)
}

pub fn feed(edit bird: Bird, cell: Cell, edit habitat: Habitat) {
  bird.wade((lake.center_of(cell) - bird.at()) * 0.05, edit habitat)
  here = lake.cell_at(bird.at())
  mouthful = min(2 + habitat.ledger.algae[here] / 160, 8)
  habitat.ledger.move(:algae(here), :bird(bird.id), mouthful)

  if bird.seconds >= meal_seconds or bird.shade(habitat) == deepest_shade {
    habitat.diners[cell] -= 1
    bird.begin(:resting)
  }
}
