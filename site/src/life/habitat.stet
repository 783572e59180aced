// All that the birds share. A bird's turn changes only itself and this, so it's also how they learn
// of each other.
import shading { Vec2, smoothstep, vec2 }
import ../rules/counts { bird_count, cell_count }
import ../rules/pigment { Algae, Ledger, Shade, thickest_algae }
import ./colony { Colony }
import ./crowd { Crowd }
import ./dice { Dice }
import ./eagle
import ./feathers { Feathers }
import ./grounds { Grounds }
import ./lake
import ./parades { Parades }
import ./shallows { Shallows }
import ./ticks { Tick }

// `diners` counts the birds that are feeding at each cell, or on their way to it. `rumors` has
// where the last bird to leave each cell went for food.
pub data Habitat {
  ledger: Ledger,
  grounds: Grounds = Grounds(),
  diners: List<u8>,
  rumors: List<Vec2?>,
  shallows: Shallows,
  crowd: Crowd,
  colony: Colony,
  feathers: Feathers,
  parades: Parades = Parades(),
  dice: Dice,
  tick: Tick = 0,
}

// The birds arrive with no more than a trace of color.
const most_starting_shade = 4

// One bloom is there from the start, to show the viewer what a bloom does.
pub const first_bloom = vec2(440, 320)

pub fn Habitat.new(seed: u32) -> Habitat {
  shades: List<Shade> = List.filled_by(bird_count, id => id % (most_starting_shade + 1))
  var dice = Dice(seed)
  shallows = Shallows()
  colony = Colony(shallows, edit dice)
  Habitat {
    ledger: Ledger(
      List.filled_by(cell_count, cell => first_algae(lake.center_of(cell), shallows)),
      shades,
    ),
    diners: List.filled(cell_count, 0),
    rumors: List.filled(cell_count, none),
    shallows,
    colony,
    crowd: Crowd(),
    feathers: Feathers(),
    dice,
  }
}

fn first_algae(at: Vec2, shallows: Shallows) -> Algae {
  if not shallows.has(at) { return 0 }
  offset = (at + lake.noise_2d(at / 40) * 36 - first_bloom) / vec2(74, 50)
  (smoothstep(1, 0.1, offset.length()) * thickest_algae).to_int_clamped(0, thickest_algae)
}

pub fn Habitat.step(edit self) {
  claim @ledger.birds == old @ledger.birds and @ledger.chicks == old @ledger.chicks
  claim every index: Size { @parades.has_same_figures(old @parades, index) }

  @tick += 1
  @shallows.step(@tick)
  @parades.step()
  eagle.frighten(edit @crowd, @tick)
  @feathers.step(@tick, @shallows, edit @ledger)
}
