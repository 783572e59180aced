// The figures that the page shows about the whole lake.
import ../rules/pigment { Shade, Totals }
import ./world { World }

pub const bands = 20

pub type Hue = white | rose | coral

pub table hue_of(shade: Shade) -> Hue {
  0..=19  => :white
  20..=64 => :rose
  else    => :coral
}

// `by_band` counts the birds in each band of five shades, and `by_hue` those of each Hue.
pub data Census {
  pigment: Totals,
  at_start: Int,
  painted: Int,
  by_band: List<Size>,
  by_hue: List<Size>,
  feeding: Int,
  parades: Int,
  pairs: Int,
  fledged: Int,
}

pub fn Census.new(world: World) -> Census {
  // The page is given the ledger's own figures.
  spec ledger = world.habitat.ledger
  claim result.pigment == ledger.totals()
  claim result.at_start == ledger.at_start and result.painted == ledger.painted

  habitat = world.habitat
  var by_band: List<Size> = List.filled(bands, 0), by_hue: List<Size> = [0, 0, 0]
  for shade in habitat.ledger.birds {
    by_band[min(shade / 5, bands - 1)] += 1
    by_hue[Int(hue_of(shade))] += 1
  }

  Census {
    pigment: habitat.ledger.totals(),
    at_start: habitat.ledger.at_start,
    painted: habitat.ledger.painted,
    by_band,
    by_hue,
    feeding: habitat.diners.sum(count => Int(count)),
    parades: habitat.parades.all.count(parade => parade.size > 0),
    pairs: habitat.colony.mates.pair_count(),
    fledged: habitat.colony.fledged,
  }
}
