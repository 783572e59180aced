// The figures that the page shows about the whole lake.
import fields
import ../rules/counts { bird_count }
import ../rules/pigment { Shade, Totals }
import ../rules/tally { Rank, Tally }
import ./grounds { Flag, GroundNumber }
import ./habitat { Habitat }
import ./world { World }

pub const bands = 20

pub type Hue = white | rose | coral

pub table hue_of(shade: Shade) -> Hue {
  0..=19  => :white
  20..=64 => :rose
  else    => :coral
}

// What one feeding ground has done. `flock` counts the adults that belong to it now.
pub data GroundReport {
  key number: GroundNumber,
  given: Int,
  pigment: Totals,
  flock: Int,
  mated: Int,
  fledged: Int,
}

pub GroundReport is fields.Fields

// `by_band` counts the birds in each band of five shades, and `by_hue` those of each Hue.
pub data Census {
  pigment: Totals,
  at_start: Int,
  painted: Int,
  by_band: List<Size>,
  by_hue: List<Size>,
  feeding: Int,
  parades: Int,
  pairs: Int,
  fledged: Int,
  grounds: List<GroundReport>,
  flags: List<Flag>,
}

pub fn Census.new(world: World) -> Census {
  // The page is given the ledger's own figures.
  spec ledger = world.habitat.ledger
  claim result.pigment == ledger.totals()
  claim result.at_start == ledger.at_start and result.painted == ledger.painted

  // Each row's units add up to what its ground was given.
  claim every rank, row in result.grounds {
    row.given == ledger.origins.given.of[rank]
      and row.pigment.algae + row.pigment.birds + row.pigment.chicks + row.pigment.feathers
        == row.given
  }

  // A ground that has no row has no pigment.
  claim every rank: Rank {
    rank < result.grounds.size or ledger.origins.given.of[rank] == 0
  }

  habitat = world.habitat
  var by_band: List<Size> = List.filled(bands, 0), by_hue: List<Size> = [0, 0, 0]
  for shade in habitat.ledger.birds {
    by_band[min(shade / 5, bands - 1)] += 1
    by_hue[Int(hue_of(shade))] += 1
  }

  Census {
    pigment: habitat.ledger.totals(),
    at_start: habitat.ledger.at_start,
    painted: habitat.ledger.painted,
    by_band,
    by_hue,
    feeding: habitat.diners.sum(count => Int(count)),
    parades: habitat.parades.all.count(parade => parade.size > 0),
    pairs: habitat.colony.mates.pair_count(),
    fledged: habitat.colony.fledged,
    grounds: report_on_grounds(habitat),
    flags: habitat.grounds.flags,
  }
}

// Unmarked comes first, and then the others in order of age.
fn report_on_grounds(habitat: Habitat) -> List<GroundReport> {
  (grounds, origins) = (habitat.grounds, habitat.ledger.origins)
  var flocks = Tally {}
  for id in 0..bird_count { flocks.of[origins.ground_of(:bird(id))] += 1 }

  totals = origins.totals()
  List.filled_by(grounds.flags.size + 1, rank => GroundReport {
    number: grounds.number_of(rank),
    given: origins.given.of[rank],
    pigment: totals[rank],
    flock: flocks.of[rank],
    mated: grounds.mated.of[rank],
    fledged: grounds.fledged.of[rank],
  })
}
