// The ledger of all the pigment in the world, in whole units. Other modules can change it only by
// `paint`, `begin_coat`, `paint_coat`, `unpaint`, `move` and `retire`, so its rules hold whatever
// the birds do.
import fields
import ./counts {
  BirdId, Cell, FeatherId, NestId, bird_count, cell_count, feather_count, nest_count,
}
import ./origins { Origins }
import ./tally { Rank, unmarked }

pub const deepest_shade = 100
pub const thickest_algae = 2_000

// It would take months of painting to bury the lake this deep in feathers.
const deepest_litter = 1_000_000_000

pub type Units = Int where 0 <= it <= deepest_litter

// A bird's shade is the number of units in its plumage.
pub type Shade = Int where 0 <= it <= deepest_shade
pub type Algae = Int where 0 <= it <= thickest_algae

// A shed feather floats for a while, and then joins the litter of the cell where it comes to rest.
pub type Holder = algae(Cell) | bird(BirdId) | chick(NestId) | feather(FeatherId) | litter(Cell)

pub type Ledger {
  pub readonly algae: List<Algae>,
  pub readonly birds: List<Shade>,
  pub readonly chicks: List<Shade>,
  pub readonly feathers: List<Shade>,
  pub readonly litter: List<Units>,
  pub readonly origins: Origins,
  pub readonly at_start: Int,
  pub readonly painted: Int = 0,
}
  where algae.size == cell_count
    and litter.size == cell_count
    and birds.size == bird_count
    and chicks.size == nest_count
    and feathers.size == feather_count
  // Every unit was there at the start or has been painted since, and none is ever lost. What has
  // been unpainted no longer counts as painted.
  claim @algae.sum() + @birds.sum() + @chicks.sum() + @feathers.sum() + @litter.sum()
    == @at_start + @painted
  // Wherever there's pigment, the grounds' units add up to it.
  claim every holder: Holder { @origins.held_by(holder).total() == @held_by(holder) }
  // Only what was painted can be unpainted.
  claim @origins.coat.laid.sum() <= @painted

pub fn Ledger.new(take algae: List<Algae>, take birds: List<Shade>) -> Ledger {
  require algae.size == cell_count, birds.size == bird_count
  claim result.algae == algae and result.birds == birds
  claim result.at_start == algae.sum() + birds.sum() and result.painted == 0

  at_start = algae.sum() + birds.sum()
  Ledger {
    origins: Origins(algae, birds),
    algae,
    birds,
    chicks: List.filled(nest_count, 0),
    feathers: List.filled(feather_count, 0),
    litter: List.filled(cell_count, 0),
    at_start,
  }
}

pub fn Ledger.held_by(self, holder: Holder) -> Units {
  // The claims of `paint` and `move` rely on this to look in the right place.
  claim if holder is :algae(cell) { result == @algae[cell] }
  claim if holder is :bird(bird) { result == @birds[bird] }
  claim if holder is :chick(nest) { result == @chicks[nest] }
  claim if holder is :feather(feather) { result == @feathers[feather] }
  claim if holder is :litter(cell) { result == @litter[cell] }

  match holder {
    :algae(cell) => @algae[cell]
    :bird(bird) => @birds[bird]
    :chick(nest) => @chicks[nest]
    :feather(feather) => @feathers[feather]
    :litter(cell) => @litter[cell]
  }
}

table capacity(holder: Holder) -> Units {
  :algae(_)  => thickest_algae
  :litter(_) => deepest_litter
  else       => deepest_shade
}

// Adds as many of these units to a cell's algae as it has room for.
pub fn Ledger.paint(edit self, cell: Cell, units: Algae, ground: Rank) {
  claim @algae[cell] == min(old @algae[cell] + units, thickest_algae)
  claim @painted - old @painted == @algae[cell] - old @algae[cell]
  claim every other: Holder {
    other == :algae(cell) or @held_by(other) == (old self).held_by(other)
  }

  added = min(units, thickest_algae - @algae[cell])
  @algae[cell] += added
  @painted += added
  @origins.paint(:algae(cell), ground, added)
}

// Begins the coat that `unpaint` would take back. The one before it is there for good.
pub fn Ledger.begin_coat(edit self, ground: Rank) { @origins.begin_coat(ground) }

// Paints units that are of the coat, and so of its ground.
pub fn Ledger.paint_coat(edit self, cell: Cell, units: Algae) {
  before = @algae[cell]
  @paint(cell, units, @origins.coat.ground)
  @origins.add_to_coat(cell, @algae[cell] - before)
}

// Takes what's left of the coat out of the water.
pub fn Ledger.unpaint(edit self) {
  claim @has_unpainted(old self, cell_count)

  for cell in 0..cell_count {
    invariant @has_unpainted(old self, cell)

    units = @origins.coat.left_in(cell)
    @algae[cell] -= units
    @painted -= units
    @origins.unpaint(cell)
  }
}

// The first few cells have lost just what was left of the coat, and all else is as it was.
pub spec fn Ledger.has_unpainted(self, before: Ledger, cells: Int) -> Bool {
  coat = before.origins.coat
  takes_coat = every cell: Cell {
    taken = if cell < cells { coat.left_in(cell) } else { 0 }
    @algae[cell] == before.algae[cell] - taken
      and @origins.coat.left_in(cell) == coat.left_in(cell) - taken
  }

  keeps_grounds = every holder: Holder {
    every rank: Rank {
      taken = if holder is :algae(cell) and cell < cells and rank == coat.ground {
        coat.left_in(cell)
      } else {
        0
      }

      @origins.held_by(holder).of[rank] == before.origins.held_by(holder).of[rank] - taken
    }
  }

  lowers_given = every rank: Rank {
    taken = if rank == coat.ground { before.painted - @painted } else { 0 }
    @origins.given.of[rank] == before.origins.given.of[rank] - taken
  }

  takes_coat and keeps_grounds and lowers_given and @origins.coat.ground == coat.ground
}

// Moves as many of the wanted units as one holder has, and the other has room for.
pub fn Ledger.move(edit self, from: Holder, to: Holder, wanted: Units) {
  require from != to
  spec moved = min(wanted, min(old @held_by(from), capacity(to) - old @held_by(to)))
  claim @held_by(from) == old @held_by(from) - moved
  claim @held_by(to) == old @held_by(to) + moved
  claim every other: Holder {
    other == from or other == to or @held_by(other) == (old self).held_by(other)
  }

  claim @painted == old @painted and @at_start == old @at_start

  // The units that really move are split, and no unit changes its ground.
  claim @origins.has_moved(old @origins, from, to, moved)

  units = min(wanted, min(@held_by(from), capacity(to) - @held_by(to)))
  if units == 0 { return }
  @origins.move(from, to, units)
  match from {
    :algae(cell) => @algae[cell] -= units
    :bird(bird) => @birds[bird] -= units
    :chick(nest) => @chicks[nest] -= units
    :feather(feather) => @feathers[feather] -= units
    :litter(cell) => @litter[cell] -= units
  }

  match to {
    :algae(cell) => @algae[cell] += units
    :bird(bird) => @birds[bird] += units
    :chick(nest) => @chicks[nest] += units
    :feather(feather) => @feathers[feather] += units
    :litter(cell) => @litter[cell] += units
  }
}

// Passes all of a ground's units to Unmarked. They stay where they are.
pub fn Ledger.retire(edit self, ground: Rank) {
  proved require ground != unmarked
  claim identical(self, Ledger { ..old self, origins: @origins })

  @origins.retire(ground)
}

pub data Totals { algae: Int, birds: Int, chicks: Int, feathers: Int }
pub Totals is fields.Fields

// The figures that the page shows. Shed feathers count the same whether they float or lie still.
pub fn Ledger.totals(self) -> Totals {
  claim result.algae + result.birds + result.chicks + result.feathers == @at_start + @painted

  // Each unit is counted under its holder's heading.
  claim result.algae == @algae.sum() and result.birds == @birds.sum()
  claim result.chicks == @chicks.sum() and result.feathers == @feathers.sum() + @litter.sum()

  Totals {
    algae: @algae.sum(),
    birds: @birds.sum(),
    chicks: @chicks.sum(),
    feathers: @feathers.sum() + @litter.sum(),
  }
}
