// Which feeding ground each unit of pigment is of.
import ./coat { Coat }
import ./counts { Cell, bird_count, cell_count, feather_count, nest_count }
import ./pigment { Algae, Holder, Shade, Totals, Units }
import ./tally { Rank, Tally, unmarked }

// Where each kind of holder begins in the list. The algae come first.
const first_bird = cell_count
const first_chick = first_bird + bird_count
const first_feather = first_chick + nest_count
const first_litter = first_feather + feather_count
const holder_count = first_litter + cell_count

pub type Origins {
  holdings: List<Tally>,
  pub readonly given: Tally,
  pub readonly coat: Coat = Coat(unmarked),
} where holdings.size == holder_count
  // Each ground's units add up to just what it was given.
  claim every rank: Rank { @holdings.sum(held => held.of[rank]) == @given.of[rank] }
  // What's left of the coat is really there.
  claim every cell: Cell { @coat.left_in(cell) <= @holdings[cell].of[@coat.ground] }

fn index_of(holder: Holder) -> Int {
  match holder {
    :algae(cell) => cell
    :bird(bird) => first_bird + bird
    :chick(nest) => first_chick + nest
    :feather(feather) => first_feather + feather
    :litter(cell) => first_litter + cell
  }
}

// What's there at the start is Unmarked.
pub fn Origins.new(algae: [Algae], birds: [Shade]) -> Origins {
  require algae.size == cell_count, birds.size == bird_count
  claim result.given == Tally.only(unmarked, algae.sum() + birds.sum())

  holdings = algae.map(units => Tally.only(unmarked, units))
    + birds.map(units => Tally.only(unmarked, units))
    + List.filled(holder_count - first_chick, Tally {})
  Origins { holdings, given: Tally.only(unmarked, algae.sum() + birds.sum()) }
}

pub fn Origins.held_by(self, holder: Holder) -> read Tally { @holdings[index_of(holder)] }

// A bird or a chick belongs to the ground that it holds most of.
pub fn Origins.ground_of(self, holder: Holder) -> Rank { @held_by(holder).leader() }

pub fn Origins.paint(edit self, to: Holder, ground: Rank, units: Units) {
  claim every rank: Rank {
    added = if rank == ground { units } else { 0 }
    @held_by(to).of[rank] == (old self).held_by(to).of[rank] + added
      and @given.of[rank] == (old @given).of[rank] + added
  }

  claim @held_by(to).total() == (old self).held_by(to).total() + units
  claim every other: Holder {
    other == to or identical(@held_by(other), (old self).held_by(other))
  }

  @holdings[index_of(to)].of[ground] += units
  @given.of[ground] += units
}

pub fn Origins.begin_coat(edit self, ground: Rank) { @coat = Coat(ground) }

// Counts units that have just been painted as the coat's.
pub fn Origins.add_to_coat(edit self, cell: Cell, units: Units) {
  proved require @coat.left_in(cell) + units <= @held_by(:algae(cell)).of[@coat.ground]

  @coat.lay(cell, units)
}

// Takes what's left of the coat out of a cell.
pub fn Origins.unpaint(edit self, cell: Cell) {
  @holdings[index_of(:algae(cell))].of[@coat.ground] -= @coat.left_in(cell)
  @given.of[@coat.ground] -= @coat.left_in(cell)
  @coat.clear(cell)
}

// Each unit that has left one holder has reached the other, and is still of the same ground.
pub spec fn Origins.has_moved(self, before: Origins, from: Holder, to: Holder, units: Int) -> Bool {
  require 0 <= units <= before.held_by(from).total()

  parts = if units == 0 { Tally {} } else { before.held_by(from).split(units) }
  keeps_grounds = every rank: Rank {
    @held_by(from).of[rank] == before.held_by(from).of[rank] - parts.of[rank]
      and @held_by(to).of[rank] == before.held_by(to).of[rank] + parts.of[rank]
  }

  leaves_others = every other: Holder {
    other == from or other == to or identical(@held_by(other), before.held_by(other))
  }

  keeps_grounds and leaves_others
}

pub fn Origins.move(edit self, from: Holder, to: Holder, units: Units) {
  proved require from != to, 0 < units <= @held_by(from).total()
  claim @has_moved(old self, from, to, units)
  claim @held_by(from).total() == (old self).held_by(from).total() - units
  claim @held_by(to).total() == (old self).held_by(to).total() + units

  parts = @held_by(from).split(units)
  @holdings[index_of(from)].subtract(parts)
  @holdings[index_of(to)].add(parts)
  if from is :algae(cell) { @coat.wear(cell, parts.of[@coat.ground]) }
}

pub fn Origins.retire(edit self, retired: Rank) {
  proved require retired != unmarked
  claim @given.is_after_retiring(retired, old @given)
  claim every holder: Holder {
    @held_by(holder).is_after_retiring(retired, (old self).held_by(holder))
  }

  spec before = @holdings
  for edit held in @holdings { held.retire(retired) }
  @given.retire(retired)
  @coat.follow_retirement(retired)
  prove every rank: Rank { @holdings.sum(held => held.of[rank]) == @given.of[rank] } by {
    sums_follow_retirement(before, @holdings, retired, rank)
  }
}

proof fn sums_follow_retirement(before: [Tally], after: [Tally], retired: Rank, rank: Rank) {
  require retired != unmarked, before.size == after.size
  require every index, held in after { held.is_after_retiring(retired, before[index]) }
  claim after.sum(held => held.of[rank])
    == if rank == unmarked {
      before.sum(held => held.of[unmarked]) + before.sum(held => held.of[retired])
    } else if rank < retired {
      before.sum(held => held.of[rank])
    } else if rank < tally.most_flags {
      before.sum(held => held.of[rank + 1])
    } else {
      0
    }

  if before.size > 0 {
    sums_follow_retirement(before[..before.size - 1], after[..after.size - 1], retired, rank)
  }
}

// Where each ground's units are now, by rank.
pub fn Origins.totals(self) -> List<Totals> {
  claim result.size == tally.rank_count
  claim every rank, totals in result {
    totals.algae + totals.birds + totals.chicks + totals.feathers == @given.of[rank]
  }

  algae = sum_of(@holdings[..first_bird])
  birds = sum_of(@holdings[first_bird..first_chick])
  chicks = sum_of(@holdings[first_chick..first_feather])
  feathers = sum_of(@holdings[first_feather..])
  List.filled_by(tally.rank_count, rank => Totals {
    algae: algae.of[rank],
    birds: birds.of[rank],
    chicks: chicks.of[rank],
    feathers: feathers.of[rank],
  })
}

fn sum_of(holdings: [Tally]) -> Tally {
  claim every rank: Rank { result.of[rank] == holdings.sum(held => held.of[rank]) }

  var sum = Tally {}
  for held in holdings { sum.add(held) }
  sum
}
