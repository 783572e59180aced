import random
import ./pigment { Ledger, empty_ledger }
import ./tally { rank_count, tally_of }

fn give(edit ledger: Ledger, to: Holder, counts: [Algae]) {
  for rank, units in counts {
    ledger.paint(0, units, rank)
    ledger.move(:algae(0), to, units)
  }
}

test "a feather takes its share of each ground from its bird" {
  var ledger = empty_ledger()
  give(edit ledger, :bird(0), [7, 20, 13])
  ledger.move(:bird(0), :feather(0), 8)
  expect ledger.origins.held_by(:feather(0)) == tally_of([1, 4, 3])
  expect ledger.origins.held_by(:bird(0)) == tally_of([6, 16, 10])
}

test "a parent that's evenly split feeds the older ground's unit, and then belongs to the other" {
  var ledger = empty_ledger()
  give(edit ledger, :bird(0), [0, 5, 5])
  expect ledger.origins.ground_of(:bird(0)) == 1 and ledger.origins.ground_of(:chick(0)) == unmarked

  ledger.move(:bird(0), :chick(0), 1)
  expect ledger.origins.held_by(:chick(0)) == tally_of([0, 1])
  expect ledger.origins.ground_of(:bird(0)) == 2 and ledger.origins.ground_of(:chick(0)) == 1
}

test "only the part of a mouthful that a bird has room for is split" {
  var ledger = empty_ledger()
  give(edit ledger, :bird(0), [99])
  give(edit ledger, :algae(1), [0, 400, 600])
  ledger.move(:algae(1), :bird(0), 8)
  expect ledger.origins.held_by(:bird(0)) == tally_of([99, 0, 1])
  expect ledger.origins.held_by(:algae(1)) == tally_of([0, 400, 599])
}

// The first and the last of each kind are neighbors in the list.
const holders: List<Holder> = [
  :algae(0), :algae(cell_count - 1), :bird(0), :bird(bird_count - 1), :chick(0),
  :chick(nest_count - 1), :feather(0), :feather(feather_count - 1), :litter(0),
  :litter(cell_count - 1),
]

// A slow model, in which a holder has a list of its units. It's kept apart from the code on
// purpose.
data Unit { ground: Int, is_of_coat: Bool = false }

fn count_of(units: [Unit], ground: Int) -> Size { units.count(unit => unit.ground == ground) }

fn take_units(edit units: List<Unit>, count: Int) -> List<Unit> {
  grounds = List.filled_by(rank_count, ground => ground)
  shares = grounds.map(ground => count_of(units, ground) * count)
  var taken = grounds.flat_map(ground => List.filled(shares[ground] / units.size, ground))
  by_remainder = grounds.sorted_by(ground => (-(shares[ground] % units.size), ground))
  taken.extend(by_remainder[..count - taken.size])
  for ground in taken {
    index = units.find(Unit { ground, is_of_coat: true }) else units.find(Unit { ground })
    _ = units.remove(index else panic("it has no such unit"))
  }

  taken.map(ground => Unit { ground })
}

test "through painting, unpainting, moving and retiring, the origins agree with a list of units" {
  var ledger = empty_ledger(), model = List.filled(holders.size, List<Unit>())
  var dice = random.new(each(1, 2, 3))
  for step in 1..=1_500 {
    (from, to) = (dice.below(holders.size), dice.below(holders.size))
    (units, ground) = (dice.below(120), dice.below(rank_count))
    before = ledger.held_by(holders[to])
    if step % 100 == 0 and ground != unmarked {
      ledger.retire(ground)
      for edit held in model {
        for edit unit in held {
          if unit.ground == ground {
            unit.ground = 0
          } else if unit.ground > ground {
            unit.ground -= 1
          }
        }
      }
    } else if step % 70 == 1 {
      ledger.begin_coat(ground)
      for edit held in model { held = held.map(unit => Unit { ground: unit.ground }) }
    } else if step % 110 == 9 {
      ledger.unpaint()
      for edit held in model { held.retain(unit => not unit.is_of_coat) }
    } else if holders[to] is :algae(cell) and step % 2 == 0 {
      is_of_coat = step % 4 == 0
      rank = if is_of_coat { ledger.origins.coat.ground } else { ground }
      if is_of_coat { ledger.paint_coat(cell, units) } else { ledger.paint(cell, units, rank) }
      added = ledger.held_by(holders[to]) - before
      model[to].extend(List.filled(added, Unit { ground: rank, is_of_coat }))
    } else if from != to {
      ledger.move(holders[from], holders[to], units)
      moved = ledger.held_by(holders[to]) - before
      if moved > 0 {
        taken = take_units(edit model[from], moved)
        model[to].extend(taken)
      }
    }

    for index, holder in holders {
      expect model[index].size == ledger.held_by(holder)
      expect ledger.origins.held_by(holder)
        == tally_of(List.filled_by(rank_count, rank => count_of(model[index], rank)))
    }

    expect ledger.painted == model.sum(held => held.size)
  }

  for rank, totals in ledger.origins.totals() {
    counts = model.map(held => Int(count_of(held, rank)))
    expect ledger.origins.given.of[rank] == counts.sum()
    expect totals == Totals {
      algae: counts[..2].sum(),
      birds: counts[2..4].sum(),
      chicks: counts[4..6].sum(),
      feathers: counts[6..].sum(),
    }
  }
}
