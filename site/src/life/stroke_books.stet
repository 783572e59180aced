// Words for the world's claims about the brush and Undo. None of this runs. In each, `before` is
// the world or its habitat as the call began.
//
// The limit of six flags is spelled out on purpose, so that a slip in `most_flags` would break
// these claims, where it would otherwise change them too.
import ../rules/counts { Cell, cell_count }
import ../rules/pigment { Holder }
import ../rules/tally { Rank, most_flags, unmarked }
import ./habitat { Habitat }
import ./last_stroke { Progress }
import ./world { World }

// No bird, chick, nest or parade has changed.
pub spec fn touches_no_creature(before: World, world: World) -> Bool {
  (was, habitat) = (before.habitat, world.habitat)
  identical(world.birds, before.birds)
    and identical(habitat, Habitat { ..was, ledger: habitat.ledger, grounds: habitat.grounds })
    and habitat.ledger.birds == was.ledger.birds
    and habitat.ledger.chicks == was.ledger.chicks
}

pub spec fn touches_no_feather(before: Habitat, habitat: Habitat) -> Bool {
  habitat.ledger.feathers == before.ledger.feathers
    and habitat.ledger.litter == before.ledger.litter
}

// What was painted went to this cell, as units of the stroke's own ground. No unit that was already
// there has changed ground, unless the stroke founded a seventh.
pub spec fn adds_to_own_ground(
  before: Habitat,
  habitat: Habitat,
  cell: Cell,
  stroke: Progress,
) -> Bool {
  if habitat.grounds.founded == before.grounds.founded or before.grounds.flags.size < 6 {
    every holder: Holder {
      every rank: Rank {
        is_painted = holder == :algae(cell)
          and stroke is :begun(id)
          and rank == habitat.grounds.rank_of(id.ground)
        gain = if is_painted { habitat.ledger.painted - before.ledger.painted } else { 0 }
        habitat.ledger.origins.held_by(holder).of[rank]
          == before.ledger.origins.held_by(holder).of[rank] + gain
      }
    }
  }
}

// A stroke has just painted a cell. If it was fresh and added anything, it's now the last stroke,
// with a new coat. The coat has gained what was added if it's this stroke's, and otherwise nothing.
pub spec fn records_last_stroke(
  before: World,
  world: World,
  cell: Cell,
  was: Progress,
  stroke: Progress,
) -> Bool {
  added = world.habitat.ledger.algae[cell] - before.habitat.ledger.algae[cell]
  takes_over = was == :fresh and added > 0
  is_last = stroke is :begun(id) and world.last_stroke?.id == id
  (earlier, coat) = (before.habitat.ledger.origins.coat, world.habitat.ledger.origins.coat)
  records_paint = every other: Cell {
    gain = if other == cell and is_last { added } else { 0 }
    coat.laid[other] == (if takes_over { 0 } else { earlier.laid[other] }) + gain
      and coat.eaten[other] == if takes_over { 0 } else { earlier.eaten[other] }
  }

  names_last = if takes_over { is_last } else { world.last_stroke?.id == before.last_stroke?.id }
  names_last and records_paint and if added > 0 { stroke is :begun(_) }
}

// A seventh flag retires the stalest ground, whose units and figures all pass to Unmarked.
pub spec fn seventh_retires_stalest(before: Habitat, habitat: Habitat) -> Bool {
  if before.grounds.flags.size == 6 {
    retired = before.grounds.stalest()
    passes_units = every holder: Holder {
      habitat.ledger.origins.held_by(holder)
        .is_after_retiring(retired, before.ledger.origins.held_by(holder))
    }

    passes_units
      and habitat.grounds.mated.is_after_retiring(retired, before.grounds.mated)
      and habitat.grounds.fledged.is_after_retiring(retired, before.grounds.fledged)
      and identical(habitat.grounds.flags[..5], before.grounds.flags.without(retired - 1))
  }
}

// A cell loses what the last stroke put there and birds haven't eaten, and never more than it put.
pub spec fn takes_only_coat(before: World, world: World) -> Bool {
  coat = before.habitat.ledger.origins.coat
  every cell: Cell {
    taken = before.habitat.ledger.algae[cell] - world.habitat.ledger.algae[cell]
    0 <= taken <= coat.laid[cell]
      and if before.can_undo() { taken == coat.laid[cell] - coat.eaten[cell] }
  }
}

// A ground that the last stroke founded retires. Otherwise every flag stands, and no unit changes
// ground.
pub spec fn retires_only_what_it_founded(before: World, world: World) -> Bool {
  (was, habitat) = (before.habitat, world.habitat)
  ground = was.ledger.origins.coat.ground
  if before.last_stroke?.is_founder == true and ground != unmarked {
    keeps_others = every holder: Holder {
      every rank in 1..most_flags {
        habitat.ledger.origins.held_by(holder).of[rank]
          == was.ledger.origins.held_by(holder).of[if rank < ground { rank } else { rank + 1 }]
      }
    }

    keeps_others
      and identical(habitat.grounds.flags, was.grounds.flags.without(ground - 1))
      and habitat.grounds.mated.is_after_retiring(ground, was.grounds.mated)
      and habitat.grounds.fledged.is_after_retiring(ground, was.grounds.fledged)
  } else {
    habitat.grounds.flags.size == was.grounds.flags.size
      and if before.can_undo() { habitat.ledger.has_unpainted(was.ledger, cell_count) }
  }
}
