// The lake and its birds, a tick at a time.
import shading { Vec2, vec2 }
import ../rules/counts { BirdId, Cell, NestId, bird_count, cell_count, nest_count }
import ../rules/pigment { Algae, Holder, thickest_algae }
import ../rules/tally { Rank, most_flags, unmarked }
import ./bird { Bird }
import ./books
import ./feeding
import ./grounds { GroundNumber, Mark }
import ./lake
import ./marching
import ./chicks
import ./nesting
import ./regrowth { Regrowth }
import ./resting
import ./track { Track, Waypoint }
import ./habitat { Habitat }
import ./ticks

// Other modules can change it only by `step`, `paint` and `undo`.
pub type World {
  pub readonly birds: List<Bird>,
  pub readonly habitat: Habitat,
  regrowth: Regrowth = Regrowth(),
} where birds.size == bird_count
  claim every id: BirdId { @birds[id].id == id }
  // A parade's size and shade are those of the birds that are in it now.
  claim every id: BirdId { books.has_true_shade(@birds[id], @habitat) }
  claim every index: Size {
    @habitat.parades.size_of(index) == @birds.count(bird => books.marches_in(bird, index))
  }
  claim every index: Size {
    @habitat.parades.total_shade_of(index) == @birds.sum(bird => books.shade_brought(bird, index))
  }
  // No marcher ever stands on land or in deep water.
  claim every id: BirdId { books.marches_in_shallows(@birds[id], @habitat) }
  // A bird that has a mate does nothing but go to their nest, and one that's waiting to be chosen
  // is still in that parade.
  claim every id: BirdId { books.is_faithful(@birds[id], @habitat) }
  claim every index: Size {
    if @habitat.parades.suitor_of(index) is some(id) { books.marches_in(@birds[id], index) }
  }
  // There's no pigment of a ground that has no flag, but for Unmarked.
  claim every rank: Rank {
    rank <= @habitat.grounds.flags.size or @habitat.ledger.origins.given.of[rank] == 0
  }
  // The ledger's coat is of the same ground as the stroke that can be undone.
  claim if @habitat.grounds.undoable is some(stroke) {
    @habitat.ledger.origins.coat.ground == @habitat.grounds.rank_of(stroke.mark.ground)
  }
  // A chick hatches with no pigment, and leaves with none.
  claim every id: NestId {
    @habitat.colony.nests[id].stage is :chick | :fledgling or @habitat.ledger.chicks[id] == 0
  }

pub fn World.new(seed: u32) -> World {
  var habitat = Habitat(seed), birds = List<Bird>()
  for id in 0..bird_count {
    invariant birds.size == id
      and every at, bird in birds { bird.id == at and bird.activity is :resting }
    invariant habitat.parades.all.is_empty()

    birds.push(settle(id, edit habitat))
  }

  World { birds, habitat }
}

fn settle(id: BirdId, edit habitat: Habitat) -> Bird {
  is_loner = habitat.dice.chance(0.07)
  lane = habitat.dice.within(if is_loner { 4.5 } else { 1 }).x
  var at = habitat.shallows.place_in_flock(lane, edit habitat.dice)
  while not habitat.crowd.has_room(at, 0) {
    at = habitat.shallows.place_in_flock(lane, edit habitat.dice)
  }

  habitat.crowd.stand(at, 0)
  facing =
    (habitat.shallows.drift_at(at, lane) + habitat.dice.within(0.3)).normalize() else vec2(1, 0)
  Bird { id, lane, haunt: at, track: Track(Waypoint { at, facing }) }
}

// Algae take hold only in the shallows. `middle` is the middle of the brush, and `mark` is the
// stroke's, which it gets when it first adds some. If it's undoable, it then takes the place of
// the last stroke that was.
pub fn World.paint(
  edit self,
  cell: Cell,
  units: Algae,
  middle: Vec2,
  edit mark: Mark?,
  is_undoable: Bool,
) {
  // The brush touches no bird, chick, nest or parade.
  claim identical(@birds, old @birds)
  claim identical(@habitat, Habitat {
    ..old @habitat,
    ledger: @habitat.ledger,
    grounds: @habitat.grounds,
  })

  claim @habitat.ledger.birds == old @habitat.ledger.birds
  claim @habitat.ledger.chicks == old @habitat.ledger.chicks

  // A stroke that adds nothing changes nothing, and one that has a ground keeps it.
  claim if @habitat.ledger.painted == old @habitat.ledger.painted {
    identical(self, old self) and mark == old mark
  }

  claim if old mark is not none { mark == old mark }

  // No unit that was already there changes ground, unless this founds a seventh.
  claim if @habitat.grounds.founded == old @habitat.grounds.founded
      or old @habitat.grounds.flags.size < 6 {
    every holder: Holder {
      every rank: Rank {
        is_painted = holder == :algae(cell)
          and mark is some(own)
          and rank == @habitat.grounds.rank_of(own.ground)
        gain = if is_painted { @habitat.ledger.painted - old @habitat.ledger.painted } else { 0 }
        @habitat.ledger.origins.held_by(holder).of[rank]
          == (old @habitat.ledger.origins).held_by(holder).of[rank] + gain
      }
    }
  }

  // The coat holds just what the undoable stroke has put in each cell.
  claim books.keeps_coat(old @habitat, @habitat, cell, mark, is_undoable and old mark is none)

  has_room = @habitat.ledger.algae[cell] < thickest_algae
  if units == 0 or not has_room or not @habitat.shallows.has(lake.center_of(cell)) { return }
  own = mark else @begin_stroke(middle, is_undoable)
  mark = own
  rank = @habitat.grounds.rank_of(own.ground)
  @habitat.ledger.paint(cell, units, rank, is_of_coat: @habitat.grounds.undoable?.mark == own)
  @habitat.grounds.note_paint(own)
}

fn World.begin_stroke(edit self, middle: Vec2, is_undoable: Bool) -> Mark {
  nearest = @habitat.grounds.nearest(middle)
  ground = nearest else @found_ground(middle)
  mark = Mark { ground, began: @habitat.grounds.paintings }
  if is_undoable {
    @habitat.grounds.make_undoable(mark, is_founder: nearest is none)
    @habitat.ledger.begin_coat(@habitat.grounds.rank_of(ground))
  }

  mark
}

fn World.found_ground(edit self, at: Vec2) -> GroundNumber {
  // A seventh flag retires the stalest ground, whose units and figures all pass to Unmarked.
  spec before = old @habitat
  claim if before.grounds.flags.size == 6 {
    retired = before.grounds.stalest()
    passes_units = every holder: Holder {
      @habitat.ledger.origins.held_by(holder)
        .is_after_retiring(retired, before.ledger.origins.held_by(holder))
    }

    passes_units
      and @habitat.grounds.mated.is_after_retiring(retired, before.grounds.mated)
      and @habitat.grounds.fledged.is_after_retiring(retired, before.grounds.fledged)
      and identical(@habitat.grounds.flags[..5], before.grounds.flags.without(retired - 1))
  }

  if @habitat.grounds.flags.size == most_flags { @retire(@habitat.grounds.stalest()) }
  @habitat.grounds.found(at)
}

fn World.retire(edit self, ground: Rank) {
  proved require 1 <= ground <= @habitat.grounds.flags.size

  @habitat.ledger.retire(ground)
  @habitat.grounds.retire(ground)
}

pub fn World.can_undo(self) -> Bool { @habitat.grounds.undoable is not none }

// Takes back the latest stroke that added algae. What birds have eaten of it stays in the lake, so
// a ground that it founded has to retire.
pub fn World.undo(edit self) {
  spec before = old @habitat
  spec coat = before.ledger.origins.coat

  // It touches no bird, chick, feather, nest or parade.
  claim identical(@birds, old @birds) and identical(@regrowth, old @regrowth)
  claim identical(@habitat, Habitat {
    ..before,
    ledger: @habitat.ledger,
    grounds: @habitat.grounds,
  })

  claim @habitat.ledger.birds == before.ledger.birds
  claim @habitat.ledger.chicks == before.ledger.chicks
  claim @habitat.ledger.feathers == before.ledger.feathers
  claim @habitat.ledger.litter == before.ledger.litter
  claim @habitat.ledger.at_start == before.ledger.at_start

  // Only one stroke can be undone, and its ground's number isn't used again.
  claim not @can_undo() and @habitat.grounds.founded == before.grounds.founded
  claim if not old @can_undo() { identical(self, old self) }

  // A cell loses what the stroke put there and birds haven't eaten, and never more than it put.
  claim every cell: Cell {
    taken = before.ledger.algae[cell] - @habitat.ledger.algae[cell]
    0 <= taken <= coat.laid[cell]
      and if old @can_undo() { taken == coat.laid[cell] - coat.eaten[cell] }
  }

  // A ground that the stroke founded retires. Otherwise every flag stands, and no unit changes
  // ground.
  spec retires = before.grounds.undoable?.is_founder == true and coat.ground != unmarked
  claim if retires {
    keeps_others = every holder: Holder {
      every rank in 1..most_flags {
        @habitat.ledger.origins.held_by(holder).of[rank]
          == before.ledger.origins.held_by(holder).of[
            if rank < coat.ground { rank } else { rank + 1 }
          ]
      }
    }

    keeps_others
      and identical(@habitat.grounds.flags, before.grounds.flags.without(coat.ground - 1))
      and @habitat.grounds.mated.is_after_retiring(coat.ground, before.grounds.mated)
      and @habitat.grounds.fledged.is_after_retiring(coat.ground, before.grounds.fledged)
  } else {
    @habitat.grounds.flags.size == before.grounds.flags.size
      and if old @can_undo() { @habitat.ledger.has_unpainted(before.ledger, cell_count) }
  }

  stroke = @habitat.grounds.forget_stroke() else return
  @habitat.ledger.unpaint()
  rank = @habitat.grounds.rank_of(stroke.mark.ground)
  if stroke.is_founder and rank != unmarked { @retire(rank) }
}

pub fn World.step(edit self) {
  // Nothing that happens by itself adds pigment, or takes any away.
  claim @habitat.ledger.painted == old @habitat.ledger.painted
  claim @habitat.ledger.at_start == old @habitat.ledger.at_start

  // Nor does it change what any ground was given, or touch a flag.
  claim identical(@habitat.ledger.origins.given, old @habitat.ledger.origins.given)
  claim identical(@habitat.grounds.flags, old @habitat.grounds.flags)

  // Nor does it change which stroke can be undone, or the record of what that put in each cell.
  claim identical(@habitat.grounds.undoable, old @habitat.grounds.undoable)
  claim identical(@habitat.ledger.origins.coat.laid, old @habitat.ledger.origins.coat.laid)

  // Only its own two parents feed a chick, and they stay together until it has grown.
  claim books.only_parents_feed(old @habitat, @habitat)
  claim books.parents_stay(old @habitat, @habitat)

  @habitat.step()
  @regrowth.step(edit @habitat)
  @move_birds()
  @grow_chicks()
}

fn World.move_birds(edit self) {
  claim books.keeps_chicks(old @habitat, @habitat)

  (start, end) = ticks.due_at(@habitat.tick, bird_count)
  for id in start..end { @give_turn(id) }
}

fn World.grow_chicks(edit self) {
  claim books.only_parents_feed(old @habitat, @habitat)
  claim books.parents_stay(old @habitat, @habitat)

  (start, end) = ticks.due_at(@habitat.tick, nest_count)
  for id in start..end { chicks.grow(id, edit @habitat) }
}

fn World.give_turn(edit self, id: BirdId) {
  claim books.joins_rightly(old @birds[id], old @habitat, @birds[id], @habitat)
  claim books.leaves_rightly(old @birds[id], old @habitat, @birds[id])
  claim books.keeps_chicks(old @habitat, @habitat)

  take_turn(edit @birds[id], edit @habitat)
}

fn take_turn(edit bird: Bird, edit habitat: Habitat) {
  proved require books.agree(bird, habitat)
  claim books.keeps_parades(old bird, old habitat, bird, habitat)
  claim books.keeps_pairs(old bird, old habitat, bird, habitat)
  claim books.keeps_chicks(old habitat, habitat)

  bird.track.begin_turn()
  if bird.destination is some(destination) {
    if bird.track.now.fly_toward(destination) { bird.destination = none }
    return
  }

  bird.seconds += 1
  match bird.activity {
    :resting => resting.rest(edit bird, edit habitat)
    :feeding(cell) => feeding.feed(edit bird, cell, edit habitat)
    :marching(member) => marching.march(edit bird, member, edit habitat)
    :nesting(nest) => nesting.tend(edit bird, nest, edit habitat)
  }
}

// The next bird that's doing more than resting, or simply the next if there's none.
pub fn World.busy_bird_after(self, id: BirdId) -> BirdId {
  for offset in 1..bird_count {
    other = (id + offset) % bird_count
    if @birds[other].activity is not :resting { return other }
  }

  (id + 1) % bird_count
}
