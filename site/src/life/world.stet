// The lake and its birds, a tick at a time.
import shading { Vec2, vec2 }
import ../rules/counts { BirdId, Cell, NestId, bird_count, nest_count }
import ../rules/pigment { Algae, thickest_algae }
import ../rules/tally { Rank, most_flags, unmarked }
import ./bird { Bird }
import ./books
import ./feeding
import ./grounds { GroundNumber }
import ./lake
import ./last_stroke { LastStroke, Progress, StrokeId }
import ./marching
import ./chicks
import ./nesting
import ./regrowth { Regrowth }
import ./resting
import ./stroke_books
import ./track { Track, Waypoint }
import ./habitat { Habitat }
import ./ticks

// Other modules can change it only by `step`, `paint` and `undo`.
pub type World {
  pub readonly birds: List<Bird>,
  pub readonly habitat: Habitat,
  pub readonly last_stroke: LastStroke? = none,
  regrowth: Regrowth = Regrowth(),
} where birds.size == bird_count
  claim every id: BirdId { @birds[id].id == id }
  // A parade's size and shade are those of the birds that are in it now.
  claim every id: BirdId { books.has_true_shade(@birds[id], @habitat) }
  claim every index: Size {
    @habitat.parades.size_of(index) == @birds.count(bird => books.marches_in(bird, index))
  }
  claim every index: Size {
    @habitat.parades.total_shade_of(index) == @birds.sum(bird => books.shade_brought(bird, index))
  }
  // No marcher ever stands on land or in deep water.
  claim every id: BirdId { books.marches_in_shallows(@birds[id], @habitat) }
  // A bird that has a mate does nothing but go to their nest, and one that's waiting to be chosen
  // is still in that parade.
  claim every id: BirdId { books.is_faithful(@birds[id], @habitat) }
  claim every index: Size {
    if @habitat.parades.suitor_of(index) is some(id) { books.marches_in(@birds[id], index) }
  }
  // There's no pigment of a ground that has no flag, but for Unmarked.
  claim every rank: Rank {
    rank <= @habitat.grounds.flags.size or @habitat.ledger.origins.given.of[rank] == 0
  }
  // The last stroke is of a ground that has been founded, and its coat is of the same one.
  claim if @last_stroke is some(last) { last.id.ground <= @habitat.grounds.founded }
  claim if @last_stroke is some(last) {
    @habitat.ledger.origins.coat.ground == @habitat.grounds.rank_of(last.id.ground)
  }
  // A chick hatches with no pigment, and leaves with none.
  claim every id: NestId {
    @habitat.colony.nests[id].stage is :chick | :fledgling or @habitat.ledger.chicks[id] == 0
  }

pub fn World.new(seed: u32) -> World {
  var habitat = Habitat(seed), birds = List<Bird>()
  for id in 0..bird_count {
    invariant birds.size == id
      and every at, bird in birds { bird.id == at and bird.activity is :resting }
    invariant habitat.parades.all.is_empty()

    birds.push(settle(id, edit habitat))
  }

  World { birds, habitat }
}

fn settle(id: BirdId, edit habitat: Habitat) -> Bird {
  is_loner = habitat.dice.chance(0.07)
  lane = habitat.dice.within(if is_loner { 4.5 } else { 1 }).x
  var at = habitat.shallows.place_in_flock(lane, edit habitat.dice)
  while not habitat.crowd.has_room(at, 0) {
    at = habitat.shallows.place_in_flock(lane, edit habitat.dice)
  }

  habitat.crowd.stand(at, 0)
  facing =
    (habitat.shallows.drift_at(at, lane) + habitat.dice.within(0.3)).normalize() else vec2(1, 0)
  Bird { id, lane, haunt: at, track: Track(Waypoint { at, facing }) }
}

// Algae take hold only in the shallows. `middle` is the middle of the brush, and `progress` is the
// stroke's. last_stroke.stet says what's recorded for Undo.
pub fn World.paint(edit self, cell: Cell, units: Algae, middle: Vec2, edit progress: Progress) {
  claim stroke_books.touches_no_creature(old self, self)
  claim stroke_books.adds_to_own_ground(old @habitat, @habitat, cell, progress)
  claim stroke_books.records_last_stroke(old self, self, cell, old progress, progress)

  // A stroke that has a ground keeps it, and one that adds nothing changes nothing.
  claim if old progress is :begun(_) { progress == old progress }
  claim if @habitat.ledger.painted == old @habitat.ledger.painted {
    identical(self, old self) and progress == old progress
  }

  has_room = @habitat.ledger.algae[cell] < thickest_algae
  if units == 0 or not has_room or not @habitat.shallows.has(lake.center_of(cell)) { return }
  stroke = match progress {
    :fresh => @begin_last_stroke(middle)
    :aside => @begin_stroke(middle)
    :begun(id) => id
  }

  progress = :begun(stroke)
  @add_algae(cell, units, stroke)
}

fn World.add_algae(edit self, cell: Cell, units: Algae, stroke: StrokeId) {
  // The proof of `paint` rests on these.
  claim stroke_books.adds_to_own_ground(old @habitat, @habitat, cell, :begun(stroke))
  claim stroke_books.records_last_stroke(old self, self, cell, :begun(stroke), :begun(stroke))

  @habitat.grounds.note_paint(stroke.ground)
  if @last_stroke?.id == stroke {
    @habitat.ledger.paint_coat(cell, units)
  } else {
    @habitat.ledger.paint(cell, units, @habitat.grounds.rank_of(stroke.ground))
    if edit @last_stroke is some(last) {
      last.note_other_paint(stroke.ground, @habitat.grounds.paintings)
    }
  }
}

fn World.begin_stroke(edit self, middle: Vec2) -> StrokeId {
  ground = @habitat.grounds.nearest(middle) else @found_ground(middle)
  StrokeId { ground, began: @habitat.grounds.paintings }
}

fn World.begin_last_stroke(edit self, middle: Vec2) -> StrokeId {
  founded_before = @habitat.grounds.founded
  id = @begin_stroke(middle)
  is_founder = id.ground > founded_before
  @last_stroke = LastStroke(id, is_founder, @habitat.grounds)
  @habitat.ledger.begin_coat(@habitat.grounds.rank_of(id.ground))
  id
}

fn World.found_ground(edit self, at: Vec2) -> GroundNumber {
  claim stroke_books.seventh_retires_stalest(old @habitat, @habitat)

  if @habitat.grounds.flags.size == most_flags { @retire(@habitat.grounds.stalest()) }
  @habitat.grounds.found(at)
}

fn World.retire(edit self, ground: Rank) {
  proved require 1 <= ground <= @habitat.grounds.flags.size

  @habitat.ledger.retire(ground)
  @habitat.grounds.retire(ground)
}

pub fn World.can_undo(self) -> Bool { @last_stroke is not none }

// Takes back the last stroke. What birds have eaten of it stays in the lake, so a ground that it
// founded has to retire.
pub fn World.undo(edit self) {
  claim stroke_books.takes_only_coat(old self, self)
  claim stroke_books.retires_only_what_it_founded(old self, self)
  claim stroke_books.touches_no_creature(old self, self)
  claim stroke_books.touches_no_feather(old @habitat, @habitat)
  claim identical(@regrowth, old @regrowth)
  claim @habitat.ledger.at_start == old @habitat.ledger.at_start

  // Only one stroke can be undone, and its ground's number isn't used again.
  claim not @can_undo() and @habitat.grounds.founded == old @habitat.grounds.founded
  claim if not old @can_undo() { identical(self, old self) }

  last = @last_stroke.take() else return
  @habitat.grounds.set_last_painted(last.id.ground, last.others_last_painted)
  @habitat.ledger.unpaint()
  rank = @habitat.grounds.rank_of(last.id.ground)
  if last.is_founder and rank != unmarked { @retire(rank) }
}

pub fn World.step(edit self) {
  // Nothing that happens by itself adds pigment, or takes any away.
  claim @habitat.ledger.painted == old @habitat.ledger.painted
  claim @habitat.ledger.at_start == old @habitat.ledger.at_start

  // Nor does it change what any ground was given, or touch a flag.
  claim identical(@habitat.ledger.origins.given, old @habitat.ledger.origins.given)
  claim identical(@habitat.grounds.flags, old @habitat.grounds.flags)

  // Nor does it change the last stroke, or the record of what that put in each cell.
  claim identical(@last_stroke, old @last_stroke)
  claim identical(@habitat.ledger.origins.coat.laid, old @habitat.ledger.origins.coat.laid)

  // Only its own two parents feed a chick, and they stay together until it has grown.
  claim books.only_parents_feed(old @habitat, @habitat)
  claim books.parents_stay(old @habitat, @habitat)

  @habitat.step()
  @regrowth.step(edit @habitat)
  @move_birds()
  @grow_chicks()
}

fn World.move_birds(edit self) {
  claim books.keeps_chicks(old @habitat, @habitat)

  (start, end) = ticks.due_at(@habitat.tick, bird_count)
  for id in start..end { @give_turn(id) }
}

fn World.grow_chicks(edit self) {
  claim books.only_parents_feed(old @habitat, @habitat)
  claim books.parents_stay(old @habitat, @habitat)

  (start, end) = ticks.due_at(@habitat.tick, nest_count)
  for id in start..end { chicks.grow(id, edit @habitat) }
}

fn World.give_turn(edit self, id: BirdId) {
  claim books.joins_rightly(old @birds[id], old @habitat, @birds[id], @habitat)
  claim books.leaves_rightly(old @birds[id], old @habitat, @birds[id])
  claim books.keeps_chicks(old @habitat, @habitat)

  take_turn(edit @birds[id], edit @habitat)
}

fn take_turn(edit bird: Bird, edit habitat: Habitat) {
  proved require books.agree(bird, habitat)
  claim books.keeps_parades(old bird, old habitat, bird, habitat)
  claim books.keeps_pairs(old bird, old habitat, bird, habitat)
  claim books.keeps_chicks(old habitat, habitat)

  bird.track.begin_turn()
  if bird.destination is some(destination) {
    if bird.track.now.fly_toward(destination) { bird.destination = none }
    return
  }

  bird.seconds += 1
  match bird.activity {
    :resting => resting.rest(edit bird, edit habitat)
    :feeding(cell) => feeding.feed(edit bird, cell, edit habitat)
    :marching(member) => marching.march(edit bird, member, edit habitat)
    :nesting(nest) => nesting.tend(edit bird, nest, edit habitat)
  }
}

// The next bird that's doing more than resting, or simply the next if there's none.
pub fn World.busy_bird_after(self, id: BirdId) -> BirdId {
  for offset in 1..bird_count {
    other = (id + offset) % bird_count
    if @birds[other].activity is not :resting { return other }
  }

  (id + 1) % bird_count
}
