// The feeding grounds, their flags, and what their birds have done. Their pigment is in the ledger.
import shading { Vec2 }
import ../rules/counts { NestId, nest_count }
import ../rules/tally { Rank, Tally, most_flags, unmarked }

// A stroke that begins within this many paces of a flag is of that flag's ground.
const reach = 60

// A ground keeps its number for good, while its rank changes as older grounds retire.
pub type GroundNumber = Size
pub const unmarked_number: GroundNumber = 0

pub fn name_of(number: GroundNumber) -> Text {
  if number == unmarked_number { "Unmarked" } else { "Ground {number}" }
}

// `last_painted` is what the count of paintings was when this ground last had one.
pub data Flag { number: GroundNumber, at: Vec2, last_painted: Size }

// Unmarked has no flag, so a flag's rank is one more than its index. `paintings` counts the times
// that a cell has been painted, which puts strokes in order even in a pause. `raised_on` has, for
// each nest, the ground that its latest chick belonged to when it had just grown.
pub type Grounds {
  pub readonly flags: List<Flag> = [],
  pub readonly founded: Size = 0,
  pub readonly mated: Tally = Tally {},
  pub readonly fledged: Tally = Tally {},
  pub readonly paintings: Size = 0,
  raised_on: List<GroundNumber>,
} where raised_on.size == nest_count
  // The 6 is spelled out on purpose, so that this checks `most_flags`.
  claim @flags.size <= 6
  // The flags are in order of age, and no two have the same number.
  claim every flag in @flags { 1 <= flag.number <= @founded }
  claim every later in 0..@flags.size {
    every earlier in 0..later { @flags[earlier].number < @flags[later].number }
  }

pub fn Grounds.new() -> Grounds {
  Grounds { raised_on: List.filled(nest_count, unmarked_number) }
}

pub fn Grounds.number_of(self, rank: Rank) -> GroundNumber {
  if rank == unmarked { unmarked_number } else { @flags[rank - 1].number }
}

// Whatever was a retired ground's is now Unmarked.
pub fn Grounds.rank_of(self, number: GroundNumber) -> Rank {
  claim result <= @flags.size
  claim every index, flag in @flags { (flag.number == number) == (result == index + 1) }

  index = @flags.find_where(flag => flag.number == number) else return unmarked
  index + 1
}

// The ground whose flag is nearest to a place, if any is within reach.
pub fn Grounds.nearest(self, place: Vec2) -> GroundNumber? {
  flag = try @flags.min_by(flag => (flag.at - place).length_squared())
  if (flag.at - place).length_squared() <= reach * reach { flag.number } else { none }
}

// The ground that has gone longest without paint.
pub fn Grounds.stalest(self) -> Rank {
  proved require not @flags.is_empty()
  claim 1 <= result <= @flags.size
  claim every flag in @flags { @flags[result - 1].last_painted <= flag.last_painted }

  stalest = @flags.min_by(flag => flag.last_painted) else panic("there are flags")
  @rank_of(stalest.number)
}

pub fn Grounds.found(edit self, at: Vec2) -> GroundNumber {
  proved require @flags.size < most_flags

  // No number is used twice.
  claim result == old @founded + 1 and @founded == result

  @founded += 1
  @flags.push(Flag { number: @founded, at, last_painted: @paintings })
  @founded
}

pub fn Grounds.note_paint(edit self, number: GroundNumber) {
  @paintings += 1
  @set_last_painted(number, @paintings)
}

pub fn Grounds.set_last_painted(edit self, number: GroundNumber, painting: Size) {
  claim every other: GroundNumber { @rank_of(other) == (old self).rank_of(other) }

  rank = @rank_of(number)
  if rank != unmarked { @flags[rank - 1].last_painted = painting }
}

pub fn Grounds.retire(edit self, rank: Rank) {
  proved require 1 <= rank <= @flags.size

  // Each younger ground moves up.
  claim every number: GroundNumber {
    was = (old self).rank_of(number)
    @rank_of(number) == if was == rank { unmarked } else if was > rank { was - 1 } else { was }
  }

  _ = @flags.remove(rank - 1)
  @mated.retire(rank)
  @fledged.retire(rank)
}

pub fn Grounds.count_mated(edit self, rank: Rank) { @mated.of[rank] += 1 }

// A chick isn't counted until it leaves, and by then it has shed all its pigment.
pub fn Grounds.note_grown(edit self, nest: NestId, rank: Rank) {
  @raised_on[nest] = @number_of(rank)
}

pub fn Grounds.count_fledged(edit self, nest: NestId) {
  @fledged.of[@rank_of(@raised_on[nest])] += 1
}
