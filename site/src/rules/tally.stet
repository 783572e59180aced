// A count for each feeding ground, and how units are split among grounds.

pub const most_flags = 6
pub const rank_count = most_flags + 1

// A ground's place in order of age. Unmarked is first, and when a ground retires, each younger one
// moves up. So a tie, which goes to the older ground, always goes to the lower rank.
pub type Rank = Int where 0 <= it < rank_count
pub const unmarked: Rank = 0

pub data Tally { of: [Size; rank_count] = [0; rank_count] }

pub fn Tally.only(rank: Rank, count: Size) -> Tally {
  claim every other: Rank {
    result.of[other] == if other == rank { count } else { 0 }
  }

  var tally = Tally {}
  tally.of[rank] = count
  tally
}

pub fn Tally.total(self) -> Int { @of.sum() }

pub fn Tally.add(edit self, other: Tally) {
  claim every rank: Rank { @of[rank] == (old @of)[rank] + other.of[rank] }
  claim @total() == (old self).total() + other.total()

  for rank in 0..rank_count { @of[rank] += other.of[rank] }
}

pub fn Tally.subtract(edit self, other: Tally) {
  proved require every rank: Rank { other.of[rank] <= @of[rank] }
  claim every rank: Rank { @of[rank] == (old @of)[rank] - other.of[rank] }
  claim @total() == (old self).total() - other.total()

  for rank in 0..rank_count { @of[rank] -= other.of[rank] }
}

// The ground that has the most. If none has any, that's Unmarked.
pub fn Tally.leader(self) -> Rank {
  claim every rank: Rank {
    @of[rank] < @of[result] or (@of[rank] == @of[result] and rank >= result)
  }

  var leader = unmarked
  for rank in 1..rank_count {
    if @of[rank] > @of[leader] { leader = rank }
  }

  leader
}

// Which grounds these many of the units are of.
pub fn Tally.split(self, units: Size) -> Tally {
  proved require 0 < units <= @total()
  claim result.total() == units

  // Each part is the ground's share, rounded down or else up.
  claim every rank: Rank { @rounding(units, result, rank) is 0 | 1 }
  claim @rounds_fairly(units, result)

  // No ground gives more than it has.
  claim every rank: Rank { result.of[rank] <= @of[rank] }

  total = @total()
  var parts = Tally {}, remainders = Tally {}
  for rank in 0..rank_count {
    invariant parts.of[..rank].sum() * total + remainders.of[..rank].sum()
      == @of[..rank].sum() * units
    invariant every done in 0..rank {
      @rounding(units, parts, done) == 0 and remainders.of[done] == @remainder(units, done)
    }

    parts.of[rank] = @of[rank] * units / total
    remainders.of[rank] = @of[rank] * units % total
  }

  for placed in parts.total()..units {
    // The remainders that haven't been used cover the units that are still left over.
    invariant parts.total() == placed and remainders.total() >= (units - placed) * total
    invariant every rank: Rank {
      if @rounding(units, parts, rank) == 0 {
        remainders.of[rank] == @remainder(units, rank)
      } else {
        @rounding(units, parts, rank) == 1
          and remainders.of[rank] == 0
          and @remainder(units, rank) > 0
      }
    }

    invariant @rounds_fairly(units, parts)

    rank = remainders.leader()
    parts.of[rank] += 1
    remainders.of[rank] = 0
  }

  parts
}

// No part is rounded up while one that has a better right to it is rounded down.
spec fn Tally.rounds_fairly(self, units: Int, parts: Tally) -> Bool {
  require @total() > 0

  every up: Rank {
    every down: Rank {
      if @rounding(units, parts, up) > @rounding(units, parts, down) {
        @remainder(units, up) > @remainder(units, down)
          or (@remainder(units, up) == @remainder(units, down) and up < down)
      }
    }
  }
}

spec fn Tally.rounding(self, units: Int, parts: Tally, rank: Rank) -> Int {
  require @total() > 0

  parts.of[rank] - @of[rank] * units / @total()
}

spec fn Tally.remainder(self, units: Int, rank: Rank) -> Int {
  require @total() > 0

  @of[rank] * units % @total()
}

// Unmarked has gained all that was the retired ground's, and every other has just what it had.
pub spec fn Tally.is_after_retiring(self, retired: Rank, before: Tally) -> Bool {
  keeps_others = every rank in 1..most_flags {
    @of[rank] == before.of[if rank < retired { rank } else { rank + 1 }]
  }

  @of[unmarked] == before.of[unmarked] + before.of[retired]
    and keeps_others
    and @of[most_flags] == 0
    and @total() == before.total()
}

pub fn Tally.retire(edit self, retired: Rank) {
  proved require retired != unmarked
  claim @is_after_retiring(retired, old self)

  @of[unmarked] += @of[retired]
  for rank in retired..most_flags { @of[rank] = @of[rank + 1] }
  @of[most_flags] = 0
}
