// The lake's clock. At each tick a fiftieth of the birds take a turn, so each of them decides once
// a second, and the picture glides it from one turn's place to the next.

pub const ticks_per_second = 50

pub type Tick = u32

pub fn seconds_at(tick: Tick) -> F32 { F32(tick) / ticks_per_second }

// The start and the end of the run of `count` things whose turn it is.
pub fn due_at(tick: Tick, count: Size) -> (Size, Size) {
  share = count / ticks_per_second
  start = Int(tick % ticks_per_second) * share
  (start, start + share)
}
