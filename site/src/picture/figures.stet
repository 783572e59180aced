// The GPU's copy of the creatures, and where each of them is between its turns.
import gpu
import shading { Vec2, random, smoothstep }
import ../life/ticks { Tick, ticks_per_second }
import ../life/track { Track }

pub type Posture = standing | feeding | marching | nesting | in_egg | begging

// A figure whose size is 0 isn't drawn.
pub data Figure {
  track: Track,
  shade: F32,
  posture: Posture = :standing,
  size: F32 = 1,
  is_dimmed: Bool = false,
}

// A figure at one moment. `quirk` is a random number that keeps it out of step with its neighbors.
pub data Pose {
  at: Vec2,
  facing: Vec2,
  altitude: F32,
  shade: F32,
  posture: Posture,
  quirk: F32,
  is_dimmed: Bool,
}

// `tick` is when the items were last brought up to date.
pub type Mirror<T: Plain> { pub readonly items: gpu.Buffer<T>, tick: Tick }

pub fn Mirror.new<T: Plain>(count: Size, tick: Tick, look: fn(Size) -> T) -> Mirror<T> {
  Mirror { items: gpu.Buffer.of(List.filled_by(count, index => look(index))), tick }
}

// Only the items that have had a turn are sent, and a second's worth of ticks covers them all.
pub fn Mirror.refresh<T: Plain>(edit self, tick: Tick, look: fn(Size) -> T) {
  for ago in 0..min(tick - @tick, ticks_per_second) {
    (start, end) = ticks.due_at(tick - ago, @items.size)
    @items.write(start, List.filled_by(end - start, offset => look(start + offset)))
  }

  @tick = tick
}

// Sends every item, for a change that didn't wait for its turn.
pub fn Mirror.refresh_all<T: Plain>(edit self, tick: Tick, look: fn(Size) -> T) {
  @items.write(0, List.filled_by(@items.size, index => look(index)))
  @tick = tick
}

// How far an item is from its last turn to its next, from 0 to 1. `since_tick` is the part of a
// tick that has passed.
pub fn Mirror.progress<T: Plain>(self, index: Size, since_tick: F32) -> F32 {
  group = (F32(index) + 0.5) * ticks_per_second / F32(@items.size)
  ticks_since = (F32(@tick % ticks_per_second) - group.floor() + 0.5).floor_mod(ticks_per_second)
  (ticks_since - 0.5 + since_tick) / ticks_per_second
}

// The path is a quadratic B-spline, so neither its speed nor its direction jumps at a turn.
pub fn Figure.pose(self, index: Size, progress: F32) -> Pose {
  Track { earlier, last, now } = @track
  (behind, ahead) = ((1 - progress).powi(2) / 2, progress.powi(2) / 2)
  between = 1 - behind - ahead
  Pose {
    at: earlier.at * behind + last.at * between + now.at * ahead,
    facing: (
      earlier.facing * behind + last.facing * between + now.facing * ahead
    ).normalize_or_zero(),
    altitude: earlier.altitude * behind + last.altitude * between + now.altitude * ahead,
    shade: @shade,
    posture: @posture,
    quirk: random(index),
    is_dimmed: @is_dimmed,
  }
}

// Goes from 0 to 1 as a bird takes off.
pub fn Pose.flight(self) -> F32 { smoothstep(0, 1.5, @altitude) }
