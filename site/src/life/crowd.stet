// Which spots have a bird standing on them, so that a crowd packs tightly but doesn't pile up.
import shading { Vec2 }
import ../rules/counts { cell_count }
import ./lake
import ./ticks { Tick, ticks_per_second }

const spot_width = 1.6
const spots_across = 1_000
const spots_down = 625

// A bird holds its spot until its next turn, so one that leaves has nothing to give back.
// `calm_from` is when each cell stops being a bad place to rest.
pub type Crowd { free_from: List<Tick>, calm_from: List<Tick> }

pub fn Crowd.new() -> Crowd {
  Crowd {
    free_from: List.filled(spots_across * spots_down, 0),
    calm_from: List.filled(cell_count, 0),
  }
}

pub fn Crowd.has_room(self, at: Vec2, now: Tick) -> Bool { @free_from[spot_at(at)] <= now }

pub fn Crowd.stand(edit self, at: Vec2, now: Tick) {
  @free_from[spot_at(at)] = now + ticks_per_second + 1
}

// Makes the resting birds here get out of the way.
pub fn Crowd.stir(edit self, at: Vec2, now: Tick) {
  @calm_from[lake.cell_at(at)] = now + ticks_per_second + 1
}

pub fn Crowd.is_calm(self, at: Vec2, now: Tick) -> Bool { @calm_from[lake.cell_at(at)] <= now }

fn spot_at(at: Vec2) -> Int {
  column = (at.x / spot_width).to_int_clamped(0, spots_across - 1)
  row = (at.y / spot_width).to_int_clamped(0, spots_down - 1)
  row * spots_across + column
}
