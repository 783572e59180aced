// Shed feathers, which blow across the water until they sink or wash up.
import shading { Vec2, direction, sin, vec2 }
import ../rules/counts { FeatherId, feather_count }
import ../rules/pigment { Holder, Ledger, Shade, deepest_shade }
import ./lake
import ./shallows { Shallows }
import ./ticks { Tick }
import ./track { Track, Waypoint }

pub const seconds_afloat = 40

// A feather is afloat for as long as the ledger says that it holds pigment.
pub data Feather { track: Track, seconds: u8 = 0 }

pub type Feathers { pub readonly all: List<Feather>, next: FeatherId = 0 }

pub fn Feathers.new() -> Feathers {
  Feathers { all: List.filled(feather_count, feather_at(Vec2.zero())) }
}

fn feather_at(at: Vec2) -> Feather {
  Feather { track: Track(Waypoint { at, facing: direction(at.x * 9) }) }
}

// When all of the feathers are afloat, the oldest sinks to make room.
pub fn Feathers.shed(edit self, from: Holder, units: Shade, at: Vec2, edit ledger: Ledger) {
  if units == 0 { return }
  @settle(@next, edit ledger)
  ledger.move(from, :feather(@next), units)
  @all[@next] = feather_at(at)
  @next = (@next + 1) % feather_count
}

pub fn Feathers.step(edit self, tick: Tick, shallows: Shallows, edit ledger: Ledger) {
  (start, end) = ticks.due_at(tick, feather_count)
  for id in start..end {
    if ledger.feathers[id] == 0 { continue }
    edit feather = @all[id]
    feather.drift()
    Track { last, now, .. } = feather.track
    has_washed_up = shallows.depth_at(now.at) < -0.02 <= shallows.depth_at(last.at)
    if has_washed_up or feather.seconds >= seconds_afloat { @settle(id, edit ledger) }
  }
}

// The breeze gathers feathers into long, wavy rows.
fn Feather.drift(edit self) {
  @seconds += 1
  @track.begin_turn()
  edit now = @track.now
  now.at += vec2(-1.6, 0.4 + sin(now.at.y / 9 + sin(now.at.x / 41) * 2.5) * 1.5)
  now.facing = now.facing.rotate(vec2(0.96, 0.28))
}

fn Feathers.settle(self, id: FeatherId, edit ledger: Ledger) {
  ledger.move(:feather(id), :litter(lake.cell_at(@all[id].track.now.at)), deepest_shade)
}
