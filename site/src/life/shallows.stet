// Where a bird can stand, and which way the resting flocks drift there.
import shading { Vec2, clamp, noise, saturate, smoothstep, vec2 }
import ../rules/counts { Cell, cell_count, columns, rows }
import ./dice { Dice }
import ./lake { cell_at, center_of }
import ./ticks { Tick, seconds_at }

// `contours` is the depth, bent by noise that changes slowly. Flocks gather along two of its level
// lines and file along them, so they make ribbons that wind around the lake and never run aground.
pub type Shallows { depths: List<F32>, contours: List<F32>, drifts: List<Vec2> }

const inshore_line = 0.17
const offshore_line = 0.63

pub fn Shallows.new() -> Shallows {
  depths = List.filled_by(cell_count, cell => lake.depth_at(center_of(cell)))
  contours = List.filled_by(cell_count, cell => contour(center_of(cell), depths[cell], 0))
  var shallows = Shallows { depths, contours, drifts: [] }
  shallows.drifts = List.filled_by(cell_count, cell => shallows.work_out_drift(cell, 0))
  shallows
}

fn contour(at: Vec2, depth: F32, time: F32) -> F32 {
  bend = noise(at / 150 + time * 0.003) * 0.75 + noise(at / 55 - time * 0.005) * 0.25 - 0.5
  depth + bend * saturate(depth) * saturate(1 - depth) * 4
}

// From 0 where the flocks hurry on in single file, to 1 where they linger and pile up.
fn comfort(at: Vec2, time: F32) -> F32 {
  smoothstep(0.3, 0.7, noise(at / 110 + vec2(40, time * 0.004)))
}

// Brings one row of cells up to date.
pub fn Shallows.step(edit self, tick: Tick) {
  first = Int(tick % rows) * columns
  for cell in first..first + columns {
    @contours[cell] = contour(center_of(cell), @depths[cell], seconds_at(tick))
    @drifts[cell] = @work_out_drift(cell, seconds_at(tick))
  }
}

fn Shallows.work_out_drift(self, cell: Cell, time: F32) -> Vec2 {
  outward = slope(@contours, cell).normalize_or_zero()
  ease = comfort(center_of(cell), time)
  along = outward.perpendicular() * (1 - ease * 0.8)
  along - outward * clamp(@distance_from_line(cell) / (8 + ease * 50), -1.2, 1.2)
}

// The distance is negative on the landward side of the nearer line.
fn Shallows.distance_from_line(self, cell: Cell) -> F32 {
  level = @contours[cell]
  line = if level < (inshore_line + offshore_line) / 2 { inshore_line } else { offshore_line }
  (level - F32(line)) / max(slope(@contours, cell).length(), 0.002)
}

fn slope(heights: [F32], cell: Cell) -> Vec2 {
  (at, across, down) = (center_of(cell), vec2(lake.cell_width, 0), vec2(0, lake.cell_width))
  vec2(
    heights[cell_at(at + across)] - heights[cell_at(at - across)],
    heights[cell_at(at + down)] - heights[cell_at(at - down)],
  ) / (2 * lake.cell_width)
}

pub fn Shallows.depth_at(self, at: Vec2) -> F32 { @depths[cell_at(at)] }
pub fn Shallows.has(self, at: Vec2) -> Bool { lake.is_shallow(@depth_at(at)) }
pub fn Shallows.drift_at(self, at: Vec2) -> Vec2 { @drifts[cell_at(at)] }

// A random place in one of the flocks' ribbons, as they lie at the start.
pub fn Shallows.place_in_flock(self, edit dice: Dice) -> Vec2 {
  loop {
    at = dice.in_square() * lake.size
    if not @has(at) { continue }
    half_width = (2 + comfort(at, 0) * 22) * (1 - dice.roll() * dice.roll())
    if @distance_from_line(cell_at(at + dice.within(5))).abs() < half_width { return at }
  }
}
