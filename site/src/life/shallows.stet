// Where a bird can stand, and which way the resting flocks drift there.
import shading { Vec2, clamp, noise, saturate, smoothstep, vec2 }
import ../rules/counts { Cell, cell_count, columns, rows }
import ./dice { Dice }
import ./lake { cell_at, center_of }
import ./ticks { Tick, seconds_at }

// `contours` is the depth, bent by noise that changes slowly. Flocks gather along two of its level
// lines and file along them, so they make ribbons that wind around the lake and never run aground.
pub type Shallows {
  depths: List<F32>,
  clearances: List<F32>,
  contours: List<F32>,
  ribbons: List<Ribbon>,
} where depths.size == cell_count

// The nearest ribbon, as seen from a cell. `offset` is how far outward of its line the cell lies.
// `caution` turns birds back from the shore and from deep water, where they would pile up.
data Ribbon { outward: Vec2, offset: F32, comfort: F32, caution: Vec2 }

// Each bird keeps to its own lane, and the lanes from -1 to 1 make up the body of the flock.
fn Ribbon.offset_from(self, lane: F32) -> F32 { @offset - lane * (3 + @comfort * 19) }

const inshore_line = 0.17
const offshore_line = 0.63

// Land and deep water are looked for no farther away than this.
const cells_in_view = 16

pub fn Shallows.new() -> Shallows {
  depths = List.filled_by(cell_count, cell => lake.depth_at(center_of(cell)))
  contours = List.filled_by(cell_count, cell => contour(center_of(cell), depths[cell], 0))
  var shallows = Shallows { depths, clearances: clearances_of(depths), contours, ribbons: [] }
  shallows.ribbons = List.filled_by(cell_count, cell => shallows.find_ribbon(cell, 0))
  shallows
}

// The gap from each cell's edge to that of the nearest one that isn't shallow. The gap's square is
// a sum, so it can be found along the rows first, and then along the columns.
fn clearances_of(depths: [F32]) -> List<F32> {
  widest = F32(cells_in_view * lake.cell_width)
  own = depths.map(depth => if lake.is_shallow(depth) { widest * widest } else { 0 })
  spread(spread(own, vec2(1, 0)), vec2(0, 1)).map(square => square.sqrt())
}

// For each cell, the least of the squares in line with it, once the gap to each has been added.
fn spread(squares: [F32], along: Vec2) -> List<F32> {
  List.filled_by(cell_count, cell => {
    var least = squares[cell]
    for between in 0..cells_in_view {
      gap = F32(between * lake.cell_width)
      if gap * gap >= least { break }
      (at, way) = (center_of(cell), along * (gap + lake.cell_width))
      least = min(least, min(squares[cell_at(at - way)], squares[cell_at(at + way)]) + gap * gap)
    }

    least
  })
}

fn contour(at: Vec2, depth: F32, time: F32) -> F32 {
  bend = noise(at / 150 + time * 0.003) * 0.75 + noise(at / 55 - time * 0.005) * 0.25 - 0.5
  depth + bend * saturate(depth) * saturate(1 - depth) * 4
}

// From 0 where the flocks hurry on in single file, to 1 where they linger and pile up.
fn comfort(at: Vec2, time: F32) -> F32 {
  smoothstep(0.3, 0.7, noise(at / 110 + vec2(40, time * 0.004)))
}

// Brings one row of cells up to date.
pub fn Shallows.step(edit self, tick: Tick) {
  first = Int(tick % rows) * columns
  for cell in first..first + columns {
    @contours[cell] = contour(center_of(cell), @depths[cell], seconds_at(tick))
    @ribbons[cell] = @find_ribbon(cell, seconds_at(tick))
  }
}

fn Shallows.find_ribbon(self, cell: Cell, time: F32) -> Ribbon {
  (level, rise) = (@contours[cell], slope(@contours, cell))
  line: F32 = if level < (inshore_line + offshore_line) / 2 { inshore_line } else { offshore_line }
  too_shallow = smoothstep(0.13, 0, @depths[cell]) - smoothstep(0.82, 1, @depths[cell])
  Ribbon {
    outward: rise.normalize_or_zero(),
    offset: (level - line) / max(rise.length(), 0.002),
    comfort: comfort(center_of(cell), time),
    caution: slope(@depths, cell).normalize_or_zero() * too_shallow,
  }
}

fn slope(heights: [F32], cell: Cell) -> Vec2 {
  (at, across, down) = (center_of(cell), vec2(lake.cell_width, 0), vec2(0, lake.cell_width))
  vec2(
    heights[cell_at(at + across)] - heights[cell_at(at - across)],
    heights[cell_at(at + down)] - heights[cell_at(at - down)],
  ) / (2 * lake.cell_width)
}

pub fn Shallows.depth_at(self, at: Vec2) -> F32 { @depths[cell_at(at)] }
pub fn Shallows.has(self, at: Vec2) -> Bool { lake.is_shallow(@depth_at(at)) }

// Everywhere that's nearer than this to the place is in the shallows.
pub fn Shallows.clearance_at(self, at: Vec2) -> F32 { @clearances[cell_at(at)] }

pub fn Shallows.drift_at(self, at: Vec2, lane: F32) -> Vec2 {
  ribbon = @ribbons[cell_at(at)]
  along = ribbon.outward.perpendicular() * (1 - ribbon.comfort * 0.75)
  to_lane = clamp(-ribbon.offset_from(lane) / 25, -0.7, 0.7)
  along + ribbon.outward * to_lane + ribbon.caution * 1.3
}

// A random place in the shallows that's in this lane.
pub fn Shallows.place_in_flock(self, lane: F32, edit dice: Dice) -> Vec2 {
  loop {
    at = dice.in_square() * lake.size
    if not @has(at) { continue }
    ribbon = @ribbons[cell_at(at + dice.within(6))]
    if ribbon.offset_from(lane).abs() < 6 and dice.chance(0.12 + ribbon.comfort) { return at }
  }
}
