// How each flag flies, so that all their numbers can be read. This is in whole pixels, with y
// running down.
import ../life/grounds { Flag }

// A flag that's nearer than this to the top of the window hangs down, so that it isn't cut off.
const headroom = 40

// This leaves room for two outlines, and for a foot that's between pixels.
const clearance = 3

// The cloth to each side of a number.
const hem = 6

// A flag, and the point where its foot is drawn.
pub data Planted { flag: Flag, x: Int, y: Int, is_lit: Bool }

pub fn Planted.cloth_width(self) -> Size {
  "{@flag.number}".size * (if @is_lit { 12 } else { 8 }) + 2 * hem
}

pub fn Planted.cloth_height(self) -> Size {
  if @is_lit { 22 } else { 16 }
}

fn Planted.usual_pole(self) -> Size {
  if @is_lit { 36 } else { 26 }
}

// The cloth is at the far end of the pole, on its right.
pub data Flying { foot: Planted, pole: Size, hangs: Bool }

data Area { left: Int, right: Int, top: Int, bottom: Int }

fn Area.is_clear_of(self, other: Area) -> Bool {
  @right + clearance <= other.left
    or other.right + clearance <= @left
    or @bottom + clearance <= other.top
    or other.bottom + clearance <= @top
}

fn Flying.pole_area(self) -> Area {
  top = if @hangs { @foot.y } else { @foot.y - @pole }
  Area { left: @foot.x - 1, right: @foot.x + 1, top, bottom: top + @pole }
}

fn Flying.cloth_area(self) -> Area {
  (left, height) = (@foot.x + 1, @foot.cloth_height())
  top = if @hangs { @foot.y + @pole - height } else { @foot.y - @pole }
  Area { left, right: left + @foot.cloth_width(), top, bottom: top + height }
}

spec fn leaves_readable(one: Flying, other: Flying) -> Bool {
  cloth = other.cloth_area()
  number = Area { ..cloth, left: cloth.left + hem, right: cloth.right - hem }
  one.cloth_area().is_clear_of(number) and one.pole_area().is_clear_of(number)
}

pub fn hoist(flags: [Planted], window_top: Int) -> List<Flying> {
  // Every flag is flown, from its own foot.
  claim is_permutation(result.map(flying => flying.foot), flags)

  // No flag's cloth or pole covers any of another's number.
  claim every i, one in result {
    every j, other in result { i == j or leaves_readable(one, other) }
  }

  flags.map(foot => Flying { foot, pole: foot.usual_pole(), hangs: foot.y < window_top + headroom })
}
