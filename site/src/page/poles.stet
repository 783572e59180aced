// How each flag flies, so that all their numbers can be read. This is in whole pixels, with y
// running down.
import ../life/grounds { Flag }

// A flag that's nearer than this to the top of the window hangs down, so that it isn't cut off.
const headroom = 40

// This leaves room for two outlines, and for a foot that's between pixels.
const clearance = 3

// The cloth to each side of a number.
const hem = 6

// A flag, and the point where its foot is drawn.
pub data Planted { flag: Flag, x: Int, y: Int, is_lit: Bool }

pub fn Planted.cloth_width(self) -> Size {
  "{@flag.number}".size * (if @is_lit { 12 } else { 8 }) + 2 * hem
}

pub fn Planted.cloth_height(self) -> Size {
  if @is_lit { 22 } else { 16 }
}

fn Planted.usual_pole(self) -> Size {
  if @is_lit { 36 } else { 26 }
}

// The cloth is at the far end of the pole, on its right.
pub data Flying { foot: Planted, pole: Size, hangs: Bool }

data Area { left: Int, right: Int, top: Int, bottom: Int }

fn Area.is_clear_of(self, other: Area) -> Bool {
  @right + clearance <= other.left
    or other.right + clearance <= @left
    or @bottom + clearance <= other.top
    or other.bottom + clearance <= @top
}

fn Flying.pole_area(self) -> Area {
  top = if @hangs { @foot.y } else { @foot.y - @pole }
  Area { left: @foot.x - 1, right: @foot.x + 1, top, bottom: top + @pole }
}

fn Flying.cloth_area(self) -> Area {
  (left, height) = (@foot.x + 1, @foot.cloth_height())
  top = if @hangs { @foot.y + @pole - height } else { @foot.y - @pole }
  Area { left, right: left + @foot.cloth_width(), top, bottom: top + height }
}

fn Flying.is_clear_of(self, area: Area) -> Bool {
  @cloth_area().is_clear_of(area) and @pole_area().is_clear_of(area)
}

// Whether they'd overlap if each grew by a pixel, as its outline makes it. This is kept apart
// from `is_clear_of` on purpose, so that one slip can't change both the code and its claim.
spec fn meet(one: Area, other: Area) -> Bool {
  max(one.left, other.left) - 1 < min(one.right, other.right) + 1
    and max(one.top, other.top) - 1 < min(one.bottom, other.bottom) + 1
}

spec fn leaves_readable(one: Flying, other: Flying) -> Bool {
  cloth = other.cloth_area()
  number = Area { ..cloth, left: cloth.left + hem, right: cloth.right - hem }
  not meet(one.cloth_area(), number) and not meet(one.pole_area(), number)
}

spec fn are_all_readable(flags: [Flying]) -> Bool {
  every i, one in flags {
    every j, other in flags { i == j or leaves_readable(one, other) }
  }
}

// Flags go up from right to left, so a new pole can't cross a number that's already flying.
pub fn hoist(flags: [Planted], window_top: Int) -> List<Flying> {
  // Every flag is flown, from its own foot.
  claim is_permutation(result.map(flying => flying.foot), flags)

  // No flag's cloth or pole covers any of another's number.
  claim are_all_readable(result)

  in_order = flags.sorted_by(foot => -foot.x)
  var hoisted = List<Flying>()
  for done, foot in in_order {
    invariant identical(hoisted.map(flying => flying.foot), in_order[..done])
    invariant are_all_readable(hoisted)

    standing = fly_clear_of(hoisted, foot, hangs: false)
    has_room = foot.y >= window_top + headroom and standing.cloth_area().top > window_top
    next = if has_room { standing } else { fly_clear_of(hoisted, foot, hangs: true) }
    prove every i in 0..hoisted.size { identical(hoisted[i].foot, in_order[i]) }
    prove every other in hoisted { next.foot.x <= other.foot.x }
    prove every other in hoisted { other.is_clear_of(next.cloth_area()) }
    hoisted.push(next)
  }

  hoisted
}

// Lengthens the pole until its cloth is past all that's in its way.
fn fly_clear_of(others: [Flying], foot: Planted, hangs: Bool) -> Flying {
  claim identical(result.foot, foot)
  claim every other in others { other.is_clear_of(result.cloth_area()) }

  var pole = foot.usual_pole()
  loop {
    flying = Flying { foot, pole, hangs }
    if others.all(other => other.is_clear_of(flying.cloth_area())) { return flying }
    pole += 1
  }
}
