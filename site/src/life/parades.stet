// The marching parties, and each bird's place in one.
import shading { Vec2, direction, sqrt, vec2 }
import ../rules/choice { Choice, Sighting, Spot, can_see, tolerance }
import ../rules/counts { BirdId }
import ./lake
import ../rules/pigment { Shade }
import ./dice { Dice }
import ./route { Route, footing }
import ./shallows { Shallows }
import ./ticks { ticks_per_second }

const paces_per_second = 3.2

// A member's place is up to this far from where the pattern would put it.
const scatter = 0.45

// A parade takes new members for this long, and then breaks up from its front to its back.
const open_seconds = 36
const breakup_seconds = 18

// `joined` counts every bird that has ever had a place, and `size` those that are still here.
// Its pairs nest as near as they can to `nesting_ground`, and `suitor` is waiting for a partner.
pub type Parade {
  route: Route,
  pub readonly nesting_ground: Vec2,
  suitor: BirdId? = none,
  seconds: F32 = 0,
  joined: Size = 0,
  pub readonly size: Size = 0,
  total_shade: Size = 0,
}

// `offset` is from the middle of the parade, and `shade` is what the bird brought to it.
pub type Membership { pub readonly parade: Size, offset: Vec2, pub readonly shade: Shade }

// A parade keeps its index for as long as it has members, and then the next one may have it.
pub type Parades { pub readonly all: List<Parade> = [] }

pub fn Parades.new() -> Parades { Parades {} }

pub spec fn Parades.suitor_of(self, index: Size) -> BirdId? { @all.get(index)?.suitor }
pub spec fn Parades.size_of(self, index: Size) -> Int { @all.get(index)?.size else 0 }

pub spec fn Parades.total_shade_of(self, index: Size) -> Int { @all.get(index)?.total_shade else 0 }

pub spec fn Parades.has_closed(self, index: Size) -> Bool {
  index < @all.size and @all[index].seconds >= open_seconds
}

pub spec fn Parades.has_no_stray_shade(self) -> Bool {
  every index: Size { @size_of(index) > 0 or @total_shade_of(index) == 0 }
}

pub spec fn Parades.has_same_figures(self, other: Parades, index: Size) -> Bool {
  @size_of(index) == other.size_of(index)
    and @total_shade_of(index) == other.total_shade_of(index)
    and @suitor_of(index) == other.suitor_of(index)
}

pub fn Parades.step(edit self) {
  claim every index: Size { @has_same_figures(old self, index) }

  for edit parade in @all { parade.seconds += 1 / F32(ticks_per_second) }
}

// The rule for a bird of this shade, at this place. It joins an open parade in sight, and no other
// such parade is nearer to its shade. Only if none is near enough does it start its own, at an
// index that's free.
pub spec fn Parades.is_right_choice(self, index: Size, at: Vec2, shade: Shade) -> Bool {
  if @all.get(index) is some(chosen) and chosen.size > 0 {
    chosen.is_on_offer(at)
      and chosen.shades_from(shade) <= tolerance
      and @offers_none_within(chosen.shades_from(shade) - 1, at, shade)
  } else {
    @offers_none_within(tolerance, at, shade)
  }
}

spec fn Parades.offers_none_within(self, shades: Int, at: Vec2, shade: Shade) -> Bool {
  every parade in @all {
    if parade.size > 0 and parade.is_on_offer(at) { parade.shades_from(shade) > shades }
  }
}

// It hasn't begun to break up, and the place that its middle has now reached can be seen from here.
spec fn Parade.is_on_offer(self, at: Vec2) -> Bool {
  not (@seconds >= open_seconds) and can_see(spot_at(at), spot_at(@middle_after(0)))
}

// How far the members' mean is from a shade, once it's been rounded to the nearest whole one.
spec fn Parade.shades_from(self, shade: Shade) -> Int {
  require @size > 0

  ((@total_shade + @size / 2) / @size - shade).abs()
}

fn Parades.choose(self, at: Vec2, shade: Shade) -> Choice {
  claim if result is :join(index) { @size_of(index) > 0 and @is_right_choice(index, at, shade) }
  claim if result is :start_own { @offers_none_within(tolerance, at, shade) }

  choice.choose(@all.map(parade => parade.sighting()), spot_at(at), shade)
}

pub fn Parades.join(
  edit self,
  at: Vec2,
  shade: Shade,
  shallows: Shallows,
  edit dice: Dice,
) -> Membership {
  claim (old self).is_right_choice(result.parade, at, shade)
  claim result.shade == shade
  claim if @suitor_of(result.parade) is some(suitor) {
    (old self).suitor_of(result.parade) == suitor
  }

  claim @size_of(result.parade) == (old self).size_of(result.parade) + 1
  claim if (old self).has_no_stray_shade() {
    @total_shade_of(result.parade) == (old self).total_shade_of(result.parade) + shade
  }

  claim every other: Size { other == result.parade or @has_same_figures(old self, other) }

  index = match @choose(at, shade) {
    :join(chosen) => chosen
    :start_own => @add(Parade {
      route: @plan_route(at, shallows, edit dice),
      nesting_ground: ground_near(at, edit dice),
    })
  }

  edit parade = @all[index]
  offset = place_in_formation(parade.joined, edit dice)
  parade.joined += 1
  parade.size += 1
  parade.total_shade += shade
  Membership { parade: index, offset, shade }
}

pub fn Parades.leave(edit self, bird: BirdId, member: Membership) {
  edit parade = @all[member.parade]
  parade.size -= 1
  parade.total_shade -= member.shade
  if parade.suitor == bird { parade.suitor = none }
}

// Returns the member who was waiting for a partner. If there's none, this bird waits for the next.
pub fn Parades.find_partner(edit self, bird: BirdId, member: Membership) -> BirdId? {
  edit parade = @all[member.parade]
  if parade.suitor is some(suitor) and suitor != bird { return parade.suitor.take() }
  parade.suitor = bird
  none
}

fn ground_near(at: Vec2, edit dice: Dice) -> Vec2 {
  island = lake.nearest_island(at)
  island.center + (dice.within(1) * island.radii).rotate(direction(island.turn))
}

fn Parades.add(edit self, take parade: Parade) -> Size {
  if @all.find_where(other => other.size == 0) is some(vacant) {
    @all[vacant] = parade
    return vacant
  }

  @all.push(parade)
  @all.size - 1
}

// Of a few routes that start nearby, this takes the one with the most room and the best footing.
// If none of them finds a way through the shallows, it looks a little farther off.
fn Parades.plan_route(self, near: Vec2, shallows: Shallows, edit dice: Dice) -> Route {
  var routes = List<Route>(), reach: F32 = 90
  while routes.is_empty() {
    for _ in 0..14 {
      (start, heading) = (near + dice.within(reach), direction(dice.roll() * 6.283))
      if Route.find(start, heading, shallows) is some(found) { routes.push(found) }
    }

    reach += 5
  }

  routes.max_by(route => @appeal_of(route, shallows)) else panic("there are routes to choose from")
}

fn Parades.appeal_of(self, route: Route, shallows: Shallows) -> F32 {
  var appeal: F32 = 0
  for seconds in -10..=50 by 10 {
    at = route.point_at(F32(seconds) * paces_per_second)
    var room: F32 = 70
    for other in @all {
      if other.size > 0 {
        room = min(room, (other.middle_after(F32(seconds)) - at).length())
      }
    }

    appeal += room + footing(at, shallows) * 250
  }

  appeal
}

// Places wind outward like a sunflower's seeds, so a parade keeps its shape as it grows. Its back
// is drawn out into a tail, where a few birds straggle.
fn place_in_formation(rank: Size, edit dice: Dice) -> Vec2 {
  golden_angle: F32 = 2.399963
  bearing = direction(F32(rank) * golden_angle)
  tail = max(-bearing.x, 0).powi(4) * (0.7 + dice.roll().powi(5) * 0.9)
  bearing * formation_radii(rank) * vec2(1 + tail, 1) + dice.within(scatter)
}

fn formation_radii(size: Size) -> Vec2 { vec2(1.6, 0.56) * sqrt(F32(size)) }

pub fn Parade.middle_after(self, seconds: F32) -> Vec2 {
  @route.point_at((@seconds + seconds) * paces_per_second)
}

// A parade's shade is the mean of its members'.
fn Parade.sighting(self) -> Sighting? {
  if @size == 0 or @seconds >= open_seconds { return none }
  Sighting { spot: spot_at(@middle_after(0)), shade: (@total_shade + @size / 2) / @size }
}

fn spot_at(at: Vec2) -> Spot {
  claim if at.x.abs() < 9_999 { (F32(result.x) - at.x).abs() < 1.01 }
  claim if at.y.abs() < 9_999 { (F32(result.y) - at.y).abs() < 1.01 }

  Spot { x: i16(at.x.to_int_clamped(-9_999, 9_999)), y: i16(at.y.to_int_clamped(-9_999, 9_999)) }
}

// Where the member should be, this many seconds from now.
pub fn Parades.place_of(self, member: Membership, after: F32 = 0) -> Vec2 {
  require member.parade < @all.size

  parade = @all[member.parade]
  offset = member.offset + vec2((parade.seconds + after) * paces_per_second, 0)
  parade.route.place(offset, formation_radii(parade.joined).y + scatter)
}

pub fn Parades.has_finished(self, member: Membership) -> Bool {
  // Nobody leaves a parade that's still taking members.
  claim if result { @has_closed(member.parade) }

  parade = @all[member.parade]
  rearward = ((1 - member.offset.x / formation_radii(parade.joined).x) / 2.5).clamp(0, 1)
  parade.seconds > open_seconds + rearward * breakup_seconds
}
