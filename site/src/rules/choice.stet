// How a bird chooses a parade.
import ./pigment { Shade }

// How far a bird can see a parade, in paces. The whole map is 1,600 paces wide.
pub const sight = 170

// A bird would sooner start a parade of its own than march with birds further than this from its
// shade.
pub const tolerance = 11

// A place on the map, in whole paces.
pub data Spot { x: i16, y: i16 }

// What a bird can tell of a parade from a distance.
pub data Sighting { spot: Spot, shade: Shade }

pub type Choice = join(Size) | start_own

pub fn can_see(from: Spot, to: Spot) -> Bool {
  // The 170 is spelled out on purpose, so that this checks `sight`.
  claim result
    == ((to.x - from.x) * (to.x - from.x) + (to.y - from.y) * (to.y - from.y) <= 170 * 170)

  (across, down) = (Int(to.x) - from.x, Int(to.y) - from.y)
  across * across + down * down <= sight * sight
}

fn difference(one: Shade, other: Shade) -> Shade {
  claim result == max(one, other) - min(one, other)

  (one - other).abs()
}

// `parades` has none in the place of each parade that isn't taking new members.
pub fn choose(parades: [Sighting?], spot: Spot, shade: Shade) -> Choice {
  // The parade that's joined is in sight and of a similar shade, and none in sight is nearer to it.
  claim if result is :join(index) {
    index < parades.size
      and parades[index] is some(chosen)
      and can_see(spot, chosen.spot)
      and difference(chosen.shade, shade) <= tolerance
      and none_nearer(parades, spot, shade, difference(chosen.shade, shade))
  }

  // A bird is never left to start its own when it can see one that suits it.
  claim if result is :start_own { none_nearer(parades, spot, shade, tolerance + 1) }

  var best = Choice.start_own, best_difference = tolerance + 1
  for index, sighting in parades {
    // The best so far is at least as near as every visible parade that has been looked at.
    invariant none_nearer(parades[..index], spot, shade, best_difference)
    invariant match best {
      :join(at) => at < index
        and parades[at] is some(chosen)
        and can_see(spot, chosen.spot)
        and difference(chosen.shade, shade) == best_difference
        and best_difference <= tolerance
      :start_own => best_difference == tolerance + 1
    }

    parade = sighting else continue
    if difference(parade.shade, shade) < best_difference and can_see(spot, parade.spot) {
      best = :join(index)
      best_difference = difference(parade.shade, shade)
    }
  }

  best
}

spec fn none_nearer(parades: [Sighting?], spot: Spot, shade: Shade, limit: Int) -> Bool {
  every sighting in parades {
    if sighting is some(parade) and can_see(spot, parade.spot) {
      difference(parade.shade, shade) >= limit
    }
  }
}
