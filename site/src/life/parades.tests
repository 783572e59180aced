import ../rules/counts { Cell, bird_count, cell_count }
import ./brush { paint_bloom }
import ./helpers { east_shallows, run_for }
import ./world { World }

test "a newcomer goes by a parade's mean shade, and by whether it can see it" {
  var parades = Parades(), dice = Dice(1)
  shallows = Shallows()
  var joined = List<Int>()
  for shade in [40, 60, 48, 53, 51, 49] {
    joined.push(parades.join(east_shallows, shade, shallows, edit dice).parade)
  }

  // The means go from 40 and 60 to 44 and 60, then 44 and 57, and then 44 and 55.
  expect joined == [0, 1, 0, 1, 1, 0]
  expect parades.join(vec2(200, 400), 46, shallows, edit dice).parade == 2
}

test "a bird that leaves takes its shade out of the parade's mean" {
  var parades = Parades(), dice = Dice(1)
  shallows = Shallows()
  first = parades.join(east_shallows, 40, shallows, edit dice)
  _ = parades.join(east_shallows, 50, shallows, edit dice)
  expect parades.all[0].sighting()?.shade == 45
  parades.leave(0, first)
  expect parades.all[0].sighting()?.shade == 50
}

test "a parade that's breaking up takes nobody new, and its index is free once it's empty" {
  var parades = Parades(), dice = Dice(1)
  shallows = Shallows()
  founder = parades.join(east_shallows, 50, shallows, edit dice)
  for _ in 0..37 * ticks_per_second { parades.step() }
  expect parades.join(parades.place_of(founder), 50, shallows, edit dice).parade == 1

  parades.leave(0, founder)
  expect parades.join(east_shallows, 90, shallows, edit dice).parade == 0
}

test "a parade is seen where it has marched to, for all of its first 36 seconds" {
  var parades = Parades(), dice = Dice(1)
  shallows = Shallows()
  founder = parades.join(east_shallows, 50, shallows, edit dice)
  start = parades.place_of(founder)
  for _ in 0..36 * ticks_per_second - 1 { parades.step() }
  reached = parades.place_of(founder)
  onward = (reached - start).normalize_or_zero()
  expect (reached - start).length() > 20

  // The first of these couldn't see the start, and the second could.
  expect parades.join(reached + onward * 167, 50, shallows, edit dice).parade == 0
  expect parades.join(reached - onward * 173, 50, shallows, edit dice).parade == 1

  for _ in 0..2 { parades.step() }
  expect parades.join(reached, 50, shallows, edit dice).parade != 0
}

test "a parade has closed by the time that its first member may leave" {
  shallows = Shallows()
  for seed in 1..=40 {
    var parades = Parades(), dice = Dice(u32(seed)), members = List<Membership>()
    for _ in 0..seed * 5 {
      members.push(parades.join(east_shallows, 50, shallows, edit dice))
    }

    while not members.any(member => parades.has_finished(member)) { parades.step() }
    expect parades.join(parades.place_of(members[0]), 50, shallows, edit dice).parade == 1
  }
}

test "the birds from one bloom sort themselves into parades of like shades, in the shallows" {
  var world = World(1)
  paint_bloom(edit world, east_shallows, 56, 2_000)
  run_for(edit world, 45)

  var shades = Map<Int, List<Int>>(), marchers = 0, astray = 0
  for bird in world.birds {
    :marching(member) = bird.activity else continue
    shades.get_or_insert(member.parade, []).push(bird.shade(world.habitat))
    marchers += 1
    if bird.destination is none and not world.habitat.shallows.has(bird.at()) { astray += 1 }
  }

  expect shades.size >= 4 and marchers > 1_000 and astray == 0
  for _, party in shades { expect (party.max() else 0) - (party.min() else 0) <= 30 }
}

type Turnout = Int where 1 <= it <= 6_000

// Starts a parade from a place, and has all of these birds join it.
fn gather(
  edit parades: Parades,
  from: Vec2,
  count: Int,
  shallows: Shallows,
  edit dice: Dice,
) -> List<Membership> {
  var members: List<Membership> = [parades.join(from, 50, shallows, edit dice)]
  for _ in 1..count {
    members.push(parades.join(parades.place_of(members[0]), 50, shallows, edit dice))
  }

  expect parades.all.map(parade => Int(parade.size)) == [count]
  members
}

test "wherever a parade is started, and whatever its size, every place in it is in the shallows" (
  cell: Cell,
  turnout: Turnout,
  seed: u32,
) {
  set_time_limit(5m)
  var parades = Parades(), dice = Dice(seed)
  shallows = Shallows()
  members = gather(edit parades, lake.center_of(cell), turnout, shallows, edit dice)
  for seconds in 0..=75 by 3 {
    expect members.all(member => shallows.has(parades.place_of(member, after: F32(seconds))))
  }
}

test "from anywhere in the shallows, a bird starts its parade within sight" {
  set_time_limit(5m)
  var dice = Dice(1)
  shallows = Shallows()
  for cell in 0..cell_count by 3 {
    from = lake.center_of(cell)
    if not shallows.has(from) { continue }
    var parades = Parades()
    founder = parades.join(from, 50, shallows, edit dice)
    expect (parades.place_of(founder) - from).length() < 170
  }
}

test "in open shallows, a parade of 1,500 keeps its shape and goes 3.2 paces a second" {
  var parades = Parades(), dice = Dice(1)
  shallows = Shallows()
  members = gather(edit parades, vec2(1_330, 650), 1_500, shallows, edit dice)
  parade = parades.all[0]
  var open_places = 0
  for seconds in List.filled_by(36, second => F32(second)) {
    pace = (parade.middle_after(seconds + 1) - parade.middle_after(seconds)).length()
    expect pace.is_near(3.2, 0.02)
    for member in members {
      abreast = parade.middle_after(seconds + member.offset.x / 3.2)
      if shallows.clearance_at(abreast) < 40 { continue }
      aside = (parades.place_of(member, after: seconds) - abreast).length()
      expect aside.is_near(member.offset.y.abs(), 0.1)
      open_places += 1
    }
  }

  expect open_places > 40_000
  expect members.count(member => member.offset.y.abs() > 21) > 0
}

// The last to join at 36 seconds may have half a minute's flight, and then displays for six.
test "even a parade of every bird has a route that's long enough, at its head and at its tail" {
  var parades = Parades(), dice = Dice(1)
  shallows = Shallows()
  members = gather(edit parades, east_shallows, bird_count, shallows, edit dice)
  for seconds in [F32(0), 72] {
    for member in members {
      step = parades.place_of(member, after: seconds + 1) - parades.place_of(member, after: seconds)
      expect step.length() > 0.5
    }
  }
}
