import shading { Vec2, vec2 }
import ../rules/counts { bird_count }
import ./brush { paint_bloom }
import ./helpers { east_shallows, paint_three_blooms, run_for }
import ./lake
import ./ticks { Tick, seconds_at, ticks_per_second }
import ./world { World, send_to_parade }

// A parade as an onlooker knows it, from watching its birds come and go. Its founder marches in its
// middle. This model, and its figures of 11 shades, 170 paces and 36 seconds, are kept apart from
// the code on purpose.
data Party { founder: Membership, began: Tick, shades: Map<Int, Int> = Map() }

fn Party.shades_from(self, shade: Int) -> Int {
  mean = F64(@shades.values().sum()) / F64(@shades.size)
  (mean.round().to_int_clamped(0, 100) - shade).abs()
}

// An onlooker can't tell to the last few paces, or to the tick, so at the edges this is none.
fn Party.is_on_offer(self, at: Vec2, habitat: Habitat) -> Bool? {
  paces = (habitat.parades.place_of(@founder) - at).length()
  seconds = seconds_at(habitat.tick - @began)
  if paces > 172 or seconds > 36.03 { return false }
  if paces < 168 and seconds < 35.97 { true } else { none }
}

fn check_choice(bird: Bird, chosen: Size, parties: Map<Size, Party>, habitat: Habitat) {
  shade = habitat.ledger.birds[bird.id]
  var to_beat = 12
  if parties.get(chosen) is some(party) {
    to_beat = party.shades_from(shade)
    expect party.is_on_offer(bird.at(), habitat) != false and to_beat <= 11
  }

  for _, rival in parties {
    expect rival.is_on_offer(bird.at(), habitat) != true or rival.shades_from(shade) >= to_beat
  }
}

test "in the running lake, each bird joins the parade that an onlooker would pick for it" {
  set_time_limit(5m)
  var world = World(1), parties = Map<Size, Party>(), deepest = 0, latecomers = 0
  var party_of: List<Size?> = List.filled(bird_count, none)
  for tick in 0..150 * ticks_per_second {
    if tick % (20 * ticks_per_second) == 0 { paint_bloom(edit world, east_shallows, 56, 2_000) }

    world.step()
    habitat = world.habitat
    (start, end) = ticks.due_at(habitat.tick, bird_count)
    for bird in world.birds[start..end] {
      if party_of[bird.id] is some(index) {
        if bird.activity is :marching(member) and member.parade == index { continue }
        party_of[bird.id] = none
        _ = parties[index].shades.swap_remove(bird.id)
        if parties[index].shades.is_empty() { _ = parties.swap_remove(index) }
      } else if bird.activity is :marching(member) {
        check_choice(bird, member.parade, parties, habitat)
        party_of[bird.id] = member.parade
        edit party =
          parties.get_or_insert(member.parade, Party { founder: member, began: habitat.tick })
        party.shades[bird.id] = habitat.ledger.birds[bird.id]
        if party.shades[bird.id] > 95 { deepest += 1 }
        if seconds_at(habitat.tick - party.began) > 34 { latecomers += 1 }
      }
    }
  }

  // The run has tried the ends of the rule.
  expect deepest > 100 and latecomers > 100
}

// A parade goes 3.2 paces a second, and its flank goes faster round a bend.
test "a bird flies to its parade, lands by its place, and then keeps to it on foot" {
  set_time_limit(5m)
  var world = World(1), long_flights = 0
  paint_bloom(edit world, east_shallows, 56, 2_000)
  for _ in 0..80 {
    earlier = copy world.birds
    run_for(edit world, 1)
    for bird in world.birds {
      :marching(member) = bird.activity else continue
      was = earlier[bird.id]
      astray = (world.habitat.parades.place_of(member) - bird.at()).length()
      if was.activity is not :marching(_) {
        expect bird.destination is not none and (bird.at() - was.at()).length() < 2
        if astray > 100 { long_flights += 1 }
      } else if bird.destination is not none {
        expect bird.track.now.altitude > 0
      } else {
        expect bird.track.now.altitude == 0 and astray < (if bird.seconds < 3 { 15 } else { 8 })
      }
    }
  }

  expect long_flights > 100
}

// The most that an onlooker saw at once. `astray` counts the marchers outside the shallows, and
// `heap` those of one parade in a square two paces wide. `pace` is from a bird's third second
// afoot.
data Extremes { astray: Int = 0, pace: F32 = 0, heap: Int = 0, parade: Int = 0, pairs: Int = 0 }

// Looks at every marcher that's on its feet, once a second.
fn watch(edit world: World, seconds: Int) -> Extremes {
  var most = Extremes {}
  for _ in 0..seconds {
    earlier = world.birds.map(bird => bird.at())
    run_for(edit world, 1)
    var astray = 0, squares = Map<(Size, Int, Int), Int>()
    for bird in world.birds {
      (:marching(member), none) = (bird.activity, bird.destination) else continue
      at = bird.at()
      is_on_map = 0 <= at.x < lake.size.x and 0 <= at.y < lake.size.y
      if not (is_on_map and world.habitat.shallows.has(at)) { astray += 1 }
      if bird.seconds >= 3 { most.pace = max(most.pace, (at - earlier[bird.id]).length()) }
      square = (member.parade, (at.x / 2).to_int_clamped(), (at.y / 2).to_int_clamped())
      squares.get_or_insert(square, 0) += 1
    }

    most.astray = max(most.astray, astray)
    for _, count in squares { most.heap = max(most.heap, count) }
    for parade in world.habitat.parades.all { most.parade = max(most.parade, parade.size) }
    most.pairs = max(most.pairs, world.habitat.colony.mates.pair_count())
  }

  most
}

fn check_marchers(most: Extremes) {
  expect most.astray == 0
  expect most.pace <= 10
  expect most.heap <= 20
}

test "in a lake that's left alone, marchers keep to the shallows" {
  set_time_limit(5m)
  var world = World(1)
  check_marchers(watch(edit world, 300))
  expect world.habitat.colony.fledged >= 1_600
}

test "for a quarter of an hour after three blooms, marchers keep to the shallows" {
  set_time_limit(10m)
  var world = World(1)
  paint_three_blooms(edit world)
  check_marchers(watch(edit world, 900))
  expect world.habitat.colony.fledged >= 11_000
}

test "when the whole lake has been painted, parades of thousands keep to the shallows" {
  set_time_limit(10m)
  seed: u32 = each(1, 2, 3)
  var world = World(seed)
  paint_bloom(edit world, lake.middle, 1_200, 2_000)
  most = watch(edit world, 200)
  check_marchers(most)
  expect most.pairs == 5_000
  if seed == 1 { expect most.parade > 2_500 }
}

test "a bloom that's kept up beside an island draws a parade of 10,000, which doesn't heap up" {
  set_time_limit(10m)
  var world = World(1), largest = 0
  while largest < 10_000 {
    paint_bloom(edit world, vec2(960, 420), 120, 2_600)
    most = watch(edit world, 3)
    check_marchers(most)
    largest = most.parade
    expect seconds_at(world.habitat.tick) < 600
  }

  check_marchers(watch(edit world, 60))
}

// These are beside the middle island, in the strait west of the deep water, and in open shallows.
test "every bird on the lake can march in one parade, and none is left behind" {
  set_time_limit(10m)
  from = each(vec2(760, 470), vec2(355, 560), east_shallows)
  var world = World(1)
  send_to_parade(edit world, 0, from)
  middle = world.habitat.parades.all[0].middle_after(0)
  for id in 1..bird_count { send_to_parade(edit world, id, middle) }

  most = watch(edit world, 35)
  expect most.astray == 0 and most.pace <= 10
  parades = world.habitat.parades
  expect parades.all[0].size == bird_count
  for bird in world.birds {
    :marching(member) = bird.activity else panic("the parade is still open")
    expect bird.destination is none and (parades.place_of(member) - bird.at()).length() < 8
  }

  // It's seen by a place that's in the thick of it.
  seen_at = parades.all[0].middle_after(0)
  expect world.birds.count(bird => (bird.at() - seen_at).length() < 10) > 100

  // It breaks up on time, though some birds have since joined new parades.
  later = watch(edit world, 25)
  expect later.astray == 0 and later.pace <= 10
  expect world.birds.all(bird => not (bird.activity is :marching(_) and bird.seconds > 25))
}
