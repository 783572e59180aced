import ./brush { paint_bloom }
import ./helpers { paint_three_blooms, run_for }

// These three set a scene for other files' tests, which can't reach into a world.
pub fn give_pigment(edit world: World, id: BirdId, units: Algae, ground: Rank = unmarked) {
  world.habitat.ledger.paint(0, units, ground)
  world.habitat.ledger.move(:algae(0), :bird(id), units)
}

pub fn send_to_parade(edit world: World, id: BirdId, from: Vec2) {
  world.birds[id].track.now.at = from
  marching.join_parade(edit world.birds[id], edit world.habitat)
}

pub fn pair_off(edit world: World, one: BirdId, other: BirdId) {
  world.habitat.colony.pair_off(one, other, lake.middle)
}

test "fifty thousand pale birds wade about, and stand only in the shallows" {
  var world = World(1)
  starts = world.birds.map(bird => bird.at())
  expect starts.size == 50_000
  expect world.habitat.ledger.birds.all(shade => shade < 5)

  run_for(edit world, 10)
  expect world.birds.all(
    bird => bird.destination is not none or world.habitat.shallows.has(bird.at())
  )
  expect world.birds.count(bird => bird.at() != starts[bird.id]) > 30_000
}

// The birds' own ideas of what they're doing agree with the habitat's.
fn check_books(world: World) {
  Habitat { colony, parades, ledger, .. } = world.habitat
  var parents = List.filled(nest_count, 0), marchers = List.filled(parades.all.size, 0)
  for bird in world.birds {
    (mate, home) = (colony.mates.mate_of(bird.id), colony.home_of(bird.id))
    expect (mate is none) == (home is none)
    if mate is some(other) { expect colony.home_of(other) == home }
    match bird.activity {
      :nesting(nest) => parents[nest] += 1
      :marching(member) => marchers[member.parade] += 1
      :resting | :feeding(_) => { expect mate is none }
    }
  }

  expect marchers == parades.all.map(parade => Int(parade.size))
  for id, nest in colony.nests {
    expect parents[id] <= (if nest.stage == :vacant { 0 } else { 2 })
    expect nest.stage is :chick | :fledgling or ledger.chicks[id] == 0
  }
}

test "through a glut that fills every nest, no nest has a third parent and no pigment appears" {
  set_time_limit(5m)
  var world = World(2), was_full = false
  paint_bloom(edit world, lake.middle, 1_200, 2_000)
  painted = world.habitat.ledger.painted
  for _ in 0..60 {
    run_for(edit world, 5)
    check_books(world)
    was_full = was_full or world.habitat.colony.is_full()
  }

  expect was_full and world.habitat.ledger.painted == painted

  // Nests are used again once their chicks have flown.
  expect world.habitat.colony.fledged > nest_count
}

test "the flocks don't pile up against the shore or the deep as time goes by" {
  set_time_limit(5m)
  var world = World(1)
  run_for(edit world, 400)
  at_an_edge = world.birds.count(bird => {
    is_wading = bird.activity is :resting and bird.destination is none
    is_wading and not 0.03 < world.habitat.shallows.depth_at(bird.at()) < 0.96
  })

  // Some two hundred loners like it there. With nothing to turn birds back, it's about 1,700.
  expect at_an_edge < 300
}

// A hash of where every bird is, who its mate is, and how much pigment everything holds.
fn fingerprint(world: World) -> u32 {
  Habitat { ledger, colony, .. } = world.habitat
  var numbers = world.birds.map(bird => ((bird.at().x + bird.at().y) * 16).to_int_clamped())
  for id in 0..bird_count { numbers.push(colony.mates.mate_of(id) else -1) }
  for units in ledger.algae { numbers.push(units) }
  for units in ledger.birds { numbers.push(units) }
  for units in ledger.chicks { numbers.push(units) }
  for units in ledger.feathers { numbers.push(units) }
  for units in ledger.litter { numbers.push(units) }

  var hash: u32 = 0
  for number in numbers { hash = hash *% 31 +% u32.wrap(number) }
  hash
}

// The hash leaves out the grounds, and was first taken from a lake that had none. So it also shows
// that they make no difference to the birds. It should change only when the birds' rules do.
test "five minutes after three blooms, every bird and unit of pigment is where it always is" {
  set_time_limit(5m)
  var world = World(1)
  paint_three_blooms(edit world)
  run_for(edit world, 300)
  expect fingerprint(world) == 1_190_217_757
}
