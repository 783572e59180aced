import shading { Vec2, direction, vec2 }
import test_tabs { wait }
import ../life/eagle
import ../life/helpers { deep_water, east_shallows, run_for }
import ../life/lake
import ../life/world { World }
import ../rules/counts { cell_count, feather_count }
import ./lens { away_from_sun }
import ../browsing { draw_frame, numbers_in }
import ../spotting {
  heart_of_parade, is_coral, is_deep_water, is_green, is_mud, is_rose, is_shallows, is_white,
  look_for, place_of, place_on,
}
import ../visit { Visit }

with test_tabs

// Zooms in on the middle island, and compares the sunny side of each nest with the mud beside it.
fn check_empty_nests(edit visit: Visit) {
  center = lake.islands[2].center
  visit.look_at(center)
  nests = visit.twin.habitat.colony.nests.sorted_by(nest => (nest.site - center).length())[..60]
  expect nests.all(nest => nest.parents is none)
  mounds = nests[..12].count(nest => {
    around = List.filled_by(12, hour => nest.site + direction(F32(hour) * 0.524) * 1.6)
    mud = around.first_where(spot => nests.all(other => (other.site - spot).length() > 1.2))
      else panic("there's flat mud between the nests")
    visit.color_at(nest.site - away_from_sun * 0.75).r > visit.color_at(mud).r + 15
  })

  // Some have worn away.
  expect mounds >= 6
}

// Zooms in on a lone wader that's side on to the sun, so that its own body hides neither spot.
fn check_shadow(edit visit: Visit) {
  birds = copy visit.twin.birds
  loner = look_for(edit visit, (bird, _) => {
    bird.track.now.facing.dot(away_from_sun).abs() < 0.2
      and (bird.at() - east_shallows).length() < 150
      and birds.all(other => other.id == bird.id or (other.at() - bird.at()).length() > 6)
  })

  shaded = visit.color_at(loner.at() + away_from_sun * 1.5)
  sunny = visit.color_at(loner.at() - away_from_sun * 1.5)
  expect is_shallows(sunny) and shaded.g < sunny.g - 10 and shaded.b < sunny.b - 10
}

test "the lake starts with deep water, shallows, a shore, white flocks, empty nests and shadows" {
  set_time_limit(1h)
  var visit = Visit()
  draw_frame(visit.tab)
  expect is_deep_water(visit.color_at(deep_water))
  expect is_shallows(visit.color_at(vec2(1_380, 580)))
  expect is_mud(visit.color_at(vec2(830, 510)))
  shore = visit.color_at(vec2(1_040, 930))
  expect shore.r > shore.b and shore.r > 120

  // From here a bird is smaller than a pixel, so it only lightens the water.
  for bird in visit.twin.birds[..6] { expect visit.color_at(bird.at()).r > 90 }

  check_empty_nests(edit visit)
  check_shadow(edit visit)
}

test "a bloom shows where it's painted, and is still there after the GPU has been lost" {
  set_time_limit(1h)
  var visit = Visit()
  visit.paint(east_shallows)
  draw_frame(visit.tab)
  expect is_green(visit.color_at(east_shallows))
  expect is_shallows(visit.color_at(east_shallows - vec2(76, 0)))

  outline = visit.color_at(east_shallows - vec2(56, 0))
  expect outline.g > 170 and outline.g > outline.b + 50

  visit.tab.lose_gpu()
  visit.tab.set_gpu_drawing(true)
  wait(6.4s)
  expect is_green(visit.color_at(east_shallows))
  expect is_deep_water(visit.color_at(deep_water))
}

test "white birds fly to a bloom on outspread wings, and turn rose as they feed" {
  set_time_limit(1h)
  var visit = Visit()
  visit.paint(east_shallows)
  visit.run(14)

  flier = look_for(edit visit, (bird, shade) => bird.track.earlier.altitude > 11 and shade < 5)
  expect is_white(visit.color_at(place_of(flier)))
  expect is_white(visit.color_at(place_of(flier) + vec2(0.2, 0.7).rotate(flier.track.last.facing)))

  diner = look_for(edit visit, (bird, shade) => bird.activity is :feeding(_) and 45 < shade < 55)
  expect is_rose(visit.color_at(place_of(diner)))

  visit.show_all()
  expect is_deep_water(visit.color_at(deep_water))
}

test "a coral parade and a rose one can be told apart from afar" {
  set_time_limit(1h)
  var visit = Visit()
  visit.paint(east_shallows)
  visit.hurry(42)
  draw_frame(visit.tab)
  expect is_coral(visit.color_at(heart_of_parade(visit.twin, 85, 100)))
  expect is_rose(visit.color_at(heart_of_parade(visit.twin, 45, 62)))
}

test "a nest has an egg between two bright parents, and then a gray chick" {
  set_time_limit(1h)
  var visit = Visit()
  visit.paint(east_shallows)
  visit.hurry(75)
  (colony, shades) = (copy visit.twin.habitat.colony, copy visit.twin.habitat.ledger.birds)
  parent = look_for(edit visit, (bird, shade) => {
    mate = colony.mates.mate_of(bird.id) else return false
    bird.activity is :nesting(_) and bird.seconds == 5 and min(shade, shades[mate]) > 85
  })

  site = colony.nests[colony.home_of(parent.id) else panic("it has no nest")].site
  expect is_coral(visit.color_at(parent.at())) and is_coral(visit.color_at(site * 2 - parent.at()))
  egg = visit.color_at(site)
  expect egg.g > 180 and egg.r > egg.b + 15

  visit.run(5)
  draw_frame(visit.tab)
  chick = visit.color_at(site)
  expect 110 < chick.g < 170 and (chick.r - chick.b).abs() < 20

  // The spyglass names the bird across the nest as the parent's mate.
  nearest = visit.twin.birds.min_by(bird => (bird.at() - (site * 2 - parent.at())).length())
  across = nearest?.id else panic("there are birds")
  visit.click_on(parent.at())
  wait(200ms)
  expect numbers_in(visit.tab, ".caption h2") == [parent.id + 1, across + 1]
}

// Spots on the stretch of land that will hold the most feathers after this long. They're away from
// the birds and the drifting feathers, which are pink too.
fn most_littered_land(take world: World, seconds: Int) -> List<Vec2> {
  run_for(edit world, seconds)
  habitat = world.habitat
  land = List
    .filled_by(cell_count, cell => cell)
    .filter(cell => habitat.shallows.depth_at(lake.center_of(cell)) < 0)
  center =
    lake.center_of(land.max_by(cell => habitat.ledger.litter[cell]) else panic("there's land"))
  spots = List.filled_by(25, index => center + vec2(F32(index % 5 - 2), F32(index / 5 - 2)) * 1.5)
  spots.filter(spot => {
    is_near_bird = world.birds.any(bird => (place_of(bird) - spot).length() < 2.5)
    is_near_feather = List.filled_by(feather_count, id => id).any(id => {
      drawn_at = place_on(habitat.feathers.all[id].track, id, feather_count)
      habitat.ledger.feathers[id] > 0 and (drawn_at - spot).length() < 0.6
    })

    not is_near_bird and not is_near_feather
  })
}

// How much more red than green there is at these spots, on average.
fn pinkness(visit: Visit, spots: [Vec2]) -> Int {
  spots.map(spot => visit.color_at(spot)).sum(color => color.r - color.g) / spots.size
}

test "shed feathers stain the shore and float in their birds' color, and a fledgling is gray" {
  set_time_limit(1h)
  var visit = Visit()
  visit.paint(east_shallows)
  shore = most_littered_land(visit.twin, 132)
  expect shore.size >= 10
  visit.look_at(shore[0])
  at_first = pinkness(visit, shore)
  visit.hurry(132)
  draw_frame(visit.tab)
  expect pinkness(visit, shore) > at_first + 10

  // The stain fades while a ground is lit.
  visit.tab.click("Ground 1")
  draw_frame(visit.tab)
  expect pinkness(visit, shore) < at_first + 10
  visit.tab.click("Ground 1")

  habitat = visit.twin.habitat
  ids = List.filled_by(feather_count, id => id)
  id = ids.last_where(
    id => 7 <= habitat.ledger.feathers[id] <= 11 and 6 < habitat.feathers.all[id].seconds < 30
  ) else panic("no rose feather is afloat")
  place = place_on(habitat.feathers.all[id].track, id, feather_count)
  visit.look_at(place)
  color = visit.color_at(place)
  expect color.r > 180 and color.r > color.g + 30
  visit.tab.click("Ground 1")
  draw_frame(visit.tab)
  expect visit.color_at(place).r < color.r - 60
  visit.tab.click("Ground 1")

  nests = visit.twin.habitat.colony.nests
  leaver = nests.find_last_where(
    nest => nest.chick.earlier.altitude > 11 and 150 < nest.chick.now.at.y < 850
  ) else panic("no chick has flown")
  aloft = place_on(nests[leaver].chick, leaver, nests.size)
  visit.look_at(aloft)
  fledgling = visit.color_at(aloft)
  expect 110 < fledgling.g < 160 and (fledgling.r - fledgling.b).abs() < 15
}

test "the eagle has a chestnut back, and flies with its white head first" {
  set_time_limit(1h)
  var visit = Visit()
  visit.run(6)
  at = eagle.place_at(6)
  visit.look_at(at)
  back = visit.color_at(at)
  expect back.r > back.g + 40 and back.g > back.b + 20
  expect is_white(visit.color_at(at + (eagle.place_at(7) - at).normalize_or_zero() * 1.5))
}
