import shading { Vec2, direction, vec2 }
import test_tabs { TestColor, css, open_tab, wait }
import ./life/bird { Bird }
import ./life/census { Census }
import ./life/dice { Dice }
import ./life/eagle
import ./life/helpers { deep_water, east_shallows, far_apart, run_for }
import ./life/lake
import ./life/portrait { Portrait }
import ./life/track { Track }
import ./life/world { World }
import ./picture/lens { away_from_sun }
import ./rules/counts { bird_count, cell_count, feather_count }
import ./rules/pigment { Holder, Totals }
import ./rules/tally { Rank }
import ./browsing {
  canvas, draw_frame, flags_shown, numbers_in, open_page, painted, toggle_scoreboard,
}
import ./visit { Visit, clear_of_almanac }

with test_tabs

fn is_deep_water(color: TestColor) -> Bool { color.b > color.r + 20 and color.g < 50 }
fn is_shallows(color: TestColor) -> Bool { color.b > color.r + 30 and color.b > color.g > 60 }
fn is_mud(color: TestColor) -> Bool { (color.r - color.b).abs() < 12 and color.r < 80 }
fn is_green(color: TestColor) -> Bool { color.g > color.b + 20 and color.g > color.r + 20 }
fn is_white(color: TestColor) -> Bool { color.r > 170 and color.g > 170 and color.b > 170 }
fn is_coral(color: TestColor) -> Bool { color.r > color.g + 90 and color.b < color.g }
fn is_rose(color: TestColor) -> Bool { color.r > color.g + 60 and color.b > color.g + 25 }

// Where a creature should be drawn at a whole second. The later its turn comes in each second, the
// less far it has got since.
fn place_on(track: Track, index: Int, count: Int) -> Vec2 {
  progress = F32((50 - index * 50 / count) % 50) / 50
  (from, to) = (track.earlier.at.mix(track.last.at, 0.5), track.last.at.mix(track.now.at, 0.5))
  from.mix(track.last.at, progress).mix(track.last.at.mix(to, progress), progress)
}

fn place_of(bird: Bird) -> Vec2 { place_on(bird.track, bird.id, bird_count) }

fn ground_of(world: World, holder: Holder) -> Rank {
  world.habitat.ledger.origins.ground_of(holder)
}

// Finds a bird of this kind, and zooms in on it.
fn look_for(edit visit: Visit, is_wanted: fn(Bird, Int) -> Bool) -> Bird {
  found = visit.twin.birds.last_where(bird => is_wanted(bird, bird.shade(visit.twin.habitat)))
  bird = copy (found else panic("there's no such bird"))
  visit.look_at(place_of(bird))
  bird
}

// The founder's place, in the largest parade whose founder's shade is in this range, and who
// belongs to this ground if one is given.
fn heart_of_parade(world: World, palest: Int, deepest: Int, ground: Rank? = none) -> Vec2 {
  var largest = 0, heart = Vec2.zero()
  for bird in world.birds {
    :marching(member) = bird.activity else continue
    if ground is some(rank) and ground_of(world, :bird(bird.id)) != rank { continue }
    parade = world.habitat.parades.all[member.parade]
    is_founder = (world.habitat.parades.place_of(member) - parade.middle_after(0)).length() < 0.5
    if is_founder and palest <= bird.shade(world.habitat) <= deepest and parade.size > largest {
      (largest, heart) = (parade.size, place_of(bird))
    }
  }

  heart
}

// Zooms in on the middle island, and compares the sunny side of each nest with the mud beside it.
fn check_empty_nests(edit visit: Visit) {
  center = lake.islands[2].center
  visit.look_at(center)
  nests = visit.twin.habitat.colony.nests.sorted_by(nest => (nest.site - center).length())[..60]
  expect nests.all(nest => nest.parents is none)
  mounds = nests[..12].count(nest => {
    around = List.filled_by(12, hour => nest.site + direction(F32(hour) * 0.524) * 1.6)
    mud = around.first_where(spot => nests.all(other => (other.site - spot).length() > 1.2))
      else panic("there's flat mud between the nests")
    visit.color_at(nest.site - away_from_sun * 0.75).r > visit.color_at(mud).r + 15
  })

  // Some have worn away.
  expect mounds >= 6
}

// Zooms in on a lone wader that's side on to the sun, so that its own body hides neither spot.
fn check_shadow(edit visit: Visit) {
  birds = copy visit.twin.birds
  loner = look_for(edit visit, (bird, _) => {
    bird.track.now.facing.dot(away_from_sun).abs() < 0.2
      and (bird.at() - east_shallows).length() < 150
      and birds.all(other => other.id == bird.id or (other.at() - bird.at()).length() > 6)
  })

  shaded = visit.color_at(loner.at() + away_from_sun * 1.5)
  sunny = visit.color_at(loner.at() - away_from_sun * 1.5)
  expect is_shallows(sunny) and shaded.g < sunny.g - 10 and shaded.b < sunny.b - 10
}

test "the lake starts with deep water, shallows, a shore, white flocks, empty nests and shadows" {
  set_time_limit(1h)
  var visit = Visit()
  draw_frame(visit.tab)
  expect is_deep_water(visit.color_at(deep_water))
  expect is_shallows(visit.color_at(vec2(1_380, 580)))
  expect is_mud(visit.color_at(vec2(830, 510)))
  shore = visit.color_at(vec2(1_040, 930))
  expect shore.r > shore.b and shore.r > 120

  // From here a bird is smaller than a pixel, so it only lightens the water.
  for bird in visit.twin.birds[..6] { expect visit.color_at(bird.at()).r > 90 }

  check_empty_nests(edit visit)
  check_shadow(edit visit)
}

test "a bloom shows where it's painted, and is still there after the GPU has been lost" {
  set_time_limit(1h)
  var visit = Visit()
  visit.paint(east_shallows)
  draw_frame(visit.tab)
  expect is_green(visit.color_at(east_shallows))
  expect is_shallows(visit.color_at(east_shallows - vec2(76, 0)))

  outline = visit.color_at(east_shallows - vec2(56, 0))
  expect outline.g > 170 and outline.g > outline.b + 50

  visit.tab.lose_gpu()
  visit.tab.set_gpu_drawing(true)
  wait(6.4s)
  expect is_green(visit.color_at(east_shallows))
  expect is_deep_water(visit.color_at(deep_water))
}

test "a drag paints a stripe that ends when the button is let go, and the wheel zooms" {
  set_time_limit(1h)
  visit = Visit()
  visit.point_at(east_shallows)
  visit.tab.pointer_down()
  visit.point_at(east_shallows - vec2(160, 0))
  visit.tab.pointer_up()
  visit.point_at(east_shallows + vec2(-160, 240))
  draw_frame(visit.tab)
  expect is_green(visit.color_at(east_shallows - vec2(80, 0)))
  expect not is_green(visit.color_at(east_shallows + vec2(-160, 180)))

  expect visit.tab.is_disabled("Zoom out")
  visit.tab.scroll_by(canvas, 0.0, -200.0)
  expect visit.tab.is_enabled("Zoom out")
}

test "holding the brush still goes on adding algae" {
  set_time_limit(1h)
  visit = Visit()
  visit.point_at(east_shallows)
  visit.tab.pointer_down()
  wait(600ms)
  at_first = painted(visit.tab)
  wait(600ms)
  expect painted(visit.tab) > at_first > 0
}

test "white birds fly to a bloom on outspread wings, and turn rose as they feed" {
  set_time_limit(1h)
  var visit = Visit()
  visit.paint(east_shallows)
  visit.run(14)

  flier = look_for(edit visit, (bird, shade) => bird.track.earlier.altitude > 11 and shade < 5)
  expect is_white(visit.color_at(place_of(flier)))
  expect is_white(visit.color_at(place_of(flier) + vec2(0.2, 0.7).rotate(flier.track.last.facing)))

  diner = look_for(edit visit, (bird, shade) => bird.activity is :feeding(_) and 45 < shade < 55)
  expect is_rose(visit.color_at(place_of(diner)))

  visit.show_all()
  expect is_deep_water(visit.color_at(deep_water))
}

test "a coral parade and a rose one can be told apart from afar" {
  set_time_limit(1h)
  var visit = Visit()
  visit.paint(east_shallows)
  visit.hurry(42)
  draw_frame(visit.tab)
  expect is_coral(visit.color_at(heart_of_parade(visit.twin, 85, 100)))
  expect is_rose(visit.color_at(heart_of_parade(visit.twin, 45, 62)))
}

test "from afar, a lit ground's parade is as bright as ever, and another's is dim" {
  set_time_limit(1h)
  var visit = Visit(height: clear_of_almanac)
  for at in far_apart[..2] { visit.paint(at) }
  visit.hurry(42)
  draw_frame(visit.tab)
  hearts = [1, 2].map(rank => heart_of_parade(visit.twin, 85, 100, ground: rank))
  before = hearts.map(heart => visit.color_at(heart))
  expect before.all(is_coral)

  for lit in [0, 1] {
    visit.tab.click("Ground {lit + 1}")
    draw_frame(visit.tab)
    expect visit.color_at(hearts[lit]) == before[lit]
    expect visit.color_at(hearts[1 - lit]).r < before[1 - lit].r / 2
  }

  visit.tab.click("Ground 2")
  draw_frame(visit.tab)
  expect hearts.map(heart => visit.color_at(heart)) == before
}

fn is_dim(color: TestColor) -> Bool { max(color.r, max(color.g, color.b)) < 125 }

test "a bird lights up as it joins the lit ground, and when its own retires into Unmarked" {
  set_time_limit(1h)
  var visit = Visit(height: clear_of_almanac)
  visit.paint(east_shallows)
  visit.tab.click("Ground 1")
  visit.run(14)
  flier = look_for(edit visit, (bird, shade) => bird.track.earlier.altitude > 11 and shade < 5)
  expect is_dim(visit.color_at(place_of(flier)))
  diner = look_for(edit visit, (bird, shade) => {
    bird.activity is :feeding(_) and 45 < shade < 55 and (bird.at() - east_shallows).length() < 60
  })

  expect is_rose(visit.color_at(place_of(diner)))

  visit.tab.click("Unmarked")
  draw_frame(visit.tab)
  expect is_dim(visit.color_at(place_of(diner)))

  visit.show_all()
  toggle_scoreboard(visit.tab)
  visit.tab.click("Paint algae")
  for at in far_apart[1..] { visit.dab(at) }
  visit.look_at(place_of(diner))
  expect is_rose(visit.color_at(place_of(diner)))
}

test "a bird lights up as Unmarked when its ground's only stroke is undone in a pause" {
  set_time_limit(1h)
  var visit = Visit()
  visit.dab(east_shallows)
  visit.tab.click("Unmarked")
  visit.run(14)
  diner = look_for(edit visit, (bird, shade) => {
    bird.activity is :feeding(_) and shade > 20 and (bird.at() - east_shallows).length() < 60
  })

  expect is_dim(visit.color_at(place_of(diner)))
  visit.tab.press("u")
  draw_frame(visit.tab)
  expect visit.color_at(place_of(diner)).r > 170 and visit.tab.is_visible("Unmarked is lit")

  // What the birds have eaten still counts as painted.
  visit.twin.undo()
  expect painted(visit.tab) == visit.twin.habitat.ledger.painted > 0
}

test "only the lit ground's chicks keep their color, and the light doesn't change the lake" {
  set_time_limit(1h)
  var visit = Visit()
  visit.paint(east_shallows)
  visit.tab.click("Ground 1")
  visit.hurry(90)
  wait(600ms)
  Totals { algae, birds, chicks, feathers } = visit.twin.habitat.ledger.totals()
  expect numbers_in(visit.tab, ".accounts dd") == [algae, birds, chicks, feathers]

  nests = copy visit.twin.habitat.colony.nests
  id = List
      .filled_by(nests.size, id => id)
      .last_where(id => nests[id].stage == :chick and ground_of(visit.twin, :chick(id)) == 1)
    else panic("ground 1 has no chick")
  visit.look_at(nests[id].site)
  lit = visit.color_at(nests[id].site)
  visit.tab.click("Unmarked")
  draw_frame(visit.tab)
  expect visit.color_at(nests[id].site).g < lit.g / 2
  visit.tab.click("Unmarked")
  draw_frame(visit.tab)
  expect visit.color_at(nests[id].site) == lit
}

test "a nest has an egg between two bright parents, and then a gray chick" {
  set_time_limit(1h)
  var visit = Visit()
  visit.paint(east_shallows)
  visit.hurry(75)
  (colony, shades) = (copy visit.twin.habitat.colony, copy visit.twin.habitat.ledger.birds)
  parent = look_for(edit visit, (bird, shade) => {
    mate = colony.mates.mate_of(bird.id) else return false
    bird.activity is :nesting(_) and bird.seconds == 5 and min(shade, shades[mate]) > 85
  })

  site = colony.nests[colony.home_of(parent.id) else panic("it has no nest")].site
  expect is_coral(visit.color_at(parent.at())) and is_coral(visit.color_at(site * 2 - parent.at()))
  egg = visit.color_at(site)
  expect egg.g > 180 and egg.r > egg.b + 15

  visit.run(5)
  draw_frame(visit.tab)
  chick = visit.color_at(site)
  expect 110 < chick.g < 170 and (chick.r - chick.b).abs() < 20

  // The spyglass names the bird across the nest as the parent's mate.
  nearest = visit.twin.birds.min_by(bird => (bird.at() - (site * 2 - parent.at())).length())
  across = nearest?.id else panic("there are birds")
  visit.click_on(parent.at())
  wait(200ms)
  expect numbers_in(visit.tab, ".caption h2") == [parent.id + 1, across + 1]
}

// Spots on the stretch of land that will hold the most feathers after this long. They're away from
// the birds and the drifting feathers, which are pink too.
fn most_littered_land(take world: World, seconds: Int) -> List<Vec2> {
  run_for(edit world, seconds)
  habitat = world.habitat
  land = List
    .filled_by(cell_count, cell => cell)
    .filter(cell => habitat.shallows.depth_at(lake.center_of(cell)) < 0)
  center =
    lake.center_of(land.max_by(cell => habitat.ledger.litter[cell]) else panic("there's land"))
  spots = List.filled_by(25, index => center + vec2(F32(index % 5 - 2), F32(index / 5 - 2)) * 1.5)
  spots.filter(spot => {
    is_near_bird = world.birds.any(bird => (place_of(bird) - spot).length() < 2.5)
    is_near_feather = List.filled_by(feather_count, id => id).any(id => {
      drawn_at = place_on(habitat.feathers.all[id].track, id, feather_count)
      habitat.ledger.feathers[id] > 0 and (drawn_at - spot).length() < 0.6
    })

    not is_near_bird and not is_near_feather
  })
}

// How much more red than green there is at these spots, on average.
fn pinkness(visit: Visit, spots: [Vec2]) -> Int {
  spots.map(spot => visit.color_at(spot)).sum(color => color.r - color.g) / spots.size
}

test "shed feathers stain the shore and float in their birds' color, and a fledgling is gray" {
  set_time_limit(1h)
  var visit = Visit()
  visit.paint(east_shallows)
  shore = most_littered_land(visit.twin, 132)
  expect shore.size >= 10
  visit.look_at(shore[0])
  at_first = pinkness(visit, shore)
  visit.hurry(132)
  draw_frame(visit.tab)
  expect pinkness(visit, shore) > at_first + 10

  // The stain fades while a ground is lit.
  visit.tab.click("Ground 1")
  draw_frame(visit.tab)
  expect pinkness(visit, shore) < at_first + 10
  visit.tab.click("Ground 1")

  habitat = visit.twin.habitat
  ids = List.filled_by(feather_count, id => id)
  id = ids.last_where(
    id => 7 <= habitat.ledger.feathers[id] <= 11 and 6 < habitat.feathers.all[id].seconds < 30
  ) else panic("no rose feather is afloat")
  place = place_on(habitat.feathers.all[id].track, id, feather_count)
  visit.look_at(place)
  color = visit.color_at(place)
  expect color.r > 180 and color.r > color.g + 30
  visit.tab.click("Ground 1")
  draw_frame(visit.tab)
  expect visit.color_at(place).r < color.r - 60
  visit.tab.click("Ground 1")

  nests = visit.twin.habitat.colony.nests
  leaver = nests.find_last_where(
    nest => nest.chick.earlier.altitude > 11 and 150 < nest.chick.now.at.y < 850
  ) else panic("no chick has flown")
  aloft = place_on(nests[leaver].chick, leaver, nests.size)
  visit.look_at(aloft)
  fledgling = visit.color_at(aloft)
  expect 110 < fledgling.g < 160 and (fledgling.r - fledgling.b).abs() < 15
}

test "the panels give the census, and the hint goes once something has been painted" {
  set_time_limit(1h)
  var visit = Visit()
  (tab, hint) = (visit.tab, "Drag across the shallows to paint algae.")
  expect tab.is_visible(hint)
  expect tab.texts(css(".hues li")) == ["50,000 white", "0 rose", "0 coral"]
  expect tab.texts(css(".happenings li")) == ["0 feeding", "0 parades", "0 pairs", "0 fledged"]

  visit.paint(east_shallows)
  visit.hurry(135)
  wait(1.2s)
  Census { pigment, at_start, painted, by_band, by_hue, feeding, parades, pairs, fledged, .. } =
    Census(visit.twin)
  expect not tab.is_visible(hint)
  expect tab.texts(css(".accounts dt")) == ["Algae", "Birds", "Chicks", "Feathers"]
  expect numbers_in(tab, ".accounts dd")
    == [pigment.algae, pigment.birds, pigment.chicks, pigment.feathers]
  expect numbers_in(tab, ".accounts p") == [at_start, painted]
  expect numbers_in(tab, ".hues li") == by_hue.map(count => Int(count))
  expect numbers_in(tab, ".happenings li") == [feeding, parades, pairs, fledged]

  heights = tab.bounding_boxes(css(".spectrum span")).map(bar => bar.height)
  for band in 2..20 {
    if heights[band] > heights[band - 1] { expect by_band[band] > by_band[band - 1] }
  }

  expect heights[1..].max() == 20.0 and heights.min() == 2.0
}

test "a click puts a bird in the spyglass, which names it and keeps it in the middle" {
  set_time_limit(1h)
  var visit = Visit()
  visit.hurry(39)
  bird = look_for(
    edit visit,
    (bird, shade) => bird.activity is :marching(_) and bird.seconds > 5 and shade > 90,
  )
  visit.click_on(place_of(bird))
  visit.run(2)
  draw_frame(visit.tab)

  :marching(member) = bird.activity else panic("it was marching")
  tab = visit.tab
  expect tab.texts(css(".caption > *")) == [
    "No. {(bird.id + 1).with_commas()}",
    "{bird.shade(visit.twin.habitat)} units of pigment",
    "Marching in a parade of {visit.twin.habitat.parades.all[member.parade].size}",
  ]

  expect is_coral(tab.color_at(css(".spyglass canvas"), 80.0, 45.0))
  ring = visit.color_at(place_of(visit.twin.birds[bird.id]) + vec2(2.3, 0))
  expect ring.g > 150 and ring.g > ring.b + 50

  tab.click("Follow another bird")
  wait(200ms)
  expect numbers_in(tab, ".caption h2") == [visit.twin.busy_bird_after(bird.id) + 1]
}

test "the spyglass lists a bird's grounds, and when the lit one retires, no bird is left dim" {
  set_time_limit(1h)
  var visit = Visit(height: clear_of_almanac)
  tab = visit.tab
  visit.paint(east_shallows)
  visit.run(14)
  found = visit.twin.birds.last_where(bird => {
    held = visit.twin.habitat.ledger.origins.held_by(:bird(bird.id))
    bird.activity is :feeding(_) and held.of[0] == 3 and held.of[1] == 48
  })

  diner = copy (found else panic("there's no such bird"))
  tab.click("Look around")
  visit.click_on(place_of(diner))
  for _ in 0..2 { tab.press("g") }
  wait(200ms)
  expect tab.is_visible("Ground 1 is lit") and tab.is_visible("51 units of pigment")
  expect tab.texts(css(".shares :is(dt, dd)")) == ["Ground 1", "48", "Unmarked", "3"]

  toggle_scoreboard(tab)
  tab.click("Paint algae")
  for at in far_apart[1..] { visit.dab(at) }
  draw_frame(tab)
  expect tab.texts(css(".shares :is(dt, dd)")) == ["Unmarked", "51"]
  expect not tab.is_visible("Ground 1 is lit") and not flags_shown(tab).has("1")
  expect is_rose(tab.color_at(css(".spyglass canvas"), 80.0, 45.0))
  for bird in visit.twin.birds[..6] { expect visit.color_at(place_of(bird)).r > 90 }
}

test "a click on a bird in flight follows that bird" {
  set_time_limit(1h)
  var visit = Visit(height: clear_of_almanac)
  visit.run(8)
  flier = visit.twin.birds.first_where(bird => bird.track.earlier.altitude > 11)
    else panic("no bird is flying")
  toggle_scoreboard(visit.tab)
  visit.tab.click("Look around")
  visit.click_on(place_of(flier))
  wait(200ms)
  expect numbers_in(visit.tab, ".caption h2") == [flier.id + 1]
}

test "a click follows the bird that's drawn there, whatever it's doing, paused or not" {
  set_time_limit(1h)
  var visit = Visit(height: clear_of_almanac), dice = Dice(1), kinds_clicked = Set<Text>()
  toggle_scoreboard(visit.tab)
  visit.tab.click("Look around")
  for _ in 0..8 {
    visit.hurry(9)

    // The panels cover some of the east shore.
    var by_kind = Map<Text, List<Bird>>()
    for bird in visit.twin.birds.filter(bird => place_of(bird).x < 1_200) {
      doing = Portrait(bird, visit.twin.habitat).doing
      by_kind.get_or_insert(doing.split(' ').list()[..3].join(" "), []).push(bird)
    }

    for kind, birds in by_kind {
      bird = birds[(dice.roll() * F32(birds.size)).to_int_clamped(0, birds.size - 1)]
      visit.click_on(place_of(bird))
      wait(200ms)
      expect numbers_in(visit.tab, ".caption h2").first() == bird.id + 1
      kinds_clicked.add(kind)
    }

    // This time the birds have moved on by the frame after the click.
    flier = copy (visit.twin.birds.last_where(
      bird => bird.track.last.altitude > 11 and bird.at().x < 1_100
    ) else panic("no bird is flying"))
    visit.click_on(place_of(flier))
    visit.run(1)
    expect numbers_in(visit.tab, ".caption h2").first() == flier.id + 1
  }

  expect kinds_clicked.size >= 7
}

test "on a phone the panels fit side by side, one finger paints, and two only zoom" {
  set_time_limit(1h)
  tab = open_page(390, 800, has_touch: true)
  tab.set_frame_rate(20)
  tab.press("p")
  wait(200ms)
  (almanac, spyglass) = (tab.bounding_box(css(".almanac")), tab.bounding_box(css(".spyglass")))
  expect not almanac.overlaps(spyglass) and almanac.x >= 0.0
  expect not tab.bounding_box(css(".title")).overlaps(tab.bounding_box(css(".toolbar")))

  hint = "Drag across the shallows to paint algae."
  tab.finger_down(canvas, 100.0, 430.0)
  wait(50ms)
  tab.finger_down(canvas, 300.0, 430.0, finger: 2)
  tab.finger_move(canvas, 120.0, 430.0, finger: 2)
  tab.finger_up()
  tab.finger_up(finger: 2)
  wait(600ms)
  expect tab.is_disabled("Zoom out") and tab.is_visible(hint)

  tab.finger_down(canvas, 326.0, 429.0)
  tab.finger_up()
  wait(600ms)
  expect not tab.is_visible(hint)
}

test "the eagle has a chestnut back, and flies with its white head first" {
  set_time_limit(1h)
  var visit = Visit()
  visit.run(6)
  at = eagle.place_at(6)
  visit.look_at(at)
  back = visit.color_at(at)
  expect back.r > back.g + 40 and back.g > back.b + 20
  expect is_white(visit.color_at(at + (eagle.place_at(7) - at).normalize_or_zero() * 1.5))
}

test "the keyboard can move the view, paint and open the guide" {
  set_time_limit(1h)
  visit = Visit()
  tab = visit.tab
  tab.click("Zoom in")
  tab.press("left")
  for _ in 0..4 { tab.press("a") }
  wait(200ms)
  tab.press("0")
  draw_frame(tab)

  // A flock stands there, so some of these pixels show a bird.
  expect [490, 496, 502, 508].any(y => is_green(visit.color_at(vec2(716, F32(y)))))

  tab.press("?")
  expect tab.is_visible("Flamingos have to earn their pink")
  expect tab.has_text(css(".guide"), "founds a feeding ground")
  expect tab.is_visible("Light the next feeding ground")
  expect tab.has_text(css(".guide"), "Undo, or U, takes back your latest stroke")
  expect tab.is_visible("Undo the last stroke")
  tab.click("Back to the lake")
  expect not tab.is_visible("Flamingos have to earn their pink")
}

test "the keyboard can follow the bird in the middle of the view" {
  set_time_limit(1h)
  var visit = Visit()
  bird = look_for(edit visit, (bird, _) => (bird.at() - east_shallows).length() < 100)
  visit.tab.press("f")
  wait(200ms)
  expect numbers_in(visit.tab, ".caption h2") == [bird.id + 1]
}

test "a browser with no GPU is told so" {
  expect open_tab("/").is_visible("This page needs WebGPU.")
}
