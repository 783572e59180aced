import shading { vec2 }
import test_tabs { css, wait }
import ../life/bird { Bird }
import ../life/dice { Dice }
import ../life/helpers { east_shallows, far_apart }
import ../life/portrait { Portrait }
import ../browsing { draw_frame, flags_shown, numbers_in, toggle_scoreboard }
import ../spotting { is_coral, is_rose, look_for, place_of }
import ../visit { Visit, clear_of_almanac }

with test_tabs

test "a click puts a bird in the spyglass, which names it and keeps it in the middle" {
  set_time_limit(1h)
  var visit = Visit()
  visit.hurry(39)
  bird = look_for(
    edit visit,
    (bird, shade) => bird.activity is :marching(_) and bird.seconds > 5 and shade > 90,
  )
  visit.click_on(place_of(bird))
  visit.run(2)
  draw_frame(visit.tab)

  :marching(member) = bird.activity else panic("it was marching")
  tab = visit.tab
  expect tab.texts(css(".caption > *")) == [
    "No. {(bird.id + 1).with_commas()}",
    "{bird.shade(visit.twin.habitat)} units of pigment",
    "Marching in a parade of {visit.twin.habitat.parades.all[member.parade].size}",
  ]

  expect is_coral(tab.color_at(css(".spyglass canvas"), 80.0, 45.0))
  ring = visit.color_at(place_of(visit.twin.birds[bird.id]) + vec2(2.3, 0))
  expect ring.g > 150 and ring.g > ring.b + 50

  tab.click("Follow another bird")
  wait(200ms)
  expect numbers_in(tab, ".caption h2") == [visit.twin.busy_bird_after(bird.id) + 1]
}

test "the spyglass lists a bird's grounds, and when the lit one retires, no bird is left dim" {
  set_time_limit(1h)
  var visit = Visit(height: clear_of_almanac)
  tab = visit.tab
  visit.paint(east_shallows)
  visit.run(14)
  found = visit.twin.birds.last_where(bird => {
    held = visit.twin.habitat.ledger.origins.held_by(:bird(bird.id))
    bird.activity is :feeding(_) and held.of[0] == 3 and held.of[1] == 48
  })

  diner = copy (found else panic("there's no such bird"))
  tab.click("Look around")
  visit.click_on(place_of(diner))
  for _ in 0..2 { tab.press("g") }
  wait(200ms)
  expect tab.is_visible("Ground 1 is lit") and tab.is_visible("51 units of pigment")
  expect tab.texts(css(".shares :is(dt, dd)")) == ["Ground 1", "48", "Unmarked", "3"]

  toggle_scoreboard(tab)
  tab.click("Paint algae")
  for at in far_apart[1..] { visit.dab(at) }
  draw_frame(tab)
  expect tab.texts(css(".shares :is(dt, dd)")) == ["Unmarked", "51"]
  expect not tab.is_visible("Ground 1 is lit") and not flags_shown(tab).has("1")
  expect is_rose(tab.color_at(css(".spyglass canvas"), 80.0, 45.0))
  for bird in visit.twin.birds[..6] { expect visit.color_at(place_of(bird)).r > 90 }
}

test "a click on a bird in flight follows that bird" {
  set_time_limit(1h)
  var visit = Visit(height: clear_of_almanac)
  visit.run(8)
  flier = visit.twin.birds.first_where(bird => bird.track.earlier.altitude > 11)
    else panic("no bird is flying")
  toggle_scoreboard(visit.tab)
  visit.tab.click("Look around")
  visit.click_on(place_of(flier))
  wait(200ms)
  expect numbers_in(visit.tab, ".caption h2") == [flier.id + 1]
}

test "a click follows the bird that's drawn there, whatever it's doing, paused or not" {
  set_time_limit(1h)
  var visit = Visit(height: clear_of_almanac), dice = Dice(1), kinds_clicked = Set<Text>()
  toggle_scoreboard(visit.tab)
  visit.tab.click("Look around")
  for _ in 0..8 {
    visit.hurry(9)

    // The panels cover some of the east shore.
    var by_kind = Map<Text, List<Bird>>()
    for bird in visit.twin.birds.filter(bird => place_of(bird).x < 1_200) {
      doing = Portrait(bird, visit.twin.habitat).doing
      by_kind.get_or_insert(doing.split(' ').list()[..3].join(" "), []).push(bird)
    }

    for kind, birds in by_kind {
      bird = birds[(dice.roll() * F32(birds.size)).to_int_clamped(0, birds.size - 1)]
      visit.click_on(place_of(bird))
      wait(200ms)
      expect numbers_in(visit.tab, ".caption h2").first() == bird.id + 1
      kinds_clicked.add(kind)
    }

    // This time the birds have moved on by the frame after the click.
    flier = copy (visit.twin.birds.last_where(
      bird => bird.track.last.altitude > 11 and bird.at().x < 1_100
    ) else panic("no bird is flying"))
    visit.click_on(place_of(flier))
    visit.run(1)
    expect numbers_in(visit.tab, ".caption h2").first() == flier.id + 1
  }

  expect kinds_clicked.size >= 7
}

test "the keyboard can follow the bird in the middle of the view" {
  set_time_limit(1h)
  var visit = Visit()
  bird = look_for(edit visit, (bird, _) => (bird.at() - east_shallows).length() < 100)
  visit.tab.press("f")
  wait(200ms)
  expect numbers_in(visit.tab, ".caption h2") == [bird.id + 1]
}
