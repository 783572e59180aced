import test_tabs { wait }
import ../life/helpers { east_shallows, far_apart }
import ../rules/pigment { Totals }
import ../browsing { draw_frame, numbers_in, painted, toggle_scoreboard }
import ../spotting { ground_of, heart_of_parade, is_coral, is_dim, is_rose, look_for, place_of }
import ../visit { Visit, clear_of_almanac }

with test_tabs

test "from afar, a lit ground's parade is as bright as ever, and another's is dim" {
  set_time_limit(1h)
  var visit = Visit(height: clear_of_almanac)
  for at in far_apart[..2] { visit.paint(at) }
  visit.hurry(42)
  draw_frame(visit.tab)
  hearts = [1, 2].map(rank => heart_of_parade(visit.twin, 85, 100, ground: rank))
  before = hearts.map(heart => visit.color_at(heart))
  expect before.all(is_coral)

  for lit in [0, 1] {
    visit.tab.click("Ground {lit + 1}")
    draw_frame(visit.tab)
    expect visit.color_at(hearts[lit]) == before[lit]
    expect visit.color_at(hearts[1 - lit]).r < before[1 - lit].r / 2
  }

  visit.tab.click("Ground 2")
  draw_frame(visit.tab)
  expect hearts.map(heart => visit.color_at(heart)) == before
}

test "a bird lights up as it joins the lit ground, and when its own retires into Unmarked" {
  set_time_limit(1h)
  var visit = Visit(height: clear_of_almanac)
  visit.paint(east_shallows)
  visit.tab.click("Ground 1")
  visit.run(14)
  flier = look_for(edit visit, (bird, shade) => bird.track.earlier.altitude > 11 and shade < 5)
  expect is_dim(visit.color_at(place_of(flier)))
  diner = look_for(edit visit, (bird, shade) => {
    bird.activity is :feeding(_) and 45 < shade < 55 and (bird.at() - east_shallows).length() < 60
  })

  expect is_rose(visit.color_at(place_of(diner)))

  visit.tab.click("Unmarked")
  draw_frame(visit.tab)
  expect is_dim(visit.color_at(place_of(diner)))

  visit.show_all()
  toggle_scoreboard(visit.tab)
  visit.tab.click("Paint algae")
  for at in far_apart[1..] { visit.dab(at) }
  visit.look_at(place_of(diner))
  expect is_rose(visit.color_at(place_of(diner)))
}

test "a bird lights up as Unmarked when its ground's only stroke is undone in a pause" {
  set_time_limit(1h)
  var visit = Visit()
  visit.dab(east_shallows)
  visit.tab.click("Unmarked")
  visit.run(14)
  diner = look_for(edit visit, (bird, shade) => {
    bird.activity is :feeding(_) and shade > 20 and (bird.at() - east_shallows).length() < 60
  })

  expect is_dim(visit.color_at(place_of(diner)))
  visit.tab.press("u")
  draw_frame(visit.tab)
  expect visit.color_at(place_of(diner)).r > 170 and visit.tab.is_visible("Unmarked is lit")

  // What the birds have eaten still counts as painted.
  visit.twin.undo()
  expect painted(visit.tab) == visit.twin.habitat.ledger.painted > 0
}

test "only the lit ground's chicks keep their color, and the light doesn't change the lake" {
  set_time_limit(1h)
  var visit = Visit()
  visit.paint(east_shallows)
  visit.tab.click("Ground 1")
  visit.hurry(90)
  wait(600ms)
  Totals { algae, birds, chicks, feathers } = visit.twin.habitat.ledger.totals()
  expect numbers_in(visit.tab, ".accounts dd") == [algae, birds, chicks, feathers]

  nests = copy visit.twin.habitat.colony.nests
  id = List
      .filled_by(nests.size, id => id)
      .last_where(id => nests[id].stage == :chick and ground_of(visit.twin, :chick(id)) == 1)
    else panic("ground 1 has no chick")
  visit.look_at(nests[id].site)
  bright = visit.color_at(nests[id].site)
  visit.tab.click("Unmarked")
  draw_frame(visit.tab)
  expect visit.color_at(nests[id].site).g < bright.g / 2
  visit.tab.click("Unmarked")
  draw_frame(visit.tab)
  expect visit.color_at(nests[id].site) == bright
}
