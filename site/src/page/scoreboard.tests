import test_tabs { BrowserTab, css, wait }
import ../life/census { Census }
import ../life/helpers { far_apart }
import ../browsing { canvas, click_at, given, numbers_in, open_page, toggle_scoreboard }
import ../visit { Visit, clear_of_almanac }

with test_tabs

fn names(tab: BrowserTab) -> List<Text> { tab.texts(css(".scoreboard tbody button")) }
fn chosen(tab: BrowserTab) -> List<Text> { tab.texts(css(".scoreboard [aria-pressed=true]")) }

test "each row gives its ground's figures, and the chosen one says exactly where its units are" {
  set_time_limit(1h)
  var visit = Visit(height: clear_of_almanac)
  tab = visit.tab
  expect names(tab) == ["Unmarked"]
  for at in far_apart[..2] { visit.paint(at) }
  visit.dab(far_apart[0] + 20)
  visit.hurry(135)
  wait(600ms)

  rows = Census(visit.twin).grounds
  expect names(tab) == ["Unmarked", "Ground 1", "Ground 2"] and rows.all(row => row.fledged > 0)
  expect tab.texts(css(".scoreboard th")) == ["Ground", "Units given", "Flock", "Mated", "Fledged"]
  expect tab.texts(css(".units-key dt")) == ["Algae", "Birds", "Chicks", "Feathers"]
  for index, row in rows {
    selector = ".scoreboard tbody tr:nth-child({index + 1})"
    expect tab.texts(css("{selector} > :not(:first-child)"))
      == [row.given, row.flock, row.mated, row.fledged].map(figure => figure.with_commas())

    // Any part of a row chooses it.
    click_at(tab, 200.0, 10.0, css(selector))
    units = [row.pigment.algae, row.pigment.birds, row.pigment.chicks, row.pigment.feathers]
    expect numbers_in(tab, ".units-key dd") == units

    whole = tab.bounding_box(css("{selector} .units-bar")).width
    for kind, part in tab.bounding_boxes(css("{selector} .units-bar span")) {
      expect part.width.is_near(whole * F64(units[kind]) / F64(row.given), 0.1)
    }
  }

  expect chosen(tab) == ["Ground 2"]
  tab.click("Ground 2")
  expect chosen(tab) == [] and numbers_in(tab, ".units-key dd") == []
}

test "G lights each row in turn and then none, and only a ground's own retirement puts it out" {
  set_time_limit(1h)
  var visit = Visit(height: clear_of_almanac)
  tab = visit.tab
  toggle_scoreboard(tab)
  for at in far_apart[..6] { visit.dab(at) }
  wait(200ms)
  for _ in 0..3 { tab.press("g") }
  expect tab.is_visible("Ground 2 is lit")

  visit.dab(far_apart[6])
  wait(200ms)
  expect tab.is_visible("Ground 2 is lit")
  visit.dab(far_apart[0])
  wait(200ms)
  toggle_scoreboard(tab)
  expect chosen(tab) == []
  expect names(tab) == ["Unmarked"] + [3, 4, 5, 6, 7, 8].map(number => "Ground {number}")

  for name in names(tab) {
    tab.key_down("g")
    tab.key_repeat("g")
    tab.key_up("g")
    expect chosen(tab) == [name]
  }

  tab.press("g")
  expect chosen(tab) == []
}

// Six strokes sweep the whole lake, and each begins far from the others.
fn paint_six_gluts(tab: BrowserTab) {
  tab.click("Show all")
  for at in far_apart[..6] {
    tab.point_at(canvas, F64(at.x) * 390.0 / 1_600.0, 278.0 + F64(at.y) * 390.0 / 1_600.0)
    tab.pointer_down()
    for row in 0..10 {
      tab.point_at(canvas, F64(5 + row % 2 * 380), F64(285 + row * 26))
    }

    tab.pointer_up()
  }
}

test "on a phone it starts folded, and opens clear of the controls, with figures in the millions" {
  set_time_limit(1h)
  tab = open_page(390, 800, has_touch: true)
  expect tab.is_visible("Feeding grounds") and not tab.is_visible(css(".scoreboard table"))

  paint_six_gluts(tab)
  tab.press("h")
  tab.press("p")
  wait(8s)
  tab.press("p")
  tab.tap(css(".scoreboard summary"))
  expect tab.is_visible(css(".scoreboard table"))
  expect given(tab)[1..6].all(units => units > 1_000_000)

  for (width, height) in [(390, 800), (360, 640), (320, 568), (800, 360)] {
    tab.resize(width, height)
    expect names(tab).size == 7
    for name in names(tab) {
      // A row may have scrolled to where the last one was, and a quick tap there is a double press.
      wait(600ms)
      tab.tap(name)
      expect chosen(tab) == [name]
    }

    expect not tab.overflows_horizontally(css(".scoreboard, .scoreboard *"))
    panel = tab.bounding_box(css(".scoreboard"))
    for other in tab.bounding_boxes(css(".title, .toolbar, .zoom button, .almanac, .spyglass")) {
      expect not panel.overlaps(other)
    }

    tab.tap("Pause")
    for label in ["Look around", "Paint algae", "Pause"] {
      tab.tap(label)
      expect tab.attribute(css(".toolbar [aria-label='{label}']"), "aria-pressed") == "true"
    }
  }
}

test "it starts folded on a phone that's on its side too" {
  set_time_limit(1h)
  tab = open_page(800, 360, has_touch: true)
  expect tab.is_visible("Feeding grounds") and not tab.is_visible(css(".scoreboard table"))
}

test "it starts folded in a window that's up to 560 wide or up to 480 high, and open in any other" {
  set_time_limit(1h)
  (width, height, is_open) =
    each((560, 800, false), (800, 480, false), (561, 800, true), (800, 481, true))
  tab = open_page(width, height)
  expect tab.is_visible("Feeding grounds") and tab.is_visible(css(".scoreboard table")) == is_open
}
